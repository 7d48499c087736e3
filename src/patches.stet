// Joins cells that touch and have the same status, so that a tree is listed once.
import ./findings { Row, Site, Status }

// `above` is how far the cell pierces the slope, in centimeters, and 0 if it wasn't surveyed.
pub data Peak { column: Int, row: Int, above: Int }

// Sorts the highest first, and then in the order of the file.
pub fn Peak.rank(self) -> (Int, Int, Int) { (-@above, @row, @column) }

// The last four are the columns and rows of its outermost cells.
pub data Patch {
  status: Status,
  cells: Int,
  peak: Peak,
  west: Int,
  east: Int,
  north: Int,
  south: Int,
}

fn Patch.absorb(edit self, other: Patch) {
  @cells += other.cells
  if other.peak.rank() < @peak.rank() { @peak = other.peak }
  (@west, @east) = (min(@west, other.west), max(@east, other.east))
  (@north, @south) = (min(@north, other.north), max(@south, other.south))
}

// Each unbroken run of one status in a row, other than clear, as a patch of its own.
fn runs_of(site: Site, y: Int, row: Row) -> List<Patch> {
  var runs = List<Patch>()
  for i, status in row.statuses {
    if status is :clear { continue }

    x = row.first + i
    above = if status is :unsurveyed { 0 } else { site.surface(x, y) - site.slope.limit(x, y) }
    peak = Peak { column: x, row: y, above }
    cell = Patch { status, cells: 1, peak, west: x, east: x, north: y, south: y }
    if i > 0 and row.statuses[i - 1] == status {
      runs[runs.size - 1].absorb(cell)
    } else {
      runs.push(cell)
    }
  }

  runs
}

// A union-find. A patch that has been absorbed has the number of the one that took it as its
// parent.
type Forest { patches: List<Patch> = [], parents: List<Int> = [] }

fn Forest.root(edit self, start: Int) -> Int {
  var at = start
  while @parents[at] != at {
    @parents[at] = @parents[@parents[at]]
    at = @parents[at]
  }

  at
}

// Adds a run to the patches of the runs that it touches, and returns the number of the result.
fn Forest.add(edit self, run: Patch, touching: [Int]) -> Int {
  first = touching.first() else {
    @parents.push(@patches.size)
    @patches.push(run)
    return @patches.size - 1
  }

  home = @root(first)
  @patches[home].absorb(run)
  for number in touching[1..] {
    other = @root(number)
    if other == home { continue }
    @patches[home].absorb(@patches[other])
    @parents[other] = home
  }

  home
}

// Every cell that isn't clear is in just one patch. They're in order of status, the worst first.
pub fn find(site: Site, rows: [Row]) -> List<Patch> {
  var forest = Forest {}, above = List<(Patch, Int)>(), touching = List<Int>()
  for y, row in rows {
    var placed = List<(Patch, Int)>(), passed = 0
    for run in runs_of(site, y, row) {
      // Cells that meet at a corner touch.
      while passed < above.size and above[passed].0.east < run.west - 1 { passed += 1 }
      touching.clear()
      for (other, number) in above[passed..] {
        if other.west > run.east + 1 { break }
        if other.status == run.status { touching.push(number) }
      }

      placed.push((run, forest.add(run, touching)))
    }

    above = placed
  }

  var found = List<Patch>()
  for number, patch in forest.patches {
    if forest.parents[number] == number { found.push(patch) }
  }

  found.sort_by(patch => (Int(patch.status), patch.peak.rank()))
  found
}
