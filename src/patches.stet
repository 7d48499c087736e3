// Joins cells that touch and have the same status, so that a tree is listed once.
import ./findings { Findings, Run, Status }
import ./spans { Span }

// `above` is how far the cell pierces the slope, and `growth` is its height over the ground. Both
// are in centimeters, and 0 if it wasn't surveyed.
pub data Peak { column: Int, row: Int, above: Int, growth: Int }

// Sorts the highest first, and then in the order of the file.
pub fn Peak.rank(self) -> (Int, Int, Int) { (-@above, @row, @column) }

// The last four are the columns and rows of its outermost cells.
pub data Patch {
  status: Status,
  cells: Int,
  peak: Peak,
  west: Int,
  east: Int,
  north: Int,
  south: Int,
}

fn Patch.absorb(edit self, other: Patch) {
  @cells += other.cells
  if other.peak.rank() < @peak.rank() { @peak = other.peak }
  (@west, @east) = (min(@west, other.west), max(@east, other.east))
  (@north, @south) = (min(@north, other.north), max(@south, other.south))
}

fn patch_of(found: Findings, run: Run) -> Patch {
  Span { row, first, end } = run.span
  var peak = Peak { column: first, row, above: 0, growth: 0 }
  if found.readings_of(run) is some(readings) {
    for i, cell in readings {
      if cell.above() <= peak.above { continue }
      peak = Peak { column: first + i, row, above: cell.above(), growth: cell.growth() }
    }
  }

  Patch {
    status: run.status,
    cells: end - first,
    peak,
    west: first,
    east: end - 1,
    north: row,
    south: row,
  }
}

// Each unbroken run of one status in a row, as a patch of its own.
fn joined(found: Findings, row: [Run]) -> List<Patch> {
  var patches = List<Patch>()
  for run in row {
    patch = patch_of(found, run)
    if edit patches.last() is some(last)
        and last.status == run.status
        and last.east + 1 == patch.west {
      last.absorb(patch)
    } else {
      patches.push(patch)
    }
  }

  patches
}

// A union-find. A patch that has been absorbed has the number of the one that took it as its
// parent.
type Forest { patches: List<Patch> = [], parents: List<Int> = [] }

fn Forest.root(edit self, start: Int) -> Int {
  var at = start
  while @parents[at] != at {
    @parents[at] = @parents[@parents[at]]
    at = @parents[at]
  }

  at
}

// Adds a run to the patches of the runs that it touches, and returns the number of the result.
fn Forest.add(edit self, run: Patch, touching: [Int]) -> Int {
  first = touching.first() else {
    @parents.push(@patches.size)
    @patches.push(run)
    return @patches.size - 1
  }

  home = @root(first)
  @patches[home].absorb(run)
  for number in touching[1..] {
    other = @root(number)
    if other == home { continue }
    @patches[home].absorb(@patches[other])
    @parents[other] = home
  }

  home
}

// Every cell that isn't clear is in just one patch. They're in order of status, the worst first.
pub fn find(found: Findings) -> List<Patch> {
  var forest = Forest {}, above = List<(Patch, Int)>(), touching = List<Int>()
  for row in found.runs.chunks_by(run => run.span.row) {
    if above.size > 0 and above[0].0.south + 1 < row[0].span.row { above.clear() }
    var placed = List<(Patch, Int)>(), passed = 0
    for run in joined(found, row) {
      // Cells that meet at a corner touch.
      while passed < above.size and above[passed].0.east < run.west - 1 { passed += 1 }
      touching.clear()
      for (other, number) in above[passed..] {
        if other.west > run.east + 1 { break }
        if other.status == run.status { touching.push(number) }
      }

      placed.push((run, forest.add(run, touching)))
    }

    above = placed
  }

  var whole = List<Patch>()
  for number, patch in forest.patches {
    if forest.parents[number] == number { whole.push(patch) }
  }

  whole.sort_by(patch => (Int(patch.status), patch.peak.rank()))
  whole
}
