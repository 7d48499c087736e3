// Joins cells that touch and have the same status, so that a tree is listed once.
import ./findings { Findings, Run, Status, cells_with }
import ./spans { Span }

// `above` is the cell's height over the slope, and `growth` is its height over the ground. Both
// are in centimeters, and 0 if it wasn't surveyed.
pub data Peak { column: Int, row: Int, above: Int, growth: Int }

// Sorts the highest first, and then in the order of the file.
pub fn Peak.rank(self) -> (Int, Int, Int) { (-@above, @row, @column) }

fn nearest(meters: F64) -> Int { meters.round().to_int() else panic("it's within the map") }

// How far it is out along the center line, and to its right, in whole meters.
pub fn Peak.place(self, found: Findings) -> (Int, Int) {
  (east, north) = (found.layout.center_east_cm(@column), found.layout.center_north_cm(@row))
  (out, right) = found.slope.approach.locate(east, north)
  (nearest(out), nearest(right))
}

// The last four are the columns and rows of its outermost cells.
pub data Patch {
  status: Status,
  cells: Int,
  peak: Peak,
  west: Int,
  east: Int,
  north: Int,
  south: Int,
}

// Whether a patch stands for another: it has its label, surrounds it, and is at least as high.
spec fn Patch.takes_in(self, other: Patch) -> Bool {
  @status == other.status
    and @peak.above >= other.peak.above
    and (@west <= other.west and other.east <= @east)
    and (@north <= other.north and other.south <= @south)
}

// The same, for a run.
spec fn Patch.shows(self, found: Findings, run: Run) -> Bool {
  Span { row, first, end } = run.span
  @status == run.status
    and (@west <= first and end - 1 <= @east and @north <= row <= @south)
    and (run.status is :unsurveyed or every x in first..end {
      found.site.survey.at(x, row) - found.slope.ceiling(x, row) <= @peak.above
    })
}

spec fn Patch.cells_with(self, status: Status) -> Int {
  if @status == status { @cells } else { 0 }
}

// Each run is shown by a patch, and the patches count each of their cells once.
pub spec fn account_for(patches: [Patch], found: Findings, runs: [Run]) -> Bool {
  (every run in runs {
    any patch in patches { patch.shows(found, run) }
  })
    and every status: Status {
      patches.sum(patch => patch.cells_with(status)) == cells_with(runs, status)
    }
}

pub fn Patch.absorb(edit self, other: Patch) {
  require @status == other.status
  claim @takes_in(old self), @takes_in(other), @cells == old @cells + other.cells

  @cells += other.cells
  if other.peak.rank() < @peak.rank() { @peak = other.peak }
  (@west, @east) = (min(@west, other.west), max(@east, other.east))
  (@north, @south) = (min(@north, other.north), max(@south, other.south))
}

pub fn patch_of(found: Findings, run: Run) -> Patch {
  proved require found.site.is_true(run, found.readings)
  claim result.shows(found, run), result.cells == run.span.end - run.span.first

  Span { row, first, end } = run.span
  var peak = Peak { column: first, row, above: 0, growth: 0 }
  if found.readings_of(run) is some(readings) {
    for i, cell in readings {
      if i > 0 and cell.above() <= peak.above { continue }
      peak = Peak { column: first + i, row, above: cell.above(), growth: cell.growth() }
    }
  }

  Patch {
    status: run.status,
    cells: end - first,
    peak,
    west: first,
    east: end - 1,
    north: row,
    south: row,
  }
}

// Each unbroken run of one status in a row, as a patch of its own.
fn joined(found: Findings) -> List<Patch> {
  claim account_for(result, found, found.runs)

  var patches = List<Patch>()
  for done, run in found.runs {
    invariant account_for(patches, found, found.runs[..done])

    patch = patch_of(found, run)
    if edit patches.last() is some(last)
        and last.status == run.status
        and (last.south, last.east + 1) == (patch.south, patch.west) {
      last.absorb(patch)
    } else {
      patches.push(patch)
    }
  }

  patches
}

// A patch that has been absorbed has the number of the one that took it.
type Node = whole(Patch) | absorbed(Int)

// A union-find.
type Forest { nodes: List<Node> = [] }

spec fn Forest.takes_in(self, part: Patch) -> Bool {
  any node in @nodes { node is :whole(patch) and patch.takes_in(part) }
}

spec fn Forest.cells_with(self, status: Status) -> Int {
  @nodes.sum(node => if node is :whole(patch) { patch.cells_with(status) } else { 0 })
}

// Whether it has all that it had before, and `added` too if there is one.
spec fn Forest.follows(self, before: Forest, added: Patch?) -> Bool {
  (every part: Patch {
    if before.takes_in(part) or part == added { @takes_in(part) }
  })
    and every status: Status {
      @cells_with(status) == before.cells_with(status) + (added?.cells_with(status) else 0)
    }
}

fn Forest.root(edit self, start: Int) -> Int {
  claim @follows(old self, none)

  var at = start
  while @nodes[at] is :absorbed(parent) {
    next = if @nodes[parent] is :absorbed(grandparent) { grandparent } else { parent }
    @nodes[at] = :absorbed(next)
    at = next
  }

  at
}

fn Forest.grow(edit self, root: Int, part: Patch) {
  claim @follows(old self, part)

  :whole(patch) = edit @nodes[root] else panic("a root is whole")
  patch.absorb(part)
}

fn Forest.merge(edit self, home: Int, other: Int) {
  claim @follows(old self, none)

  :whole(part) = replace(edit @nodes[other], :absorbed(home)) else panic("a root is whole")
  @grow(home, part)
}

// Adds a run to the patches of the runs that it touches, and returns the number of the result.
fn Forest.add(edit self, run: Patch, touching: [Int]) -> Int {
  claim @follows(old self, run)

  first = touching.first() else {
    @nodes.push(:whole(run))
    return @nodes.size - 1
  }

  home = @root(first)
  @grow(home, run)
  for number in touching[1..] {
    other = @root(number)
    if other != home { @merge(home, other) }
  }

  home
}

// Joins the runs that touch. They have to be in the order of the file.
fn Forest.new(runs: [Patch]) -> Forest {
  claim every run in runs { result.takes_in(run) }
  claim every status: Status {
    result.cells_with(status) == runs.sum(run => run.cells_with(status))
  }

  var forest = Forest {}, homes = List<Int>(), touching = List<Int>(), passed = 0
  for done, run in runs {
    // Cells that meet at a corner touch.
    while (runs[passed].south, runs[passed].east) < (run.south - 1, run.west - 1) { passed += 1 }
    touching.clear()
    for i in passed..done {
      if (runs[i].south, runs[i].west) > (run.south - 1, run.east + 1) { break }
      if runs[i].status == run.status { touching.push(homes[i]) }
    }

    homes.push(forest.add(run, touching))
  }

  forest
}

fn Forest.patches(self) -> List<Patch> {
  claim every part: Patch {
    if @takes_in(part) {
      any patch in result { patch.takes_in(part) }
    }
  }

  claim every status: Status {
    result.sum(patch => patch.cells_with(status)) == @cells_with(status)
  }

  var whole = List<Patch>()
  for node in @nodes {
    if node is :whole(patch) { whole.push(patch) }
  }

  whole
}

// Every cell that isn't clear is in just one patch. They're in order of status, the worst first.
pub fn find(found: Findings) -> List<Patch> {
  claim account_for(result, found, found.runs)

  var whole = Forest(joined(found)).patches()
  prove account_for(whole, found, found.runs)
  whole.sort_by(patch => (Int(patch.status), patch.peak.rank()))
  whole
}
