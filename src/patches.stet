// Joins cells that touch and have the same status, so that a tree is listed once.
import ./clusters { Cluster }
import ./findings { Findings }
import ./statuses { Run, Status, cells_with }

pub data Patch { status: Status, cluster: Cluster }

// Whether a patch stands for another.
spec fn Patch.takes_in(self, other: Patch) -> Bool {
  @status == other.status and @cluster.takes_in(other.cluster)
}

// The same, for a run.
spec fn Patch.shows(self, found: Findings, run: Run) -> Bool {
  @status == run.status and @cluster.shows(found, run)
}

spec fn Patch.cells_with(self, status: Status) -> Int {
  if @status == status { @cluster.cells } else { 0 }
}

// Each run is shown by a patch, and the patches count each of their cells once.
pub spec fn account_for(patches: [Patch], found: Findings, runs: [Run]) -> Bool {
  (every run in runs {
    any patch in patches { patch.shows(found, run) }
  })
    and every status: Status {
      patches.sum(patch => patch.cells_with(status)) == cells_with(runs, status)
    }
}

fn Patch.absorb(edit self, other: Patch) {
  require @status == other.status
  claim @takes_in(old self), @takes_in(other)
  claim @cluster.cells == old @cluster.cells + other.cluster.cells

  @cluster.absorb(other.cluster)
}

fn patch_of(found: Findings, run: Run) -> Patch {
  proved require found.site.is_true(run, found.readings)
  claim result.shows(found, run), result.cluster.cells == run.span.end - run.span.first

  Patch { status: run.status, cluster: Cluster(found, run) }
}

// Each unbroken run of one status in a row, as a patch of its own.
fn joined(found: Findings) -> List<Patch> {
  claim account_for(result, found, found.runs)

  var patches = List<Patch>()
  for done, run in found.runs {
    invariant account_for(patches, found, found.runs[..done])

    patch = patch_of(found, run)
    if edit patches.last() is some(last)
        and last.status == run.status
        and (last.cluster.south, last.cluster.east + 1) == (run.span.row, run.span.first) {
      last.absorb(patch)
    } else {
      patches.push(patch)
    }
  }

  patches
}

// A patch that has been absorbed has the number of the one that took it.
type Node = whole(Patch) | absorbed(Int)

// A union-find that sums up each patch as it goes. `links.leaders` would find the same groups, but
// it marks every cell and takes one status at a time, which made a report of millions of patches
// about 10% slower. This looks only at the runs of the row above, so it can't do `--join`.
type Forest { nodes: List<Node> = [] }

spec fn Forest.takes_in(self, part: Patch) -> Bool {
  any node in @nodes { node is :whole(patch) and patch.takes_in(part) }
}

spec fn Forest.cells_with(self, status: Status) -> Int {
  @nodes.sum(node => if node is :whole(patch) { patch.cells_with(status) } else { 0 })
}

// Whether it has all that it had before, and `added` too if there is one.
spec fn Forest.follows(self, before: Forest, added: Patch?) -> Bool {
  (every part: Patch {
    if before.takes_in(part) or part == added { @takes_in(part) }
  })
    and every status: Status {
      @cells_with(status) == before.cells_with(status) + (added?.cells_with(status) else 0)
    }
}

fn Forest.root(edit self, start: Int) -> Int {
  claim @follows(old self, none)

  var at = start
  while @nodes[at] is :absorbed(parent) {
    next = if @nodes[parent] is :absorbed(grandparent) { grandparent } else { parent }
    @nodes[at] = :absorbed(next)
    at = next
  }

  at
}

fn Forest.grow(edit self, root: Int, part: Patch) {
  claim @follows(old self, part)

  :whole(patch) = edit @nodes[root] else panic("a root is whole")
  patch.absorb(part)
}

fn Forest.merge(edit self, home: Int, other: Int) {
  claim @follows(old self, none)

  :whole(part) = replace(edit @nodes[other], :absorbed(home)) else panic("a root is whole")
  @grow(home, part)
}

// Adds a run to the patches of the runs that it touches, and returns the number of the result.
fn Forest.add(edit self, run: Patch, touching: [Int]) -> Int {
  claim @follows(old self, run)

  first = touching.first() else {
    @nodes.push(:whole(run))
    return @nodes.size - 1
  }

  home = @root(first)
  @grow(home, run)
  for number in touching[1..] {
    other = @root(number)
    if other != home { @merge(home, other) }
  }

  home
}

// Joins the runs that touch. They have to be in the order of the file.
fn Forest.new(runs: [Patch]) -> Forest {
  claim every run in runs { result.takes_in(run) }
  claim every status: Status {
    result.cells_with(status) == runs.sum(run => run.cells_with(status))
  }

  var forest = Forest {}, homes = List<Int>(), touching = List<Int>(), passed = 0
  for done, run in runs {
    // Cells that meet at a corner touch.
    Cluster { west, east, south, .. } = run.cluster
    while (runs[passed].cluster.south, runs[passed].cluster.east) < (south - 1, west - 1) {
      passed += 1
    }

    touching.clear()
    for i in passed..done {
      if (runs[i].cluster.south, runs[i].cluster.west) > (south - 1, east + 1) { break }
      if runs[i].status == run.status { touching.push(homes[i]) }
    }

    homes.push(forest.add(run, touching))
  }

  forest
}

fn Forest.patches(self) -> List<Patch> {
  claim every part: Patch {
    if @takes_in(part) {
      any patch in result { patch.takes_in(part) }
    }
  }

  claim every status: Status {
    result.sum(patch => patch.cells_with(status)) == @cells_with(status)
  }

  var whole = List<Patch>()
  for node in @nodes {
    if node is :whole(patch) { whole.push(patch) }
  }

  whole
}

// Every cell that isn't clear is in just one patch. They're in order of status, the worst first.
pub fn find(found: Findings) -> List<Patch> {
  claim account_for(result, found, found.runs)

  var whole = Forest(joined(found)).patches()
  prove account_for(whole, found, found.runs)
  whole.sort_by(patch => (Int(patch.status), patch.cluster.peak.rank()))
  whole
}
