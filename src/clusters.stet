// Sums up a set of cells, such as a patch's or a job's, by its size and its worst cell.
import ./findings { Findings }
import ./spans { Span }
import ./statuses { Run }

// `above` is the cell's height over the slope, and `growth` is its height over the ground. Both
// are in centimeters, and 0 if it wasn't surveyed.
pub data Peak { column: Int, row: Int, above: Int, growth: Int }

// Sorts the highest first, and then in the order of the file.
pub fn Peak.rank(self) -> (Int, Int, Int) { (-@above, @row, @column) }

fn nearest(meters: F64) -> Int { meters.round().to_int() else panic("it's within the map") }

// How far it is out along the center line, and to its right, in whole meters.
pub fn Peak.place(self, found: Findings) -> (Int, Int) {
  (east, north) = (found.layout.center_east_cm(@column), found.layout.center_north_cm(@row))
  (out, right) = found.slope.approach.locate(east, north)
  (nearest(out), nearest(right))
}

// The last four are the columns and rows of its outermost cells.
pub data Cluster { cells: Int, peak: Peak, west: Int, east: Int, north: Int, south: Int }

// Whether a cluster stands for another: it surrounds it, and is at least as high.
pub spec fn Cluster.takes_in(self, other: Cluster) -> Bool {
  @peak.above >= other.peak.above
    and (@west <= other.west and other.east <= @east)
    and (@north <= other.north and other.south <= @south)
}

// The same, for a run.
pub spec fn Cluster.shows(self, found: Findings, run: Run) -> Bool {
  Span { row, first, end } = run.span
  (@west <= first and end - 1 <= @east and @north <= row <= @south)
    and (run.status is :unsurveyed or every x in first..end {
      found.site.survey.at(x, row) - found.slope.ceiling(x, row) <= @peak.above
    })
}

pub fn Cluster.new(found: Findings, run: Run) -> Cluster {
  proved require found.site.is_true(run, found.readings)
  claim result.shows(found, run), result.cells == run.span.end - run.span.first

  Span { row, first, end } = run.span
  var peak = Peak { column: first, row, above: 0, growth: 0 }
  if found.readings_of(run) is some(readings) {
    for i, cell in readings {
      if i > 0 and cell.above() <= peak.above { continue }
      peak = Peak { column: first + i, row, above: cell.above(), growth: cell.growth() }
    }
  }

  Cluster { cells: end - first, peak, west: first, east: end - 1, north: row, south: row }
}

pub fn Cluster.absorb(edit self, other: Cluster) {
  claim @takes_in(old self), @takes_in(other), @cells == old @cells + other.cells

  @cells += other.cells
  if other.peak.rank() < @peak.rank() { @peak = other.peak }
  (@west, @east) = (min(@west, other.west), max(@east, other.east))
  (@north, @south) = (min(@north, other.north), max(@south, other.south))
}
