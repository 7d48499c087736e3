// The plain version, which is written from README.md's words and calls none of the real code.
import ./approach { Approach }
import ./cells { Cell, gap }
import ./header { Layout }
import ./terrain { Filter }

// The cells are in rows, from north to south.
pub data Survey { layout: Layout, cells: List<Cell> }

// A cell that wasn't surveyed is none.
pub type Heights = List<Int?>

pub fn heights_of(cells: [Cell]) -> Heights {
  cells.map(cell => if cell == gap { none } else { Int(cell) })
}

type Meters = Decimal(2)

pub fn meters(cm: Int?, missing: Str = "") -> Text {
  if cm is some(n) { Meters.units(n).text() } else { missing }
}

// The lowest height of a survey that's to be refused for its filled gaps, or none for any other.
pub fn fill_of(cells: [Cell]) -> Int? {
  all = heights_of(cells).filter_map(height => height)
  is_split =
    all.any(cm => cm <= 0) and all.any(cm => cm > 10_000) and not all.any(cm => 0 < cm <= 10_000)
  if is_split or all.all(cm => cm == 0) { all.min() } else { none }
}

// The surveyed heights within `radius` cells of one cell.
fn window(cells: Heights, columns: Int, at: Int, radius: Int) -> List<Int> {
  (x, y) = (at % columns, at / columns)
  var found = List<Int>()
  for row in max(y - radius, 0)..min(y + radius + 1, cells.size / columns) {
    for column in max(x - radius, 0)..min(x + radius + 1, columns) {
      if cells[row * columns + column] is some(height) { found.push(height) }
    }
  }

  found
}

fn opening(cells: Heights, columns: Int, radius: Int) -> Heights {
  lowest = List.filled_by(cells.size, at => {
    if cells[at] is none { none } else { window(cells, columns, at, radius).min() }
  })

  List.filled_by(cells.size, at => {
    if cells[at] is none { none } else { window(lowest, columns, at, radius).max() }
  })
}

// The highest or lowest surveyed height within `radius` along a row, and then of those down a
// column.
fn extremes(cells: Heights, columns: Int, radius: Int, pick: fn(Int, Int) -> Int) -> Heights {
  var found = copy cells
  for (step, length) in [(1, columns), (columns, cells.size / columns)] {
    before = copy found
    for at in 0..cells.size {
      place = at / step % length
      for offset in max(-radius, -place)..min(radius + 1, length - place) {
        if before[at + offset * step] is some(height) {
          found[at] = pick(found[at] else height, height)
        }
      }
    }
  }

  List.filled_by(cells.size, at => if cells[at] is none { none } else { found[at] })
}

// The same as `opening`, but quick enough for a larger survey.
pub fn opening_by_lines(cells: Heights, columns: Int, radius: Int) -> Heights {
  extremes(extremes(cells, columns, radius, min), columns, radius, max)
}

pub data Estimate { ground: Heights, opened: Heights, radius: Int }

pub fn estimate(survey: Survey, filter: Filter, by_lines: Bool = false) -> Estimate {
  surface = heights_of(survey.cells)
  cell = survey.layout.cell
  var last = 1
  while (2 * last + 1) * cell < filter.window { last += 1 }

  var ground = copy surface, opened = copy surface, previous = 0
  for radius in 1..=last {
    if not radius.is_power_of_two() and radius != last { continue }
    columns = survey.layout.columns
    wider = if by_lines {
      opening_by_lines(surface, columns, radius)
    } else {
      opening(surface, columns, radius)
    }

    for at in 0..surface.size {
      (some(before), some(after)) = (opened[at], wider[at]) else continue

      // The allowance is rounded up to a centimeter. This compares in units of 10^-12 cm.
      allowed = i128(filter.allowance.units) * 1415 * (radius - previous) * cell
      excess = before - after - filter.roughness
      if i128(excess - 1) * 1_000_000_000_000 >= allowed { ground[at] = after }
    }

    opened = wider
    previous = radius
  }

  Estimate { ground, opened, radius: last }
}

pub fn near_gaps(survey: Survey, radius: Int) -> List<Bool> {
  surface = heights_of(survey.cells)
  List.filled_by(surface.size, at => {
    window(surface, survey.layout.columns, at, radius).size < (2 * radius + 1) * (2 * radius + 1)
  })
}

// Whether the first sharp step to the north, south, east or west goes down. The cell is at least
// `radius` from each edge.
pub fn is_above_drop(survey: Survey, filter: Filter, radius: Int, at: Int) -> Bool {
  rise = (filter.allowance.units * 1415 * survey.layout.cell).ceil_div(1_000_000_000_000)
  [-survey.layout.columns, survey.layout.columns, 1, -1].any(stride => {
    falls = List.filled_by(radius, k => {
      Int(survey.cells[at + k * stride]) - survey.cells[at + (k + 1) * stride]
    })

    falls.first_where(fall => fall.abs() > filter.roughness + rise) is some(first) and first > 0
  })
}

// The rest works in floats, so it takes two distances to be the same if they're this close.
const hair = 0.000_000_001

// Where a point is, in meters along the center line and to its side.
fn position(approach: Approach, east: Int, north: Int) -> (F64, F64) {
  bearing =
    F64(approach.to.east - approach.from.east).atan2(F64(approach.to.north - approach.from.north))
  (x, y) = (F64(east - approach.from.east) / 1.0e6, F64(north - approach.from.north) / 1.0e6)
  (x * bearing.sin() + y * bearing.cos(), x * bearing.cos() - y * bearing.sin())
}

fn corners(approach: Approach, west: Int, north: Int, width: Int, height: Int) -> List<(F64, F64)> {
  [(0, 0), (width, 0), (width, height), (0, height)].map(
    ((x, y)) => position(approach, west + x, north - y)
  )
}

fn cell_corners(approach: Approach, layout: Layout, column: Int, row: Int) -> List<(F64, F64)> {
  cell = layout.cell
  corners(approach, layout.west + column * cell, layout.north - row * cell, cell, cell)
}

fn outline(approach: Approach) -> List<(F64, F64)> {
  length = position(approach, approach.to.east, approach.to.north).0
  near = F64(approach.half_width) / 1.0e6
  far = near + length * F64(approach.splay) / 100.0
  [(0.0, -near), (length, -far), (length, far), (0.0, near)]
}

// How far a point is inside the edge that starts at a polygon's corner.
fn depth(polygon: [(F64, F64)], corner: Int, point: (F64, F64)) -> F64 {
  (a, b) = (polygon[corner], polygon[(corner + 1) % polygon.size])
  (dx, dy) = (b.0 - a.0, b.1 - a.1)
  (dx * (point.1 - a.1) - dy * (point.0 - a.0)) / dx.hypot(dy)
}

// Cuts away the part of the cell that's outside each of the approach's edges, and sees what's left.
pub fn is_under(approach: Approach, layout: Layout, column: Int, row: Int) -> Bool {
  edges = outline(approach)
  var shape = cell_corners(approach, layout, column, row)
  for edge in 0..4 {
    var kept = List<(F64, F64)>()
    for i, a in shape {
      b = shape[(i + 1) % shape.size]
      (a_depth, b_depth) = (depth(edges, edge, a) - hair, depth(edges, edge, b) - hair)
      if a_depth > 0.0 { kept.push(a) }
      if (a_depth > 0.0) != (b_depth > 0.0) {
        share = a_depth / (a_depth - b_depth)
        kept.push((a.0 + share * (b.0 - a.0), a.1 + share * (b.1 - a.1)))
      }
    }

    shape = kept
  }

  not shape.is_empty()
}

pub fn limit(approach: Approach, layout: Layout, column: Int, row: Int) -> Int {
  rises = cell_corners(approach, layout, column, row).map(((along, _)) => {
    (along * F64(approach.slope) + hair).floor().to_int() else panic("it's a small number")
  })

  approach.height + max(rises.min() else panic("a cell has corners"), 0)
}

pub fn is_within(approach: Approach, layout: Layout) -> Bool {
  (width, height) = (layout.columns * layout.cell, layout.rows * layout.cell)
  survey = corners(approach, layout.west, layout.north, width, height)
  outline(approach).all(corner => [0, 1, 2, 3].all(edge => depth(survey, edge, corner) > -hair))
}

pub const rising = "clear,"

// `kind` is the label and any note.
pub data Finding { column: Int, row: Int, kind: Text, surface: Int?, ground: Int?, limit: Int }

// Every cell under the approach that isn't clear or is rising, from north to south and west to
// east.
pub fn findings(survey: Survey, filter: Filter, approach: Approach) -> List<Finding> {
  layout = survey.layout
  bare = estimate(survey, filter)
  near = near_gaps(survey, bare.radius)
  var found = List<Finding>()
  for at, surface in heights_of(survey.cells) {
    (column, row) = (at % layout.columns, at / layout.columns)
    if not is_under(approach, layout, column, row) { continue }
    most = limit(approach, layout, column, row)
    kind = match (surface, bare.ground[at], bare.opened[at]) {
      (some(top), some(ground), _) if ground < top <= most and most - top < approach.margin =>
        rising
      (some(top), _, _) if top <= most => continue
      (some(_), some(ground), _) if ground <= most => "vegetation,"
      (some(top), some(ground), _) if ground != top => "uncertain,growth on high ground"
      (some(_), _, _) if near[at] => "uncertain,near a gap or the edge"
      (some(top), _, some(opened)) if opened > most or top - opened <= filter.roughness => {
        if is_above_drop(survey, filter, bare.radius, at) {
          "uncertain,above a sharp drop"
        } else {
          "ground,"
        }
      }
      (some(_), _, _) => "uncertain,a ridge or low brush"
      else => "unsurveyed,"
    }

    found.push(Finding { column, row, kind, surface, ground: bare.ground[at], limit: most })
  }

  found
}

// The first four are its worst cell's. `size` is in columns and rows.
pub data Job {
  column: Int,
  row: Int,
  above: Int,
  growth: Int,
  leave: Int?,
  trim: Int?,
  cells: Int,
  size: (Int, Int),
  action: Text,
}

fn Finding.work(self) -> Str {
  if @kind == "ground," { "report" } else if @kind == "unsurveyed," { "survey" } else { "growth" }
}

fn are_joined(a: Finding, b: Finding, cell: Int, join: Int) -> Bool {
  apart = max((a.column - b.column).abs(), (a.row - b.row).abs())
  a.work() == b.work() and (apart == 1 or apart * cell <= join)
}

fn action_for(cells: [Finding]) -> Text {
  if cells[0].work() != "growth" { return cells[0].work() }
  var steps = List<Text>()
  if cells.any(cell => cell.kind == "vegetation,") {
    steps.push("cut")
  } else if cells.any(cell => cell.kind == rising) {
    steps.push("cut soon")
  }

  if cells.any(cell => cell.kind.starts_with("uncertain")) { steps.push("look") }
  steps.join(" and ")
}

fn job_of(cells: [Finding], margin: Int) -> Job {
  worst =
    cells.sorted_by(cell => (cell.limit - (cell.surface else cell.limit), cell.row, cell.column))[0]
  (columns, rows) = (cells.map(cell => cell.column).sorted(), cells.map(cell => cell.row).sorted())
  to_cut = cells.filter(cell => cell.kind == "vegetation," or cell.kind == rising)
  Job {
    column: worst.column,
    row: worst.row,
    above: (worst.surface else worst.limit) - worst.limit,
    growth: (worst.surface else 0) - (worst.ground else 0),
    leave: to_cut.map(cell => max(cell.limit - margin - (cell.ground else 0), 0)).min(),
    trim: to_cut.map(cell => (cell.surface else 0) - (cell.limit - margin)).max(),
    cells: cells.size,
    size: (columns[cells.size - 1] - columns[0] + 1, rows[cells.size - 1] - rows[0] + 1),
    action: action_for(cells),
  }
}

// Grows each job from one of its cells. They're in the order of their worst cells in the file.
pub fn jobs(survey: Survey, filter: Filter, approach: Approach, join: Int) -> List<Job> {
  var left = findings(survey, filter, approach), found = List<Job>()
  while left.pop() is some(seed) {
    var members: List<Finding> = [seed], done = 0
    while done < members.size {
      members.append(left.filter(cell => are_joined(cell, members[done], survey.layout.cell, join)))
      left.retain(cell => not are_joined(cell, members[done], survey.layout.cell, join))
      done += 1
    }

    found.push(job_of(members, approach.margin))
  }

  found.sorted_by(job => (job.row, job.column))
}
