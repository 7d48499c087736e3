// Estimates the bare ground with a progressive morphological filter (Zhang et al., 2003).
//
// Sliding minimums and then maximums, which together are called an opening, shave off whatever is
// narrower than their window. As the window grows, a ridge is shaved a little at each step, but a
// tree goes all at once. So a cell's ground is lowered only by a step that drops it farther than
// the slope allowance can explain.
import ./grid { Grid }
import ./header { CellSize, Layout }
import ./heights { Cell, bottom, gap }
import ./units { Length, Percent, centimeter, highest_cm, lowest_cm, one_in_one }
import ./windows { Area }

// No two heights are farther apart than this.
const greatest_drop = highest_cm - lowest_cm

// A difference in height, in centimeters.
pub type Drop = Int where 0 <= it <= greatest_drop

// The last window is at least `window` wide. A drop within `roughness` is never taken for growth.
pub data Filter { window: Length, allowance: Percent, roughness: Drop }

data Step { radius: Size, allowed_drop: Drop }

fn Filter.widest_radius(self, cell: CellSize) -> Size {
  max((@window - cell).ceil_div(2 * cell), 1)
}

// The radius starts at one cell, and doubles until the window is wide enough.
fn Filter.steps(self, cell: CellSize) -> List<Step> {
  last = @widest_radius(cell)
  var steps = List<Step>(), radius = 0
  while radius < last {
    wider = min(max(2 * radius, 1), last)

    // A square's corners move out by the square root of two, which is just under 1.415.
    run = i128(wider - radius) * cell * 1415
    rise = -(-run * @allowance.units).floor_div(1000 * one_in_one * centimeter)
    steps.push(Step { radius: wider, allowed_drop: Int(min(rise + @roughness, greatest_drop)) })
    radius = wider
  }

  steps
}

// Takes one step for part of a row, given what the step's window leaves of it.
simd fn lower(edit ground: [Cell], edit opened: [Cell], wider: [Cell], allowed_drop: Drop) {
  require opened.size == ground.size, wider.size == ground.size

  allowed = i32(allowed_drop)
  for i in 0..ground.size {
    now = if opened[i] == gap { gap } else { wider[i] }
    ground[i] = if now < opened[i] - allowed { now } else { ground[i] }
    opened[i] = now
  }
}

// No window is centered on a gap, just as none is centered off the grid. One that was could hold
// nothing but the tree at the gap's edge, and would keep it as ground.
simd fn leave_out_gaps(edit out: [Cell], minimums: [Cell], surface: [Cell]) {
  require minimums.size == out.size, surface.size == out.size

  for i in 0..out.size {
    out[i] = if surface[i] == gap { bottom } else { minimums[i] }
  }
}

simd fn has_gap(cells: [Cell]) -> Bool {
  var highest: Cell = bottom
  for cell in cells { highest = max(highest, cell) }
  highest == gap
}

simd fn is_anywhere_above(ground: [Cell], surface: [Cell]) -> Bool {
  require surface.size == ground.size

  var found = false
  for i in 0..ground.size { found |= ground[i] > surface[i] }
  found
}

// Memory that one tile leaves for the next.
type Buffers { minimums: List<Cell> = [], spare: List<Cell> = [], scratch: List<Cell> = [] }

// Takes every step for one tile, while its cells are in the cache. `ground` and `opened` start at
// the tile's first cell, and their rows are `stride` apart.
fn filter_tile(
  survey: Grid,
  tile: Area,
  steps: [Step],
  edit ground: [Cell],
  edit opened: [Cell],
  stride: Size,
  edit buffers: Buffers,
) {
  columns = survey.layout.columns

  // A maximum looks one radius away, at minimums that look one radius farther.
  around = tile.grown(2 * steps[steps.size - 1].radius, columns, survey.layout.rows)
  inside = Area { ..tile, left: tile.left - around.left, top: tile.top - around.top }
  edit minimums = buffers.minimums
  edit spare = buffers.spare
  minimums.clear()
  for y in around.top..around.end() {
    minimums.extend(survey.cells(y, around.left, around.right()))
  }

  spare.grow_to(minimums.size, 0)
  spare.truncate(minimums.size)

  has_gaps = has_gap(minimums)
  var radius = 0
  for step in steps {
    windows.widen_minimums(minimums, edit spare, around.width, step.radius - radius)
    swap(edit minimums, edit spare)
    radius = step.radius

    if has_gaps {
      used = inside.grown(radius, around.width, around.height)
      for y in used.top..used.end() {
        (from, to) = (y * around.width + used.left, y * around.width + used.right())
        surface = survey.cells(around.top + y, around.left + used.left, around.left + used.right())
        leave_out_gaps(edit spare[from..to], minimums[from..to], surface)
      }
    }

    centers = if has_gaps { spare[..] } else { minimums[..] }
    windows.each_row_of_maximums(
      centers,
      around.width,
      inside,
      radius,
      edit buffers.scratch,
      (y, wider) => {
        from = (y - inside.top) * stride
        to = from + tile.width
        lower(edit ground[from..to], edit opened[from..to], wider, step.allowed_drop)
      },
    )
  }
}

// The width and height of the areas that it's quickest to work on.
pub fn tile_size(filter: Filter, layout: Layout) -> (Size, Size) {
  side = max(256, 2 * filter.widest_radius(layout.cell))
  (2 * side, side)
}

// The ground and what the widest window leaves, in just one area.
fn filter_area(survey: Grid, filter: Filter, area: Area) -> (List<Cell>, List<Cell>) {
  var ground = List<Cell>(), buffers = Buffers {}
  for y in area.top..area.end() { ground.extend(survey.cells(y, area.left, area.right())) }
  var opened = copy ground
  surface = copy ground
  steps = filter.steps(survey.layout.cell)
  filter_tile(survey, area, steps, edit ground, edit opened, area.width, edit buffers)
  if is_anywhere_above(ground, surface) { panic("an opening never raises a cell") }
  (ground, opened)
}

pub fn ground_in(survey: Grid, filter: Filter, area: Area) -> List<Cell> {
  filter_area(survey, filter, area).0
}

// What the widest window leaves of each cell, with no allowance for slope, and whether that window
// has a gap in it or runs off the grid. Lower ground could be hiding there.
pub data Widest { opened: List<Cell>, near_gaps: List<Bool> }

pub fn widest_in(survey: Grid, filter: Filter, area: Area) -> Widest {
  if area.width == 0 { return Widest { opened: [], near_gaps: [] } }

  (columns, rows) = (survey.layout.columns, survey.layout.rows)
  radius = filter.widest_radius(survey.layout.cell)
  var near = List.filled(area.width * area.height, true), scratch = List<Cell>()
  (left, right) = (max(area.left, radius), min(area.right(), columns - radius))
  (top, end) = (max(area.top, radius), min(area.end(), rows - radius))
  if left < right and top < end {
    inside = Area { left: radius, top: radius, width: right - left, height: end - top }
    var cells = List<Cell>()
    for y in top - radius..end + radius {
      cells.extend(survey.cells(y, left - radius, right + radius))
    }

    windows.each_row_of_maximums(
      cells,
      inside.width + 2 * radius,
      inside,
      radius,
      edit scratch,
      (y, highest) => {
        mark_gaps(edit near[area.index(left, top + y - radius)..], highest)
      },
    )
  }

  Widest { opened: filter_area(survey, filter, area).1, near_gaps: near }
}

simd fn mark_gaps(edit out: [Bool], cells: [Cell]) {
  require out.size >= cells.size

  for i, cell in cells { out[i] = cell == gap }
}
