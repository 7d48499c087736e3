// Estimates the bare ground with a progressive morphological filter (Zhang et al., 2003).
//
// Sliding minimums and then maximums, which together are called an opening, shave off whatever is
// narrower than their window. As the window grows, a ridge is shaved a little at each step, but a
// tree goes all at once. So a cell's ground is lowered only by a step that drops it farther than
// the slope allowance can explain.
import ./area { Area }
import ./bounds { Bounds }
import ./grid { Grid }
import ./header { CellSize, Layout }
import ./heights { Cell, gap }
import ./levels { Level }
import ./sketch { Sketch }
import ./units { Length, Percent, centimeter, highest_cm, lowest_cm, one_in_one }
import ./windows { Plane, lanes }

// No two heights are farther apart than this.
const greatest_drop = highest_cm - lowest_cm

// A difference in height, in centimeters.
pub type Drop = Int where 0 <= it <= greatest_drop

// The last window is at least `window` wide. A drop within `roughness` is never taken for growth.
pub data Filter { window: Length, allowance: Percent, roughness: Drop }

data Step { radius: Size, allowed_drop: Drop }

fn Filter.widest_radius(self, cell: CellSize) -> Size {
  max((@window - cell).ceil_div(2 * cell), 1)
}

// The radius starts at one cell, and doubles until the window is wide enough.
fn Filter.steps(self, cell: CellSize) -> List<Step> {
  last = @widest_radius(cell)
  var steps = List<Step>(), radius = 0
  while radius < last {
    wider = min(max(2 * radius, 1), last)

    // A square's corners move out by the square root of two, which is just under 1.415.
    run = i128(wider - radius) * cell * 1415
    rise = -(-run * @allowance.units).floor_div(1000 * one_in_one * centimeter)
    steps.push(Step { radius: wider, allowed_drop: Int(min(rise + @roughness, greatest_drop)) })
    radius = wider
  }

  steps
}

// The width and height of the areas that it's quickest to work on.
pub fn tile_side(filter: Filter, layout: Layout) -> Size {
  max(512, 2 * filter.widest_radius(layout.cell))
}

// How far away a cell can be and still change another's ground. A maximum looks one radius away, at
// minimums that look one radius farther.
pub fn margin(filter: Filter, layout: Layout) -> Size { 2 * filter.widest_radius(layout.cell) }

// The cells that an area's ground depends on.
pub fn reach(filter: Filter, layout: Layout, area: Area) -> Area {
  area.grown(margin(filter, layout)).within(layout.area())
}

// No window is centered on a gap, just as none is centered off the grid. One that was could hold
// nothing but the tree at the gap's edge, and would keep it as ground.
inline fn leave_out_gaps<T: Level + Number>(edit out: [T], minimums: [T], surface: [T]) {
  require minimums.size >= out.size, surface.size >= out.size

  var at: Size = 0
  while at + lanes <= out.size {
    var row: [T; lanes] = [0; lanes]
    for k in 0..lanes {
      row[k] = if surface[at + k] == levels.top<T>() { 0 } else { minimums[at + k] }
    }

    for k in 0..lanes { out[at + k] = row[k] }
    at += lanes
  }
}

// A vector of cells, partway through the steps. `opened` is what the last window left of them.
data Progress<T> { ground: [T; lanes], opened: [T; lanes] }

// Takes some steps from the first on, for every cell of an area. Each step's minimums come from the
// last one's, and the area should be small enough for all of them to stay in the cache.
simd fn take_narrow_steps<T: Level + Number>(
  survey: Grid,
  steps: [Step],
  area: Area,
  base: Cell,
  has_gaps: Bool,
) -> List<Progress<T>> {
  vectors = area.width.ceil_div(lanes)
  around = area.grown(2 * steps[steps.size - 1].radius)
  var minimums = levels.load(survey, around, cell => levels.of<T>(cell, base))
  var progress = List<Progress<T>>()
  progress.reserve_exact(vectors * area.height)
  for y in area.top..area.end() {
    cells = minimums.row(y, area.left, vectors * lanes)
    for at in 0..cells.size by lanes {
      var row: [T; lanes] = [0; lanes]
      row.copy_from(cells[at..at + lanes])
      progress.push(Progress { ground: row, opened: row })
    }
  }

  surface = if has_gaps { copy minimums } else { Plane<T> { area, cells: [] } }
  var centers = copy surface, radius = 0
  for step in steps {
    minimums.widen_minimums(radius, step.radius)
    radius = step.radius
    if has_gaps {
      centers.area = minimums.area
      first = minimums.area.index(minimums.area.left, area.top - radius)
      end = minimums.area.index(minimums.area.left, area.end() + radius)
      shift = surface.area.index(minimums.area.left, minimums.area.top)
      leave_out_gaps(
        edit centers.cells[first..end],
        minimums.cells[first..],
        surface.cells[first + shift..],
      )
    }

    allowed = T.capped(u32(step.allowed_drop))
    used = if has_gaps { centers } else { minimums }
    used.each_maximum(area, radius, (y, x, now) => {
      edit cells = progress[y * vectors + x / lanes]
      for k in 0..lanes {
        cells.ground[k] = if levels.is_drop(cells.opened[k], now[k], allowed) {
          now[k]
        } else {
          cells.ground[k]
        }
      }

      cells.opened = now
    })
  }

  progress
}

// What one window leaves of an area, worked out from the survey alone.
simd fn opening<T: Level + Number>(survey: Grid, area: Area, radius: Size, base: Cell) -> Plane<T> {
  around = area.grown(2 * radius).within(survey.layout.area())
  depths = levels.load(
    survey,
    Area { ..around, width: around.width + lanes },
    cell => levels.depth<T>(cell, base),
  )
  levels.opening(depths, depths, around, area, radius, radius)
}

// Takes one step for part of `lowered`, and sets each cell that it lowers.
simd fn take_wide_step<T: Level + Number>(
  survey: Grid,
  last: Step,
  step: Step,
  part: Area,
  base: Cell,
  edit lowered: Plane<T>,
) {
  before = opening<T>(survey, part, last.radius, base)
  after = opening<T>(survey, part, step.radius, base)
  allowed = T.capped(u32(step.allowed_drop))
  for y in part.top..part.end() {
    (was, now) = (before.row(y, part.left, part.width), after.row(y, part.left, part.width))
    at = lowered.area.index(part.left, y)
    edit out = lowered.cells[at..at + part.width]
    for i in 0..out.size {
      out[i] = if levels.is_drop(was[i], now[i], allowed) { now[i] } else { out[i] }
    }
  }
}

// Turns one row's levels back into heights. `row` starts as the surface, which has the gaps.
// `lowered` is the same row from the wide steps, or is empty. Returns whether any cell went up.
inline fn finish_row<T: Level + Number>(
  edit row: [Cell],
  progress: [Progress<T>],
  lowered: [T],
  base: Cell,
) -> Bool {
  var is_raised = false
  for i, cells in progress {
    var ground = cells.ground
    if not lowered.is_empty() {
      wide = lowered[i * lanes..i * lanes + lanes]
      for k in 0..lanes {
        ground[k] = if wide[k] == levels.top<T>() { ground[k] } else { wide[k] }
      }
    }

    edit out = row[i * lanes..i * lanes + lanes]
    var found = [i32(0); lanes]
    for k in 0..lanes {
      found[k] = if out[k] == gap { gap } else { base +% ground[k].centimeters() }
    }

    for k in 0..lanes { is_raised |= found[k] > out[k] }
    for k in 0..lanes { out[k] = found[k] }
  }

  is_raised
}

// How the work is divided, which changes no answer. Steps up to `narrow_radius` are taken together,
// for `strip_height` rows at a time.
pub data Tuning { narrow_radius: Size = 32, strip_height: Size = 256 }

simd fn each_row_as<T: Level + Number>(
  survey: Grid,
  steps: [Step],
  coarse: Sketch,
  area: Area,
  base: Cell,
  tuning: Tuning,
  visit: fn([Cell]),
) {
  narrow = steps.count(step => step.radius <= tuning.narrow_radius)
  width = area.width.round_up(lanes)
  var lowered = Plane<T> { area: Area { ..area, width }, cells: [] }
  if narrow < steps.size {
    cells = area.grown(2 * steps[steps.size - 1].radius).within(survey.layout.area())
    limits = Bounds<T>.new(coarse, area, cells, base)
    for i in narrow..steps.size {
      (last, step) = (steps[i - 1], steps[i])
      for part in limits.parts_to_check(
        last.radius,
        step.radius,
        T.capped(u32(step.allowed_drop)),
      ) {
        lowered.cells.grow_to(lowered.area.size(), levels.top<T>())
        take_wide_step(survey, last, step, part, base, edit lowered)
      }
    }
  }

  var row = List.filled(width, gap)
  for top in area.top..area.end() by tuning.strip_height {
    strip = Area { ..area, top, height: min(tuning.strip_height, area.end() - top) }
    around = strip.grown(2 * steps[narrow - 1].radius)
    inside = around.within(survey.layout.area())
    has_gaps = inside != around or coarse.summary(inside).has_gap
    progress = take_narrow_steps<T>(survey, steps[..narrow], strip, base, has_gaps)
    for i in 0..strip.height {
      survey.read(top + i, area.left, edit row[..area.width])
      wide = if lowered.cells.is_empty() {
        lowered.cells[..]
      } else {
        lowered.row(top + i, area.left, width)
      }

      is_raised = finish_row(edit row, progress.chunk(i, width / lanes), wide, base)
      if is_raised { panic("an opening never raises a cell") }
      visit(row)
    }
  }
}

fn fits_16_bits(found: sketch.Summary) -> Bool { Int(found.highest) - found.lowest < 0xffff }

// Calls `visit` with the ground in each row of an area, filled out with gaps to a whole number of
// vectors. `coarse` has to cover the area's reach.
pub fn each_ground_row(
  survey: Grid,
  filter: Filter,
  coarse: Sketch,
  area: Area,
  tuning: Tuning = Tuning {},
  visit: fn([Cell]),
) {
  steps = filter.steps(survey.layout.cell)
  found = coarse.summary(reach(filter, survey.layout, area))
  base = min(found.lowest, highest_cm)
  if fits_16_bits(found) {
    each_row_as<u16>(survey, steps, coarse, area, base, tuning, visit)
  } else {
    each_row_as<u32>(survey, steps, coarse, area, base, tuning, visit)
  }
}

// What the widest window leaves of each cell of an area, with no allowance for slope, and whether
// that window has a gap in it or runs off the grid. Lower ground could be hiding there.
pub type Widest { layout: Layout, radius: Size, base: Cell, opened: Plane<u32>, gaps: Plane<u16>? }

pub fn Widest.new(survey: Grid, filter: Filter, coarse: Sketch, area: Area) -> Widest {
  layout = survey.layout
  radius = filter.widest_radius(layout.cell)
  found = coarse.summary(reach(filter, layout, area))
  base = min(found.lowest, highest_cm)
  opened = if fits_16_bits(found) {
    narrow = opening<u16>(survey, area, radius, base)
    Plane { area: narrow.area, cells: narrow.cells.map(u32) }
  } else {
    opening<u32>(survey, area, radius, base)
  }

  around = area.grown(radius).within(layout.area())
  gaps: Plane<u16>? = if coarse.summary(around).has_gap {
    levels.load<u16>(survey, around, cell => if cell == gap { 1 } else { 0 }).maximums(area, radius)
  } else {
    none
  }

  Widest { layout, radius, base, opened, gaps }
}

// This means nothing for a gap.
pub fn Widest.height(self, column: Int, row: Int) -> Int {
  Int(@base) + @opened.row(row, column, 1)[0]
}

pub fn Widest.is_near_gap(self, column: Int, row: Int) -> Bool {
  is_inside =
    @radius <= column < @layout.columns - @radius and @radius <= row < @layout.rows - @radius
  not is_inside or (@gaps is some(plane) and plane.row(row, column, 1)[0] != 0)
}
