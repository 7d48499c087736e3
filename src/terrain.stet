// Estimates the bare ground with a progressive morphological filter (Zhang et al., 2003).
//
// Sliding minimums and then maximums, which together are called an opening, shave off whatever is
// narrower than their window. As the window grows, a ridge is shaved a little at each step, but a
// tree goes all at once. So a cell's ground is lowered only by a step that drops it farther than
// the slope allowance can explain.
//
// The first few steps change many cells, and narrow_steps.stet takes them everywhere. The rest
// change few, and wide_steps.stet takes them only where they might.
import ./area { Area }
import ./grid { Grid }
import ./header { CellSize, Layout }
import ./heights { Cell, gap }
import ./levels { Base, Level }
import ./narrow_steps { Progress }
import ./sketch { Sketch }
import ./units { Length, Percent, centimeter, highest_cm, lowest_cm, one_in_one }
import ./wide_steps
import ./windows { Plane, lanes }

// No two heights are farther apart than this.
const greatest_drop = highest_cm - lowest_cm

// A difference in height, in centimeters.
pub type Drop = Int where 0 <= it <= greatest_drop

// The last window is at least `window` wide. A drop within `roughness` is never taken for growth.
pub data Filter { window: Length, allowance: Percent, roughness: Drop }

pub data Step { radius: Size, allowed_drop: Drop }

fn Filter.widest_radius(self, cell: CellSize) -> Size {
  max((@window - cell).ceil_div(2 * cell), 1)
}

// The radius starts at one cell, and doubles until the window is wide enough.
fn Filter.steps(self, cell: CellSize) -> List<Step> {
  last = @widest_radius(cell)
  var steps = List<Step>(), radius = 0
  while radius < last {
    wider = min(max(2 * radius, 1), last)

    // A square's corners move out by the square root of two, which is just under 1.415.
    run = i128(wider - radius) * cell * 1415
    rise = -(-run * @allowance.units).floor_div(1000 * one_in_one * centimeter)
    steps.push(Step { radius: wider, allowed_drop: Int(min(rise + @roughness, greatest_drop)) })
    radius = wider
  }

  steps
}

// The width and height of the areas that it's quickest to work on.
pub fn tile_side(filter: Filter, layout: Layout) -> Size {
  max(512, 2 * filter.widest_radius(layout.cell))
}

// How far away a cell can be and still change another's ground. A maximum looks one radius away, at
// minimums that look one radius farther.
pub fn margin(filter: Filter, layout: Layout) -> Size { 2 * filter.widest_radius(layout.cell) }

// The cells that an area's ground depends on.
pub fn reach(filter: Filter, layout: Layout, area: Area) -> Area {
  area.grown(margin(filter, layout)).within(layout.area())
}

// Turns one row's levels back into heights. `lowered` is the same row from the wide steps, or is
// empty. Returns whether any cell is above the surface.
inline fn finish_row<T: Level + Number>(
  edit row: [Cell],
  surface: [T],
  progress: [Progress<T>],
  lowered: [T],
  base: Base,
) -> Bool {
  var is_raised = false
  for i, cells in progress {
    var ground = cells.ground
    if not lowered.is_empty() {
      wide = lowered[i * lanes..i * lanes + lanes]
      for k in 0..lanes {
        ground[k] = if wide[k] == levels.top<T>() { ground[k] } else { wide[k] }
      }
    }

    own = surface[i * lanes..i * lanes + lanes]
    for k in 0..lanes { is_raised |= ground[k] > own[k] }
    var found = [i32(0); lanes]
    for k in 0..lanes {
      found[k] = if own[k] == levels.top<T>() { gap } else { base +% ground[k].centimeters() }
    }

    edit out = row[i * lanes..i * lanes + lanes]
    for k in 0..lanes { out[k] = found[k] }
  }

  is_raised
}

simd fn each_row_as<T: Level + Number>(
  survey: Grid,
  steps: [Step],
  narrow: Size,
  coarse: Sketch,
  area: Area,
  base: Base,
  visit: fn([Cell]),
) {
  lowered = wide_steps.lowered<T>(survey, coarse, steps[narrow - 1..], area, base)
  width = area.width.round_up(lanes)
  var row = List.filled(width, gap)
  narrow_steps.each_row<T>(
    survey,
    steps[..narrow],
    Area { ..area, width },
    base,
    (y, surface, progress) => {
      wide = if lowered is some(plane) {
        plane.row(area.top + y, area.left, width)
      } else {
        surface[..0]
      }

      is_raised = finish_row(edit row, surface, progress, wide, base)
      if is_raised { panic("an opening never raises a cell") }
      visit(row)
    },
  )
}

fn fits_16_bits(found: sketch.Summary) -> Bool { Int(found.highest) - found.lowest < 0xffff }

// Calls `visit` with the ground in each row of an area, filled out to a whole number of vectors.
// `coarse` has to cover the area's reach. `narrow_radius` says which steps count as narrow, which
// changes no answer.
pub fn each_ground_row(
  survey: Grid,
  filter: Filter,
  coarse: Sketch,
  area: Area,
  narrow_radius: Size = narrow_steps.widest_radius,
  visit: fn([Cell]),
) {
  steps = filter.steps(survey.layout.cell)
  narrow = steps.count(step => step.radius <= narrow_radius and step.radius.is_power_of_two())
  found = coarse.summary(reach(filter, survey.layout, area))
  base = min(found.lowest, highest_cm)
  if fits_16_bits(found) {
    each_row_as<u16>(survey, steps, narrow, coarse, area, base, visit)
  } else {
    each_row_as<u32>(survey, steps, narrow, coarse, area, base, visit)
  }
}

// What the widest window leaves of each cell of an area, with no allowance for slope, and whether
// that window has a gap in it or runs off the grid. Lower ground could be hiding there.
pub type Widest { layout: Layout, radius: Size, base: Base, opened: Plane<u32>, gaps: Plane<u16>? }

pub fn Widest.new(survey: Grid, filter: Filter, coarse: Sketch, area: Area) -> Widest {
  layout = survey.layout
  radius = filter.widest_radius(layout.cell)
  found = coarse.summary(reach(filter, layout, area))
  base = min(found.lowest, highest_cm)
  opened = if fits_16_bits(found) {
    narrow = wide_steps.opening<u16>(survey, area, radius, base)
    Plane { area: narrow.area, cells: narrow.cells.map(u32) }
  } else {
    wide_steps.opening<u32>(survey, area, radius, base)
  }

  around = area.grown(radius).within(layout.area())
  gaps: Plane<u16>? = if coarse.summary(around).has_gap {
    levels.load<u16>(survey, around, 0, cell => if cell == gap { 1 } else { 0 })
      .maximums(area, radius)
  } else {
    none
  }

  Widest { layout, radius, base, opened, gaps }
}

// This means nothing for a gap.
pub fn Widest.height(self, column: Int, row: Int) -> Int {
  Int(@base) + @opened.row(row, column, 1)[0]
}

pub fn Widest.is_near_gap(self, column: Int, row: Int) -> Bool {
  is_inside =
    @radius <= column < @layout.columns - @radius and @radius <= row < @layout.rows - @radius
  not is_inside or (@gaps is some(plane) and plane.row(row, column, 1)[0] != 0)
}
