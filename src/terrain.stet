// Estimates the bare ground with a progressive morphological filter (Zhang et al., 2003).
//
// Sliding minimums and then maximums, which together are called an opening, shave off whatever is
// narrower than their window. As the window grows, a ridge is shaved a little at each step, but a
// tree goes all at once. So a cell's ground is lowered only by a step that takes off more than the
// slope allowance can explain.
//
// The first few steps change many cells, and narrow_steps.stet takes them everywhere. The rest
// change few, and wide_steps.stet takes them only where they might.
import ./area { Area }
import ./bounds { fits_in }
import ./cells { Cell, gap, is_cell }
import ./drops { Search }
import ./fields { is_greatest_near }
import ./grid { Grid }
import ./header { CellSize, Layout }
import ./land { fits_near, ground_matches, opened_matches }
import ./levels { Base, Level }
import ./model
import ./narrow_maximums { Progress }
import ./narrow_steps { Goal, Narrow }
import ./packed { Packed }
import ./sketch { Sketch }
import ./surface { Surface }
import ./units { Length, Percent, centimeter, highest_cm, lowest_cm, one_in_one }
import ./wide_steps
import ./windows { Plane, lanes }

// No two heights are farther apart than this.
const greatest_difference = highest_cm - lowest_cm

// In centimeters.
pub type HeightDifference = Int where 0 <= it <= greatest_difference

// The last window is at least `window` wide. A bump within `roughness` is never taken for growth.
pub data Filter { window: Length, allowance: Percent, roughness: HeightDifference }

// A step lowers a cell's ground only if its window takes off more than `tolerance`.
pub data Step { radius: Size, tolerance: HeightDifference }

pub fn Filter.widest_radius(self, cell: CellSize) -> Size {
  // It's the least whose window is wide enough.
  claim result >= 1, (2 * result + 1) * cell >= @window
  claim result == 1 or (2 * result - 1) * cell < @window

  max((@window - cell).ceil_div(2 * cell), 1)
}

// The steps that follow a window of some radius. The first follows a radius of 0.
pub spec fn Filter.steps_after(self, cell: CellSize, radius: Size) -> List<Step> {
  opaque

  decreases max(@widest_radius(cell) - radius, 0)
  claim every step in result { step.radius <= @widest_radius(cell) }
  claim radius >= @widest_radius(cell) or result.last()?.radius == @widest_radius(cell)

  last = @widest_radius(cell)
  if radius >= last { return [] }
  wider = min(max(2 * radius, 1), last)
  rise =
    ((wider - radius) * cell * 1415 * @allowance.units).ceil_div(1000 * one_in_one * centimeter)
  [Step { radius: wider, tolerance: min(rise + @roughness, greatest_difference) }]
    + @steps_after(cell, wider)
}

// The radius starts at one cell, and doubles until the window is wide enough.
fn Filter.steps(self, cell: CellSize) -> List<Step> {
  claim result == @steps_after(cell, 0)

  last = @widest_radius(cell)
  var steps = List<Step>(), radius = 0
  while radius < last {
    invariant 0 <= radius <= last, steps + @steps_after(cell, radius) == @steps_after(cell, 0)

    wider = min(max(2 * radius, 1), last)

    // A square's corners move out by the square root of two, which is just under 1.415.
    run = i128(wider - radius) * cell * 1415
    rise = -(-run * @allowance.units).floor_div(1000 * one_in_one * centimeter)
    steps.push(Step { radius: wider, tolerance: Int(min(rise + @roughness, greatest_difference)) })
    radius = wider
  }

  steps
}

// What the first step allows. A larger difference between two neighbors is sharp.
pub spec fn Filter.first_tolerance(self, cell: CellSize) -> Int {
  @steps_after(cell, 0).first()?.tolerance else 0
}

pub fn Filter.drop_search(self, cell: CellSize) -> Search {
  claim result.radius == @widest_radius(cell), result.allowed == @first_tolerance(cell)

  Search { radius: @widest_radius(cell), allowed: @steps(cell)[0].tolerance }
}

// The width and height of the areas that it's quickest to work on.
pub fn tile_side(filter: Filter, layout: Layout) -> Size {
  max(512, 2 * filter.widest_radius(layout.cell))
}

// How far away a cell can be and still change another's ground. A maximum looks one radius away, at
// minimums that look one radius farther.
pub fn border(filter: Filter, layout: Layout) -> Size { 2 * filter.widest_radius(layout.cell) }

// The cells that an area's ground depends on.
pub fn reach(filter: Filter, layout: Layout, area: Area) -> Area {
  claim result == area.reach(border(filter, layout), layout.area())

  area.grown(border(filter, layout)).within(layout.area())
}

// A cell's estimated ground, by the plain model.
pub spec fn plain_ground(survey: Surface, filter: Filter, x: Int, y: Int) -> Int {
  model.ground(survey, filter.steps_after(survey.layout.cell, 0), x, y)
}

// Whether a cell of a row is a gap, or else has the height of its level after all the steps.
spec fn is_finished<T: Level + Number>(
  row: [Cell],
  surface: [T],
  progress: [Progress<T>],
  lowered: [T],
  base: Int,
  at: Int,
) -> Bool {
  (some(cell), some(own), some(cells)) =
    (row.get(at), surface.get(at), progress.get(at / lanes)) else return false
  top = levels.top<T>()
  wide = lowered.get(at) else top
  level = if wide == top { cells.ground[at % lanes] } else { wide }
  if own == top { cell == gap } else { level > top or cell == base + level.value() }
}

// Turns one row's levels back into heights. `lowered` is the same row from the wide steps, or is
// empty. Returns whether any cell is above the surface.
inline fn finish_row<T: Level + Number>(
  edit row: [Cell],
  surface: [T],
  progress: [Progress<T>],
  lowered: [T],
  base: Base,
) -> Bool {
  claim every at in 0..progress.size * lanes {
    is_finished(row, surface, progress, lowered, base, at)
  }

  var is_raised = false
  for i, cells in progress {
    var ground = cells.ground
    if not lowered.is_empty() {
      wide = lowered[i * lanes..i * lanes + lanes]
      for k in 0..lanes {
        ground[k] = if wide[k] == levels.top<T>() { ground[k] } else { wide[k] }
      }
    }

    own = surface[i * lanes..i * lanes + lanes]
    for k in 0..lanes { is_raised |= ground[k] > own[k] }
    var found = [i32(0); lanes]
    for k in 0..lanes {
      found[k] = if own[k] == levels.top<T>() { gap } else { base +% ground[k].centimeters() }
    }

    edit out = row[i * lanes..i * lanes + lanes]
    for k in 0..lanes { out[k] = found[k] }
  }

  is_raised
}

// The estimated ground in an area. Its rows are `stride` apart in `cells`.
pub type Ground { pub readonly area: Area, stride: Size, cells: Packed }

pub spec fn Ground.at(self, x: Int, y: Int) -> Cell {
  @cells.at((y - @area.top) * @stride + x - @area.left)
}

// Fills `out` with a row's ground, from `column` on.
pub fn Ground.read(self, row: Int, column: Int, edit out: [Cell]) {
  claim every i in 0..out.size { out[i] == @at(column + i, row) }

  @cells.read((row - @area.top) * @stride + column - @area.left, edit out)
}

spec fn Ground.has_rows(self, rows: Int, survey: Surface, steps: [Step]) -> Bool {
  @cells.size == rows * @stride and every x: Int, y: Int {
    if @area.has(x, y) and y < @area.top + rows { @at(x, y) == model.ground(survey, steps, x, y) }
  }
}

// Steps that come later make no difference to the ground so far.
proof fn same_so_far(whole: land.Land, steps: [Step], count: Size, x: Int, y: Int) {
  require count <= steps.size
  claim whole.ground_after(steps[..count], count, x, y) == whole.ground_after(steps, count, x, y)
}

simd fn ground_as<T: Level + Number>(
  survey: Grid,
  steps: [Step],
  narrow: Size,
  coarse: Sketch,
  area: Area,
  base: Base,
) -> Ground {
  proved require coarse.of == survey.surface(), steps.size > 0
  spec radius = steps[steps.size - 1].radius
  spec whole = levels.land_in<T>(survey, base)
  proved require every step in steps { step.radius <= radius }
  proved require fits_in(coarse.of, base, whole.top, area.reach(2 * radius, survey.layout.area()))
  claim result.area == area, result.has_rows(area.height, coarse.of, steps)

  prove every x: Int, y: Int {
    (height, level) =
      (model.ground(coarse.of, steps, x, y), whole.ground_after(steps, steps.size, x, y))
    if area.has(x, y) {
      is_cell(height)
        and if whole.depths.at(x, y) == 0 {
          height == gap
        } else {
          level < whole.top and height == base + level
        }
    }
  } by {
    prove fits_near(coarse.of, base, whole.top, x, y, 2 * radius)
    if coarse.of.at(x, y) != gap {
      ground_matches(coarse.of, base, whole.top, steps, radius, x, y)
      model.ground_is_under_surface(coarse.of, steps, steps.size, x, y)
    }
  }

  lowered = wide_steps.lowered<T>(survey, coarse, steps, narrow, area, base)
  padded = Area { ..area, width: area.width.round_up(lanes) }
  goal: ProofOnly<Goal> = proof_only(Goal { land: whole, steps: steps[..narrow], area: padded })
  var rows = Narrow<T>.new(survey, steps[..narrow], padded, base)
  var row = List.filled(padded.width, gap)
  var ground = Ground { area, stride: padded.width, cells: Packed(padded.size()) }
  for done in 0..area.height {
    invariant rows.is_before(goal, survey, done), ground.has_rows(done, coarse.of, steps)

    rows.finish(survey, done, goal)
    (surface, progress) = rows.row(done, goal)
    y = area.top + done
    wide = if lowered.cells.is_empty() { surface[..0] } else { lowered.row(y, area.left, row.size) }
    is_raised = finish_row(edit row, surface, progress, wide, base)
    prove every i in 0..area.width {
      row[i] == model.ground(coarse.of, steps, area.left + i, y)
    } by {
      prove is_finished(row, surface, progress, wide, base, i)
      prove progress[i / lanes].ground[i % lanes].value()
        == whole.ground_after(goal.steps, narrow, area.left + i, y)
      same_so_far(whole, steps, narrow, area.left + i, y)
    }

    // The proof doesn't rest on this check.
    if is_raised { panic("an opening never raises a cell") }
    ground.cells.extend(row)
    prove every x in area.left..area.left + area.width { ground.at(x, y) == row[x - area.left] }
  }

  ground.cells.shrink_to_fit()
  ground
}

// The height of level 0 for some cells, and whether their levels fit in 16 bits.
fn scale_for(coarse: Sketch, cells: Area) -> (Base, Bool) {
  claim fits_in(coarse.of, result.0, if result.1 { 0xffff } else { 0xff_ffff }, cells)

  found = coarse.summary(cells)
  if found.highest > highest_cm { panic("the survey's heights are in range") }
  (min(found.lowest, highest_cm), Int(found.highest) - found.lowest < 0xffff)
}

// `coarse` has to cover the area's reach. `narrow_radius` says which steps count as narrow, which
// changes no answer.
pub fn Ground.new(
  survey: Grid,
  filter: Filter,
  coarse: Sketch,
  area: Area,
  narrow_radius: Size = narrow_steps.widest_radius,
) -> Ground {
  proved require coarse.of == survey.surface()
  claim result.area == area

  // Rules 1 and 4: it's never above the surface, and it's the plain model's to the centimeter.
  claim every x: Int, y: Int {
    if area.has(x, y) { result.at(x, y) <= survey.surface().at(x, y) }
  }

  claim every x: Int, y: Int {
    if area.has(x, y) {
      result.at(x, y) == plain_ground(survey.surface(), filter, x, y)
    }
  }

  steps = filter.steps(survey.layout.cell)
  narrow = steps.count(step => step.radius <= narrow_radius and step.radius.is_power_of_two())
  (base, fits_16_bits) = scale_for(coarse, reach(filter, survey.layout, area))
  prove every x: Int, y: Int {
    surface = survey.surface().at(x, y)
    if area.has(x, y) and surface != gap { model.ground(coarse.of, steps, x, y) <= surface }
  } by {
    model.ground_is_under_surface(coarse.of, steps, steps.size, x, y)
  }

  if fits_16_bits {
    ground_as<u16>(survey, steps, narrow, coarse, area, base)
  } else {
    ground_as<u32>(survey, steps, narrow, coarse, area, base)
  }
}

// What a window leaves of each surveyed cell of an area, over `base`.
fn opened_as<T: Level + Number>(survey: Grid, area: Area, radius: Size, base: Base) -> Plane<T> {
  spec surface = survey.surface()
  spec top = levels.top<T>().value()
  proved require fits_in(surface, base, top, area.reach(2 * radius, survey.layout.area()))
  claim has_opened(result, base, surface, area, radius)

  plane = wide_steps.opening<T>(survey, area, radius, base)
  prove every x: Int, y: Int {
    if area.has(x, y) and surface.at(x, y) != gap {
      base + plane.at(x, y) == model.opened(surface, x, y, radius)
    }
  } by {
    prove fits_near(surface, base, top, x, y, 2 * radius)
    opened_matches(surface, base, top, x, y, radius)
  }

  plane
}

spec fn has_opened<T: Level + Number>(
  plane: Plane<T>,
  base: Int,
  survey: Surface,
  area: Area,
  radius: Int,
) -> Bool {
  every x: Int, y: Int {
    if area.has(x, y) and survey.at(x, y) != gap {
      plane.area.has(x, y) and base + plane.at(x, y) == model.opened(survey, x, y, radius)
    }
  }
}

spec fn has_gaps(gaps: Plane<u16>?, survey: Surface, area: Area, radius: Int) -> Bool {
  every x: Int, y: Int {
    if area.has(x, y) and survey.layout.area().is_near(x, y, -radius) {
      is_near = model.is_near_gap(survey, x, y, radius)
      if gaps is some(plane) {
        plane.area.has(x, y) and is_near == (plane.at(x, y) != 0)
      } else {
        not is_near
      }
    }
  }
}

// Marks each cell of an area whose window has one of the grid's gaps. Returns none if none has.
fn gaps_near(survey: Grid, coarse: Sketch, area: Area, radius: Size) -> Plane<u16>? {
  proved require coarse.of == survey.surface()
  claim has_gaps(result, survey.surface(), area, radius)

  around = area.grown(radius).within(survey.layout.area())
  if not coarse.summary(around).has_gap { return none }
  marks = levels.load<u16>(survey, around, 0, cell => if cell == gap { 1 } else { 0 })
  prove every x: Int, y: Int {
    if area.has(x, y) and survey.layout.area().is_near(x, y, -radius) {
      model.is_near_gap(survey.surface(), x, y, radius)
        == (marks.field().most_near(x, y, radius) != 0)
    }
  } by {
    is_greatest_near(marks.field(), x, y, radius)
  }

  marks.maximums(area, radius)
}

// What the widest window leaves of each cell of an area, with no allowance for slope, and whether
// that window has a gap in it or runs off the grid. Lower ground could be hiding there.
pub type Widest {
  layout: Layout,
  pub readonly area: Area,
  pub readonly radius: Size,
  base: Base,
  opened: Plane<u32>,
  gaps: Plane<u16>?,
  pub readonly of: ProofOnly<Surface>,
}
  claim @of.layout == @layout, has_opened(@opened, @base, @of, @area, @radius)
  claim has_gaps(@gaps, @of, @area, @radius)

pub fn Widest.new(survey: Grid, filter: Filter, coarse: Sketch, area: Area) -> Widest {
  proved require coarse.of == survey.surface()
  claim result.of == survey.surface(), result.radius == filter.widest_radius(survey.layout.cell)
  claim result.area == area

  layout = survey.layout
  radius = filter.widest_radius(layout.cell)
  of: ProofOnly<Surface> = proof_only(survey.surface())

  // The windows would still pass over an empty area's border.
  if area.size() == 0 {
    return Widest { layout, area, radius, base: 0, opened: Plane<u32>.blank(area), gaps: none, of }
  }

  (base, fits_16_bits) = scale_for(coarse, reach(filter, layout, area))
  opened = if fits_16_bits {
    widened(opened_as<u16>(survey, area, radius, base))
  } else {
    opened_as<u32>(survey, area, radius, base)
  }

  gaps = gaps_near(survey, coarse, area, radius)
  Widest { layout, area, radius, base, opened, gaps, of }
}

fn widened(plane: Plane<u16>) -> Plane<u32> {
  claim result.area == plane.area, every x: Int, y: Int { result.at(x, y) == plane.at(x, y) }

  Plane { area: plane.area, cells: plane.cells.map(u32) }
}

// This means nothing for a gap.
pub fn Widest.height(self, column: Int, row: Int) -> Int {
  require @area.left <= column < @area.right(), @area.top <= row < @area.end()
  claim @of.at(column, row) == gap or result == model.opened(@of, column, row, @radius)

  Int(@base) + @opened.row(row, column, 1)[0]
}

pub fn Widest.is_near_gap(self, column: Int, row: Int) -> Bool {
  require @area.left <= column < @area.right(), @area.top <= row < @area.end()
  claim result == model.is_near_gap(@of, column, row, @radius)
  claim result or @of.layout.area().is_near(column, row, -@radius)

  is_inside =
    @radius <= column < @layout.columns - @radius and @radius <= row < @layout.rows - @radius
  prove is_inside
    or @of.at(column - @radius, row - @radius) == gap
    or @of.at(column + @radius, row + @radius) == gap
  not is_inside or (@gaps is some(plane) and plane.row(row, column, 1)[0] != 0)
}
