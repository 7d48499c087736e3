// Takes the filter's later steps, for just the parts of an area where they might change something.
import ./area { Area }
import ./bounds { Bounds }
import ./grid { Grid }
import ./levels { Base, Level }
import ./sketch { Sketch }
import ./terrain { Step }
import ./windows { Plane, lanes }

// The depths that a window needs for an area, and the part of the grid that they're for.
fn depths_around<T: Level + Number>(
  survey: Grid,
  area: Area,
  radius: Size,
  base: Base,
) -> (Plane<T>, Area) {
  around = area.grown(2 * radius).within(survey.layout.area())
  (levels.load(survey, around, lanes, cell => levels.depth<T>(cell, base)), around)
}

// What one window leaves of an area.
pub fn opening<T: Level + Number>(survey: Grid, area: Area, radius: Size, base: Base) -> Plane<T> {
  (depths, around) = depths_around<T>(survey, area, radius, base)
  levels.opening(depths, depths, around, area, radius, radius)
}

// Takes one step for part of `lowered`, and sets each cell that it lowers.
simd fn take_step<T: Level + Number>(
  survey: Grid,
  last: Step,
  step: Step,
  part: Area,
  base: Base,
  edit lowered: Plane<T>,
) {
  (depths, around) = depths_around<T>(survey, part, step.radius, base)
  before = levels.opening(depths, depths, around, part, last.radius, last.radius)
  after = levels.opening(depths, depths, around, part, step.radius, step.radius)
  allowed = T.capped(u32(step.allowed_drop))
  for y in part.top..part.end() {
    (was, now) = (before.row(y, part.left, part.width), after.row(y, part.left, part.width))
    at = lowered.area.index(part.left, y)
    edit out = lowered.cells[at..at + part.width]
    for i in 0..out.size {
      out[i] = if levels.is_drop(was[i], now[i], allowed) { now[i] } else { out[i] }
    }
  }
}

// Takes the steps after the first of `steps`. Returns the level that they lower each cell to, or
// the top level where they don't, or none if they lower nothing.
pub fn lowered<T: Level + Number>(
  survey: Grid,
  coarse: Sketch,
  steps: [Step],
  area: Area,
  base: Base,
) -> Plane<T>? {
  if steps.size < 2 { return none }
  reach = area.grown(2 * steps[steps.size - 1].radius).within(survey.layout.area())
  limits = Bounds<T>.new(coarse, area, reach, base)
  var found = Plane<T> { area: Area { ..area, width: area.width.round_up(lanes) }, cells: [] }
  for i in 1..steps.size {
    (last, step) = (steps[i - 1], steps[i])
    allowed = T.capped(u32(step.allowed_drop))
    for part in limits.parts_to_check(last.radius, step.radius, allowed) {
      found.cells.grow_to(found.area.size(), levels.top<T>())
      take_step(survey, last, step, part, base, edit found)
    }
  }

  if found.cells.is_empty() { none } else { found }
}
