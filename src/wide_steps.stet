// Takes the filter's later steps, for just the parts of an area where they might change something.
import ./area { Area, is_in_any }
import ./bounds { Bounds, fits_in }
import ./fields { is_greatest_near }
import ./grid { Grid }
import ./land { Land }
import ./levels { Base, Level, land_in }
import ./sketch { Sketch }
import ./terrain { Step }
import ./windows { Plane, lanes }

// The depths that a window needs for an area, and the part of the grid that they're for.
fn depths_around<T: Level + Number>(
  survey: Grid,
  area: Area,
  radius: Size,
  base: Base,
) -> (Plane<T>, Area) {
  claim every x: Int, y: Int {
    (result.1.has(x, y) or result.0.at(x, y) == 0)
      and (not area.is_near(x, y, 2 * radius)
        or result.0.at(x, y) == land_in<T>(survey, base).depths.at(x, y))
  }

  around = area.grown(2 * radius).within(survey.layout.area())
  (levels.load(survey, around, lanes, cell => levels.depth<T>(cell, base)), around)
}

// What one window leaves of an area.
pub fn opening<T: Level + Number>(survey: Grid, area: Area, radius: Size, base: Base) -> Plane<T> {
  claim result.area == Area { ..area, width: area.width.round_up(lanes) }
  claim every x: Int, y: Int {
    if area.has(x, y) {
      result.at(x, y) == land_in<T>(survey, base).opened(x, y, radius)
    }
  }

  (depths, around) = depths_around<T>(survey, area, radius, base)
  levels.opening(depths, depths, around, area, radius, radius, proof_only(land_in<T>(survey, base)))
}

spec fn lowers(land: Land, last: Step, step: Step, x: Int, y: Int) -> Bool {
  land.lowering(x, y, last.radius, step.radius) > min(step.tolerance, land.top)
}

// Takes one step for part of `lowered`, and sets each cell that it lowers.
simd fn take_step<T: Level + Number>(
  survey: Grid,
  last: Step,
  step: Step,
  part: Area,
  base: Base,
  edit lowered: Plane<T>,
) {
  require lowered.area.holds(part), last.radius <= step.radius
  spec land = land_in<T>(survey, base)
  claim every x: Int, y: Int {
    is_lowered = part.has(x, y) and lowers(land, last, step, x, y)
    lowered.at(x, y)
      == if is_lowered { land.opened(x, y, step.radius) } else { (old lowered).at(x, y) }
  }

  (depths, around) = depths_around<T>(survey, part, step.radius, base)
  before = levels.opening(depths, depths, around, part, last.radius, last.radius, proof_only(land))
  after = levels.opening(depths, depths, around, part, step.radius, step.radius, proof_only(land))
  allowed = T.capped(u32(step.tolerance))
  for row in part.top..part.end() {
    invariant every x: Int, y: Int {
      is_lowered = part.has(x, y) and y < row and lowers(land, last, step, x, y)
      lowered.at(x, y)
        == if is_lowered { land.opened(x, y, step.radius) } else { (old lowered).at(x, y) }
    }

    (was, now) = (before.row(row, part.left, part.width), after.row(row, part.left, part.width))
    at = lowered.area.index(part.left, row)
    lower_row(edit lowered.cells[at..at + part.width], was, now, allowed)
  }
}

inline fn lower_row<T: Level + Number>(edit out: [T], was: [T], now: [T], allowed: T) {
  require was.size == out.size, now.size == out.size
  claim every i in 0..out.size {
    out[i] == if was[i].value() - now[i].value() > allowed.value() { now[i] } else { (old out)[i] }
  }

  for i in 0..out.size {
    out[i] = if levels.falls_too_far(was[i], now[i], allowed) { now[i] } else { out[i] }
  }
}

// The level that a cell is lowered to, where a plane with no cells lowers nothing.
pub spec fn lowered_to<T: Level + Number>(plane: Plane<T>, x: Int, y: Int) -> Int {
  if plane.cells.is_empty() { levels.top<T>().value() } else { plane.at(x, y) }
}

// Takes one step wherever the bounds leave room for it to lower a cell.
fn take_step_within<T: Level + Number>(
  survey: Grid,
  limits: Bounds<T>,
  last: Step,
  step: Step,
  base: Base,
  edit found: Plane<T>,
) {
  spec land = land_in<T>(survey, base)
  proved require limits.land == land, limits.reaches(max(last.radius, step.radius))
  proved require found.cells.is_empty() or found.cells.size == found.area.width * found.area.height
  claim found.cells.is_empty() or found.cells.size == found.area.width * found.area.height
  claim every x: Int, y: Int {
    if limits.area.has(x, y) and found.area.has(x, y) and land.depths.at(x, y) != 0 {
      lowered_to(found, x, y)
        == if lowers(land, last, step, x, y) {
          land.opened(x, y, step.radius)
        } else {
          lowered_to(old found, x, y)
        }
    }
  }

  parts = limits.parts_to_check(last.radius, step.radius, T.capped(u32(step.tolerance)))
  if parts.is_empty() { return }
  found.cells.grow_to(found.area.size(), levels.top<T>())
  for done, part in parts {
    invariant every x: Int, y: Int {
      is_lowered = is_in_any(parts[..done], x, y) and lowers(land, last, step, x, y)
      if found.area.has(x, y) {
        found.at(x, y)
          == if is_lowered { land.opened(x, y, step.radius) } else { lowered_to(old found, x, y) }
      }
    }

    take_step(survey, last, step, part, base, edit found)
  }
}

// Whether each surveyed cell's ground after `count` steps is what the plane lowers it to, or else
// is as it was after the first `narrow`.
pub spec fn is_lowered<T: Level + Number>(
  plane: Plane<T>,
  land: Land,
  steps: [Step],
  narrow: Int,
  count: Int,
  area: Area,
) -> Bool {
  every x: Int, y: Int {
    level = lowered_to(plane, x, y)
    if area.has(x, y) and land.depths.at(x, y) != 0 {
      land.ground_after(steps, count, x, y)
        == if level == land.top { land.ground_after(steps, narrow, x, y) } else { level }
    }
  }
}

// Takes the steps after the first `narrow`. Returns the level that they lower each cell to, or the
// top level where they don't. If they lower nothing, the plane may have no cells.
pub fn lowered<T: Level + Number>(
  survey: Grid,
  coarse: Sketch,
  steps: [Step],
  narrow: Size,
  area: Area,
  base: Base,
) -> Plane<T> {
  require 0 < narrow <= steps.size
  spec land = land_in<T>(survey, base)
  spec radius = steps[steps.size - 1].radius
  proved require coarse.of == survey.surface(), every step in steps { step.radius <= radius }
  proved require fits_in(coarse.of, base, land.top, area.reach(2 * radius, survey.layout.area()))
  claim result.area == Area { ..area, width: area.width.round_up(lanes) }
  claim is_lowered(result, land, steps, narrow, steps.size, area)

  var found = Plane<T> { area: Area { ..area, width: area.width.round_up(lanes) }, cells: [] }
  if narrow == steps.size { return found }
  reach = area.grown(2 * steps[steps.size - 1].radius).within(survey.layout.area())
  limits = Bounds<T>.new(coarse, area, reach, base)
  for i in narrow..steps.size {
    invariant is_lowered(found, land, steps, narrow, i, area)

    prove every x: Int, y: Int { land.opened(x, y, steps[i - 1].radius) <= land.top } by {
      is_greatest_near(land.minimums(steps[i - 1].radius), x, y, steps[i - 1].radius)
    }

    take_step_within(survey, limits, steps[i - 1], steps[i], base, edit found)
  }

  found
}
