// The filter as README.md words it, one cell at a time and in centimeters. The vector code is
// proved to give these heights. None of this is built, so it's as slow as it likes.
import ./approach { Side }
import ./cells { gap }
import ./fields { Field, field_of, is_greatest_near, same_near }
import ./surface { Surface }
import ./terrain { Step }
import ./units { lowest_cm }

// The lowest cell in a window. A gap is above every height, so this passes over those.
pub spec fn lowest(survey: Surface, x: Int, y: Int, radius: Int) -> Int {
  opaque
  gap - upside_down(survey).most_near(x, y, radius)
}

pub spec fn upside_down(survey: Surface) -> Field {
  field_of(survey.layout.area(), (x, y) => gap - survey.at(x, y))
}

// What a window leaves of a cell: the highest of the minimums of the windows that hold it.
pub spec fn opened(survey: Surface, x: Int, y: Int, radius: Int) -> Int {
  opaque
  lowest_cm + minimums(survey, radius).most_near(x, y, radius)
}

// Each window's minimum, over the lowest height that there is. None is centered on a gap.
pub spec fn minimums(survey: Surface, radius: Int) -> Field {
  field_of(survey.layout.area(), (x, y) => {
    if survey.at(x, y) == gap { 0 } else { lowest(survey, x, y, radius) - lowest_cm }
  })
}

// A surveyed cell's ground after the first `count` steps.
pub spec fn ground_after(survey: Surface, steps: [Step], count: Int, x: Int, y: Int) -> Int {
  opaque

  decreases max(count, 0)

  if not (0 < count <= steps.size) { return survey.at(x, y) }
  before = if count == 1 { survey.at(x, y) } else { opened(survey, x, y, steps[count - 2].radius) }
  after = opened(survey, x, y, steps[count - 1].radius)
  if before - after > steps[count - 1].tolerance { return after }
  ground_after(survey, steps, count - 1, x, y)
}

pub spec fn ground(survey: Surface, steps: [Step], x: Int, y: Int) -> Int {
  if survey.at(x, y) == gap { gap } else { ground_after(survey, steps, steps.size, x, y) }
}

// Whether a window has a gap in it, or runs off the grid.
pub spec fn is_near_gap(survey: Surface, column: Int, row: Int, radius: Int) -> Bool {
  opaque
  any y in row - radius..row + radius + 1 {
    any x in column - radius..column + radius + 1 { survey.at(x, y) == gap }
  }
}

spec fn neighbor(x: Int, y: Int, way: Side) -> (Int, Int) {
  match way {
    :north => (x, y - 1)
    :south => (x, y + 1)
    :east => (x + 1, y)
    :west => (x - 1, y)
  }
}

// Whether a walk of `count` cells one way meets a sharp step, and the first such step goes down. A
// step is sharp if its two heights differ by more than `allowed`.
pub spec fn meets_drop(
  survey: Surface,
  x: Int,
  y: Int,
  way: Side,
  count: Int,
  allowed: Int,
) -> Bool {
  decreases max(count, 0)

  if count <= 0 { return false }
  (next_x, next_y) = neighbor(x, y, way)
  fall = Int(survey.at(x, y)) - survey.at(next_x, next_y)
  if fall.abs() > allowed { return fall > 0 }
  meets_drop(survey, next_x, next_y, way, count - 1, allowed)
}

pub spec fn is_above_drop(survey: Surface, x: Int, y: Int, radius: Int, allowed: Int) -> Bool {
  opaque
  any way: Side { meets_drop(survey, x, y, way, radius, allowed) }
}

// Rule 1. The ground is never above the surface, and nor is it below the lowest height there is.
pub proof fn ground_is_under_surface(survey: Surface, steps: [Step], count: Size, x: Int, y: Int) {
  require lowest_cm <= survey.at(x, y) < gap
  claim lowest_cm <= ground_after(survey, steps, count, x, y) <= survey.at(x, y)

  if 0 < count <= steps.size {
    ground_is_under_surface(survey, steps, count - 1, x, y)

    // The window that gives the maximum holds this cell, so its minimum is no higher.
    radius = steps[count - 1].radius
    center = minimums(survey, radius).peak_near(x, y, radius)
    is_greatest_near(minimums(survey, radius), x, y, radius)
    is_greatest_near(upside_down(survey), center.0, center.1, radius)
  }
}

// A window's result depends only on the cells within two radii.
pub proof fn opened_is_local(a: Surface, b: Surface, column: Int, row: Int, radius: Size) {
  require a.agrees_near(b, column, row, 2 * radius)
  claim opened(a, column, row, radius) == opened(b, column, row, radius)

  prove every y in row - radius..row + radius + 1, x in column - radius..column + radius + 1 {
    lowest(a, x, y, radius) == lowest(b, x, y, radius)
  } by {
    same_near(upside_down(a), upside_down(b), x, y, radius)
  }

  same_near(minimums(a, radius), minimums(b, radius), column, row, radius)
}

pub proof fn drop_is_local(a: Surface, b: Surface, x: Int, y: Int, radius: Size, allowed: Int) {
  require a.agrees_near(b, x, y, radius)
  claim is_above_drop(a, x, y, radius, allowed) == is_above_drop(b, x, y, radius, allowed)

  prove every way: Side {
    meets_drop(a, x, y, way, radius, allowed) == meets_drop(b, x, y, way, radius, allowed)
  } by {
    walk_is_local(a, b, x, y, way, radius, allowed)
  }
}

proof fn walk_is_local(
  a: Surface,
  b: Surface,
  x: Int,
  y: Int,
  way: Side,
  count: Size,
  allowed: Int,
) {
  require a.agrees_near(b, x, y, count)
  claim meets_drop(a, x, y, way, count, allowed) == meets_drop(b, x, y, way, count, allowed)

  (next_x, next_y) = neighbor(x, y, way)
  if count > 0 { walk_is_local(a, b, next_x, next_y, way, count - 1, allowed) }
}

pub proof fn ground_is_local(a: Surface, b: Surface, steps: [Step], radius: Size, x: Int, y: Int) {
  require a.agrees_near(b, x, y, 2 * radius), every step in steps { step.radius <= radius }
  claim ground(a, steps, x, y) == ground(b, steps, x, y)

  prove every step in steps { opened(a, x, y, step.radius) == opened(b, x, y, step.radius) } by {
    opened_is_local(a, b, x, y, step.radius)
  }
}
