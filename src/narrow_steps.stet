// Takes the first few steps of the filter for every cell of an area, in vector code.
//
// The survey's rows pass through all of the steps one at a time, so that only the last few rows of
// anything are kept, and those stay in the cache. Cells that are off the grid count as gaps.
import ./area { Area }
import ./grid { Grid }
import ./heights { Cell }
import ./levels { Level }
import ./terrain { Step }
import ./windows { Columns, lanes }

// The widest step that can be taken here.
pub const widest_radius = 32

// A row is done once those that are two radii below it have come, so this many are in progress.
const kept_rows = 2 * widest_radius + 1

// Makes windows `step` cells wider and taller, by covering each with four of the narrower ones.
// `older` has the last `step` rows that it was given, widened. `slot` is the oldest of those.
type Widener<T> { step: Size, older: List<T>, slot: Size = 0 }

fn Widener.new<T: Number>(step: Size, width: Size) -> Widener<T> {
  Widener { step, older: List<T>.filled(step * width, 0) }
}

// Each cell of `line` is the minimum of the window whose southwest corner is there. The line has
// some cells to spare after `width`.
inline fn Widener.widen<T: Number>(edit self, edit line: [T], width: Size) {
  step = @step
  edit older = @older[@slot * width..][..width]
  edit cells = line[..width + step]
  var at: Size = 0
  while at + lanes <= width {
    var newer: [T; lanes] = [0; lanes], least: [T; lanes] = [0; lanes]
    for k in 0..lanes { newer[k] = min(cells[at + k], cells[at + step + k]) }
    for k in 0..lanes { least[k] = min(newer[k], older[at + k]) }
    for k in 0..lanes { older[at + k] = newer[k] }
    for k in 0..lanes { cells[at + k] = least[k] }
    at += lanes
  }

  @slot = if @slot + 1 == step { 0 } else { @slot + 1 }
}

// No window is centered on a gap, just as none is centered off the grid. One that was could hold
// nothing but the tree at the gap's edge, and would keep it as ground.
inline fn leave_out_gaps<T: Level + Number>(edit out: [T], minimums: [T], surface: [T]) {
  require minimums.size >= out.size, surface.size >= out.size

  var at: Size = 0
  while at + lanes <= out.size {
    var row: [T; lanes] = [0; lanes]
    for k in 0..lanes {
      row[k] = if surface[at + k] == levels.top<T>() { 0 } else { minimums[at + k] }
    }

    for k in 0..lanes { out[at + k] = row[k] }
    at += lanes
  }
}

inline fn has_gap<T: Level + Number>(cells: [T]) -> Bool {
  var highest: [T; lanes] = [0; lanes], at: Size = 0, found = false
  while at + lanes <= cells.size {
    for k in 0..lanes { highest[k] = max(highest[k], cells[at + k]) }
    at += lanes
  }

  for k in 0..lanes { found |= highest[k] == levels.top<T>() }
  found
}

// One step. Its windows' corners start `before` cells west of the area, which is whole vectors.
type Stage<T> { radius: Size, allowed: T, before: Size, widener: Widener<T>, columns: Columns<T> }

// A vector of cells, partway through the steps. `opened` is what the last window left of them.
pub data Progress<T> { ground: [T; lanes], opened: [T; lanes] }

inline fn Progress.take_step<T: Number>(edit self, now: [T; lanes], allowed: T) {
  for k in 0..lanes {
    @ground[k] = if levels.is_drop(@opened[k], now[k], allowed) { now[k] } else { @ground[k] }
  }

  @opened = now
}

// Calls `visit` with the number of each row in the area, its surface and how far it has got. The
// area has to be whole vectors wide.
pub simd fn each_row<T: Level + Number>(
  survey: Grid,
  steps: [Step],
  area: Area,
  base: Cell,
  visit: fn(Int, [T], [Progress<T>]),
) {
  require steps.size > 0, steps[steps.size - 1].radius <= widest_radius, area.width % lanes == 0

  depth = 2 * steps[steps.size - 1].radius
  side = depth.round_up(lanes)
  around = Area { ..area.grown(depth), left: area.left - side, width: area.width + 2 * side }
  (width, vectors) = (around.width, area.width / lanes)

  // The first window is three cells wide, which takes one more widening.
  var first = Widener<T>.new(1, width), stages = List<Stage<T>>(), covered = 2
  for step in steps {
    (window, before) = (2 * step.radius + 1, (2 * step.radius).round_up(lanes))
    stages.push(Stage {
      radius: step.radius,
      allowed: T.capped(u32(step.allowed_drop)),
      before,
      widener: Widener<T>.new(window - covered, width),
      columns: Columns<T>.new(window, before + area.width),
    })

    covered = window
  }

  var surfaces = List<T>.filled(kept_rows * width, 0), has_gaps = [false; kept_rows]
  var progress =
    List.filled(kept_rows * vectors, Progress<T> { ground: [0; lanes], opened: [0; lanes] })
  var minimums = List<T>.filled(width + 2 * lanes, 0), centers = copy minimums, line = copy minimums
  for newest in 0..around.height {
    slot = newest % kept_rows
    edit surface = surfaces.chunk(slot, width)
    survey.look_ahead(around, around.top + newest)
    survey.read_as(around.top + newest, around.left, edit surface, cell => levels.of<T>(cell, base))
    has_gaps[slot] = has_gap(surface)
    minimums[..width].copy_from(surface)
    for i, edit cells in progress.chunk(slot, vectors) {
      own = surface[side + i * lanes..][..lanes]
      for k in 0..lanes { (cells.ground[k], cells.opened[k]) = (own[k], own[k]) }
    }

    first.widen(edit minimums, width)
    for edit stage in stages {
      stage.widener.widen(edit minimums, width)

      // These windows end at the newest row, and are the last that hold a cell in the row `done`.
      (middle, done) = (newest - stage.radius, newest - 2 * stage.radius)
      if newest < depth or done >= depth + area.height { continue }
      (from, count) = (side - stage.before, stage.before + area.width)
      if has_gaps[middle % kept_rows] {
        at = (middle % kept_rows) * width + from + stage.radius
        leave_out_gaps(edit centers[..count], minimums[from..], surfaces[at..])
        stage.columns.push(centers, edit line)
      } else {
        stage.columns.push(minimums[from..], edit line)
      }

      if done < depth { continue }
      edit row = progress.chunk(done % kept_rows, vectors)
      allowed = stage.allowed
      windows.slide_along(
        edit line[stage.before - 2 * stage.radius..],
        area.width,
        2 * stage.radius + 1,
        (x, now) => { row[x / lanes].take_step(now, allowed) },
      )
    }

    if newest >= 2 * depth {
      finished = (newest - depth) % kept_rows
      visit(
        newest - 2 * depth,
        surfaces[finished * width + side..][..area.width],
        progress.chunk(finished, vectors),
      )
    }
  }
}
