// Takes the first few steps of the filter for every cell of an area, in vector code.
//
// The survey's rows pass through all of the steps one at a time, so that only the last few rows of
// anything are kept, and those stay in the cache. Cells that are off the grid count as gaps.
import ./area { Area }
import ./grid { Grid }
import ./levels { Base, Level }
import ./terrain { Step }
import ./windows { lanes }

// The steps that can be taken here are those whose radius is a power of two, up to this.
pub const widest_radius = 32

// A row is done once those that are two radii below it have come, so this many are in progress.
const kept_rows = 2 * widest_radius + 1

// Makes windows `step` cells wider and taller, by covering each with four of the narrower ones.
// `older` has the last `step` rows that it was given, widened. `slot` is the oldest of those.
type Widener<T> { step: Size, older: List<T>, slot: Size = 0 }

fn Widener.new<T: Number>(step: Size, width: Size) -> Widener<T> {
  Widener { step, older: List<T>.filled(step * width, 0) }
}

// Each cell of `line` is the minimum of the window whose southwest corner is there. The line has
// some cells to spare after `width`.
inline fn Widener.widen<T: Number>(edit self, edit line: [T], width: Size) {
  step = @step
  edit older = @older[@slot * width..][..width]
  edit cells = line[..width + step]
  var at: Size = 0
  while at + lanes <= width {
    var newer: [T; lanes] = [0; lanes], least: [T; lanes] = [0; lanes]
    for k in 0..lanes { newer[k] = min(cells[at + k], cells[at + step + k]) }
    for k in 0..lanes { least[k] = min(newer[k], older[at + k]) }
    for k in 0..lanes { older[at + k] = newer[k] }
    for k in 0..lanes { cells[at + k] = least[k] }
    at += lanes
  }

  @slot = if @slot + 1 == step { 0 } else { @slot + 1 }
}

// No window is centered on a gap, just as none is centered off the grid. One that was could hold
// nothing but the tree at the gap's edge, and would keep it as ground.
inline fn leave_out_gaps<T: Level + Number>(edit out: [T], minimums: [T], surface: [T]) {
  require minimums.size >= out.size, surface.size >= out.size

  var at: Size = 0
  while at + lanes <= out.size {
    var row: [T; lanes] = [0; lanes]
    for k in 0..lanes {
      row[k] = if surface[at + k] == levels.top<T>() { 0 } else { minimums[at + k] }
    }

    for k in 0..lanes { out[at + k] = row[k] }
    at += lanes
  }
}

inline fn has_gap<T: Level + Number>(cells: [T]) -> Bool {
  var highest: [T; lanes] = [0; lanes], at: Size = 0, found = false
  while at + lanes <= cells.size {
    for k in 0..lanes { highest[k] = max(highest[k], cells[at + k]) }
    at += lanes
  }

  for k in 0..lanes { found |= highest[k] == levels.top<T>() }
  found
}

// A vector of cells, partway through the steps. `opened` is what the last window left of them.
pub data Progress<T> { ground: [T; lanes], opened: [T; lanes] }

inline fn Progress.take_step<T: Number>(edit self, now: [T; lanes], allowed: T) {
  for k in 0..lanes {
    @ground[k] = if levels.is_drop(@opened[k], now[k], allowed) { now[k] } else { @ground[k] }
  }

  @opened = now
}

// The cells that are `shift` places west of those in a vector, given the vector before it.
inline fn west_of<T: Number>(before: [T; lanes], cells: [T; lanes], shift: Size) -> [T; lanes] {
  require shift <= lanes

  var found: [T; lanes] = [0; lanes]
  for k in 0..lanes {
    found[k] = if k >= shift { cells[k - shift] } else { before[lanes - shift + k] }
  }

  found
}

// Finds the maximums along a row in registers, by doubling the length of the runs that they're for.
// `runs[i]` has those for runs of 2^i cells, from the vector before. `earlier` has the cells of the
// vector before that.
type Slider<T> { runs: [[T; lanes]; 6], earlier: [T; lanes] }

// Given the row's next vector, returns the maximums of the windows that end at its cells. `radius`
// is 2^`power`, which has to be a constant.
inline fn Slider.next<T: Number>(edit self, cells: [T; lanes], power: Size) -> [T; lanes] {
  require power < 6

  farthest = if power == 5 { @earlier } else { west_of(@runs[0], cells, 2 << power) }
  @earlier = @runs[0]
  var most = cells
  for i in 0..6 {
    if i > power { continue }
    west = west_of(@runs[i], most, 1 << i)
    @runs[i] = most
    for k in 0..lanes { most[k] = max(most[k], west[k]) }
  }

  for k in 0..lanes { most[k] = max(most[k], farthest[k]) }
  most
}

// One step. Its rows of minimums start `before` cells west of the area, which is whole vectors.
//
// The maximums down the columns are by van Herk's method, whose cost doesn't grow with the radius.
// Rows come in blocks as tall as a window, so each window is the end of one block joined to the
// start of the next. `running` has the maximums of this block's `count` rows so far, which are also
// at the start of `rows`. The rest of those have the maximums from there to the last block's end.
type Stage<T> {
  radius: Size,
  allowed: T,
  before: Size,
  widener: Widener<T>,
  running: List<T>,
  rows: List<T>,
  count: Size = 0,
}

fn Stage.new<T: Level + Number>(step: Step, area_width: Size, whole_width: Size) -> Stage<T> {
  before = (2 * step.radius).round_up(lanes)
  Stage {
    radius: step.radius,
    allowed: T.capped(u32(step.allowed_drop)),
    before,
    widener: Widener<T>.new(step.radius, whole_width),
    running: List<T>.filled(before + area_width, 0),
    rows: List<T>.filled((2 * step.radius + 2) * (before + area_width), 0),
  }
}

inline fn Stage.add_row_as<T: Number>(
  edit self,
  power: Size,
  minimums: [T],
  edit progress: [Progress<T>],
) {
  require power < 6

  (width, allowed, skipped) = (@running.size, @allowed, (2 << power).ceil_div(lanes))
  row = minimums[..width]
  edit running = @running[..]
  edit both = @rows[@count * width..][..2 * width]
  var slider = Slider<T> { runs: [[0; lanes]; 6], earlier: [0; lanes] }, at: Size = 0
  while at + lanes <= width {
    var newest: [T; lanes] = [0; lanes], most: [T; lanes] = [0; lanes]
    for k in 0..lanes { newest[k] = row[at + k] }
    for k in 0..lanes { most[k] = max(running[at + k], newest[k]) }
    for k in 0..lanes { running[at + k] = most[k] }
    for k in 0..lanes { most[k] = max(most[k], both[width + at + k]) }
    for k in 0..lanes { both[at + k] = newest[k] }
    now = slider.next(most, power)
    if edit progress.get(at / lanes - skipped) is some(cells) { cells.take_step(now, allowed) }
    at += lanes
  }
}

// Adds a row of minimums, and takes the step for the row of cells that no later window holds.
// `progress` is that row, or is empty if it's not in the area.
inline fn Stage.add_row<T: Number>(edit self, minimums: [T], edit progress: [Progress<T>]) {
  match @radius {
    1 => @add_row_as(0, minimums, edit progress)
    2 => @add_row_as(1, minimums, edit progress)
    4 => @add_row_as(2, minimums, edit progress)
    8 => @add_row_as(3, minimums, edit progress)
    16 => @add_row_as(4, minimums, edit progress)
    32 => @add_row_as(5, minimums, edit progress)
    else => panic("a narrow step's radius is a power of two")
  }

  @count += 1
  if @count <= 2 * @radius { return }
  @count = 0
  @running.fill(0)
  width = @running.size
  for i in reverse 1..2 * @radius {
    next = (i + 1) * width
    windows.raise(edit @rows[next - width..next], @rows[next..])
  }
}

// Calls `visit` with the number of each row in the area, its surface and how far it has got. The
// area has to be whole vectors wide.
pub simd fn each_row<T: Level + Number>(
  survey: Grid,
  steps: [Step],
  area: Area,
  base: Base,
  visit: fn(Int, [T], [Progress<T>]),
) {
  require steps.size > 0, steps[steps.size - 1].radius <= widest_radius, area.width % lanes == 0

  depth = 2 * steps[steps.size - 1].radius
  side = depth.round_up(lanes)
  around = Area { ..area.grown(depth), left: area.left - side, width: area.width + 2 * side }
  (width, vectors) = (around.width, area.width / lanes)

  // The first window is three cells wide, which takes one more widening.
  var first = Widener<T>.new(1, width)
  var stages = steps.map(step => Stage<T>.new(step, area.width, width))
  var surfaces = List<T>.filled(kept_rows * width, 0), has_gaps = [false; kept_rows]
  var progress =
    List.filled(kept_rows * vectors, Progress<T> { ground: [0; lanes], opened: [0; lanes] })
  var minimums = List<T>.filled(width + 2 * lanes, 0), centers = copy minimums
  for newest in 0..around.height {
    slot = newest % kept_rows
    edit surface = surfaces.chunk(slot, width)
    survey.look_ahead(around, around.top + newest)
    survey.read_as(around.top + newest, around.left, edit surface, cell => levels.of<T>(cell, base))
    has_gaps[slot] = has_gap(surface)
    minimums[..width].copy_from(surface)
    for i, edit cells in progress.chunk(slot, vectors) {
      own = surface[side + i * lanes..][..lanes]
      for k in 0..lanes { (cells.ground[k], cells.opened[k]) = (own[k], own[k]) }
    }

    first.widen(edit minimums, width)
    for edit stage in stages {
      stage.widener.widen(edit minimums, width)

      // These windows end at the newest row, and are the last that hold a cell in the row `done`.
      (middle, done) = (newest - stage.radius, newest - 2 * stage.radius)
      if newest < depth or done >= depth + area.height { continue }
      (from, count) = (side - stage.before, stage.before + area.width)
      edit row =
        progress.chunk(done.floor_mod(kept_rows), vectors)[..if done < depth { 0 } else { vectors }]
      is_patchy = has_gaps[middle % kept_rows]
      if is_patchy {
        at = (middle % kept_rows) * width + from + stage.radius
        leave_out_gaps(edit centers[..count], minimums[from..], surfaces[at..])
      }

      stage.add_row(if is_patchy { centers[..] } else { minimums[from..] }, edit row)
    }

    if newest >= 2 * depth {
      finished = (newest - depth) % kept_rows
      visit(
        newest - 2 * depth,
        surfaces[finished * width + side..][..area.width],
        progress.chunk(finished, vectors),
      )
    }
  }
}
