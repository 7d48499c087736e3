// Takes the first few steps of the filter for every cell of an area, in vector code.
//
// The survey's rows pass through all of the steps one at a time, so that only the last few rows of
// anything are kept, and those stay in the cache. Cells that are off the grid count as gaps.
import ./area { Area }
import ./grid { Grid }
import ./land { Land }
import ./levels { Base, Level, land_in }
import ./narrow_maximums { Band, Maximums, Progress, have_stepped }
import ./narrow_minimums { Recent, View, Widener, leave_out_gaps }
import ./terrain { Step }
import ./windows { lanes }

// The steps that can be taken here are those whose radius is a power of two, up to this.
pub const widest_radius = 32

// A row is done once those that are two radii below it have come, so this many are in progress.
pub const kept_rows = 2 * widest_radius + 1

// An area that's whole vectors wide. `around` has `depth` more rows on each side, and `side` more
// columns, and rows are counted from its first.
data Frame { area: Area, around: Area, depth: Size, side: Size, vectors: Size }
  where area.width == vectors * lanes,
    depth < kept_rows,
    side == depth.round_up(lanes),
    (around.left, around.width) == (area.left - side, area.width + 2 * side),
    (around.top, around.height) == (area.top - depth, area.height + 2 * depth)

fn Frame.new(area: Area, depth: Size) -> Frame {
  side = depth.round_up(lanes)
  around = Area { ..area.grown(depth), left: area.left - side, width: area.width + 2 * side }
  Frame { area, around, depth, side, vectors: area.width / lanes }
}

// What's being worked out: an area of some land, after some steps.
pub spec data Goal { land: Land, steps: List<Step>, area: Area }

spec fn Goal.view(self, frame: Frame) -> View { View { land: @land, area: frame.around } }

// Whether some vectors are one of the area's rows, after `count` steps.
pub spec fn Goal.has_row<T: Level>(self, row: [Progress<T>], count: Int, y: Int) -> Bool {
  opaque
  every i in 0..row.size, k in 0..lanes {
    x = @area.left + i * lanes + k
    row[i].ground[k].value() == @land.ground_after(@steps, count, x, y)
      and row[i].opened[k].value() == @land.opened_after(@steps, count, x, y)
  }
}

// One step. Its rows of minimums start `before` cells west of the area, which is whole vectors.
type Stage<T> { before: Size, widener: Widener<T>, maximums: Maximums<T> }

// The minimums that a step has been given, once some of the frame's rows have come.
spec fn Goal.band(self, frame: Frame, radius: Int, rows: Int) -> Band {
  (left, top) = (frame.area.left + radius - (2 * radius).round_up(lanes), frame.area.top - radius)
  Band {
    field: @land.minimums(radius),
    left,
    top,
    end: top + max(min(rows - frame.depth, frame.area.height + 2 * radius), 0),
  }
}

spec fn Stage.is_at<T: Level + Number>(
  self,
  goal: Goal,
  frame: Frame,
  step: Step,
  rows: Int,
) -> Bool {
  opaque
  radius = step.radius
  (@maximums.radius, @maximums.allowed.value()) == (radius, min(step.tolerance, goal.land.top))
    and (@before, @maximums.width) == ((2 * radius).round_up(lanes), @before + frame.area.width)
    and @widener.is_at(goal.view(frame), rows, radius + 1, 2 * radius + 1)
    and @maximums.is_at(goal.band(frame, radius, rows))
}

fn Stage.new<T: Level + Number>(step: Step, frame: Frame, goal: ProofOnly<Goal>) -> Stage<T> {
  proved require goal.land.top == levels.top<T>().value()
  claim result.is_at(goal, frame, step, 0)

  (radius, allowed) = (step.radius, T.capped(u32(step.tolerance)))
  before = (2 * radius).round_up(lanes)
  band: ProofOnly<Band> = proof_only(goal.band(frame, radius, 0))
  Stage {
    before,
    widener: Widener<T>.new(radius, frame.around.width),
    maximums: Maximums<T>.new(radius, allowed, before + frame.area.width, band),
  }
}

// The recent rows, the newest one's minimums so far, and room for a copy of those.
data Lines<T> { recent: Recent<T>, minimums: List<T>, centers: List<T> }

// Readies the minimums of the windows that end at the newest row, from the column `from` on.
// Returns true if some may be centered on gaps, and then the ones to use are in `centers`.
inline fn Lines.centered<T: Level + Number>(
  edit self,
  newest: Size,
  radius: Size,
  from: Size,
  count: Size,
  view: ProofOnly<View>,
) -> Bool {
  spec middle = view.area.top + newest - radius
  proved require view.land.is_plain(),
    @recent.is_at(view, newest + 1),
    radius < kept_rows,
    newest >= 2 * radius
  proved require view.has_squares(@minimums, newest, 2 * radius + 1)
  proved require count % lanes == 0, from + count + 2 * radius <= view.area.width
  claim not result or count <= @centers.size
  claim view.land.minimums(radius).has_columns(
    if result { @centers[..count] } else { @minimums[from..from + count] },
    view.area.left + from + radius,
    middle,
    middle + 1,
  )

  if not @recent.may_have_gap(newest - radius, newest + 1, view) { return false }
  surface = @recent.row(newest - radius, newest + 1, view)
  leave_out_gaps(edit @centers[..count], @minimums[from..], surface[from + radius..])
  true
}

proof fn row_has_stepped<T: Level>(
  goal: Goal,
  frame: Frame,
  number: Size,
  newest: Size,
  before: [Progress<T>],
  after: [Progress<T>],
  allowed: T,
) {
  require number < goal.steps.size, goal.area == frame.area

  spec radius = goal.steps[number].radius
  spec y = frame.around.top + newest - 2 * radius

  require frame.area.top <= y < frame.area.top + frame.area.height, goal.has_row(before, number, y)
  require allowed.value() == min(goal.steps[number].tolerance, goal.land.top)
  require have_stepped(
    before,
    after,
    after.size,
    goal.band(frame, radius, newest).next_windows(radius),
    radius,
    allowed,
  )

  claim goal.has_row(after, number + 1, y)
}

// Widens the newest row's windows, and takes the step for `row`, the last that they hold. That's
// empty if it's not in the area.
inline fn Stage.add_row<T: Level + Number>(
  edit self,
  edit lines: Lines<T>,
  edit row: [Progress<T>],
  frame: Frame,
  newest: Size,
  number: Size,
  goal: ProofOnly<Goal>,
) {
  proved require number < goal.steps.size, goal.area == frame.area, goal.land.is_plain()
  spec step = goal.steps[number]
  spec view = goal.view(frame)
  spec done = newest - 2 * step.radius
  proved require @is_at(goal, frame, step, newest), 0 < 2 * step.radius <= frame.depth
  proved require lines.recent.is_at(view, newest + 1),
    view.has_squares(lines.minimums, newest, step.radius + 1)
  proved require row.size <= frame.vectors,
    not frame.has_row(done) or goal.has_row(row, number, frame.around.top + done)
  claim @is_at(goal, frame, step, newest + 1),
    view.has_squares(lines.minimums, newest, 2 * step.radius + 1)
  claim not frame.has_row(done) or goal.has_row(row, number + 1, frame.around.top + done)

  (radius, count, from) = (@maximums.radius, @maximums.width, frame.side - @before)
  @widener.widen(edit lines.minimums, newest, radius + 1, proof_only(view))
  if newest < frame.depth or newest - 2 * radius >= frame.depth + frame.area.height { return }

  is_patchy = lines.centered(newest, radius, from, count, proof_only(view))
  minimums = if is_patchy { lines.centers[..count] } else { lines.minimums[from..from + count] }
  @maximums.add_row(minimums, edit row, proof_only(goal.band(frame, radius, newest)))
  proof if frame.has_row(done) {
    row_has_stepped(goal, frame, number, newest, old row, row, @maximums.allowed)
  }
}

spec fn Frame.has_row(self, y: Int) -> Bool { @depth <= y < @depth + @area.height }

// How many steps a row has taken once this many more rows have come.
spec fn steps_by(age: Int) -> Int {
  Int(age >= 2) + Int(age >= 4) + Int(age >= 8) + Int(age >= 16) + Int(age >= 32) + Int(age >= 64)
}

// Whether one of the rows in progress has taken `count` steps, if it's in the area.
spec fn Goal.has_kept<T: Level>(
  self,
  frame: Frame,
  progress: [List<Progress<T>>],
  y: Int,
  count: Int,
) -> Bool {
  require progress.size == kept_rows

  not frame.has_row(y) or @has_row(progress[y % kept_rows], count, frame.around.top + y)
}

inline fn start_row<T: Level + Number>(edit row: [Progress<T>], surface: [T]) {
  claim every i in 0..row.size, k in 0..lanes {
    i * lanes + k < surface.size
      and row[i].ground[k] == surface[i * lanes + k]
      and row[i].opened[k] == row[i].ground[k]
  }

  for done, edit cells in row {
    own = surface[done * lanes..][..lanes]
    for k in 0..lanes { (cells.ground[k], cells.opened[k]) = (own[k], own[k]) }
  }
}

// The steps, when `rows` of the frame's have come.
pub type Narrow<T> {
  frame: Frame,
  base: Base,
  rows: Size = 0,
  lines: Lines<T>,
  first: Widener<T>,  // The first window is three cells wide, which takes one more widening.
  stages: List<Stage<T>>,
  progress: List<List<Progress<T>>>,
}

spec fn Goal.suits(self, frame: Frame) -> Bool {
  (@area == frame.area
      and @land.is_plain()
      and 0 < @steps.size <= 6
      and frame.depth == 1 << @steps.size)
    and every i, step in @steps { step.radius == 1 << i }
}

spec fn Narrow.is_sound<T: Level + Number>(self, goal: Goal) -> Bool {
  opaque
  (goal.suits(@frame) and @stages.size == goal.steps.size and has_room(@progress, @frame))
    and @lines.recent.is_at(goal.view(@frame), @rows)
    and @first.is_at(goal.view(@frame), @rows, 1, 2)
    and (every i, stage in @stages { stage.is_at(goal, @frame, goal.steps[i], @rows) })
    and every y in @rows - 1 - @frame.depth..@rows {
      goal.has_kept(@frame, @progress, y, steps_by(@rows - 1 - y))
    }
}

spec fn has_room<T>(progress: [List<Progress<T>>], frame: Frame) -> Bool {
  progress.size == kept_rows and every row in progress { row.size == frame.vectors }
}

inline fn take_steps<T: Level + Number>(
  edit stages: [Stage<T>],
  edit lines: Lines<T>,
  edit progress: [List<Progress<T>>],
  frame: Frame,
  newest: Size,
  goal: ProofOnly<Goal>,
) {
  spec view = goal.view(frame)
  proved require goal.suits(frame), stages.size == goal.steps.size, has_room(progress, frame)
  proved require lines.recent.is_at(view, newest + 1), view.has_squares(lines.minimums, newest, 2)
  proved require every i, stage in stages { stage.is_at(goal, frame, goal.steps[i], newest) }
  proved require every y in newest - frame.depth..newest + 1 {
    goal.has_kept(frame, progress, y, steps_by(newest - 1 - y))
  }

  claim has_room(progress, frame),
    every i, stage in stages { stage.is_at(goal, frame, goal.steps[i], newest + 1) }
  claim every y in newest - frame.depth..newest + 1 {
    goal.has_kept(frame, progress, y, steps_by(newest - y))
  }

  for number in 0..stages.size {
    invariant every y in newest - frame.depth..newest + 1 {
      goal.has_kept(
        frame,
        progress,
        y,
        max(steps_by(newest - 1 - y), min(steps_by(newest - y), number)),
      )
    }

    radius = stages[number].maximums.radius
    prove stages[number].is_at(goal, frame, goal.steps[number], newest), radius == 1 << number
    prove steps_by(2 * radius) == number + 1,
      steps_by(2 * radius - 1) == number,
      2 * radius <= frame.depth

    done = newest - 2 * radius
    prove goal.has_kept(frame, progress, done, number)
    edit row =
      progress[done.floor_mod(kept_rows)][..if done < frame.depth { 0 } else { frame.vectors }]
    stages[number].add_row(edit lines, edit row, frame, newest, number, goal)
  }
}

simd fn Narrow.add_row<T: Level + Number>(edit self, survey: Grid, goal: ProofOnly<Goal>) {
  proved require @is_sound(goal), goal.land == land_in<T>(survey, @base)
  claim @is_sound(goal), @rows == old @rows + 1

  (newest, frame) = (@rows, @frame)
  view: ProofOnly<View> = proof_only(goal.view(frame))
  @lines.recent.read(survey, frame.around, @base, newest)
  @lines.recent.start_line(edit @lines.minimums, newest, view)
  start_row(
    edit @progress[newest % kept_rows],
    @lines.recent.row(newest, newest + 1, view)[frame.side..],
  )
  prove goal.has_row(@progress[newest % kept_rows], 0, frame.around.top + newest)

  @first.widen(edit @lines.minimums, newest, 1, view)
  take_steps(edit @stages, edit @lines, edit @progress, frame, newest, goal)
  @rows += 1
}

// Whether it's taking a goal's steps on this survey, and can give the area's row `y` next.
pub spec fn Narrow.is_before<T: Level + Number>(self, goal: Goal, survey: Grid, y: Int) -> Bool {
  @is_sound(goal) and goal.land == land_in<T>(survey, @base) and @rows <= y + 2 * @frame.depth
}

// The area has to be whole vectors wide.
pub fn Narrow.new<T: Level + Number>(
  survey: Grid,
  steps: [Step],
  area: Area,
  base: Base,
) -> Narrow<T> {
  require 0 < steps.size <= 6, every i, step in steps { step.radius == 1 << i }
  spec goal = Goal { land: land_in<T>(survey, base), steps, area }
  claim result.is_before(goal, survey, 0)

  frame = Frame(area, 1 << steps.size)
  var stages = List<Stage<T>>()
  for done, step in steps {
    invariant stages.size == done,
      every i, stage in stages { stage.is_at(goal, frame, steps[i], 0) }

    stages.push(Stage<T>.new(step, frame, proof_only(goal)))
  }

  (width, blank) = (frame.around.width, Progress<T> { ground: [0; lanes], opened: [0; lanes] })
  line = List<T>.filled(width + 2 * lanes, 0)
  Narrow {
    frame,
    base,
    lines: Lines { recent: Recent<T>.new(width), minimums: line, centers: line },
    first: Widener<T>.new(1, width),
    stages,
    progress: List.filled(kept_rows, List.filled(frame.vectors, blank)),
  }
}

// Reads on until the area's row `y` has taken all of the steps.
pub inline fn Narrow.finish<T: Level + Number>(
  edit self,
  survey: Grid,
  y: Size,
  goal: ProofOnly<Goal>,
) {
  proved require @is_before(goal, survey, y)
  claim @is_before(goal, survey, y + 1), @has_finished(goal, y)

  while @rows <= y + 2 * @frame.depth { @add_row(survey, goal) }
}

pub spec fn Narrow.has_finished<T: Level + Number>(self, goal: Goal, y: Int) -> Bool {
  @is_sound(goal) and @rows == y + 2 * @frame.depth + 1
}

// The surface of the row that has just been finished, and what the steps made of it.
pub inline fn Narrow.row<T: Level + Number>(
  self,
  y: Size,
  goal: ProofOnly<Goal>,
) -> ([T], [Progress<T>]) {
  proved require @has_finished(goal, y), y < goal.area.height
  claim result.0.size == goal.area.width, result.1.size * lanes == goal.area.width
  claim every i, level in result.0 {
    level.value() == goal.land.level(goal.area.left + i, goal.area.top + y)
  }

  claim goal.has_row(result.1, goal.steps.size, goal.area.top + y)

  at = y + @frame.depth
  surface = @lines.recent.row(at, @rows, proof_only(goal.view(@frame)))
  (surface[@frame.side..][..@frame.area.width], @progress[at % kept_rows])
}
