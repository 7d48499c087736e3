// The narrow windows' minimums, found as the rows of an area go by.
import ./area { Area }
import ./grid { Grid }
import ./land { Land }
import ./levels { Base, Level, land_in }
import ./narrow_steps { kept_rows }
import ./windows { lanes }

// The part of the land whose rows go by. Here, columns and rows count from its corner.
pub spec data View { land: Land, area: Area }

pub spec fn View.level(self, x: Int, y: Int) -> Int { @land.level(@area.left + x, @area.top + y) }

// The minimum of a window whose southwest corner is at a cell. It stops at the view's first row.
pub spec fn View.least(self, x: Int, y: Int, width: Int, height: Int) -> Int {
  opaque
  (left, top) = (@area.left + x, @area.top + max(y + 1 - height, 0))
  @land.top - @land.depths.most(left, left + width, top, @area.top + max(y + 1, 0))
}

// Whether each cell of a line is the minimum of the square whose southwest corner is there.
pub spec fn View.has_squares<T: Level>(self, line: [T], y: Int, size: Int) -> Bool {
  size > 0
    and line.size >= @area.width
    and every x in 0..@area.width + 1 - size { line[x].value() == @least(x, y, size, size) }
}

proof fn four_cover_one(view: View, x: Int, y: Int, size: Int, step: Int) {
  require 0 <= step <= size

  spec wider = size + step
  claim view.least(x, y, wider, size)
    == min(view.least(x, y, size, size), view.least(x + step, y, size, size))
  claim view.least(x, y, wider, wider)
    == min(view.least(x, y, wider, size), view.least(x, y - step, wider, size))
}

inline fn widen_row<T: Number>(edit cells: [T], edit older: [T], step: Size) {
  require cells.size == older.size + step
  proved require older.size % lanes == 0
  claim every x in 0..older.size {
    older[x] == min((old cells)[x], (old cells)[x + step])
      and cells[x] == min(older[x], (old older)[x])
  }

  var at: Size = 0
  while at + lanes <= older.size {
    invariant at % lanes == 0, at <= older.size
    invariant every x in at..cells.size { cells[x] == (old cells)[x] }

    var newer: [T; lanes] = [0; lanes], least: [T; lanes] = [0; lanes]
    for k in 0..lanes { newer[k] = min(cells[at + k], cells[at + step + k]) }
    for k in 0..lanes { least[k] = min(newer[k], older[at + k]) }
    for k in 0..lanes { older[at + k] = newer[k] }
    for k in 0..lanes { cells[at + k] = least[k] }
    at += lanes
  }
}

// Makes windows `step` cells wider and taller, by covering each with four of the narrower ones.
// `older` has the last `step` rows that it was given, widened. `slot` is the oldest of those.
pub type Widener<T> { step: Size, width: Size, older: List<T>, slot: Size = 0 }

spec fn Widener.has_row<T: Level>(self, slot: Int, view: View, y: Int, size: Int) -> Bool {
  opaque
  every x in 0..@width + 1 - size - @step {
    @older.get(slot * @width + x)?.value() == view.least(x, y, size + @step, size)
  }
}

// Whether it has had some rows' squares of one size, and makes them of another.
pub spec fn Widener.is_at<T: Level>(self, view: View, rows: Int, size: Int, wider: Int) -> Bool {
  opaque
  (@step, @width, @older.size) == (wider - size, view.area.width, @step * @width)
    and (@slot < @step <= size and @width % lanes == 0)
    and every i in 0..@step {
      @has_row(i, view, rows + i - @slot - if i >= @slot { @step } else { 0 }, size)
    }
}

pub fn Widener.new<T: Level + Number>(step: Size, width: Size) -> Widener<T> {
  require step > 0, width % lanes == 0
  claim (result.step, result.width, result.slot, result.older.size)
    == (step, width, 0, step * width)
  claim every cell in result.older { cell == levels.top<T>() }

  Widener { step, width, older: List<T>.filled(step * width, levels.top<T>()) }
}

// The line has some cells to spare at its end. `size` is that of its squares, and `y` is its row.
pub inline fn Widener.widen<T: Level + Number>(
  edit self,
  edit line: [T],
  y: Size,
  size: Size,
  view: ProofOnly<View>,
) {
  spec wider = size + old @step
  proved require @is_at(view, y, size, wider), view.has_squares(line, y, size)
  claim @is_at(view, y + 1, size, wider), view.has_squares(line, y, wider)

  (step, width, at) = (@step, @width, @slot * @width)
  prove @has_row(@slot, view, y - step, size)

  widen_row(edit line[..width + step], edit @older[at..][..width], step)
  prove every x in 0..width + 1 - wider {
    @older[at + x].value() == view.least(x, y, wider, size)
      and line[x].value() == view.least(x, y, wider, wider)
  } by {
    four_cover_one(view, x, y, size, step)
  }

  @slot = if @slot + 1 == step { 0 } else { @slot + 1 }
}

inline fn has_gap<T: Level + Number>(cells: [T]) -> Bool {
  proved require cells.size % lanes == 0
  claim result or every cell in cells { cell < levels.top<T>() }

  var highest: [T; lanes] = [0; lanes], at: Size = 0, found = false
  while at + lanes <= cells.size {
    invariant at % lanes == 0, at <= cells.size, every i in 0..at { cells[i] <= highest[i % lanes] }

    for k in 0..lanes { highest[k] = max(highest[k], cells[at + k]) }
    at += lanes
  }

  for k in 0..lanes { found |= highest[k] >= levels.top<T>() }
  found
}

// The levels in the last few rows, and whether each may have a gap.
pub type Recent<T> { width: Size, cells: List<T>, has_gaps: [Bool; kept_rows] = [false; kept_rows] }

spec fn Recent.has_row<T: Level>(self, view: View, y: Int) -> Bool {
  opaque
  slot = y.floor_mod(kept_rows)
  (slot + 1) * @width <= @cells.size and every x in 0..@width {
    level = @cells[slot * @width + x].value()
    level == view.level(x, y) and (@has_gaps[slot] or level < view.land.top)
  }
}

pub spec fn Recent.is_at<T: Level>(self, view: View, rows: Int) -> Bool {
  (@width == view.area.width and @width % lanes == 0 and view.land.top == levels.top<T>().value())
    and every y in max(rows - kept_rows, 0)..rows { @has_row(view, y) }
}

pub fn Recent.new<T: Number>(width: Size) -> Recent<T> {
  Recent { width, cells: List<T>.filled(kept_rows * width, 0) }
}

pub inline fn Recent.read<T: Level + Number>(
  edit self,
  survey: Grid,
  area: Area,
  base: Base,
  y: Size,
) {
  spec view = View { land: land_in<T>(survey, base), area }
  proved require @is_at(view, y)
  claim @is_at(view, y + 1)

  slot = y % kept_rows
  edit surface = @cells.chunk(slot, @width)
  survey.look_ahead(area, area.top + y)
  survey.read_as(area.top + y, area.left, edit surface, cell => levels.of<T>(cell, base))
  @has_gaps[slot] = has_gap(surface)
}

// One of the last rows, once `rows` have been read.
pub inline fn Recent.row<T: Level>(self, y: Size, rows: Size, view: ProofOnly<View>) -> [T] {
  proved require @is_at(view, rows), rows - kept_rows <= y < rows
  claim result.size == view.area.width,
    every x, level in result { level.value() == view.level(x, y) }

  @cells.chunk(y % kept_rows, @width)
}

// Sets a line to the newest row, which is its own squares of one cell.
pub inline fn Recent.start_line<T: Level + Number>(
  self,
  edit line: [T],
  y: Size,
  view: ProofOnly<View>,
) {
  proved require @is_at(view, y + 1), view.land.is_plain()
  claim view.has_squares(line, y, 1)

  line[..@width].copy_from(@row(y, y + 1, view))
}

pub inline fn Recent.may_have_gap<T: Level>(
  self,
  y: Size,
  rows: Size,
  view: ProofOnly<View>,
) -> Bool {
  proved require @is_at(view, rows), rows - kept_rows <= y < rows
  claim result or every x in 0..view.area.width { view.level(x, y) < view.land.top }

  @has_gaps[y % kept_rows]
}

// No window is centered on a gap, just as none is centered off the grid. One that was could hold
// nothing but the tree at the gap's edge, and would keep it as ground.
pub inline fn leave_out_gaps<T: Level + Number>(edit out: [T], minimums: [T], surface: [T]) {
  require minimums.size >= out.size, surface.size >= out.size
  proved require out.size % lanes == 0
  claim every i in 0..out.size {
    out[i] == if surface[i] == levels.top<T>() { 0 } else { minimums[i] }
  }

  var at: Size = 0
  while at + lanes <= out.size {
    invariant at % lanes == 0, at <= out.size

    var row: [T; lanes] = [0; lanes]
    for k in 0..lanes {
      row[k] = if surface[at + k] == levels.top<T>() { 0 } else { minimums[at + k] }
    }

    for k in 0..lanes { out[at + k] = row[k] }
    at += lanes
  }
}
