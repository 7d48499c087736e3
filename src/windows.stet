// Sliding maximums over square windows of any size, in vector code.
import ./area { Area }
import ./fields { Field, field_of, join_columns, most_is_greatest }
import ./levels { Level }

// The cells that are worked on at once. Every row is a whole number of these.
pub const lanes = 32

// The cells of an area, in rows.
pub data Plane<T> { area: Area, cells: List<T> }

pub spec fn Plane.at<T: Level + Number>(self, x: Int, y: Int) -> Int {
  opaque
  if not @area.has(x, y) { return 0 }
  cell = @cells.get((y - @area.top) * @area.width + x - @area.left) else return 0
  cell.value()
}

pub spec fn Plane.field<T: Level + Number>(self) -> Field {
  opaque

  claim result.area == @area

  field_of(@area, (x, y) => @at(x, y))
}

pub proof fn cell_in_field<T: Level + Number>(plane: Plane<T>, x: Int, y: Int) {
  about plane.field().at(x, y)
  claim plane.field().at(x, y) == plane.at(x, y)
}

// A plane of zeros. Its area is made wider if it has to be, and its list has a few cells to spare.
pub fn Plane.blank<T: Number>(wanted: Area) -> Plane<T> {
  area = Area { ..wanted, width: wanted.width.round_up(lanes) }
  Plane { area, cells: List<T>.filled(area.size() + 2 * lanes, 0) }
}

pub inline fn Plane.row<T: Level + Number>(self, row: Int, column: Int, count: Size) -> [T] {
  claim result.size == count
  claim every i, cell in result {
    if @area.has(column + i, row) { cell.value() == @at(column + i, row) }
  }

  at = @area.index(column, row)
  @cells[at..at + count]
}

pub inline fn raise<T: Number>(edit out: [T], to: [T]) {
  require to.size >= out.size
  proved require out.size % lanes == 0
  claim every i in 0..out.size { out[i] == max((old out)[i], to[i]) }

  var at: Size = 0
  while at + lanes <= out.size {
    invariant at % lanes == 0

    var most: [T; lanes] = [0; lanes]
    for k in 0..lanes { most[k] = max(out[at + k], to[at + k]) }
    for k in 0..lanes { out[at + k] = most[k] }
    at += lanes
  }
}

inline fn max_of_2<T: Number>(edit out: [T], a: [T], b: [T]) {
  require a.size >= out.size, b.size >= out.size
  proved require out.size % lanes == 0
  claim every i in 0..out.size { out[i] == max(a[i], b[i]) }

  var at: Size = 0
  while at + lanes <= out.size {
    invariant at % lanes == 0, at <= out.size, every i in 0..at { out[i] == max(a[i], b[i]) }

    var most: [T; lanes] = [0; lanes]
    for k in 0..lanes { most[k] = max(a[at + k], b[at + k]) }
    for k in 0..lanes { out[at + k] = most[k] }
    at += lanes
  }
}

// Raises `running` to `row`, and sets `out` to the higher of that and `other`.
inline fn raise_and_join<T: Number>(edit out: [T], edit running: [T], row: [T], other: [T]) {
  require running.size >= out.size, row.size >= out.size, other.size >= out.size
  proved require out.size % lanes == 0
  claim every i in 0..out.size {
    running[i] == max((old running)[i], row[i]) and out[i] == max(running[i], other[i])
  }

  var at: Size = 0
  while at + lanes <= out.size {
    invariant at % lanes == 0,
      at <= out.size,
      every i in at..out.size { running[i] == (old running)[i] }

    var most: [T; lanes] = [0; lanes]
    for k in 0..lanes { most[k] = max(running[at + k], row[at + k]) }
    for k in 0..lanes { running[at + k] = most[k] }
    for k in 0..lanes { most[k] = max(most[k], other[at + k]) }
    for k in 0..lanes { out[at + k] = most[k] }
    at += lanes
  }
}

spec fn most_of_4<T: Number>(line: [T], at: Int, run: Int) -> T {
  require 0 <= at, 0 <= run, at + 3 * run < line.size

  max(max(line[at], line[at + run]), max(line[at + 2 * run], line[at + 3 * run]))
}

// Each of the first `count` cells is the maximum of a run of `run` that starts there, and this
// makes those four times as long.
inline fn quadruple_runs<T: Number>(edit line: [T], count: Size, run: Size) {
  require count + 3 * run <= line.size
  proved require count % lanes == 0
  claim every i in 0..line.size {
    line[i] == if i < count { most_of_4(old line, i, run) } else { (old line)[i] }
  }

  var at: Size = 0
  while at + lanes <= count {
    invariant at % lanes == 0, at <= count

    var most: [T; lanes] = [0; lanes]
    for k in 0..lanes {
      most[k] = max(
        max(line[at + k], line[at + run + k]),
        max(line[at + 2 * run + k], line[at + 3 * run + k]),
      )
    }

    for k in 0..lanes { line[at + k] = most[k] }
    at += lanes
  }
}

// Whether `most` is the maximum of the `run` cells from `at` on.
spec fn is_most<T: Number>(most: T, line: [T], at: Int, run: Int) -> Bool {
  opaque
  0 <= at
    and at + run <= line.size
    and (every i in at..at + run { line[i] <= most })
    and any i in at..at + run { line[i] == most }
}

spec fn is_zero_from<T: Number>(line: [T], first: Int) -> Bool {
  every i in max(first, 0)..line.size { line[i] == 0 }
}

// Sets `out` to the maximums of the first windows in `line`, which it uses as scratch.
inline fn slide_along<T: Number>(edit line: [T], window: Size, edit out: [T]) {
  proved require out.size % lanes == 0, window > 0, out.size + window <= line.size
  claim every i, most in out { is_most(most, old line, i, window) }
  claim every first: Int {
    if is_zero_from(old line, first) { is_zero_from(line, first) }
  }

  count = out.size
  var run: Size = 1
  while 5 * run < window {
    invariant 0 < run <= window,
      every i in 0..count + window - run { is_most(line[i], old line, i, run) }

    quadruple_runs(edit line, (count + window - 4 * run).round_up(lanes), run)
    run *= 4
  }

  // Three runs or five cover a window.
  last = window - run
  (a, b, c) = (line[..count], line[last / 2..][..count], line[last..][..count])
  var at: Size = 0
  if 3 * run >= window {
    while at + lanes <= count {
      invariant at % lanes == 0,
        at <= count,
        every i in 0..at { is_most(out[i], old line, i, window) }

      var most: [T; lanes] = [0; lanes]
      for k in 0..lanes { most[k] = max(max(a[at + k], b[at + k]), c[at + k]) }
      for k in 0..lanes { out[at + k] = most[k] }
      at += lanes
    }
  } else {
    (d, e) = (line[run..][..count], line[last - run..][..count])

    while at + lanes <= count {
      invariant at % lanes == 0,
        at <= count,
        every i in 0..at { is_most(out[i], old line, i, window) }

      var most: [T; lanes] = [0; lanes]
      for k in 0..lanes {
        most[k] = max(max(max(a[at + k], b[at + k]), c[at + k]), max(d[at + k], e[at + k]))
      }

      for k in 0..lanes { out[at + k] = most[k] }
      at += lanes
    }
  }
}

// The same as `row`, for one that's wholly in the plane.
inline fn Plane.columns<T: Level + Number>(self, row: Int, left: Int, width: Size) -> [T] {
  proved require @area.has(left, row), @area.has(left + width - 1, row)
  claim result.size == width, @field().has_columns(result, left, row, row + 1)

  @row(row, left, width)
}

// Row i of `upward` gets the maximums of some columns, from the plane's row `first + i`, or else
// its top, up to `end`.
inline fn Plane.fill_upward<T: Level + Number>(
  self,
  edit upward: [T],
  left: Int,
  width: Size,
  first: Int,
  rows: Size,
  end: Int,
) {
  proved require width % lanes == 0, @area.has(left, end - 1), @area.has(left + width - 1, end - 1)
  proved require first + rows <= end
  claim (rows + 1) * width <= upward.size
  claim every i in 0..rows {
    @field().has_columns(upward[i * width..(i + 1) * width], left, max(first + i, @area.top), end)
  }

  start = max(first + rows, @area.top)
  edit lowest = upward.chunk(rows, width)
  lowest.fill(0)
  for y in start..end {
    proof join_columns(@field(), left, width, start, y, y, y + 1)
    raise(edit lowest, @columns(y, left, width))
  }

  for i in reverse 0..rows {
    invariant every k in i..rows + 1 {
      @field().has_columns(upward[k * width..(k + 1) * width], left, max(first + k, @area.top), end)
    }

    (next, y) = ((i + 1) * width, max(first + i, @area.top))
    proof join_columns(@field(), left, width, y, max(first + i + 1, @area.top), y + 1, end)
    max_of_2(edit upward[next - width..next], upward[next..], @columns(y, left, width))
  }
}

// A row of the columns' maximums, with zeros on each side. The plane's `width` columns from `left`
// on, which are whole vectors, go after `before` zeros.
data Line<T> { cells: List<T>, left: Int, width: Size, before: Size }

spec fn Line.is_ready<T: Level + Number>(self, plane: Plane<T>, area: Area, across: Int) -> Bool {
  whole = plane.area
  @width % lanes == 0
    and whole.left <= @left <= max(area.left - across, whole.left)
    and min(area.left + area.width + across, whole.left + whole.width)
      <= @left + @width
      <= whole.left + whole.width
    and is_zero_from(@cells, @before + @width)
}

proof fn columns_make_window<T: Level + Number>(
  field: Field,
  line: [T],
  at: Int,
  run: Int,
  most: T,
  left: Int,
  top: Int,
  end: Int,
) {
  require is_most(most, line, at, run)
  require every i in at..at + run {
    line[i].value() == field.most(left + i - at, left + i - at + 1, top, end)
  }

  claim most.value() == field.most(left, left + run, top, end)

  x = field.peak(left, left + run, top, end).0
  most_is_greatest(field, x, x + 1, top, end)
}

// Sets `out` to the maximums of the windows along a row of `area`, given those of its columns.
inline fn Line.slide<T: Level + Number>(
  edit self,
  area: Area,
  across: Size,
  edit out: [T],
  plane: Plane<T>,
  top: Int,
  end: Int,
) {
  spec first = old @before + area.left - across - old @left
  proved require @is_ready(plane, area, across), out.size % lanes == 0, area.width <= out.size
  proved require @before + @width <= @cells.size, 0 <= first < @cells.size - out.size - 2 * across
  proved require plane.field().has_columns(@cells[@before..@before + @width], @left, top, end)
  claim @is_ready(plane, area, across)
  claim every i in 0..area.width {
    out[i].value()
      == plane.field().most(area.left + i - across, area.left + i + across + 1, top, end)
  }

  if @before > 0 { @cells[..@before].fill(0) }
  start = @before + area.left - across - @left
  spec line = @cells[start..]

  prove is_zero_from(line, @before + @width - start)
  slide_along(edit @cells[start..], 2 * across + 1, edit out)
  prove every i in 0..area.width {
    out[i].value()
      == plane.field().most(area.left + i - across, area.left + i + across + 1, top, end)
  } by {
    columns_make_window(
      plane.field(),
      line,
      i,
      2 * across + 1,
      out[i],
      area.left + i - across,
      top,
      end,
    )
  }
}

// Whether `found` has the maximums for an area's first `rows`.
spec fn Plane.has_maximums<T: Level + Number>(
  self,
  found: Plane<T>,
  area: Area,
  rows: Int,
  radius: Int,
) -> Bool {
  every y in area.top..area.top + rows {
    every x in area.left..area.left + area.width {
      found.at(x, y) == @field().most_near(x, y, radius)
    }
  }
}

// A window needn't reach past the edges.
proof fn clipped_window(
  field: Field,
  x: Int,
  y: Int,
  radius: Int,
  across: Int,
  top: Int,
  end: Int,
) {
  require field.area.has(x, y), radius >= 0, across == min(radius, field.area.width - 1)
  require top == max(y - radius, field.area.top),
    end == min(y + radius + 1, field.area.top + field.area.height)
  claim field.most(x - across, x + across + 1, top, end) == field.most_near(x, y, radius)
}

// A write to part of one row leaves the rest of a plane alone.
pub proof fn only_row_changed<T: Level + Number>(
  before: Plane<T>,
  after: Plane<T>,
  row: Int,
  left: Int,
  count: Int,
) {
  spec area = before.area
  spec at = (row - area.top) * area.width + left - area.left

  require after.area == area, after.cells.size == before.cells.size, at + count <= after.cells.size
  require area.top <= row < area.top + area.height,
    area.left <= left,
    left + count <= area.left + area.width
  require every i in 0..after.cells.size {
    at <= i < at + count or after.cells[i] == before.cells[i]
  }

  claim every y in area.top..area.top + area.height {
    every x in area.left..area.left + area.width {
      if y == row and left <= x < left + count {
        i = at + x - left
        before.at(x, y) == before.cells[i].value() and after.at(x, y) == after.cells[i].value()
      } else {
        after.at(x, y) == before.at(x, y)
      }
    }
  }
}

// Finds the maximum within `radius` of each cell of `area`, which has to be in the plane. Windows
// stop at the plane's edges.
//
// Down the columns this is van Herk's method, whose cost doesn't grow with the radius. The windows
// of a block of 2r + 1 rows all contain its middle row, so each is a running maximum up from that
// row, joined to one down from it.
pub simd fn Plane.maximums<T: Level + Number>(self, area: Area, radius: Size) -> Plane<T> {
  require @area.holds(area), area.width > 0, area.height > 0, @area.width % lanes == 0
  claim result.area == Area { ..area, width: area.width.round_up(lanes) }
  claim @has_maximums(result, area, area.height, radius)

  var found = Plane<T>.blank(area)
  (across, down) = (min(radius, @area.width - 1), min(radius, @area.height - 1))
  (block, count) = (2 * down + 1, copy found.area.width)

  left = @area.left + max(area.left - across - @area.left, 0).round_down(lanes)
  width = (min(area.right() + across, @area.right()) - left).round_up(lanes)
  before = max(left - (area.left - across), 0).round_up(lanes)
  size = before + max(width, area.left - left + count + across) + 2 * lanes
  var line = Line { cells: List<T>.filled(size, 0), left, width, before }
  var downward = List<T>.filled(width, 0)
  var upward = List<T>.filled((min(block, area.height) + 1) * width, 0)
  var first: Size = 0
  while first < area.height {
    invariant first <= area.height,
      @has_maximums(found, area, first, radius),
      line.is_ready(self, area, across),
      line.cells.size == size

    rows = min(block, area.height - first)
    middle = min(area.top + first + down, @area.end() - 1)
    @fill_upward(edit upward, left, width, area.top + first - down, rows, middle + 1)
    downward.fill(0)
    for i in 0..rows {
      invariant @has_maximums(found, area, first + i, radius),
        line.is_ready(self, area, across),
        line.cells.size == size
      invariant @field()
        .has_columns(downward, left, middle, min(middle + i, @area.top + @area.height))

      y = area.top + first + i
      (top, lowest) = (max(y - down, @area.top), min(middle + i, @area.end() - 1))
      proof join_columns(
        @field(),
        left,
        width,
        middle,
        lowest,
        min(middle + i, @area.top + @area.height),
        lowest + 1,
      )
      proof join_columns(@field(), left, width, top, middle, middle + 1, lowest + 1)
      prove @field().has_columns(upward[i * width..(i + 1) * width], left, top, middle + 1)
      prove line.before == before and line.width == width
      raise_and_join(
        edit line.cells[before..before + width],
        edit downward,
        @columns(lowest, left, width),
        upward.chunk(i, width),
      )
      prove line.left == left
      spec was = found
      line.slide(area, across, edit found.cells.chunk(first + i, count), self, top, lowest + 1)
      proof only_row_changed(was, found, y, area.left, count)
      prove every x in area.left..area.left + area.width {
        found.at(x, y) == @field().most_near(x, y, radius)
      } by {
        clipped_window(@field(), x, y, radius, across, top, lowest + 1)
      }
    }

    first += rows
  }

  found
}
