// Sliding maximums over square windows of any size, in vector code.
import ./area { Area }

// The cells that are worked on at once. Every row is a whole number of these.
pub const lanes = 32

// The cells of an area, in rows.
pub data Plane<T> { area: Area, cells: List<T> }

// A plane of zeros. Its area is made wider if it has to be, and its list has a few cells to spare.
pub fn Plane.blank<T: Number>(wanted: Area) -> Plane<T> {
  area = Area { ..wanted, width: wanted.width.round_up(lanes) }
  Plane { area, cells: List<T>.filled(area.size() + 2 * lanes, 0) }
}

// Sets a vector of cells, at a row and a column that are counted from the plane's corner.
pub inline fn Plane.put<T: Number>(edit self, y: Size, x: Size, cells: [T; lanes]) {
  at = y * @area.width + x
  edit out = @cells[at..at + lanes]
  for k in 0..lanes { out[k] = cells[k] }
}

pub inline fn Plane.row<T>(self, row: Int, column: Int, count: Size) -> [T] {
  at = @area.index(column, row)
  @cells[at..at + count]
}

pub inline fn raise<T: Number>(edit out: [T], to: [T]) {
  require to.size >= out.size

  var at: Size = 0
  while at + lanes <= out.size {
    var most: [T; lanes] = [0; lanes]
    for k in 0..lanes { most[k] = max(out[at + k], to[at + k]) }
    for k in 0..lanes { out[at + k] = most[k] }
    at += lanes
  }
}

inline fn max_of_2<T: Number>(edit out: [T], a: [T], b: [T]) {
  require a.size >= out.size, b.size >= out.size

  var at: Size = 0
  while at + lanes <= out.size {
    var most: [T; lanes] = [0; lanes]
    for k in 0..lanes { most[k] = max(a[at + k], b[at + k]) }
    for k in 0..lanes { out[at + k] = most[k] }
    at += lanes
  }
}

// Raises `running` to `row`, and sets `out` to the higher of that and `other`.
inline fn raise_and_join<T: Number>(edit out: [T], edit running: [T], row: [T], other: [T]) {
  require running.size >= out.size, row.size >= out.size, other.size >= out.size

  var at: Size = 0
  while at + lanes <= out.size {
    var most: [T; lanes] = [0; lanes]
    for k in 0..lanes { most[k] = max(running[at + k], row[at + k]) }
    for k in 0..lanes { running[at + k] = most[k] }
    for k in 0..lanes { most[k] = max(most[k], other[at + k]) }
    for k in 0..lanes { out[at + k] = most[k] }
    at += lanes
  }
}

// Each of the first `count` cells is the maximum of a run of `run` that starts there, and this
// makes those four times as long.
inline fn quadruple_runs<T: Number>(edit line: [T], count: Size, run: Size) {
  require count + 3 * run <= line.size

  var at: Size = 0
  while at + lanes <= count {
    var most: [T; lanes] = [0; lanes]
    for k in 0..lanes {
      most[k] = max(
        max(line[at + k], line[at + run + k]),
        max(line[at + 2 * run + k], line[at + 3 * run + k]),
      )
    }

    for k in 0..lanes { line[at + k] = most[k] }
    at += lanes
  }
}

// Calls `visit` with the maximums of the first `count` windows in `line`, a vector at a time.
inline fn slide_along<T: Number>(
  edit line: [T],
  count: Size,
  window: Size,
  visit: fn(Size, [T; lanes]),
) {
  var run: Size = 1
  while 5 * run < window {
    quadruple_runs(edit line, (count + window - 4 * run).round_up(lanes), run)
    run *= 4
  }

  // Three runs or five cover a window.
  last = window - run
  (a, b, c) = (line[..count], line[last / 2..][..count], line[last..][..count])
  var at: Size = 0
  if 3 * run >= window {
    while at + lanes <= count {
      var most: [T; lanes] = [0; lanes]
      for k in 0..lanes { most[k] = max(max(a[at + k], b[at + k]), c[at + k]) }
      visit(at, most)
      at += lanes
    }
  } else {
    (d, e) = (line[run..][..count], line[last - run..][..count])
    while at + lanes <= count {
      var most: [T; lanes] = [0; lanes]
      for k in 0..lanes {
        most[k] = max(max(max(a[at + k], b[at + k]), c[at + k]), max(d[at + k], e[at + k]))
      }

      visit(at, most)
      at += lanes
    }
  }
}

// Finds the maximum within `radius` of each cell of `area`, which has to be in the plane. Windows
// stop at the plane's edges, and no cell may be below 0. `visit` gets a row and a column, counted
// from the area's corner, and a vector of maximums from there on, which may run past the area.
//
// Down the columns this is van Herk's method, whose cost doesn't grow with the radius. The windows
// of a block of 2r + 1 rows all contain its middle row, so each is a running maximum up from that
// row, joined to one down from it.
pub simd fn Plane.each_maximum<T: Number>(
  self,
  area: Area,
  radius: Size,
  visit: fn(Size, Size, [T; lanes]),
) {
  (across, down) = (min(radius, @area.width - 1), min(radius, @area.height - 1))
  (block, count) = (2 * down + 1, area.width.round_up(lanes))

  // The columns that are read, which are whole vectors, and how far the first window starts before
  // or after them.
  left = @area.left + max(area.left - across - @area.left, 0).round_down(lanes)
  width = (min(area.right() + across, @area.right()) - left).round_up(lanes)
  before = max(left - (area.left - across), 0).round_up(lanes)
  start = before + area.left - across - left

  var line = List<T>.filled(max(before + width, start + count + 2 * across) + 2 * lanes, 0)
  var downward = List<T>.filled(width, 0)
  var upward = List<T>.filled((min(block, area.height) + 1) * width, 0)
  (top, last_row) = (@area.top, @area.end() - 1)
  for first in 0..area.height by block {
    rows = min(block, area.height - first)
    middle = area.top + first + down

    // Row i gets the maximums from the top of the window of the block's row i to the middle.
    upward.chunk(rows, width).fill(0)
    for y in max(middle - 2 * down + rows, top)..min(middle, last_row) + 1 {
      raise(edit upward.chunk(rows, width), @row(y, left, width))
    }

    for i in reverse 0..rows {
      next = (i + 1) * width
      row = @row(max(middle - 2 * down + i, top), left, width)
      max_of_2(edit upward[next - width..next], upward[next..], row)
    }

    downward.fill(0)
    for i in 0..rows {
      if before > 0 { line[..before].fill(0) }
      lowest = @row(min(middle + i, last_row), left, width)
      raise_and_join(edit line[before..before + width], edit downward, lowest, upward[i * width..])
      slide_along(
        edit line[start..],
        count,
        2 * across + 1,
        (at, most) => visit(first + i, at, most),
      )
    }
  }
}

pub simd fn Plane.maximums<T: Number>(self, area: Area, radius: Size) -> Plane<T> {
  var found = Plane<T>.blank(area)
  @each_maximum(area, radius, (y, x, most) => found.put(y, x, most))
  found
}
