// Sliding minimums and maximums over square windows, in vector code.
//
// A window of radius r is 2r + 1 cells wide, and stops at the edges of the cells that it's given.
// Those are in rows of `width`.
import ./heights { Cell, bottom }

pub data Area { left: Size, top: Size, width: Size, height: Size }

pub fn Area.right(self) -> Size { @left + @width }
pub fn Area.end(self) -> Size { @top + @height }

// Where one of the grid's cells is in a list of just this area's.
pub fn Area.index(self, column: Int, row: Int) -> Int { (row - @top) * @width + column - @left }

// The cells within `margin` of this area, in a grid of the given size.
pub fn Area.grown(self, margin: Size, width: Size, height: Size) -> Area {
  (left, top) = (max(@left - margin, 0), max(@top - margin, 0))
  Area {
    left,
    top,
    width: min(@right() + margin, width) - left,
    height: min(@end() + margin, height) - top,
  }
}

simd fn min_of_3(edit out: [Cell], a: [Cell], b: [Cell], c: [Cell]) {
  require a.size >= out.size, b.size >= out.size, c.size >= out.size

  for i in 0..out.size { out[i] = min(min(a[i], b[i]), c[i]) }
}

simd fn max_of_2(edit out: [Cell], a: [Cell], b: [Cell]) {
  require a.size >= out.size, b.size >= out.size

  for i in 0..out.size { out[i] = max(a[i], b[i]) }
}

simd fn max_of_4(edit out: [Cell], a: [Cell], b: [Cell], c: [Cell], d: [Cell]) {
  require a.size >= out.size, b.size >= out.size, c.size >= out.size, d.size >= out.size

  for i in 0..out.size { out[i] = max(max(a[i], b[i]), max(c[i], d[i])) }
}

simd fn raise(edit out: [Cell], to: [Cell]) {
  require to.size >= out.size

  for i in 0..out.size { out[i] = max(out[i], to[i]) }
}

// Given the minimums for a radius r, finds those for r + step. Three of the smaller windows cover
// the larger one in each direction, so long as step is at most 2r + 1.
pub fn widen_minimums(narrow: [Cell], edit wide: [Cell], width: Size, step: Size) {
  require width > 0, wide.size == narrow.size

  last_row = narrow.size / width - 1
  shift = min(step, width - 1)
  var line = List<Cell>.filled(width + 2 * shift, 0)
  for y in 0..=last_row {
    above = narrow.chunk(max(y - step, 0), width)
    below = narrow.chunk(min(y + step, last_row), width)
    min_of_3(edit line[shift..shift + width], above, narrow.chunk(y, width), below)

    // A window that would be centered past an edge is centered on the edge instead.
    (first, last) = (line[shift], line[shift + width - 1])
    line[..shift].fill(first)
    line[shift + width..].fill(last)
    min_of_3(edit wide.chunk(y, width), line, line[shift..], line[2 * shift..])
  }
}

// Leaves the maximum of each run of `window` cells where that run began. Each pass makes the runs
// up to four times as long.
fn slide_along(edit line: List<Cell>, edit spare: List<Cell>, window: Size) {
  require spare.size == line.size, window <= line.size

  var run = 1
  while run < window {
    longer = min(4 * run, window)
    last = longer - run
    (second, third) = (min(run, last), min(2 * run, last))
    max_of_4(
      edit spare[..line.size - longer + 1],
      line,
      line[second..],
      line[third..],
      line[last..],
    )
    swap(edit line, edit spare)
    run = longer
  }
}

// Calls `visit` with the number of each row of `area`, and the maximums for that part of the row.
// `scratch` is only there so that its memory can be used again.
//
// Down the columns this is van Herk's method, whose cost doesn't grow with the radius. The windows
// of a block of 2r + 1 rows all contain its middle row, so each is a running maximum up from that
// row, joined to one down from it.
pub fn each_row_of_maximums(
  cells: [Cell],
  width: Size,
  area: Area,
  radius: Size,
  edit scratch: List<Cell>,
  visit: fn(Int, [Cell]),
) {
  require width > 0

  height = cells.size / width
  (across, down) = (min(radius, width - 1), min(radius, height - 1))
  reach = area.grown(radius, width, height)
  start = across - (area.left - reach.left)  // How far the first window hangs over the edge.
  var line = List<Cell>.filled(area.width + 2 * across, 0), spare = copy line
  var downward = List<Cell>.filled(reach.width, 0), upward = copy downward
  scratch.grow_to(min(2 * down + 1, area.height) * reach.width, 0)

  for first in area.top..area.end() by 2 * down + 1 {
    count = min(2 * down + 1, area.end() - first)
    middle = first + down

    // Row i of `scratch` gets the maximums from the top of row first + i's window to the middle.
    upward.fill(bottom)
    for y in max(first + count - 1 - down, 0)..min(middle + 1, height) {
      raise(edit upward, cells[y * width + reach.left..])
    }

    scratch.chunk(count - 1, reach.width).copy_from(upward)
    for i in reverse 0..count - 1 {
      row = cells[max(first + i - down, 0) * width + reach.left..]
      next = (i + 1) * reach.width
      max_of_2(edit scratch[next - reach.width..next], scratch[next..], row)
    }

    downward.fill(bottom)
    for i in 0..count {
      if middle + i < height {
        raise(edit downward, cells[(middle + i) * width + reach.left..])
      }

      line[..start].fill(bottom)
      max_of_2(edit line[start..start + reach.width], downward, scratch[i * reach.width..])
      line[start + reach.width..].fill(bottom)
      slide_along(edit line, edit spare, 2 * across + 1)
      visit(first + i, line[..area.width])
    }
  }
}
