// Sets of cells, as pieces of rows.
import ./area { Area }
import ./header { Layout }

// The cells of one row from the column `first` up to `end`.
pub data Span { row: Size, first: Size, end: Size }

pub spec fn Span.has(self, column: Int, row: Int) -> Bool {
  row == @row and @first <= column < @end
}

pub spec fn Span.is_near(self, column: Int, row: Int, border: Int) -> Bool {
  @row - border <= row <= @row + border and @first - border <= column < @end + border
}

// The cells of a row whose numbers are from `first` up to `end`.
pub fn part_of_row(layout: Layout, row: Size, first: Size, end: Size) -> Span {
  origin = row * layout.columns
  Span { row, first: max(first - origin, 0), end: min(end - origin, layout.columns) }
}

// How many of the spans have a cell.
pub spec fn times_in(spans: [Span], column: Int, row: Int) -> Int {
  spans.count(span => span.has(column, row))
}

pub spec fn none_is_empty(spans: [Span]) -> Bool {
  every span in spans { span.first < span.end }
}

pub inline fn add_cell(edit spans: List<Span>, row: Size, column: Size) {
  proved require none_is_empty(spans)
  claim none_is_empty(spans)
  claim every x: Int, y: Int {
    times_in(spans, x, y) == times_in(old spans, x, y) + Int(x == column and y == row)
  }

  if edit spans.last() is some(last) and last.row == row and last.end == column {
    last.end += 1
  } else {
    spans.push(Span { row, first: column, end: column + 1 })
  }
}

pub fn bounds_of(spans: [Span]) -> Area {
  require spans.size > 0
  claim every span in spans {
    result.left <= span.first
      and span.end <= result.right()
      and result.top <= span.row < result.end()
  }

  var left = spans[0].first, right = spans[0].end, top = spans[0].row, last = spans[0].row
  for span in spans {
    (left, right) = (min(left, span.first), max(right, span.end))
    (top, last) = (min(top, span.row), max(last, span.row))
  }

  Area { left, top, width: right - left, height: last + 1 - top }
}

pub spec fn times_in_tiles(tiles: [List<Span>], column: Int, row: Int) -> Int {
  tiles.sum(spans => times_in(spans, column, row))
}

// Cuts the spans at the edges of tiles, and returns those of each tile that has any.
pub fn by_tile(spans: [Span], width: Size, height: Size) -> List<List<Span>> {
  require width > 0, height > 0
  claim every x: Int, y: Int { times_in_tiles(result, x, y) == times_in(spans, x, y) }

  var tiles = Map<(Int, Int), List<Span>>()
  for done, span in spans {
    invariant every x: Int, y: Int {
      times_in_tiles(tiles.values(), x, y) == times_in(spans[..done], x, y)
    }

    for across in span.first / width..span.end.ceil_div(width) {
      invariant every x: Int, y: Int {
        times_in_tiles(tiles.values(), x, y)
          == times_in(spans[..done], x, y) + Int(span.has(x, y) and x < across * width)
      }

      (first, end) = (max(span.first, across * width), min(span.end, (across + 1) * width))
      tiles.get_or_insert((span.row / height, across), []).push(Span { ..span, first, end })
    }
  }

  tiles.values()
}
