// Sets of cells, as pieces of rows.
import ./header { Layout }

// The cells of one row from the column `first` up to `end`.
pub data Span { row: Size, first: Size, end: Size }

pub spec fn Span.has(self, column: Int, row: Int) -> Bool {
  row == @row and @first <= column < @end
}

pub spec fn Span.is_near(self, column: Int, row: Int, margin: Int) -> Bool {
  @row - margin <= row <= @row + margin and @first - margin <= column < @end + margin
}

// The cells of a row whose numbers are from `first` up to `end`.
pub fn part_of_row(layout: Layout, row: Size, first: Size, end: Size) -> Span {
  origin = row * layout.columns
  Span { row, first: max(first - origin, 0), end: min(end - origin, layout.columns) }
}

// How many of the spans have a cell.
pub spec fn times_in(spans: [Span], column: Int, row: Int) -> Int {
  spans.count(span => span.has(column, row))
}

pub spec fn none_is_empty(spans: [Span]) -> Bool {
  every span in spans { span.first < span.end }
}

pub inline fn add_cell(edit spans: List<Span>, row: Size, column: Size) {
  proved require none_is_empty(spans)
  claim none_is_empty(spans)
  claim every x: Int, y: Int {
    times_in(spans, x, y) == times_in(old spans, x, y) + Int(x == column and y == row)
  }

  if edit spans.last() is some(last) and last.row == row and last.end == column {
    last.end += 1
  } else {
    spans.push(Span { row, first: column, end: column + 1 })
  }
}
