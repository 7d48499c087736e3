// Picks out the cells under the approach that aren't clear, as the survey is read. They're usually
// few, and only the part of the survey that's near them is kept.
import ./approach { Slope }
import ./grid { Grid }
import ./header { Count, Layout }
import ./heights { Cell, Parsed, gap, stretch }
import ./packed { Packed }

// The cells of one row from the column `first` up to `end`.
pub data Span { row: Size, first: Size, end: Size }

// `under` counts all of the cells under the slope. The spans are in the order of the file.
pub data Suspects { under: Size = 0, pierced: List<Span> = [], gaps: List<Span> = [] }

// Adds a cell that comes after all those in `spans`.
pub inline fn add_cell(edit spans: List<Span>, row: Size, column: Size) {
  if edit spans.last() is some(last) and last.row == row and last.end == column {
    last.end += 1
  } else {
    spans.push(Span { row, first: column, end: column + 1 })
  }
}

// Holds each of some cells to the slope's height over it.
fn Suspects.check(edit self, slope: Slope, row: Size, first: Size, cells: [Cell]) {
  var limits = slope.limits_from(first, row)
  for i, cell in cells {
    limit = limits.next()
    if cell == gap {
      add_cell(edit @gaps, row, first + i)
    } else if cell > limit {
      add_cell(edit @pierced, row, first + i)
    }
  }
}

// Columns are grouped by this many, to say which are near a cell that pierces the slope.
const group = 128

// Some cells of the survey, and the number of the first.
data Piece { first: Size, cells: Packed }

// It keeps every cell within `margin` of one that pierces the slope. So a piece waits until the
// rows that far below it have been checked. For each group of columns, `last_pierced` has the last
// row so far that pierces the slope there.
pub type Sieve {
  layout: Layout,
  slope: Slope,
  margin: Size,
  found: Suspects = Suspects {},
  last_pierced: List<Size?> = [],
  waiting: Deque<Piece> = Deque(),
  kept: Grid,
}

pub fn Sieve.new(layout: Layout, plan: approach.Approach, margin: Size) -> Sieve {
  Sieve { layout, slope: Slope(plan, layout), margin, kept: Grid(layout) }
}

// Calls `visit` with the part of each row that some cells are in.
inline fn each_span(columns: Count, first: Size, count: Size, visit: fn(Span)) {
  for row in first / columns..(first + count).ceil_div(columns) {
    origin = row * columns
    visit(Span { row, first: max(first - origin, 0), end: min(first + count - origin, columns) })
  }
}

spec fn has_cell(spans: [Span], column: Int, row: Int) -> Bool {
  any span in spans { span.row == row and span.first <= column < span.end }
}

// A cell under the slope is passed over just if it was surveyed and is no higher than its limit.
spec fn is_fair(found: Suspects, slope: Slope, column: Int, row: Int, cell: Cell) -> Bool {
  (first, end) = slope.columns_under(row)
  is_under = first <= column < end
  is_pierced = is_under and cell != gap and cell > slope.limit(column, row)
  has_cell(found.gaps, column, row) == (is_under and cell == gap)
    and has_cell(found.pierced, column, row) == is_pierced
}

// The piece has the span's cells, its tops are above them, and none of them has been checked yet.
spec fn is_ready(found: Suspects, span: Span, piece: Parsed, origin: Int) -> Bool {
  piece.tops.size == piece.cells.size.ceil_div(stretch)
    and 0 <= origin + span.first
    and origin + span.end <= piece.cells.size
    and every column in span.first..span.end {
      piece.cells.at(origin + column) <= piece.tops[(origin + column) / stretch]
        and not has_cell(found.gaps, column, span.row)
        and not has_cell(found.pierced, column, span.row)
    }
}

// Checks the cells of a span that are under the slope. Column 0 of its row would be at `origin` in
// the piece. Most stretches are cleared by their highest cell alone.
fn Sieve.check(edit self, span: Span, piece: Parsed, origin: Int) {
  tested claim if is_ready(old @found, span, piece, origin) {
    every column in span.first..span.end {
      is_fair(@found, @slope, column, span.row, piece.cells.at(origin + column))
    }
  }

  (west, east) = @slope.columns_under(span.row)
  end = min(span.end, east)
  var column = max(span.first, west), cells = [Cell(0); stretch]
  @found.under += max(end - column, 0)
  while column < end {
    number = (origin + column) / stretch
    (top, stop) = (piece.tops[number], min((number + 1) * stretch - origin, end))
    if top == gap or not @slope.clears(top, span.row, column, stop) {
      piece.cells.read(origin + column, edit cells[..stop - column])
      @found.check(@slope, span.row, column, cells[..stop - column])
    }

    column = stop
  }
}

// Keeps the whole blocks of a piece that are near a cell that pierces the slope.
fn Sieve.keep_part(edit self, take piece: Piece) {
  var wanted = List<(Size, Size)>()
  each_span(@layout.columns, piece.first, piece.cells.size, span => {
    origin = span.row * @layout.columns - piece.first
    last_group = min((span.end + @margin).ceil_div(group), @last_pierced.size)
    for number in max(span.first - @margin, 0) / group..last_group {
      if not (@last_pierced[number] is some(row) and row + @margin >= span.row) { continue }
      first = (origin + max(number * group - @margin, span.first)).round_down(packed.block)
      end = origin + min((number + 1) * group + @margin, span.end)
      if edit wanted.last() is some(last) and first <= last.1 {
        last.1 = end
      } else {
        wanted.push((first, end))
      }
    }
  })

  if wanted == [(0, piece.cells.size)] { return @kept.add(piece.first, piece.cells) }
  for (first, end) in wanted { @kept.add(piece.first + first, piece.cells.part(first, end)) }
}

// `first` is the number of the piece's first cell, which follows the last piece's.
pub fn Sieve.add(edit self, first: Size, take piece: Parsed) {
  // The last span may grow.
  marked = max(@found.pierced.size - 1, 0)
  columns = copy @layout.columns
  each_span(columns, first, piece.cells.size, span => {
    @check(span, piece, span.row * columns - first)
  })

  for span in @found.pierced[marked..] {
    @last_pierced.grow_to(span.end.ceil_div(group), none)
    @last_pierced[span.first / group..span.end.ceil_div(group)].fill(span.row)
  }

  rows_checked = (first + piece.cells.size) / columns
  @waiting.push_back(Piece { first, cells: piece.into_cells() })
  while @waiting.first() is some(next)
      and (next.first + next.cells.size).ceil_div(columns) + @margin <= rows_checked {
    @keep_part(@waiting.pop_front() else panic("it was just seen"))
  }
}

// Returns what's kept of the survey, too.
pub fn Sieve.finish(take self) -> (Slope, Suspects, Grid) {
  var sieve = self
  while sieve.waiting.pop_front() is some(piece) { sieve.keep_part(piece) }
  (sieve.slope, sieve.found, sieve.kept)
}
