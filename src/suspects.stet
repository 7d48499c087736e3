// Picks out the cells under the approach that are high or are gaps, as the survey is read. They're
// usually few, and only the part of the survey that's near them is kept.
import ./approach { Slope }
import ./cells { Cell, gap }
import ./grid { Grid }
import ./header { Layout }
import ./height_reader { Parsed, stretch }
import ./keeper { Keeper }
import ./spans { Span, add_cell, none_is_empty, times_in }
import ./surface { Surface }
import ./units { highest_cm }

// What the slope makes of a cell, before any label. A high one pierces the slope, or is less than
// the approach's margin below it.
pub spec type Outcome = outside | clear | high | unsurveyed

spec fn outcome_of(slope: Slope, column: Int, row: Int, cell: Cell) -> Outcome {
  if not slope.covers(column, row) { return :outside }
  if cell == gap { return :unsurveyed }
  if cell > slope.ceiling(column, row) - slope.approach.margin { :high } else { :clear }
}

pub spec fn outcome(survey: Surface, slope: Slope, column: Int, row: Int) -> Outcome {
  if not survey.has(column, row) { return :outside }
  outcome_of(slope, column, row, survey.at(column, row))
}

// How many of the cells whose numbers are from `first` up to `end` are under the slope.
pub spec fn count_under(slope: Slope, first: Int, end: Int) -> Int {
  range_list(first, end).count(number => is_under(slope, number))
}

spec fn is_under(slope: Slope, number: Int) -> Bool {
  opaque
  slope.covers(number % slope.layout.columns, number / slope.layout.columns)
}

// Some cells of one row that are under the slope are side by side.
proof fn count_in_row(slope: Slope, span: Span, west: Size, east: Size) {
  require span.first <= span.end <= slope.layout.columns
  require every x: Int { (west <= x < east) == slope.covers(x, span.row) }

  spec origin = span.row * slope.layout.columns
  claim count_under(slope, origin + span.first, origin + span.end)
    == max(min(span.end, east) - max(span.first, west), 0)

  prove every end in span.first..span.end + 1 {
    count_under(slope, origin + span.first, origin + end)
      == max(min(end, east) - max(span.first, west), 0)
  }
}

// `under` counts all of the cells under the slope. The spans are in the order of the file. With a
// margin, `high` may have some clear cells too.
pub type Suspects {
  pub readonly under: Size = 0,
  pub readonly high: List<Span> = [],
  pub readonly gaps: List<Span> = [],
}
  claim none_is_empty(@high), none_is_empty(@gaps)

// Whether it's right for a cell to be among the high ones this many times.
spec fn is_right_count(times: Int, found: Outcome) -> Bool {
  times == Int(found is :high) or (times == 1 and found is :clear)
}

// Whether a cell has been added once to the list that it belongs in, if it's been checked, and
// otherwise to neither.
spec fn has_added(
  before: Suspects,
  after: Suspects,
  x: Int,
  y: Int,
  is_checked: Bool,
  found: Outcome,
) -> Bool {
  times = times_in(after.high, x, y) - times_in(before.high, x, y)
  (if is_checked { is_right_count(times, found) } else { times == 0 })
    and times_in(after.gaps, x, y) - times_in(before.gaps, x, y)
      == Int(is_checked and found is :unsurveyed)
}

// Whether these are the high cells and the gaps of a survey, each once.
pub spec fn Suspects.are_those_of(self, survey: Surface, slope: Slope) -> Bool {
  every x: Int, y: Int {
    is_right_count(times_in(@high, x, y), outcome(survey, slope, x, y))
      and times_in(@gaps, x, y) == Int(outcome(survey, slope, x, y) is :unsurveyed)
  }
}

// Rough land that's about the margin below the slope needs no work, but would take a span for
// every few cells. So with a margin, a span goes on for up to this many cells from each high one.
const high_cell_reach = 32

// Holds each of some cells to the slope's height over it.
fn Suspects.check_cells(edit self, slope: Slope, row: Size, first: Size, cells: [Cell]) {
  proved require every x in first..first + cells.size { slope.covers(x, row) }
  claim every x: Int, y: Int {
    found = outcome_of(slope, x, y, cells.get(x - first) else gap)
    has_added(old self, self, x, y, y == row and first <= x < first + cells.size, found)
  }

  margin = slope.approach.margin
  reach = if margin > 0 { high_cell_reach } else { 1 }
  var limits = slope.limits_from(first, row), run_end = 0
  for i, cell in cells {
    invariant every n in 0..cells.size - i { limits.ahead(n) == slope.ceiling(first + i + n, row) }

    limit = limits.next()
    if cell == gap {
      add_cell(edit @gaps, row, first + i)
      continue
    }

    if cell > limit - margin {
      run_end = i + reach
    } else if limit > highest_cm {
      // The slope is above all land here, and farther on it may be too high for a Reading to hold.
      run_end = i
    }

    if i < run_end { add_cell(edit @high, row, first + i) }
  }
}

// Checks the cells of a span that are under the slope. Column 0 of its row would be at `origin` in
// the piece. Most stretches are cleared by their highest cell alone.
fn Suspects.check_span(edit self, slope: Slope, span: Span, piece: Parsed, origin: Int) {
  proved require 0 <= origin + span.first, origin + span.end <= piece.cells.size
  proved require span.first <= span.end <= slope.layout.columns
  spec start = span.row * slope.layout.columns
  claim @under == old @under + count_under(slope, start + span.first, start + span.end)
  claim every x: Int, y: Int {
    found = outcome_of(slope, x, y, piece.cells.at(origin + x))
    has_added(old self, self, x, y, span.has(x, y), found)
  }

  (west, east) = slope.columns_under(span.row)
  end = min(span.end, east)
  var column = max(span.first, west), cells = [Cell(0); stretch]
  @under += max(end - column, 0)
  proof count_in_row(slope, span, west, east)
  while column < end {
    invariant max(span.first, west) <= column
    invariant every x: Int, y: Int {
      found = outcome_of(slope, x, y, piece.cells.at(origin + x))
      has_added(old self, self, x, y, span.has(x, y) and x < column, found)
    }

    number = (origin + column) / stretch
    (top, stop) = (piece.tops[number], min((number + 1) * stretch - origin, end))
    if top == gap or not slope.clears(top + i32(slope.approach.margin), span.row, column, stop) {
      piece.cells.read(origin + column, edit cells[..stop - column])
      @check_cells(slope, span.row, column, cells[..stop - column])
    } else {
      // None of these is above the top, by Parsed's claim, and the top leaves the margin.
      prove every x in column..stop {
        outcome_of(slope, x, span.row, piece.cells.at(origin + x)) is :clear
      }
    }

    column = stop
  }
}

// Checks a piece of a survey. `first` is the number of its first cell.
fn Suspects.new(layout: Layout, slope: Slope, first: Size, piece: Parsed) -> Suspects {
  proved require slope.layout == layout
  claim result.under == count_under(slope, first, first + piece.cells.size)
  claim every x: Int, y: Int {
    at = layout.number(x, y) - first
    is_here = 0 <= x < layout.columns and 0 <= at < piece.cells.size
    has_added(Suspects {}, result, x, y, is_here, outcome_of(slope, x, y, piece.cells.at(at)))
  }

  var found = Suspects {}
  (columns, end) = (layout.columns, first + piece.cells.size)
  for row in first / columns..end.ceil_div(columns) {
    invariant found.under == count_under(slope, first, min(max(row * columns, first), end))
    invariant every x: Int, y: Int {
      at = layout.number(x, y) - first
      is_done = y < row and 0 <= x < layout.columns and 0 <= at < piece.cells.size
      has_added(Suspects {}, found, x, y, is_done, outcome_of(slope, x, y, piece.cells.at(at)))
    }

    found.check_span(
      slope,
      spans.part_of_row(layout, row, first, end),
      piece,
      row * columns - first,
    )
  }

  found
}

// Whatever it has been given so far, it has found the high cells and the gaps, each once.
pub type Sieve {
  pub readonly layout: Layout,
  pub readonly slope: Slope,
  count: Size = 0,
  found: Suspects = Suspects {},
  keeper: Keeper,
}
  claim @found.are_those_of(@keeper.seen, @slope)
  claim @keeper.seen.layout == @layout, @keeper.seen.cells.size == @count
  claim @keeper.high == @found.high
  claim @slope.layout == @layout, @found.under == count_under(@slope, 0, @count)

pub spec fn Sieve.survey(self) -> Surface { @keeper.seen }

// It keeps every cell that's within this many of a high one.
pub fn Sieve.border(self) -> Size { @keeper.border }

pub fn Sieve.new(layout: Layout, plan: approach.Approach, border: Size) -> Sieve {
  claim result.survey() == Surface { layout, cells: [] }, result.border() == border

  Sieve { layout, slope: Slope(plan, layout), keeper: Keeper(layout, border) }
}

// `first` is the number of the piece's first cell, which follows the last piece's.
pub fn Sieve.add(edit self, first: Size, take piece: Parsed) {
  require first == @count, first + piece.cells.size <= @layout.size()
  claim @survey() == (old self).survey().extended(piece.cells.unpacked())

  found = Suspects(@layout, @slope, first, piece)
  prove every span in found.high { times_in(found.high, span.first, span.row) > 0 }
  @found.under += found.under
  @found.high.extend(found.high)
  @found.gaps.extend(found.gaps)
  @count += piece.cells.size
  @keeper.add(first, piece.into_cells(), found.high)
}

// Returns what's kept of the survey, too.
pub fn Sieve.finish(take self) -> (Slope, Suspects, Grid) {
  require @count == @layout.size()
  claim @survey().is_whole(), result.0 == @slope, result.1.are_those_of(@survey(), @slope)
  claim result.2.layout == @survey().layout
  claim every x: Int, y: Int {
    if times_in(result.1.high, x, y) > 0 {
      result.2.surface().agrees_near(@survey(), x, y, @border())
    }
  }

  (@slope, @found, @keeper.finish())
}
