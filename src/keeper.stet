// Keeps the part of a survey that's near the cells that the sieve finds high, as it's read. The
// rest would read as gaps, so the claims here are all that stops a label from resting on those.
import ./cells { Cell }
import ./grid { Grid }
import ./header { Layout }
import ./packed { Packed }
import ./spans { Span, none_is_empty, part_of_row }
import ./surface { Surface }

// Columns are grouped by this many, to say which are near a high cell.
const group = 128

// Some cells of the survey, and the number of the first.
data Piece { first: Size, cells: Packed }

spec fn Piece.end(self) -> Int { @first + @cells.size }

spec fn Piece.is_part_of(self, survey: [Cell]) -> Bool {
  @end() <= survey.size and every i in 0..@cells.size { @cells.at(i) == survey[@first + i] }
}

// Whether `kept` has the survey's cells that are within `border` of a span and come before `end`.
pub spec fn has_near(kept: Grid, survey: Surface, span: Span, border: Int, end: Int) -> Bool {
  every x: Int, y: Int {
    number = survey.layout.number(x, y)
    if span.is_near(x, y, border) and survey.has(x, y) and number < end {
      kept.cell(number) == survey.cells[number]
    }
  }
}

spec fn is_marked(last_high: [Size?], span: Span) -> Bool {
  every number in span.first / group..span.end.ceil_div(group) {
    number < last_high.size and last_high[number] is some(row) and row >= span.row
  }
}

// It keeps every cell within `border` of a high one. So a piece waits until the rows that far below
// it have been checked. For each group of columns, `last_high` has the last row so far with a high
// cell there.
pub type Keeper {
  pub readonly border: Size,
  last_high: List<Size?> = [],
  waiting: Deque<Piece> = Deque(),
  kept: Grid,
  pub readonly seen: ProofOnly<Surface>,
  pub readonly high: ProofOnly<List<Span>> = proof_only([]),
}
  claim @kept.layout == @seen.layout, none_is_empty(@high)
  claim every span in @high { is_marked(@last_high, span) }
  // The pieces that wait are the last cells that were seen.
  claim every piece in @waiting { piece.is_part_of(@seen.cells) }
  claim every i in 0..@waiting.size {
    @waiting[i].end()
      == if i + 1 < @waiting.size { @waiting[i + 1].first } else { @seen.cells.size }
  }
  // Of the cells before those, it has all that are needed, and no later cell can need another.
  claim every span in @high {
    has_near(@kept, @seen, span, @border, settled(@waiting, @seen))
  }
  claim is_out_of_reach(settled(@waiting, @seen), @seen, @border)

// Whether the first `count` cells are more than `border` rows from any that's still to come.
spec fn is_out_of_reach(count: Int, seen: Surface, border: Int) -> Bool {
  columns = seen.layout.columns
  seen.is_whole() or count <= max(seen.cells.size / columns - border, 0) * columns
}

// How many cells have been either kept or dropped.
spec fn settled(waiting: Deque<Piece>, seen: Surface) -> Int {
  if waiting.size > 0 { waiting[0].first } else { seen.cells.size }
}

pub fn Keeper.new(layout: Layout, border: Size) -> Keeper {
  claim result.border == border, result.high == [], result.seen == Surface { layout, cells: [] }

  Keeper { border, kept: Grid(layout), seen: proof_only(Surface { layout, cells: [] }) }
}

fn mark(edit last_high: List<Size?>, span: Span) {
  claim is_marked(last_high, span)
  claim every other: Span {
    if is_marked(old last_high, other) { is_marked(last_high, other) }
  }

  last_high.grow_to(span.end.ceil_div(group), none)
  for number in span.first / group..span.end.ceil_div(group) {
    last_high[number] = max(last_high[number] else 0, span.row)
  }
}

spec fn is_in(ranges: [(Size, Size)], at: Int) -> Bool {
  any range in ranges { range.0 <= at < range.1 }
}

// Joins the range to the last one, if they meet.
inline fn add_range(edit ranges: List<(Size, Size)>, first: Size, end: Size) {
  claim every at: Int {
    if first <= at < end or is_in(old ranges, at) { is_in(ranges, at) }
  }

  if edit ranges.last() is some(last) and first <= last.1 {
    last = (min(last.0, first), max(last.1, end))
  } else {
    ranges.push((first, end))
  }
}

// Whether a cell is near a group of columns that has a high cell in a row near it, or a later one.
spec fn Keeper.is_wanted_by(self, number: Int, column: Int, row: Int) -> Bool {
  0 <= number < @last_high.size
    and @last_high[number] is some(last)
    and last + @border >= row
    and number * group - @border <= column < (number + 1) * group + @border
}

// Adds the places in a piece of a span's wanted cells. Column 0 would be at `origin`.
fn Keeper.add_wanted(self, edit wanted: List<(Size, Size)>, span: Span, origin: Int) {
  claim every at: Int {
    if is_in(old wanted, at) { is_in(wanted, at) }
  }

  claim every number: Int, x: Int {
    if span.has(x, span.row) and @is_wanted_by(number, x, span.row) { is_in(wanted, origin + x) }
  }

  last_group = min((span.end + @border).ceil_div(group), @last_high.size)
  for number in max(span.first - @border, 0) / group..last_group {
    invariant every at: Int {
      if is_in(old wanted, at) { is_in(wanted, at) }
    }

    if not (@last_high[number] is some(row) and row + @border >= span.row) { continue }
    first = (origin + max(number * group - @border, span.first)).round_down(packed.block)
    add_range(edit wanted, first, origin + min((number + 1) * group + @border, span.end))
  }
}

// Whether `wanted` has the places of a piece's wanted cells, in the rows before `end`.
spec fn Keeper.has_wanted(self, wanted: [(Size, Size)], piece: Piece, end: Int) -> Bool {
  every number: Int, x: Int, y: Int {
    at = @kept.layout.number(x, y) - piece.first
    if y < end
        and @kept.layout.has(x, y)
        and 0 <= at < piece.cells.size
        and @is_wanted_by(number, x, y) {
      is_in(wanted, at)
    }
  }
}

// The parts of a piece that are near a high cell. Each begins a block.
fn Keeper.wanted_of(self, piece: Piece) -> List<(Size, Size)> {
  claim @has_wanted(result, piece, @kept.layout.rows)

  (layout, end) = (@kept.layout, piece.first + piece.cells.size)
  var wanted = List<(Size, Size)>()
  for row in piece.first / layout.columns..end.ceil_div(layout.columns) {
    invariant @has_wanted(wanted, piece, row)

    span = part_of_row(layout, row, piece.first, end)
    @add_wanted(edit wanted, span, row * layout.columns - piece.first)
  }

  wanted
}

fn keep_parts(edit kept: Grid, take piece: Piece, wanted: [(Size, Size)]) {
  claim kept.layout == old kept.layout
  claim every number in 0..piece.first { kept.cell(number) == (old kept).cell(number) }
  claim every at in 0..piece.cells.size {
    if is_in(wanted, at) { kept.cell(piece.first + at) == piece.cells.at(at) }
  }

  if wanted == [(0, piece.cells.size)] { return kept.add(piece.first, piece.cells) }
  for (first, end) in wanted { kept.add(piece.first + first, piece.cells.part(first, end)) }
}

// Whether a grid has each needed cell that comes before `end`.
spec fn Keeper.is_enough(self, kept: Grid, end: Int) -> Bool {
  every span in @high { has_near(kept, @seen, span, @border, end) }
}

proof fn wanted_is_enough(
  keeper: Keeper,
  piece: Piece,
  wanted: [(Size, Size)],
  before: Grid,
  after: Grid,
) {
  require piece.is_part_of(keeper.seen.cells), keeper.is_enough(before, piece.first)
  require keeper.has_wanted(wanted, piece, keeper.kept.layout.rows)
  require every number in 0..piece.first { after.cell(number) == before.cell(number) }
  require every at in 0..piece.cells.size {
    if is_in(wanted, at) { after.cell(piece.first + at) == piece.cells.at(at) }
  }

  claim keeper.is_enough(after, piece.end())

  prove every span in keeper.high {
    every x: Int, y: Int {
      if span.is_near(x, y, keeper.border) {
        keeper.is_wanted_by(min(max(x, span.first), span.end - 1) / group, x, y)
      }
    }
  }
}

// Keeps what's wanted of the piece that has waited longest.
fn Keeper.settle_first(edit self) {
  proved require @waiting.size > 0, is_out_of_reach(@waiting[0].end(), @seen, @border)

  wanted = @wanted_of(@waiting[0])
  keep_parts(edit @kept, @waiting.pop_front() else panic("it's required"), wanted)
  proof wanted_is_enough(old self, (old @waiting)[0], wanted, old @kept, @kept)
}

fn Keeper.hold(edit self, first: Size, take cells: Packed, high: [Span]) {
  proved require first == @seen.cells.size, none_is_empty(high)
  proved require first + cells.size <= @seen.layout.size()
  proved require every span in high { first / @seen.layout.columns <= span.row < @seen.layout.rows }

  claim @seen == (old @seen).extended(cells.unpacked()), @high == old @high + high

  for done, span in high {
    invariant every other in @high + high[..done] { is_marked(@last_high, other) }

    mark(edit @last_high, span)
  }

  @seen = proof_only(@seen.extended(cells.unpacked()))
  @high = proof_only(@high + high)
  @waiting.push_back(Piece { first, cells })
}

// Takes the survey's next cells, and those of them that are high. `first` is the number of the
// first.
pub fn Keeper.add(edit self, first: Size, take cells: Packed, high: [Span]) {
  proved require first == @seen.cells.size, none_is_empty(high)
  proved require first + cells.size <= @seen.layout.size()
  proved require every span in high { first / @seen.layout.columns <= span.row < @seen.layout.rows }

  claim @seen == (old @seen).extended(cells.unpacked()), @high == old @high + high

  columns = copy @kept.layout.columns
  rows_checked = (first + cells.size) / columns
  @hold(first, cells, high)
  while @waiting.first() is some(next)
      and (next.first + next.cells.size).ceil_div(columns) + @border <= rows_checked {
    @settle_first()
  }
}

pub fn Keeper.finish(take self) -> Grid {
  proved require @seen.is_whole()
  claim result.layout == @seen.layout
  claim every span in @high { has_near(result, @seen, span, @border, @seen.cells.size) }

  var keeper = self
  while keeper.waiting.size > 0 { keeper.settle_first() }
  keeper.kept
}
