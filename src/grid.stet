// A grid of heights.
import ./area { Area }
import ./cells { Cell, gap }
import ./header { Layout }
import ./packed { Packed }
import ./surface { Surface }

// The cells are in rows, from north to south. Each is a height in centimeters, or `gap`.
// They're kept in the parts that they were read in, which needn't end where rows do, and `starts`
// has the number of each part's first cell. A cell that's in no part counts as a gap.
pub type Grid {
  pub readonly layout: Layout,
  starts: List<Size> = [],
  parts: List<Packed> = [],
  forgotten_rows: Size = 0,
  forgotten: ProofOnly<List<Cell>> = proof_only([]),
}
  claim @forgotten.size == @forgotten_rows * @layout.columns
  claim @starts.size == @parts.size, every part in @parts { part.size > 0 }
  claim every j in 0..@starts.size {
    every i in 0..j { @starts[i] + @parts[i].size <= @starts[j] }
  }

spec fn Grid.is_in(self, part: Int, number: Int) -> Bool {
  0 <= part < @parts.size and @starts[part] <= number < @starts[part] + @parts[part].size
}

spec fn Grid.stored(self, number: Int) -> Cell {
  opaque

  claim every i in 0..@parts.size {
    if @is_in(i, number) { result == @parts[i].at(number - @starts[i]) }
  }

  claim result == gap or any i in 0..@parts.size { @is_in(i, number) }

  i = range_list(0, @parts.size).find_where(i => @is_in(i, number)) else return gap
  @parts[i].at(number - @starts[i])
}

pub spec fn Grid.cell(self, number: Int) -> Cell { @forgotten.get(number) else @stored(number) }

// All of its cells, with any freed rows as they were.
pub spec fn Grid.surface(self) -> Surface {
  opaque

  claim result.layout == @layout, result.is_whole()
  claim every number, cell in result.cells { cell == @cell(number) }

  Surface {
    layout: @layout,
    cells: range_list(0, @layout.columns * @layout.rows).map(number => @cell(number)),
  }
}

pub fn Grid.new(layout: Layout) -> Grid { Grid { layout } }

// Each part has to come after the last.
pub fn Grid.add(edit self, start: Size, take part: Packed) {
  require @forgotten_rows == 0
  require @parts.is_empty() or start >= @starts[@parts.size - 1] + @parts[@parts.size - 1].size
  claim every number: Int {
    @cell(number)
      == if start <= number < start + part.size {
        part.at(number - start)
      } else {
        (old self).cell(number)
      }
  }

  if part.size == 0 { return }
  @starts.push(start)
  @parts.push(part)
}

// Frees the parts that end before a row. No earlier row may be read after this.
pub fn Grid.forget_before(edit self, row: Size) {
  require row >= @forgotten_rows
  claim @surface() == (old self).surface()

  @forgotten = proof_only(range_list(0, row * @layout.columns).map(number => @cell(number)))
  @forgotten_rows = row
  first = row * @layout.columns
  count = max(@starts.partition_point(start => start <= first) - 1, 0)
  @starts.remove_range(0, count)
  @parts.remove_range(0, count)
  prove every number: Int {
    number < first or @stored(number) == (old self).stored(number)
  }

  prove every number: Int { number < 0 or @cell(number) == (old self).cell(number) }
}

// Fills `out` with a row's cells, from `column` on. Any that are off the grid are gaps.
pub fn Grid.read_as<T: Number>(self, row: Int, column: Int, edit out: [T], convert: fn(Cell) -> T) {
  require not (0 <= row < @forgotten_rows)
  claim every i in 0..out.size { out[i] == convert(@surface().at(column + i, row)) }

  if not (0 <= row < @layout.rows) { return out.fill(convert(gap)) }

  // These count from the grid's first cell.
  origin = row * @layout.columns + column
  (first, end) = (origin - min(column, 0), origin + min(out.size, @layout.columns - column))
  var filled = origin
  for number in max(@starts.partition_point(start => start <= first) - 1, 0)..@starts.size {
    invariant origin <= filled <= max(origin, end), filled == origin or filled > first
    invariant every i in 0..filled - origin {
      out[i] == convert(if origin + i < first { gap } else { @stored(origin + i) })
    }

    invariant every i in 0..number { min(@starts[i] + @parts[i].size, end) <= max(filled, first) }

    start = @starts[number]
    if start >= end { break }
    (from, to) = (max(start, first), min(start + @parts[number].size, end))
    if from >= to { continue }
    if filled < from { out[filled - origin..from - origin].fill(convert(gap)) }
    @parts[number].read_as(from - start, edit out[from - origin..to - origin], convert)
    filled = to
  }

  if filled - origin < out.size { out[filled - origin..].fill(convert(gap)) }
}

pub fn Grid.read(self, row: Int, column: Int, edit out: [Cell]) {
  claim every i in 0..out.size { out[i] == @surface().at(column + i, row) }

  @read_as(row, column, edit out, cell => cell)
}

// Calls `visit` with the part that has a cell of a row, and where that and the next few are in it.
inline fn Grid.find(self, row: Int, area: Area, visit: fn(Packed, Size, Size)) {
  if not (0 <= row < min(@layout.rows, area.end())) { return }
  first = row * @layout.columns + max(area.left, 0)
  number = max(@starts.partition_point(start => start <= first) - 1, 0)
  part = @parts.get(number) else return
  from = min(max(first - @starts[number], 0), part.size)
  visit(part, from, min(from + area.width, part.size))
}

// The rows of a narrow area are far apart in memory, so this fetches those after `row` early.
pub fn Grid.look_ahead(self, area: Area, row: Int) {
  @find(row + 6, area, (part, from, to) => part.prefetch(from, to))
  @find(row + 3, area, (part, from, to) => part.prefetch_wide(from, to))
}

pub fn Grid.cells(self, row: Int, first: Int, end: Int) -> List<Cell> {
  claim result.size == end - first
  claim every i, cell in result { cell == @surface().at(first + i, row) }

  var cells = List<Cell>.filled(end - first, 0)
  @read(row, first, edit cells)
  cells
}
