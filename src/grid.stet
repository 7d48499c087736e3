// A grid of heights.
import ./area { Area }
import ./header { Layout }
import ./heights { Cell, gap }
import ./packed { Packed }

// The cells are in rows, from north to south. Each is a height in centimeters, or `heights.gap`.
// They're kept in the parts that they were read in, which needn't end where rows do, and `starts`
// has the number of each part's first cell. A cell that's in no part counts as a gap.
pub type Grid { pub readonly layout: Layout, starts: List<Size> = [], parts: List<Packed> = [] }

pub fn Grid.new(layout: Layout) -> Grid { Grid { layout } }

// Each part has to come after the last.
pub fn Grid.add(edit self, start: Size, take part: Packed) {
  if part.size == 0 { return }
  @starts.push(start)
  @parts.push(part)
}

// Frees the parts that end before a row.
pub fn Grid.forget_before(edit self, row: Int) {
  count = max(@starts.partition_point(start => start <= row * @layout.columns) - 1, 0)
  @starts.remove_range(0, count)
  @parts.remove_range(0, count)
}

// Fills `out` with a row's cells, from `column` on. Any that are off the grid are gaps.
pub fn Grid.read_as<T: Number>(self, row: Int, column: Int, edit out: [T], convert: fn(Cell) -> T) {
  if not (0 <= row < @layout.rows) { return out.fill(convert(gap)) }

  // These count from the grid's first cell.
  origin = row * @layout.columns + column
  (first, end) = (origin - min(column, 0), origin + min(out.size, @layout.columns - column))
  var filled = origin
  for number in max(@starts.partition_point(start => start <= first) - 1, 0)..@starts.size {
    start = @starts[number]
    if start >= end { break }
    (from, to) = (max(start, first), min(start + @parts[number].size, end))
    if from >= to { continue }
    if filled < from { out[filled - origin..from - origin].fill(convert(gap)) }
    @parts[number].read_as(from - start, edit out[from - origin..to - origin], convert)
    filled = to
  }

  if filled - origin < out.size { out[filled - origin..].fill(convert(gap)) }
}

pub fn Grid.read(self, row: Int, column: Int, edit out: [Cell]) {
  @read_as(row, column, edit out, cell => cell)
}

// Calls `visit` with the part that has a cell of a row, and where that and the next few are in it.
inline fn Grid.find(self, row: Int, area: Area, visit: fn(Packed, Size, Size)) {
  if not (0 <= row < min(@layout.rows, area.end())) { return }
  first = row * @layout.columns + max(area.left, 0)
  number = max(@starts.partition_point(start => start <= first) - 1, 0)
  part = @parts.get(number) else return
  from = min(max(first - @starts[number], 0), part.size)
  visit(part, from, min(from + area.width, part.size))
}

// The rows of a narrow area are far apart in memory, so this fetches those after `row` early.
pub fn Grid.look_ahead(self, area: Area, row: Int) {
  @find(row + 6, area, (part, from, to) => part.prefetch(from, to))
  @find(row + 3, area, (part, from, to) => part.prefetch_wide(from, to))
}

pub fn Grid.cells(self, row: Int, first: Int, end: Int) -> List<Cell> {
  var cells = List<Cell>.filled(end - first, 0)
  @read(row, first, edit cells)
  cells
}
