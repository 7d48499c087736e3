// A grid of heights.
import ./header { Layout }
import ./heights { Cell, gap }
import ./packed { Packed }

// The cells are in rows, from north to south. Each is a height in centimeters, or `heights.gap`.
// They're kept in the parts that they were read in, which needn't end where rows do. `starts` has
// the number of each part's first cell, and `size` counts the cells that have been added.
pub type Grid {
  pub readonly layout: Layout,
  pub readonly size: Size = 0,
  starts: List<Size> = [],
  parts: List<Packed> = [],
}

pub fn Grid.new(layout: Layout) -> Grid { Grid { layout } }

pub fn Grid.add(edit self, take part: Packed) {
  if part.size == 0 { return }
  @starts.push(@size)
  @size += part.size
  @parts.push(part)
}

// Fills `out` with a row's cells, from `column` on. Any that are off the grid are gaps.
pub fn Grid.read(self, row: Int, column: Int, edit out: [Cell]) {
  (first, end) = (max(column, 0), min(column + out.size, @layout.columns))
  if first >= end or not (0 <= row < @layout.rows) { return out.fill(gap) }
  out[..first - column].fill(gap)
  out[end - column..].fill(gap)

  var at = row * @layout.columns + first, done = first - column
  var number = @starts.partition_point(start => start <= at) - 1
  while done < end - column {
    from = at - @starts[number]
    count = min(@parts[number].size - from, end - column - done)
    @parts[number].read(from, edit out[done..done + count])
    (at, done, number) = (at + count, done + count, number + 1)
  }
}

pub fn Grid.cells(self, row: Int, first: Int, end: Int) -> List<Cell> {
  var cells = List<Cell>.filled(end - first, 0)
  @read(row, first, edit cells)
  cells
}
