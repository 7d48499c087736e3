// A coarse picture of part of a survey, with a few numbers for each square block of cells.
import parallel
import ./area { Area }
import ./grid { Grid }
import ./heights { Cell, bottom, gap }

// A block's side, in cells.
pub const side = 8

// One row of blocks. A block that's all gaps has `gap` as its lowest and `bottom` as its highest.
// Cells that are off the grid count as gaps.
data Strip { lowest: List<Cell>, highest: List<Cell>, has_gap: List<Bool> }

// How many blocks are worked out at once.
const batch = 64

// Leaves what `pick` chooses from each block's columns at the front.
inline fn join_columns(edit columns: [Cell; batch * side], pick: fn(Cell, Cell) -> Cell) {
  for round in 0..3 {
    for group in 0..((batch * side) >> (round + 1)) / 16 {
      var picked = [Cell(0); 16]
      for k in 0..16 {
        picked[k] = pick(columns[32 * group + 2 * k], columns[32 * group + 2 * k + 1])
      }

      for k in 0..16 { columns[16 * group + k] = picked[k] }
    }
  }
}

simd fn Strip.new(survey: Grid, row: Int, left: Int, width: Size) -> Strip {
  var strip = Strip { lowest: [], highest: [], has_gap: [] }
  var lines = [[Cell(0); batch * side]; side]
  var lowest = [Cell(0); batch * side], highest = copy lowest, most = copy lowest
  for first in 0..width by batch {
    count = min(batch, width - first)
    for y in 0..side {
      survey.read(row * side + y, (left + first) * side, edit lines[y][..count * side])
    }

    for group in 0..batch * side / 16 {
      var low = [gap; 16], high = [Cell(bottom); 16], top = [Cell(bottom); 16]
      for y in 0..side {
        for k in 0..16 {
          cell = lines[y][16 * group + k]
          low[k] = min(low[k], cell)
          high[k] = if cell == gap { high[k] } else { max(high[k], cell) }
          top[k] = max(top[k], cell)
        }
      }

      for k in 0..16 { lowest[16 * group + k] = low[k] }
      for k in 0..16 { highest[16 * group + k] = high[k] }
      for k in 0..16 { most[16 * group + k] = top[k] }
    }

    join_columns(edit lowest, min)
    join_columns(edit highest, max)
    join_columns(edit most, max)
    strip.lowest.extend(lowest[..count])
    strip.highest.extend(highest[..count])
    for cell in most[..count] { strip.has_gap.push(cell == gap) }
  }

  strip
}

// The blocks that have any of an area's cells.
pub fn blocks_of(cells: Area) -> Area {
  (left, top) = (cells.left.floor_div(side), cells.top.floor_div(side))
  Area {
    left,
    top,
    width: cells.right().ceil_div(side) - left,
    height: cells.end().ceil_div(side) - top,
  }
}

pub type Sketch { pub readonly blocks: Area, strips: List<Strip> }

// `cells` is the part of the survey that it covers.
pub fn Sketch.new(survey: Grid, cells: Area) -> Sketch {
  var sketch = Sketch { blocks: Area { ..blocks_of(cells), height: 0 }, strips: [] }
  sketch.move_south(survey, cells)
  sketch
}

// Covers other rows of the same columns, which start among those that it has.
pub fn Sketch.move_south(edit self, survey: Grid, cells: Area) {
  wanted = blocks_of(cells)
  @strips.remove_range(0, wanted.top - @blocks.top)
  first = @blocks.end()
  @strips.append(
    parallel.filled_by(
      wanted.end() - first,
      i => Strip(survey, first + i, wanted.left, wanted.width),
    )
  )
  @blocks = wanted
}

// The lowest cell of some blocks in one row, and whether each has a gap.
pub fn Sketch.row(self, row: Int, first: Int, count: Size) -> ([Cell], [Bool]) {
  strip = @strips[row - @blocks.top]
  from = first - @blocks.left
  (strip.lowest[from..from + count], strip.has_gap[from..from + count])
}

// The heights in some cells are all from `lowest` to `highest`, if there are any.
pub data Summary { lowest: Cell = gap, highest: Cell = bottom, has_gap: Bool = false }

pub simd fn Sketch.summary(self, cells: Area) -> Summary {
  wanted = blocks_of(cells)
  (first, end) = (wanted.left - @blocks.left, wanted.right() - @blocks.left)
  var lowest = gap, highest = Cell(bottom), has_gap = false
  for strip in @strips[wanted.top - @blocks.top..wanted.end() - @blocks.top] {
    for cell in strip.lowest[first..end] { lowest = min(lowest, cell) }
    for cell in strip.highest[first..end] { highest = max(highest, cell) }
    for has in strip.has_gap[first..end] { has_gap |= has }
  }

  Summary { lowest, highest, has_gap }
}
