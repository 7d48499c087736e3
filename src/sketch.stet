// A coarse picture of part of a survey, with a few numbers for each square block of cells.
import parallel
import ./area { Area }
import ./cells { Cell, bottom, gap }
import ./grid { Grid }
import ./surface { Surface }

// A block's side, in cells.
pub const side = 8

// One row of blocks. A block that's all gaps has `gap` as its lowest and `bottom` as its highest.
// Cells that are off the grid count as gaps.
data Strip { lowest: List<Cell>, highest: List<Cell>, has_gap: List<Bool> }

// The heights in some cells are all from `lowest` to `highest`, if there are any.
pub data Summary { lowest: Cell = gap, highest: Cell = bottom, has_gap: Bool = false }

pub spec fn Summary.allows(self, cell: Cell) -> Bool {
  @lowest <= cell and if cell == gap { @has_gap } else { cell <= @highest }
}

// Whether it allows all the cells in some columns of a row of blocks, and one of them is its
// lowest.
pub spec fn Summary.is_of(self, survey: Surface, left: Int, width: Int, row: Int) -> Bool {
  opaque
  (every y in row * side..(row + 1) * side {
    every x in left..left + width { @allows(survey.at(x, y)) }
  })
    and any y in row * side..(row + 1) * side {
      any x in left..left + width { survey.at(x, y) == @lowest }
    }
}

spec fn Strip.at(self, i: Int) -> Summary {
  Summary {
    lowest: @lowest.get(i) else gap,
    highest: @highest.get(i) else bottom,
    has_gap: @has_gap.get(i) else false,
  }
}

spec fn Strip.is_of(self, survey: Surface, row: Int, left: Int, width: Int) -> Bool {
  (@lowest.size, @highest.size, @has_gap.size) == (width, width, width)
    and every i in 0..width { @at(i).is_of(survey, (left + i) * side, side, row) }
}

// How many blocks are worked out at once.
const batch = 64

// Summaries of a batch's columns. `most` is `gap` for one that has a gap.
data Columns {
  lowest: [Cell; batch * side],
  highest: [Cell; batch * side],
  most: [Cell; batch * side],
}

spec fn Columns.at(self, i: Int) -> Summary {
  if not (0 <= i < batch * side) { return Summary {} }
  Summary { lowest: @lowest[i], highest: @highest[i], has_gap: @most[i] == gap }
}

spec fn sums_up(found: Summary, lines: [[Cell; batch * side]], column: Int, rows: Int) -> Bool {
  require 0 <= column < batch * side, rows <= lines.size

  (every y in 0..rows { found.allows(lines[y][column]) })
    and (found.lowest == gap or any y in 0..rows { lines[y][column] == found.lowest })
}

inline fn Columns.set(edit self, lines: [[Cell; batch * side]; side]) {
  claim every i in 0..batch * side { sums_up(@at(i), lines, i, side) }

  for group in 0..batch * side / 16 {
    var low = [gap; 16], high = [Cell(bottom); 16], top = [Cell(bottom); 16]
    for y in 0..side {
      invariant every k in 0..16 {
        found = Summary { lowest: low[k], highest: high[k], has_gap: top[k] == gap }
        sums_up(found, lines, 16 * group + k, y)
      }

      for k in 0..16 {
        cell = lines[y][16 * group + k]
        low[k] = min(low[k], cell)
        high[k] = if cell == gap { high[k] } else { max(high[k], cell) }
        top[k] = max(top[k], cell)
      }
    }

    for k in 0..16 { @lowest[16 * group + k] = low[k] }
    for k in 0..16 { @highest[16 * group + k] = high[k] }
    for k in 0..16 { @most[16 * group + k] = top[k] }
  }
}

// Leaves what `pick` chooses from each of the first pairs at the front, 16 to a group.
inline fn join_pairs(
  edit columns: [Cell; batch * side],
  groups: Size,
  pick: fn(Cell, Cell) -> Cell,
) {
  require groups <= batch * side / 32
  claim every i in 0..16 * groups {
    columns[i] == pick((old columns)[2 * i], (old columns)[2 * i + 1])
  }

  for group in 0..groups {
    invariant every i in 16 * group..batch * side { columns[i] == (old columns)[i] }

    var picked = [Cell(0); 16]
    for k in 0..16 {
      picked[k] = pick(columns[32 * group + 2 * k], columns[32 * group + 2 * k + 1])
    }

    for k in 0..16 { columns[16 * group + k] = picked[k] }
  }
}

spec fn Summary.joined(self, other: Summary) -> Summary {
  Summary {
    lowest: min(@lowest, other.lowest),
    highest: max(@highest, other.highest),
    has_gap: @has_gap or other.has_gap,
  }
}

inline fn Columns.halve(edit self, groups: Size) {
  require groups <= batch * side / 32
  claim every i in 0..16 * groups {
    @at(i) == (old self).at(2 * i).joined((old self).at(2 * i + 1))
  }

  join_pairs(edit @lowest, groups, min)
  join_pairs(edit @highest, groups, max)
  join_pairs(edit @most, groups, max)
}

// Whether the first `count` are each for `width` columns, from `left` on.
spec fn Columns.are_of(self, survey: Grid, row: Int, left: Int, width: Int, count: Int) -> Bool {
  every i in 0..count { @at(i).is_of(survey.surface(), left + i * width, width, row) }
}

inline fn Strip.extend(edit self, columns: Columns, count: Size) {
  require count <= batch
  proved require @highest.size == @lowest.size, @has_gap.size == @lowest.size
  spec start = old @lowest.size
  claim @lowest.size == start + count, @highest.size == @lowest.size, @has_gap.size == @lowest.size
  claim every i in 0..start + count {
    @at(i) == if i < start { (old self).at(i) } else { columns.at(i - start) }
  }

  @lowest.extend(columns.lowest[..count])
  @highest.extend(columns.highest[..count])
  for cell in columns.most[..count] { @has_gap.push(cell == gap) }
}

simd fn Strip.new(survey: Grid, row: Int, left: Int, width: Size) -> Strip {
  claim result.is_of(survey.surface(), row, left, width)

  var strip = Strip { lowest: [], highest: [], has_gap: [] }
  var lines = [[Cell(0); batch * side]; side]
  var columns = Columns { lowest: lines[0], highest: lines[0], most: lines[0] }
  var done: Size = 0
  while done < width {
    invariant done <= width, strip.is_of(survey.surface(), row, left, done)

    (first, count) = ((left + done) * side, min(batch, width - done))
    for y in 0..side {
      survey.read(row * side + y, first, edit lines[y][..count * side])
    }

    prove every y in 0..side {
      every i in 0..count * side {
        lines[y][i] == survey.surface().at(first + i, row * side + y)
      }
    }

    columns.set(lines)
    prove columns.are_of(survey, row, first, 1, count * 8)
    columns.halve(16)
    columns.halve(8)
    prove columns.are_of(survey, row, first, 4, count * 2)
    columns.halve(4)
    strip.extend(columns, count)
    done += count
  }

  strip
}

// The blocks that have any of an area's cells.
pub fn blocks_of(cells: Area) -> Area {
  (left, top) = (cells.left.floor_div(side), cells.top.floor_div(side))
  Area {
    left,
    top,
    width: cells.right().ceil_div(side) - left,
    height: cells.end().ceil_div(side) - top,
  }
}

pub type Sketch {
  pub readonly blocks: Area,
  strips: List<Strip>,
  pub readonly of: ProofOnly<Surface>,
} where strips.size == blocks.height
  claim every i, strip in @strips {
    strip.is_of(@of, @blocks.top + i, @blocks.left, @blocks.width)
  }

pub spec fn Sketch.block(self, x: Int, y: Int) -> Summary {
  claim if @blocks.has(x, y) { result.is_of(@of, x * side, side, y) }

  strip = @strips.get(y - @blocks.top) else return Summary {}
  strip.at(x - @blocks.left)
}

// A sketch of some blocks, given its first few strips.
fn completed(survey: Grid, blocks: Area, take strips: List<Strip>) -> Sketch {
  proved require every i, strip in strips {
    strip.is_of(survey.surface(), blocks.top + i, blocks.left, blocks.width)
  }

  claim result.of == survey.surface()

  (first, count) = (blocks.top + strips.size, blocks.height - strips.size)
  fresh = parallel.filled_by(count, i => Strip(survey, first + i, blocks.left, blocks.width))
  strips.append(fresh)
  Sketch { blocks, strips, of: proof_only(survey.surface()) }
}

// `cells` is the part of the survey that it covers.
pub fn Sketch.new(survey: Grid, cells: Area) -> Sketch {
  claim result.of == survey.surface()

  completed(survey, blocks_of(cells), [])
}

// Covers other rows of the same columns, which start among those that it has.
pub fn Sketch.move_south(edit self, survey: Grid, cells: Area) {
  require blocks_of(cells).left == @blocks.left, blocks_of(cells).width == @blocks.width
  proved require @of == survey.surface()

  blocks = blocks_of(cells)
  self = completed(survey, blocks, @strips.split_off(blocks.top - @blocks.top))
}

// The lowest cell of some blocks in one row, and whether each has a gap.
pub fn Sketch.row(self, row: Int, first: Int, count: Size) -> ([Cell], [Bool]) {
  claim result.0.size == count, result.1.size == count
  claim every i in 0..count {
    found = @block(first + i, row)
    @blocks.has(first + i, row) and (result.0[i], result.1[i]) == (found.lowest, found.has_gap)
  }

  strip = @strips[row - @blocks.top]
  from = first - @blocks.left
  (strip.lowest[from..from + count], strip.has_gap[from..from + count])
}

// Whether a cell is in the same block as one of an area's.
pub spec fn shares_block(cells: Area, x: Int, y: Int) -> Bool {
  cells.left.floor_div(side) <= x.floor_div(side) < (cells.left + cells.width).ceil_div(side)
    and cells.top.floor_div(side) <= y.floor_div(side) < (cells.top + cells.height).ceil_div(side)
}

spec fn Summary.holds(self, other: Summary) -> Bool { @joined(other) == self }

inline fn Summary.add(edit self, strip: Strip, first: Int, end: Int) {
  claim @holds(old self), every i in first..end { @holds(strip.at(i)) }

  var lowest = @lowest, highest = @highest, has_gap = @has_gap
  for cell in strip.lowest[first..end] { lowest = min(lowest, cell) }
  for cell in strip.highest[first..end] { highest = max(highest, cell) }
  for has in strip.has_gap[first..end] { has_gap |= has }
  self = Summary { lowest, highest, has_gap }
}

pub simd fn Sketch.summary(self, cells: Area) -> Summary {
  require @blocks.holds(blocks_of(cells))
  claim every x: Int, y: Int {
    if shares_block(cells, x, y) { result.allows(@of.at(x, y)) }
  }

  wanted = blocks_of(cells)
  var found = Summary {}
  for row in wanted.top..wanted.end() {
    invariant every y in wanted.top..row {
      every x in wanted.left..wanted.left + wanted.width { found.holds(@block(x, y)) }
    }

    found.add(@strips[row - @blocks.top], wanted.left - @blocks.left, wanted.right() - @blocks.left)
  }

  prove every x: Int, y: Int {
    own = @block(x.floor_div(side), y.floor_div(side))
    if shares_block(cells, x, y) { own.allows(@of.at(x, y)) and found.holds(own) }
  }

  found
}
