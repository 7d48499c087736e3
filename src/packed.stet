// A list of cells in little more than a byte each, which vector code can pack and unpack.
//
// Cells come in blocks. Most blocks span under 256 cm, and are a base with a byte to add for each
// cell. For the rest, that byte is the cell's lowest, and its others are in a second list.
import ./cells { Cell, gap, is_cell }

pub const block = 32

// A head from here down isn't a base, but says where the block's other bytes are.
const first_wide = -(1 << 20)

// What stands for a gap in a wide block, whose cells have 24 bits.
const wide_gap = (1 << 23) - 1

pub type Packed {
  pub readonly size: Size = 0,
  heads: List<i32> = [],
  lows: List<[u8; block]> = [],
  highs: List<[i16; block]> = [],
}
  claim @heads.size == @size.ceil_div(block), @lows.size == @heads.size
  claim every head in @heads { first_wide - @highs.size < head }

// The cell at an index. There's nothing but gaps beyond the ends.
pub spec fn Packed.at(self, index: Int) -> Cell {
  opaque
  if not (0 <= index < @size) { return gap }
  (head, low) = (@heads[index / block], @lows[index / block][index % block])
  if head > first_wide { return head +% i32(low) }
  cell = i32(@highs[first_wide - head][index % block]) * 256 + i32(low)
  if cell == wide_gap { gap } else { cell }
}

pub spec fn Packed.unpacked(self) -> List<Cell> { range_list(0, @size).map(index => @at(index)) }

// `room` is how many cells are expected.
pub fn Packed.new(room: Size) -> Packed {
  var packed = Packed {}
  packed.heads.reserve_exact(room / block + 1)
  packed.lows.reserve_exact(room / block + 1)
  packed
}

// Only the first `count` of the cells are added. The rest fill out the block.
inline fn Packed.push_block(edit self, cells: [Cell], count: Size) {
  require cells.size == block
  proved require @size % block == 0, 0 < count <= block
  claim @size == old @size + count
  claim every i in 0..old @size { @at(i) == (old self).at(i) }
  claim every k in 0..count {
    if is_cell(cells[k]) { @at(old @size + k) == cells[k] }
  }

  // On an even slope, the middle cell is halfway between the lowest and the highest.
  var head = cells[block / 2] - 128, low = [u8(0); block], is_wide = head <= first_wide
  for k in 0..block {
    invariant is_wide
      or (head > first_wide and every i in 0..k { u32.wrap(cells[i] -% head) <= 255 })

    is_wide |= u32.wrap(cells[k] -% head) > 255
  }

  if is_wide {
    var high = [i16(0); block]
    for k in 0..block { high[k] = i16.wrap(min(cells[k], wide_gap) >> 8) }
    for k in 0..block { low[k] = u8.wrap(cells[k]) }
    head = i32(first_wide - @highs.size)
    @highs.push(high)
  } else {
    for k in 0..block { low[k] = u8.wrap(cells[k] -% head) }
  }

  @heads.push(head)
  @lows.push(low)
  @size += count
}

// Only the last cells that are added can end partway through a block.
pub simd fn Packed.extend(edit self, cells: [Cell]) {
  require @size % block == 0
  claim @size == old @size + cells.size
  claim every i in 0..old @size { @at(i) == (old self).at(i) }
  claim every i, cell in cells {
    if is_cell(cell) { @at(old @size + i) == cell }
  }

  var done: Size = 0
  while done + block <= cells.size {
    invariant @size == old @size + done, done % block == 0, done <= cells.size

    @push_block(cells[done..done + block], block)
    done += block
  }

  if done < cells.size {
    var last = [cells[cells.size - 1]; block]
    last[..cells.size - done].copy_from(cells[done..])
    @push_block(last, cells.size - done)
  }
}

pub fn Packed.shrink_to_fit(edit self) {
  claim identical(self, old self)

  @heads.shrink_to_fit()
  @lows.shrink_to_fit()
  @highs.shrink_to_fit()
}

// A copy of the cells from `start`, which begins a block, up to `end`.
pub fn Packed.part(self, start: Size, end: Size) -> Packed {
  require start % block == 0, start <= end <= @size
  claim result.size == end - start
  claim every i in 0..result.size { result.at(i) == @at(start + i) }

  (first, last) = (start / block, end.ceil_div(block))
  var part = Packed {
    size: end - start,
    heads: copy @heads[first..last],
    lows: copy @lows[first..last],
  }

  part.highs.reserve_exact(part.heads.count(head => head <= first_wide))
  for done, edit head in part.heads {
    invariant every i in 0..done {
      (was, now) = (@heads[first + i], part.heads[i])
      if was > first_wide {
        now == was
      } else {
        0 <= first_wide - now < part.highs.size
          and part.highs[first_wide - now] == @highs[first_wide - was]
      }
    }

    if head > first_wide { continue }
    part.highs.push(@highs[first_wide - head])
    head = i32(first_wide + 1 - part.highs.size)
  }

  part
}

inline fn Packed.read_block<T: Number>(self, number: Size, edit out: [T], convert: fn(Cell) -> T) {
  require out.size == block
  claim every k in 0..min(block, @size - number * block) {
    out[k] == convert(@at(number * block + k))
  }

  head = @heads[number]
  low = @lows[number]
  var cells = [i32(0); block], converted: [T; block] = [0; block]
  if head > first_wide {
    for k in 0..block { cells[k] = head +% i32(low[k]) }
  } else {
    high = @highs[first_wide - head]
    for k in 0..block { cells[k] = (i32(high[k]) << 8) | i32(low[k]) }
    for k in 0..block {
      cells[k] = if cells[k] == wide_gap { gap } else { cells[k] }
    }
  }

  for k in 0..block { converted[k] = convert(cells[k]) }
  for k in 0..block { out[k] = converted[k] }
}

// Starts to bring some cells into the cache.
pub inline fn Packed.prefetch(self, start: Size, end: Size) {
  for number in start / block..end / block + 2 by 2 { @lows.prefetch(number) }
  for number in start / block..end / block + 16 by 16 { @heads.prefetch(number) }
}

// The same for the other bytes of any wide blocks, which can be found once that's done.
pub inline fn Packed.prefetch_wide(self, start: Size, end: Size) {
  for head in @heads[start / block..end.ceil_div(block)] {
    @highs.prefetch(max(first_wide - head, 0))
  }
}

// Fills `out` with the cells from `start` on.
pub simd fn Packed.read_as<T: Number>(self, start: Size, edit out: [T], convert: fn(Cell) -> T) {
  require start + out.size <= @size
  claim every i in 0..out.size { out[i] == convert(@at(start + i)) }

  var number = start / block, done: Size = 0, part: [T; block] = [0; block]
  if start % block > 0 {
    done = min(block - start % block, out.size)
    @read_block(number, edit part, convert)
    out[..done].copy_from(part[start % block..start % block + done])
    number += 1
  }

  while done + block <= out.size {
    @read_block(number, edit out[done..done + block], convert)
    number += 1
    done += block
  }

  if done < out.size {
    @read_block(number, edit part, convert)
    out[done..].copy_from(part[..out.size - done])
  }
}

pub fn Packed.read(self, start: Size, edit out: [Cell]) {
  claim start + out.size <= @size
  claim every i in 0..out.size { out[i] == @at(start + i) }

  @read_as(start, edit out, cell => cell)
}
