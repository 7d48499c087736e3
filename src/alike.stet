// Reads a run of heights that are all written alike, such as "1523.456 1523.471 ", in vector code.
import ./cells { Cell }
import ./height_reader { may_be_marker }
import ./units { highest_cm }

// How many words are read at once.
pub const lanes = 16

// The longest word that's read here, with the space after it.
const longest = 10

// Each word is read as the four bytes before its point and the four after it, which may reach this
// far into the words beside it.
const reach = 4

// The most bytes that are looked at to read `lanes` words.
const block_bytes = reach + lanes * longest + 1 + reach

// How a word is written. `size` counts the space after it, which is `space`.
data Shape { digits: Size, places: Size, size: Size, space: u8 }
  where 1 <= digits <= 4, places <= 4, digits < size <= longest, places == max(size - digits - 2, 0)

// The least that a word's byte can be, and how much more it may be.
spec fn Shape.range_at(self, i: Int) -> (u8, u8) {
  if i == @size - 1 { (@space, 0) } else if i == @digits { ('.', 0) } else { ('0', 9) }
}

spec fn Shape.fits(self, text: [u8], at: Int) -> Bool {
  opaque
  0 <= at <= text.size - @size and every i in 0..@size {
    (least, spread) = @range_at(i)
    least <= text[at + i] <= least + spread
  }
}

// A digit of the word at `at`, by its place from the point. One that isn't written is 0.
spec fn Shape.digit(self, text: [u8], at: Int, place: Int) -> Int {
  if not (-@digits <= place <= @places) { return 0 }
  Int(text.get(at + @digits + place) else '0') - '0'
}

spec fn Shape.pair(self, text: [u8], at: Int, place: Int) -> Int {
  10 * @digit(text, at, place) + @digit(text, at, place + 1)
}

// Whether a word of this shape is at `at`, and is this height once it's rounded up.
spec fn Shape.reads(self, text: [u8], at: Int, cm: Int) -> Bool {
  opaque
  meters = 100 * @pair(text, at, -4) + @pair(text, at, -2)
  tenths_of_mm = 100 * @pair(text, at, 1) + @pair(text, at, 3)
  @fits(text, at) and cm == 100 * meters + tenths_of_mm.ceil_div(100)
}

// Whether some cells are the heights of the words from `start` on, and none could be a gap.
spec fn Shape.has_read(
  self,
  text: [u8],
  start: Int,
  marker_cm: Cell,
  cells: [Cell],
  count: Int,
) -> Bool {
  count <= cells.size and every i in 0..count {
    @reads(text, start + i * @size, cells[i])
      and 0 <= cells[i] <= highest_cm
      and not may_be_marker(cells[i], marker_cm)
  }
}

fn shape_of(word: [u8]) -> Shape? {
  digits = word.find('.') else word.size - 1
  places = max(word.size - digits - 2, 0)
  if not (1 <= digits <= 4 and places <= 4) { return none }
  Shape { digits, places, size: word.size, space: word[word.size - 1] }
}

// What the vector code needs to know of one shape. In a run of such words, each byte is from
// `least` to `least + spread`. The masks pick the digits' values out of each word's four bytes.
pub type Pattern {
  shape: Shape? = none,
  least: [u8; lanes * longest] = [0; lanes * longest],
  spread: [u8; lanes * longest] = [0; lanes * longest],
  whole_mask: u32 = 0,
  fraction_mask: u32 = 0,
}
  claim if @shape is some(shape) {
    (@whole_mask, @fraction_mask) == (shape.whole_mask(), shape.fraction_mask())
      and every lane in 0..lanes, i in 0..shape.size { has_range(@least, @spread, shape, lane, i) }
  }

spec fn has_range(least: [u8], spread: [u8], shape: Shape, lane: Int, i: Int) -> Bool {
  (at, range) = (lane * shape.size + i, shape.range_at(i))
  least.get(at) == range.0 and spread.get(at) == range.1
}

fn Shape.whole_mask(self) -> u32 { u32(0x0f0f_0f0f) <<% (8 * (4 - @digits)) }
fn Shape.fraction_mask(self) -> u32 { u32(0x0f0f_0f0f >> (8 * (4 - @places))) }

pub fn Pattern.new() -> Pattern { Pattern {} }

// `word` is digits, perhaps with a point and more digits, and then a space.
pub fn Pattern.learn(edit self, word: [u8]) {
  wanted = shape_of(word)
  if @shape == wanted { return }
  @shape = wanted
  shape = wanted else return
  @least.fill('0')
  @spread.fill(9)
  for lane in 0..lanes {
    invariant every done in 0..lane, i in 0..shape.size {
      has_range(@least, @spread, shape, done, i)
    }

    invariant every at in lane * shape.size..lanes * longest {
      @least[at] == '0' and @spread[at] == 9
    }

    (point, space) = (lane * shape.size + shape.digits, (lane + 1) * shape.size - 1)
    (@least[point], @spread[point]) = ('.', 0)
    (@least[space], @spread[space]) = (shape.space, 0)
  }

  (@whole_mask, @fraction_mask) = (shape.whole_mask(), shape.fraction_mask())
}

// What `pairs` makes of one half of a word's masked bytes.
spec fn pair_in(digits: u32, half: Int) -> Int {
  Int((u16.wrap(if half == 0 { digits } else { digits >> 16 }) *% (10 * 256 + 1)) >> 8)
}

spec fn are_pairs(numbers: [i16; 2 * lanes], text: [u8], start: Int, size: Int, mask: u32) -> Bool {
  every k in 0..lanes {
    at = start + size * k
    0 <= at <= text.size - 4
      and numbers[2 * k] == pair_in(word_at(text, at) & mask, 0)
      and numbers[2 * k + 1] == pair_in(word_at(text, at) & mask, 1)
  }
}

spec fn word_at(text: [u8], at: Int) -> u32 {
  require 0 <= at <= text.size - 4

  word_of(text[at], text[at + 1], text[at + 2], text[at + 3])
}

spec fn word_of(a: u8, b: u8, c: u8, d: u8) -> u32 {
  u32(a) + 256 * u32(b) + 65_536 * u32(c) + 16_777_216 * u32(d)
}

// The value of a byte that a mask keeps, which is a digit, or else 0.
spec fn kept(byte: u8, is_kept: Bool) -> Int {
  if is_kept { Int(byte & 15) } else { 0 }
}

proof fn masks_pick_digits(shape: Shape, a: u8, b: u8, c: u8, d: u8) {
  spec whole = word_of(a, b, c, d) & shape.whole_mask()
  spec fraction = word_of(a, b, c, d) & shape.fraction_mask()
  claim pair_in(whole, 0) == 10 * kept(a, shape.digits > 3) + kept(b, shape.digits > 2) by bits
  claim pair_in(whole, 1) == 10 * kept(c, shape.digits > 1) + kept(d, true) by bits
  claim pair_in(fraction, 0) == 10 * kept(a, shape.places > 0) + kept(b, shape.places > 1) by bits
  claim pair_in(fraction, 1) == 10 * kept(c, shape.places > 2) + kept(d, shape.places > 3) by bits
}

proof fn pairs_are_right(shape: Shape, text: [u8], at: Int) {
  spec point = at + shape.digits

  require shape.fits(text, at), 4 <= point, point + 5 <= text.size

  spec whole = word_at(text, point - 4) & shape.whole_mask()
  spec fraction = word_at(text, point + 1) & shape.fraction_mask()
  claim (pair_in(whole, 0), pair_in(whole, 1))
    == (shape.pair(text, at, -4), shape.pair(text, at, -2))
  claim (pair_in(fraction, 0), pair_in(fraction, 1))
    == (shape.pair(text, at, 1), shape.pair(text, at, 3))
  claim pair_in(fraction, 0) <= 99, pair_in(fraction, 1) <= 99

  prove every i in point - 4..point + 5 {
    digit = shape.digit(text, at, i - point)
    i == point
      or (digit <= 9 and digit == kept(text[i], -shape.digits <= i - point <= shape.places))
  }

  masks_pick_digits(shape, text[point - 4], text[point - 3], text[point - 2], text[point - 1])
  masks_pick_digits(shape, text[point + 1], text[point + 2], text[point + 3], text[point + 4])
}

// Two numbers from 0 to 99 for each word, from the four bytes at every `size`.
inline fn pairs(text: [u8], size: Size, mask: u32) -> [i16; 2 * lanes] {
  require 4 <= size <= longest, text.size >= lanes * size
  claim are_pairs(result, text, 0, size, mask)

  var digits = [u32(0); lanes], halves = [u16(0); 2 * lanes], numbers = [i16(0); 2 * lanes]
  for k in 0..lanes { digits[k] = text.load_le32(size * k) & mask }
  for k in 0..2 * lanes { halves[k] = u16.wrap(digits[k / 2] >> (16 * (k % 2))) }

  // The product's high byte is ten times the first digit, plus the second.
  for k in 0..2 * lanes { numbers[k] = i16((halves[k] *% (10 * 256 + 1)) >> 8) }
  numbers
}

// Whether a block's words, which start after `reach` bytes, all have the pattern's shape.
inline fn Pattern.fits(self, block: [u8], size: Size) -> Bool {
  require 4 <= size <= longest, block.size == block_bytes
  claim if result and @shape is some(shape) and shape.size == size {
    every lane in 0..lanes { shape.fits(block, reach + lane * size) }
  }

  var misfits = [u8(0); 64], is_odd = false
  for part in 0..(lanes * size).ceil_div(64) {
    invariant if every k in 0..64 { misfits[k] == 0 } {
      every i in 0..min(64 * part, lanes * size) { block[reach + i] -% @least[i] <= @spread[i] }
    }

    from = min(64 * part, max(lanes * size - 64, 0))
    for k in 0..64 {
      offset = block[reach + from + k] -% @least[from + k]
      misfits[k] |= offset.saturating_sub(@spread[from + k])
    }
  }

  for k in 0..64 { is_odd |= misfits[k] != 0 }
  not is_odd
}

// The heights of a block's words, if they have the pattern's shape.
inline fn Pattern.heights(self, block: [u8], size: Size, digits: Size) -> [Cell; lanes] {
  require 4 <= size <= longest, 1 <= digits <= 4, block.size == block_bytes
  claim if @shape is some(shape) and (shape.size, shape.digits) == (size, digits) {
    every k in 0..lanes {
      at = reach + k * size
      if shape.fits(block, at) { shape.reads(block, at, result[k]) and result[k] >= 0 }
    }
  }

  whole = pairs(block[digits..], size, @whole_mask)
  var fraction = pairs(block[reach + digits + 1..], size, @fraction_mask), cm = [i32(0); lanes]
  proof if @shape is some(shape) and (shape.size, shape.digits) == (size, digits) {
    prove every k in 0..lanes {
      at = reach + k * size
      if shape.fits(block, at) {
        (whole[2 * k] == shape.pair(block, at, -4)
            and whole[2 * k + 1] == shape.pair(block, at, -2))
          and (fraction[2 * k] == shape.pair(block, at, 1) and fraction[2 * k] <= 99)
          and (fraction[2 * k + 1] == shape.pair(block, at, 3) and fraction[2 * k + 1] <= 99)
      }
    } by {
      pairs_are_right(shape, block, reach + k * size)
    }
  }

  // Any digit after the centimeters rounds them up.
  for k in 0..2 * lanes {
    fraction[k] = min(fraction[k], if k % 2 == 0 { 99 } else { 1 })
  }

  for k in 0..lanes {
    cm[k] = i32(whole[2 * k]) * 10_000 + i32(whole[2 * k + 1]) * 100
  }

  for k in 0..lanes { cm[k] += i32(fraction[2 * k]) + i32(fraction[2 * k + 1]) }
  cm
}

inline fn are_heights(cm: [Cell; lanes], marker_cm: Cell) -> Bool {
  claim result == every cell in cm { cell <= highest_cm and not may_be_marker(cell, marker_cm) }

  var is_odd = false
  for k in 0..lanes {
    is_odd |= (cm[k] > highest_cm) | may_be_marker(cm[k], marker_cm)
  }

  not is_odd
}

// `size` is the shape's. It's a constant in each copy of this, so that the loads become shuffles.
inline fn Pattern.read_sized(
  self,
  size: Size,
  shape: Shape,
  text: [u8],
  marker_cm: Cell,
  edit cells: [Cell],
) -> Size {
  require 4 <= size <= longest
  proved require @shape == shape, shape.size == size
  claim shape.has_read(text, reach, marker_cm, cells, result)

  var at: Size = 0, count: Size = 0
  while at + block_bytes <= text.size and count + lanes <= cells.size {
    invariant at == count * size, shape.has_read(text, reach, marker_cm, cells, count)

    block = text[at..at + block_bytes]
    cm = @heights(block, size, shape.digits)
    if not (@fits(block, size) & are_heights(cm, marker_cm)) { break }
    prove every k in 0..lanes { shape.reads(text, reach + (count + k) * size, cm[k]) } by {
      reads_in_whole(shape, text, at, at + block_bytes, reach + k * size, cm[k])
    }

    for k in 0..lanes { cells[count + k] = cm[k] }
    at += lanes * size
    count += lanes
  }

  count
}

proof fn reads_in_whole(shape: Shape, text: [u8], first: Int, end: Int, at: Int, cm: Int) {
  require 0 <= first <= end <= text.size, shape.reads(text[first..end], at, cm)
  claim shape.reads(text, first + at, cm)
}

// Reads on from `start` into `cells`, for as long as the words are written like the last that
// `learn` was given. Returns how many it read, which is a multiple of `lanes`, and their bytes. It
// stops short of a word that's too high, or that might be the marker for a gap.
pub simd fn Pattern.read(
  self,
  text: [u8],
  start: Size,
  marker_cm: Cell,
  edit cells: [Cell],
) -> (Size, Size) {
  require start <= text.size
  claim result.0 <= cells.size, every i in 0..result.0 { 0 <= cells[i] <= highest_cm }
  claim result == (0, 0)
    or (@shape is some(shape)
      and result.1 == result.0 * shape.size
      and shape.has_read(text, start, marker_cm, cells, result.0))

  shape = @shape else return (0, 0)
  if start < reach { return (0, 0) }
  rest = text[start - reach..]
  count = match shape.size {
    5 => @read_sized(5, shape, rest, marker_cm, edit cells)
    6 => @read_sized(6, shape, rest, marker_cm, edit cells)
    7 => @read_sized(7, shape, rest, marker_cm, edit cells)
    8 => @read_sized(8, shape, rest, marker_cm, edit cells)
    9 => @read_sized(9, shape, rest, marker_cm, edit cells)
    10 => @read_sized(10, shape, rest, marker_cm, edit cells)
    else => 0
  }

  (count, count * shape.size)
}
