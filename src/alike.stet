// Reads a run of heights that are all written alike, such as "1523.456 1523.471 ", in vector code.
import ./heights { Cell }
import ./units { highest_cm }

// How many words are read at once.
pub const lanes = 16

// The longest word that's read here, with the space after it.
const longest = 10

// Each word is read as the four bytes before its point and the four after it, which may reach this
// far into the words beside it.
const reach = 4

// The most bytes that are looked at to read `lanes` words.
const block_bytes = reach + lanes * longest + 1 + reach

// How a word is written. `size` counts the space after it, which is `space`.
data Shape { digits: Size, places: Size, size: Size, space: u8 }
  where 1 <= digits <= 4, places <= 4, digits < size <= longest

fn shape_of(word: [u8]) -> Shape? {
  digits = word.find('.') else word.size - 1
  places = max(word.size - digits - 2, 0)
  if not (1 <= digits <= 4 and places <= 4) { return none }
  Shape { digits, places, size: word.size, space: word[word.size - 1] }
}

// What the vector code needs to know of one shape. In a run of such words, each byte is from
// `least` to `least + spread`. The masks pick the digits' values out of each word's four bytes.
pub type Pattern {
  shape: Shape? = none,
  least: [u8; lanes * longest] = [0; lanes * longest],
  spread: [u8; lanes * longest] = [0; lanes * longest],
  whole_mask: u32 = 0,
  fraction_mask: u32 = 0,
}

pub fn Pattern.new() -> Pattern { Pattern {} }

// `word` is digits, perhaps with a point and more digits, and then a space.
pub fn Pattern.learn(edit self, word: [u8]) {
  wanted = shape_of(word)
  if @shape == wanted { return }
  @shape = wanted
  shape = wanted else return
  @least.fill('0')
  @spread.fill(9)
  for lane in 0..lanes {
    (point, space) = (lane * shape.size + shape.digits, (lane + 1) * shape.size - 1)
    (@least[point], @spread[point]) = ('.', 0)
    (@least[space], @spread[space]) = (shape.space, 0)
  }

  @whole_mask = u32(0x0f0f_0f0f) <<% (8 * (4 - shape.digits))
  @fraction_mask = u32(0x0f0f_0f0f >> (8 * (4 - shape.places)))
}

// Two numbers from 0 to 99 for each word, from the four bytes at every `size`.
inline fn pairs(text: [u8], size: Size, mask: u32) -> [i16; 2 * lanes] {
  require 4 <= size <= longest, text.size >= lanes * size

  var digits = [u32(0); lanes], halves = [u16(0); 2 * lanes], numbers = [i16(0); 2 * lanes]
  for k in 0..lanes { digits[k] = text.load_le32(size * k) & mask }
  for k in 0..2 * lanes { halves[k] = u16.wrap(digits[k / 2] >> (16 * (k % 2))) }

  // The product's high byte is ten times the first digit, plus the second.
  for k in 0..2 * lanes { numbers[k] = i16((halves[k] *% (10 * 256 + 1)) >> 8) }
  numbers
}

// `size` is the shape's. It's a constant in each copy of this, so that the loads become shuffles.
inline fn Pattern.read_sized(
  self,
  size: Size,
  digits: Size,
  text: [u8],
  marker_cm: Cell,
  edit cells: [Cell],
) -> Size {
  require 4 <= size <= longest, 1 <= digits <= 4
  claim result <= cells.size, every i in 0..result { 0 <= cells[i] <= highest_cm }

  var at: Size = 0, count: Size = 0
  while at + block_bytes <= text.size and count + lanes <= cells.size {
    invariant count <= cells.size, every i in 0..count { 0 <= cells[i] <= highest_cm }

    block = text[at..at + block_bytes]
    var misfits = [u8(0); 64]
    for part in 0..(lanes * size).ceil_div(64) {
      from = min(64 * part, max(lanes * size - 64, 0))
      for k in 0..64 {
        offset = block[reach + from + k] -% @least[from + k]
        misfits[k] |= offset.saturating_sub(@spread[from + k])
      }
    }

    // Any digit after the centimeters rounds them up.
    whole = pairs(block[digits..], size, @whole_mask)
    var fraction = pairs(block[reach + digits + 1..], size, @fraction_mask), cm = [i32(0); lanes]
    for k in 0..2 * lanes {
      fraction[k] = min(fraction[k], if k % 2 == 0 { 99 } else { 1 })
    }

    for k in 0..lanes {
      cm[k] = i32(whole[2 * k]) * 10_000 + i32(whole[2 * k + 1]) * 100
    }

    for k in 0..lanes { cm[k] += i32(fraction[2 * k]) + i32(fraction[2 * k + 1]) }

    var is_odd = false
    for k in 0..64 { is_odd |= misfits[k] != 0 }
    for k in 0..lanes { is_odd |= (cm[k] > highest_cm) | (cm[k] == marker_cm) }
    if is_odd { break }
    for k in 0..lanes { cells[count + k] = cm[k] }
    at += lanes * size
    count += lanes
  }

  count
}

// Reads on from `start` into `cells`, for as long as the words are written like the last that
// `learn` was given. Returns how many it read, which is a multiple of `lanes`, and their bytes. It
// stops short of a word that's too high, or that might be the marker for a gap.
pub simd fn Pattern.read(
  self,
  text: [u8],
  start: Size,
  marker_cm: Cell,
  edit cells: [Cell],
) -> (Size, Size) {
  require start <= text.size
  claim result.0 <= cells.size, every i in 0..result.0 { 0 <= cells[i] <= highest_cm }

  Shape { digits, size, .. } = @shape else return (0, 0)
  if start < reach { return (0, 0) }
  rest = text[start - reach..]
  count = match size {
    5 => @read_sized(5, digits, rest, marker_cm, edit cells)
    6 => @read_sized(6, digits, rest, marker_cm, edit cells)
    7 => @read_sized(7, digits, rest, marker_cm, edit cells)
    8 => @read_sized(8, digits, rest, marker_cm, edit cells)
    9 => @read_sized(9, digits, rest, marker_cm, edit cells)
    10 => @read_sized(10, digits, rest, marker_cm, edit cells)
    else => 0
  }

  (count, count * size)
}
