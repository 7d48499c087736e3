// Writes centimeters as text, in meters.
import ./cells { Cell, gap }

pub spec fn in_meters(cm: Int) -> [u8] {
  opaque
  size = cm.abs()
  "{if cm < 0 { "-" } else { "" }}{size / 100}.".bytes
    + ['0' + u8(size / 10 % 10), '0' + u8(size % 10)]
}

// Appends centimeters as meters, with two decimal places.
pub inline fn put_meters(edit out: List<u8>, cm: Int) {
  claim out == old out + in_meters(cm)

  if cm < 0 { out.push('-') }
  size = cm.abs()
  out.extend_number(size / 100, 10)
  out.extend(['.', '0' + u8(size / 10 % 10), '0' + u8(size % 10)])
}

// This is below every height, so it can't be mistaken for one.
pub const written_gap = "-9999"

// The most bytes that a cell is written in, with the space after it.
pub const widest_word = 8

const lanes = 32

// Vector code has no division, but takes the top half of a 16-bit product in one instruction. So it
// multiplies by these fractions of 65,536.
//
// This one is rounded up, which gives the exact tens of any number under 100.
const one_tenth: u32 = 65_536 / 10 + 1

// A height is too large for 16 bits, so it's counted in steps of 16 cm. This is one of those in
// meters, rounded down so that a guess is never too high.
const meters_in_16_cm: u32 = 65_536 * 16 / 100

// A number under 100 as two digits, with the first in the low byte.
inline fn two_digits(number: u16) -> u16 {
  tens = u16((u32(number) * one_tenth) >> 16)
  (number <<% 8) -% tens *% (10 * 256 - 1) +% 0x3030
}

// Writes each height as "0000.00 ", without its sign. A gap gives nonsense.
inline fn put_padded(edit out: [u8], cells: [Cell]) {
  require cells.size == lanes, out.size == widest_word * lanes

  var sixteenths = [u16(0); lanes], low_bits = [u16(0); lanes]
  for k in 0..lanes { sixteenths[k] = u16.wrap(cells[k].abs() >> 4) }
  for k in 0..lanes { low_bits[k] = u16.wrap(cells[k].abs()) }

  var parts = [[u16(0); lanes]; 4]
  for k in 0..lanes {
    // The first guess is up to a meter short, so the rest is exact even in 16 bits.
    guess = u16((u32(sixteenths[k]) * meters_in_16_cm) >> 16)
    rest = low_bits[k] -% guess *% 100
    meters = if rest >= 100 { guess +% 1 } else { guess }
    fraction = two_digits(if rest >= 100 { rest - 100 } else { rest })
    parts[0][k] = two_digits(meters / 100)
    parts[1][k] = two_digits(meters % 100)
    parts[2][k] = (fraction <<% 8) | '.'
    parts[3][k] = (fraction >> 8) | (u16(' ') << 8)
  }

  for k in 0..lanes {
    for i in 0..4 { out.store_le16(widest_word * k + 2 * i, parts[i][k]) }
  }
}

// Takes the zeros off the front of the words that `put_padded` wrote, and adds signs and gaps.
// Returns how many bytes are left.
fn trim_padded(edit out: [u8], cells: [Cell]) -> Size {
  require out.size >= widest_word * cells.size

  var at: Size = 0
  for i, cell in cells {
    if cell == gap {
      out.store_le64(at, written_gap_word)
      at += written_gap.size + 1
      continue
    }

    size = cell.abs()
    extra = Int(size < 100_000) + Int(size < 10_000) + Int(size < 1000)
    word = out.load_le64(widest_word * i) >> (8 * extra)
    out.store_le64(at, if cell < 0 { (word <<% 8) | '-' } else { word })
    at += widest_word - extra + Int(cell < 0)
  }

  at
}

const written_gap_word = "{written_gap} ".bytes.load_le64_padded()

// Writes each cell in meters with a space after it, and returns how many bytes that took.
pub simd fn put_words(edit out: [u8], cells: [Cell]) -> Size {
  require out.size >= widest_word * cells.size

  var at: Size = 0, done: Size = 0
  while done + lanes <= cells.size {
    group = cells[done..done + lanes]
    edit place = out[at..at + widest_word * lanes]
    done += lanes
    var is_full_width = true
    for k in 0..lanes { is_full_width &= (group[k] >= 100_000) & (group[k] != gap) }
    put_padded(edit place, group)
    at += if is_full_width { place.size } else { trim_padded(edit place, group) }
  }

  rest = cells[done..]
  if rest.is_empty() { return at }
  var last = [Cell(0); lanes], words = [u8(0); widest_word * lanes]
  last[..rest.size].copy_from(rest)
  put_padded(edit words, last)
  size = trim_padded(edit words, rest)
  out[at..at + size].copy_from(words[..size])
  at + size
}
