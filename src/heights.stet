// The heights in a grid file, as text and as centimeters.
import ./units { Height, lowest_cm }

// What stands for no height at all in a maximum.
pub const bottom = lowest_cm - 1

// A height in centimeters, `gap` or `bottom`. It's an i32 so that a vector holds many.
pub type Cell = i32 where it >= bottom

// What a grid holds for a cell that wasn't surveyed. It's above every height, so that a minimum
// passes over it, and code that forgot about gaps would see an obstacle and not clear air.
pub const gap: Cell = 0x7fff_ffff

pub const spaces = ascii_set(" \t\r\n")

// `bad_word` is the word at which reading stopped, if it didn't reach the end.
pub data Parsed { cells: List<Cell>, bad_word: List<u8>? }

// Reads any number, however it's written. Returns none unless it's a height or a gap.
fn cell_of(word: [u8], gap_marker: F64) -> Cell? {
  meters = try (word.to_float() else word.to_inf_or_nan())
  if meters.is_nan() or meters == gap_marker { return gap }
  i32(try units.height_of(meters))
}

// Counts the digits at the start of eight bytes, which have had '0' taken from each.
inline fn count_digits(bytes: u64) -> Int {
  too_large = ((bytes & 0x7f7f_7f7f_7f7f_7f7f) + 0x7676_7676_7676_7676) | bytes
  (too_large & 0x8080_8080_8080_8080).trailing_zeros() / 8
}

inline fn first_bytes(bytes: u64, count: Int) -> u64 {
  require 0 <= count <= 8

  if count == 8 { bytes } else { bytes & ((u64(1) << (8 * count)) - 1) }
}

const zeros: u64 = 0x3030_3030_3030_3030

// The most bytes that `usual_height` looks at.
const lookahead = 24

// Reads a word such as 1523.45 without going through a float, and returns it with its size.
// Returns none for any other kind of word, and wherever `cell_of` might round it differently.
inline fn usual_height(text: [u8]) -> (Height, Size)? {
  require text.size == lookahead

  start = text.load_le64(0) ^ zeros
  digits = count_digits(start)
  if not (1 <= digits <= 4) { return none }

  // Line the digits up at the end of four bytes, and add them up in pairs.
  padded = (start <<% (8 * (4 - digits))) & 0xffff_ffff
  pairs = (padded * 10 + (padded >> 8)) & 0x00ff_00ff
  var cm = Int(pairs & 0xff) * 10_000 + Int(pairs >> 16) * 100, size: Size = digits
  if text[digits] == '.' {
    rest = text.load_le64(digits + 1) ^ zeros
    places = count_digits(rest)
    fraction = first_bytes(rest, places)
    is_over = (fraction >> 16) != 0
    cm += Int(fraction & 0xff) * 10 + Int((fraction >> 8) & 0xff) + Int(is_over)
    size = digits + 1 + places
    if places == 8 {
      more = text.load_le64(size) ^ zeros
      more_places = count_digits(more)
      if not is_over and first_bytes(more, more_places) != 0 { return none }
      size += more_places
    }
  }

  if not spaces.has(text[size]) { return none }
  (try Height.of(cm), size)
}

// Reads heights in meters, with any spaces and line breaks between them.
pub fn parse(text: [u8], gap_marker: F64) -> Parsed {
  // A marker that could also be a height, such as 0, has to be compared as a float.
  marker_cm = units.height_of(gap_marker) else bottom

  // Gaps come in long runs, so the last one's spelling saves reading each as a float.
  var cells = List<Cell>(), at: Size = 0, gap_word = text[..0]
  cells.reserve(text.size / 6)
  while at < text.size {
    while at + lookahead <= text.size {
      (cm, size) = usual_height(text[at..at + lookahead]) else break
      if cm == marker_cm { break }
      cells.push(i32(cm))
      at += size + 1
    }

    at = text.skip(at, spaces)
    word = text[at..at + text[at..].find_in_or_end(spaces)]
    if word.is_empty() { break }

    cell = if word == gap_word {
      gap
    } else {
      cell_of(word, gap_marker) else return Parsed { cells, bad_word: copy word }
    }

    if cell == gap { gap_word = word }
    cells.push(cell)
    at = text.skip(at + word.size, spaces)
  }

  Parsed { cells, bad_word: none }
}

// Appends centimeters as meters, with two decimal places.
pub inline fn put_meters(edit out: List<u8>, cm: Int) {
  if cm < 0 { out.push('-') }
  size = cm.abs()
  out.extend_number(size / 100, 10)
  out.extend(['.', '0' + u8(size / 10 % 10), '0' + u8(size % 10)])
}

// This is below every height, so it can't be mistaken for one.
pub const written_gap = "-9999"

pub fn put_row(edit out: List<u8>, row: [Cell]) {
  for column, cell in row {
    if column > 0 { out.push(' ') }
    if cell == gap { out.extend(written_gap) } else { put_meters(edit out, cell) }
  }

  out.push('\n')
}
