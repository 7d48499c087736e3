// Reads the text of a grid file's heights into cells.
import ./alike
import ./cells { Cell, bottom, gap, is_cell }
import ./fills { Lows }
import ./packed { Packed }
import ./units { Height, lowest_cm }

pub const spaces = ascii_set(" \t\r\n")

// How many cells each of a Parsed's tops is for.
pub const stretch = 256

// `tops` has the highest cell of each stretch, which is `gap` if it has one. `bad_word` is the word
// at which reading stopped, if it didn't reach the end.
pub type Parsed {
  pub readonly cells: Packed,
  pub readonly tops: List<Cell>,
  pub readonly lows: Lows,
  pub readonly bad_word: List<u8>?,
}
  claim @tops.size == @cells.size.ceil_div(stretch)
  claim every i in 0..@cells.size { is_cell(@cells.at(i)) and @cells.at(i) <= @tops[i / stretch] }
  claim @lows.seen == @cells.unpacked()

pub fn Parsed.into_cells(take self) -> Packed { @cells }

fn Parsed.extend(edit self, cells: [Cell]) {
  proved require @cells.size % stretch == 0, every cell in cells { is_cell(cell) }
  claim @cells.size == old @cells.size + cells.size
  claim every i in 0..old @cells.size { @cells.at(i) == (old @cells).at(i) }
  claim every i, cell in cells { @cells.at(old @cells.size + i) == cell }

  @cells.extend(cells)
  add_tops(edit @tops, cells)
  @lows.add(Lows(cells))
}

// Reads any number, however it's written. Returns none unless it's a height or a gap.
fn cell_of(word: [u8], gap_marker: F64) -> Cell? {
  claim if result is some(cell) { is_cell(cell) }

  meters = try (word.to_float() else word.to_inf_or_nan())

  // Grids are often kept in 32-bit floats, so a marker of -99.9 may be written as -99.9000015.
  if meters.is_nan() or F32(meters) == F32(gap_marker) { return gap }
  i32(try units.height_of(meters))
}

// Whether a word that rounds up to `cm` could be a marker whose nearest centimeter is `marker_cm`.
// The fast readers leave such a word to `cell_of`.
pub inline fn may_be_marker(cm: Cell, marker_cm: Cell) -> Bool { u32.wrap(cm -% marker_cm) <= 1 }

// Counts the digits at the start of eight bytes, which have had '0' taken from each.
inline fn count_digits(bytes: u64) -> Int {
  too_large = ((bytes & 0x7f7f_7f7f_7f7f_7f7f) + 0x7676_7676_7676_7676) | bytes
  (too_large & 0x8080_8080_8080_8080).trailing_zeros() / 8
}

inline fn first_bytes(bytes: u64, count: Int) -> u64 {
  require 0 <= count <= 8

  if count == 8 { bytes } else { bytes & ((u64(1) << (8 * count)) - 1) }
}

const zeros: u64 = 0x3030_3030_3030_3030

// The most bytes that `usual_height` looks at.
const lookahead = 24

// Reads a word such as 1523.45 without going through a float, and returns it with its size.
// Returns none for any other kind of word, and wherever `cell_of` might round it differently.
inline fn usual_height(text: [u8]) -> (Height, Size)? {
  require text.size == lookahead

  start = text.load_le64(0) ^ zeros
  digits = count_digits(start)
  if not (1 <= digits <= 4) { return none }

  // Line the digits up at the end of four bytes, and add them up in pairs.
  padded = (start <<% (8 * (4 - digits))) & 0xffff_ffff
  pairs = (padded * 10 + (padded >> 8)) & 0x00ff_00ff
  var cm = Int(pairs & 0xff) * 10_000 + Int(pairs >> 16) * 100, size: Size = digits
  if text[digits] == '.' {
    rest = text.load_le64(digits + 1) ^ zeros
    places = count_digits(rest)
    fraction = first_bytes(rest, places)
    is_over = (fraction >> 16) != 0
    cm += Int(fraction & 0xff) * 10 + Int((fraction >> 8) & 0xff) + Int(is_over)
    size = digits + 1 + places
    if places == 8 {
      more = text.load_le64(size) ^ zeros
      more_places = count_digits(more)
      if not is_over and first_bytes(more, more_places) != 0 { return none }
      size += more_places
    }
  }

  if not spaces.has(text[size]) { return none }
  (try Height.of(cm), size)
}

// Reads heights in meters, with any spaces and line breaks between them.
type Scanner {
  text: [u8],
  gap_marker: F64,
  marker_cm: Cell,  // To the nearest centimeter, or else just outside the range of heights.
  pattern: alike.Pattern,
  at: Size = 0,
  gap_word: [u8],  // The last gap's spelling saves reading the next one as a float.
  bad_word: [u8]? = none,
}

fn Scanner.new(text: [u8], gap_marker: F64) -> Scanner {
  marker_cm = i32((gap_marker * 100.0).round().to_int_clamped(bottom, units.highest_cm + 1))
  Scanner { text, gap_marker, marker_cm, pattern: alike.Pattern(), gap_word: text[..0] }
}

// Reads words such as 1523.45 until `cells` is full or another kind comes, and returns how many.
inline fn Scanner.read_usual(edit self, edit cells: [Cell]) -> Size {
  claim result <= cells.size, every i in 0..result { is_cell(cells[i]) }

  var at = @at, count: Size = 0, next_try: Size = 0
  while count < cells.size and at + lookahead <= @text.size {
    (cm, size) = usual_height(@text[at..at + lookahead]) else break
    if may_be_marker(i32(cm), @marker_cm) { break }
    cells[count] = i32(cm)
    count += 1
    at += size + 1
    if count > next_try {
      @pattern.learn(@text[at - size - 1..at])
      (more, more_bytes) = @pattern.read(@text, at, @marker_cm, edit cells[count..])
      count += more
      at += more_bytes

      // Whatever stopped the vector code is among the next few words.
      next_try = count + alike.lanes
    }
  }

  @at = at
  count
}

// Fills `cells`, unless the text ends or a bad word comes first, and returns how many it read.
fn Scanner.read(edit self, edit cells: [Cell]) -> Size {
  claim result <= cells.size, every i in 0..result { is_cell(cells[i]) }

  // Usually the words are all like those of the last batch.
  (alike_count, bytes) = @pattern.read(@text, @at, @marker_cm, edit cells)
  var count = alike_count
  @at += bytes
  loop {
    @at = @text.skip(@at, spaces)
    count += @read_usual(edit cells[count..])
    start = @text.skip(@at, spaces)
    if count == cells.size or start == @text.size { return count }

    word = @text[start..start + @text[start..].find_in_or_end(spaces)]
    @at = @text.skip(start + word.size, spaces)
    if word == @gap_word {
      // Gaps come in long runs, so this takes all the copies of the word that follow it too.
      size = @at - start
      ahead = @text[@at..].first_items((cells.size - count - 1) * size)
      copies = ahead.common_prefix(@text[start..]).size / size
      cells[count..count + 1 + copies].fill(gap)
      count += 1 + copies
      @at += copies * size
      continue
    }

    cells[count] = cell_of(word, @gap_marker) else {
      @bad_word = word
      return count
    }

    if cells[count] == gap { @gap_word = word }
    count += 1
  }
}

inline fn top_of(part: [Cell]) -> Cell {
  require part.size == stretch
  claim every cell in part { cell <= result }

  var highest = [Cell(bottom); 16]
  for i in 0..stretch / 16 {
    invariant every j in 0..16 * i { part[j] <= highest[j % 16] }

    for k in 0..16 { highest[k] = max(highest[k], part[16 * i + k]) }
  }

  var top: Cell = bottom
  for k in 0..16 { top = max(top, highest[k]) }
  top
}

simd fn add_tops(edit tops: List<Cell>, cells: [Cell]) {
  claim tops.size == old tops.size + cells.size.ceil_div(stretch), (old tops).is_prefix_of(tops)
  claim every i, cell in cells { cell <= tops[old tops.size + i / stretch] }

  var done: Size = 0
  while done + stretch <= cells.size {
    tops.push(top_of(cells[done..done + stretch]))
    done += stretch
  }

  if cells[done..].max() is some(top) { tops.push(top) }
}

// Reads texts one after another, each of whole words. Their cells are packed a batch at a time.
pub type Parser {
  gap_marker: F64,
  parsed: Parsed,
  batch: [Cell; 8 * stretch] = [0; 8 * stretch],
  count: Size = 0,
} where count <= batch.size
  claim @parsed.cells.size % stretch == 0, every i in 0..@count { is_cell(@batch[i]) }

// `bytes` is how much text is expected.
pub fn Parser.new(gap_marker: F64, bytes: Size) -> Parser {
  parsed = Parsed { cells: Packed(bytes / 8), tops: [], lows: Lows([]), bad_word: none }
  Parser { gap_marker, parsed }
}

pub fn Parser.add(edit self, text: [u8]) {
  if @parsed.bad_word is not none { return }
  var scanner = Scanner(text, @gap_marker)
  loop {
    @count += scanner.read(edit @batch[@count..])
    if @count < @batch.size { break }
    @parsed.extend(@batch)
    @count = 0
  }

  @parsed.bad_word = scanner.bad_word.map(word => copy word)
}

pub fn Parser.finish(take self) -> Parsed {
  var parsed = take @parsed
  parsed.extend(@batch[..@count])
  parsed.cells.shrink_to_fit()
  parsed
}

pub fn parse(text: [u8], gap_marker: F64) -> Parsed {
  var parser = Parser(gap_marker, text.size)
  parser.add(text)
  parser.finish()
}
