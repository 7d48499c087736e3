// Reads an ESRI ASCII grid, in pieces that are parsed on all cores.
import cores
import io
import ./fills { Lows }
import ./first_line { FirstLine }
import ./grid { Grid }
import ./header { Header, Layout }
import ./height_reader { Parsed, spaces }
import ./units

// Each core takes a piece at a time, and reads it in parts that fit in its cache.
const usual_piece_bytes = 1 << 21
const parts_in_piece = 16

// Rows and columns count from 1 here, as people read them.
pub type Problem =
  | bad_height(row: Int, column: Int, word: Text)
  | too_few(found: Int, expected: Int)
  | too_many(expected: Int)
  | ends_in_word
  | filled_gaps(lowest_cm: Int)
  | swapped(columns: Int, rows: Int)

pub Problem is Shown {
  fn text(self) -> Text {
    match self {
      :bad_height(row, column, word) =>
        "row {row}, column {column}: \"{word}\" is neither the NODATA_value nor a height from "
          + "{units.lowest_cm / 100} to {units.highest_cm / 100} m"
      :too_few(found, expected) => "the file ends after {found} of its {expected} heights"
      :too_many(expected) => "the file has more than the {expected} heights that its header gives"
      :ends_in_word =>
        "the last height has no line break after it, so the file may have been cut short. "
          + "If that height is complete, add one"
      :filled_gaps(lowest_cm) => {
        lowest = units.meters_text(lowest_cm * units.centimeter)
        "the lowest height is {lowest} m, and none is above 0 and at most "
          + "{fills.lowland_cm / 100} m, so gaps seem to have been filled. "
          + "If {lowest} marks gaps, make that the NODATA_value"
      }
      :swapped(columns, rows) =>
        "ncols and nrows seem to be swapped, since ncols is {columns} but the first line of "
          + "heights has {rows}. Otherwise, put each row on its own line"
    }
  }
}

// The text after the header, where it has to be read in order, as from a pipe. `unread` has been
// taken from `input`, but not yet handed out. `is_in_word` says that no space ended the last piece.
type Stream {
  input: io.Reader,
  unread: List<u8>,
  piece_bytes: Size,
  line: FirstLine,
  is_in_word: Bool = false,
}

// Returns about `piece_bytes` of whole words, or none at the end of the input.
fn Stream.next(edit self) -> List<u8>? {
  var piece = replace(edit @unread, [])
  while @input.fill(@piece_bytes) > 0 {
    bytes = @input.buffered()[..min(@input.buffered().size, @piece_bytes)]
    last_space = bytes.find_last_where(byte => spaces.has(byte))
    size = if last_space is some(at) { at + 1 } else { bytes.size }
    piece.extend(bytes[..size])
    @input.skip(size)
    if last_space is not none { break }
  }

  @is_in_word = not spaces.has(try piece.last())
  @line.add(piece)
  piece
}

// Reads the whole words that start from `start` up to `end`, in a file of `size` bytes. Returns
// where they start and end in `buffer`.
fn read_words(
  file: io.File,
  size: Size,
  start: Size,
  end: Size,
  edit buffer: List<u8>,
) -> (Size, Size) {
  require 0 < start < end <= size

  // The byte before the range says whether a word runs into it, and its last word may run out.
  var extra = 64
  loop {
    count = min(end + extra, size) - start + 1
    buffer.grow_to(count, 0)
    if file.read_at(start - 1, edit buffer[..count]) < count { fail file.error(:busy) }
    first = buffer[..end - start].find_in(spaces) else return (0, 0)
    last = end - start + buffer[end - start..count].find_in_or_end(spaces)
    if last < count or end + extra >= size { return (first, last) }
    extra *= 4
  }
}

fn last_byte(file: io.File, size: Size) -> u8 {
  (file.read_exact(size - 1, 1) else fail file.error(:busy))[0]
}

fn parse_piece(file: io.File, size: Size, start: Size, bytes: Size, gap_marker: F64) -> Parsed {
  (end, part) = (min(start + bytes, size), bytes.ceil_div(parts_in_piece))
  var parser = height_reader.Parser(gap_marker, end - start), buffer = List<u8>()
  for from in start..end by part {
    (first, last) = read_words(file, size, from, min(from + part, end), edit buffer)
    parser.add(buffer[first..last])
  }

  parser.finish()
}

// Returns how many cells there are with this piece's, if it's sound.
fn count_with(before: Size, piece: Parsed, layout: Layout) -> Size {
  count = before + piece.cells.size
  if count + Int(piece.bad_word is not none) > layout.size() {
    fail Problem.too_many(layout.size())
  }

  if piece.bad_word is some(word) {
    (row, column) = (count / layout.columns + 1, count % layout.columns + 1)
    fail Problem.bad_height(row, column, word.first_items(30).utf8_lossy())
  }

  count
}

// What the pieces so far have been added to, how many cells they had, and their lowest heights.
data Tally<S> { total: S, count: Size = 0, lows: Lows = Lows([]) }

fn Tally.add<S>(
  edit self,
  take piece: Parsed,
  layout: Layout,
  add: concurrent fn(edit S, Size, take Parsed),
) {
  first = @count
  @count = count_with(first, piece, layout)
  @lows.add(piece.lows)
  add(edit @total, first, piece)
}

// Also returns where the heights start, and any of their text that it had to read.
fn read_header(edit input: io.Reader) -> (Header, List<u8>, Size) {
  var lines = header.Lines.new()
  loop {
    start = input.position()

    // A line that's plainly heights is left unread, since it could be the whole survey.
    _ = input.fill(2)
    if input.buffered().first_items(2).trim_start().first() is some('0'..='9' | '-') {
      return (lines.header(), [], start)
    }

    line = input.read_line() else return (lines.header(), [], start)
    if lines.add(line) { continue }
    had_break = input.position() > start + line.size
    return (lines.header(), if had_break { concat([line, "\n"]) } else { line }, start)
  }
}

// This uses the text up, so it's only for a file, whose pieces are read by their positions.
fn read_first_line(edit input: io.Reader, unread: [u8], layout: Layout) -> FirstLine {
  var line = FirstLine(layout)
  line.add(unread)
  while line.wants_more() and input.fill(1) > 0 {
    line.add(input.buffered())
    input.skip(input.buffered().size)
  }

  line
}

// `opened` is none for standard input that has to be read in order.
fn fold_opened<S: Owned>(
  opened: io.File?,
  begin: fn(Layout) -> S,
  add: concurrent fn(edit S, Size, take Parsed),
  piece_bytes: Size,
) -> S {
  var input = if opened is some(file) { file.reader() } else { io.stdin() }
  (Header { layout, gap_marker }, unread, start) = read_header(edit input)
  empty = Tally { total: begin(layout) }
  (tally, line, ends_in_word) = if opened is some(file) and input.size() is some(size) {
    full = cores.fold(
      List.filled_by((size - start).ceil_div(piece_bytes), i => start + i * piece_bytes),
      :in_order,
      empty,
      from => parse_piece(file, size, from, piece_bytes, gap_marker),
      (edit so_far, take piece) => so_far.add(piece, layout, add),
    )

    (full, read_first_line(edit input, unread, layout), not spaces.has(last_byte(file, size)))
  } else {
    (full, stream) = cores.fold_stream(
      Stream { input, unread, piece_bytes: piece_bytes.ceil_div(4), line: FirstLine(layout) },
      Stream.next,
      :in_order,
      empty,
      text => height_reader.parse(text, gap_marker),
      (edit so_far, take piece) => so_far.add(piece, layout, add),
    )

    (full, stream.line, stream.is_in_word)
  }

  if tally.count < layout.size() { fail Problem.too_few(tally.count, layout.size()) }

  // The start of a number is a number too, so only a space after it shows that it's whole.
  if ends_in_word { fail Problem.ends_in_word }
  if line.shows_swap() { fail Problem.swapped(layout.columns, layout.rows) }
  if tally.lows.likely_fill() is some(lowest) { fail Problem.filled_gaps(lowest) }
  tally.total
}

// Reads the file at `path`, or else standard input. It passes each piece to `add`, in order, with
// the number of its first cell.
pub fn fold<S: Owned>(
  path: Path?,
  begin: fn(Layout) -> S,
  add: concurrent fn(edit S, Size, take Parsed),
  piece_bytes: Size = usual_piece_bytes,
) -> S {
  require piece_bytes > 0

  opened: io.File? = if path is some(name) { io.open(name) } else { io.open_stdin() }
  if opened is some(file) and file.stat().kind is :file {
    // Parts of two versions could be clear together, though neither version is.
    file.fail_if_changed(() => fold_opened(opened, begin, add, piece_bytes))
  } else {
    fold_opened(opened, begin, add, piece_bytes)
  }
}

pub fn read(path: Path?, piece_bytes: Size = usual_piece_bytes) -> Grid {
  fold(
    path,
    Grid.new,
    (edit survey, first, take piece) => survey.add(first, piece.into_cells()),
    piece_bytes,
  )
}
