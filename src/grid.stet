// A grid of heights, and its file.
import cores
import io
import parallel
import ./header { Layout }
import ./heights { Cell }
import ./units

// The cells are in rows, from north to south. Each is a height in centimeters, or `heights.gap`.
pub data Grid { layout: Layout, cells: List<Cell> } where cells.size == layout.size()

pub fn Grid.row(self, row: Int) -> [Cell] { @cells.chunk(row, @layout.columns) }

// Rows and columns count from 1 here, as people read them.
pub type Problem =
  | bad_height(row: Int, column: Int, word: Text)
  | too_few(found: Int, expected: Int)
  | too_many(expected: Int)

pub Problem is Shown {
  fn text(self) -> Text {
    match self {
      :bad_height(row, column, word) =>
        "row {row}, column {column}: \"{word}\" is neither the NODATA_value nor a height from "
          + "{units.lowest_cm / 100} to {units.highest_cm / 100} m"
      :too_few(found, expected) => "the file ends after {found} of its {expected} heights"
      :too_many(expected) => "the file has more than the {expected} heights that its header gives"
    }
  }
}

// The text after the header. `unread` has been taken from `input`, but not yet handed out.
type Body { input: io.Reader, unread: List<u8>, piece_bytes: Size }

// Returns about `piece_bytes` of whole words, or none at the end of the file.
fn Body.next(edit self) -> List<u8>? {
  var piece = replace(edit @unread, [])
  while @input.fill(@piece_bytes) > 0 {
    bytes = @input.buffered()[..min(@input.buffered().size, @piece_bytes)]
    last_space = bytes.find_last_where(byte => heights.spaces.has(byte))
    size = if last_space is some(at) { at + 1 } else { bytes.size }
    piece.extend(bytes[..size])
    @input.skip(size)
    if last_space is not none { break }
  }

  if piece.is_empty() { none } else { piece }
}

fn add_piece(edit cells: List<Cell>, piece: heights.Parsed, layout: Layout) {
  cells.extend(piece.cells)
  if cells.size + Int(piece.bad_word is not none) > layout.size() {
    fail Problem.too_many(layout.size())
  }

  if piece.bad_word is some(word) {
    (row, column) = (cells.size / layout.columns + 1, cells.size % layout.columns + 1)
    fail Problem.bad_height(row, column, word.first_items(30).utf8_lossy())
  }
}

// Reads an ESRI ASCII grid, in pieces that are parsed on all cores.
pub fn read(take input: io.Reader, piece_bytes: Size = 1 << 18) -> Grid {
  require piece_bytes > 0

  var lines = header.Lines.new(), first_row = List<u8>()
  while input.read_line() is some(line) {
    if lines.add(line) { continue }
    first_row = concat([line, "\n"])
    break
  }

  header.Header { layout, gap_marker } = lines.header()

  // A height takes two bytes at least, so a damaged header can't reserve more than the file holds.
  var room = List<Cell>()
  if input.size() is some(bytes) { room.reserve(min(layout.size(), bytes / 2)) }

  (cells, _) = cores.fold_stream(
    Body { input, unread: first_row, piece_bytes },
    Body.next,
    :in_order,
    room,
    text => heights.parse(text, gap_marker),
    (edit cells, take piece) => add_piece(edit cells, piece, layout),
  )

  if cells.size < layout.size() { fail Problem.too_few(cells.size, layout.size()) }
  Grid { layout, cells }
}

// Passes each row's text to `add`, in order. The text is made on all cores, a batch at a time.
pub fn write_rows(
  layout: Layout,
  put_row: pure fn(edit List<u8>, Int),
  add: fn([u8]) fails io.Error,
) {
  batch = (1 << 20).ceil_div(layout.columns)
  for first in 0..layout.rows by batch {
    texts = parallel.filled_by(min(batch, layout.rows - first), i => {
      var text = List<u8>()
      put_row(edit text, first + i)
      text
    })

    for text in texts { add(text) }
  }
}

pub fn Grid.write(self, add: fn([u8]) fails io.Error) {
  add("ncols {@layout.columns}\nnrows {@layout.rows}\n")
  add("xllcorner {units.meters_text(@layout.west)}\n")
  add("yllcorner {units.meters_text(@layout.south())}\n")
  add("cellsize {units.meters_text(@layout.cell)}\nNODATA_value {heights.written_gap}\n")
  write_rows(@layout, (edit text, row) => heights.put_row(edit text, @row(row)), add)
}
