import random
import system { FakeDisk, FakeStdin }
import ./cells { Cell, gap }
import ./plain

with Fs, Disk, FileInfo, FileControl = FakeDisk.new()

const top = "ncols 3\nnrows 2\nxllcorner 100\nyllcorner 200.25\ncellsize 0.5\nNODATA_value -9999\n"

fn grid_from(text: Str, is_file: Bool, piece_bytes: Size) -> Grid {
  if is_file {
    io.save("survey.asc", text)
    read("survey.asc", piece_bytes)
  } else {
    with Stdin = FakeStdin.new(text) { read(none, piece_bytes) }
  }
}

fn read_from(text: Str, is_file: Bool, piece_bytes: Size) -> List<Cell> {
  survey = grid_from(text, is_file, piece_bytes)
  survey.cells(0, 0, 3) + survey.cells(1, 0, 3)
}

// Reads the text from a file and from a pipe, in pieces of each of several sizes, so that they end
// at every kind of place.
fn read_text(text: Str) -> List<Cell> { read_from(text, each(true, false), each(1, 2, 5, 9, 1000)) }

test "rows may be broken over lines in any way that doesn't look like a swap" {
  body =
    each("1 2.5 3\n-9999 1005 6\n", " 1\r\n2.5 3 -9999\r\n\r\n1005 6\r\n", "1 2.5 3 nan 1005 6 ")
  expect read_text(top + body) == [100, 250, 300, gap, 100_500, 600]
  expect read_text(top + " 1 2.5\r\n3 -9999\r\n\r\n1005 6\r\n") fails Problem(:swapped(3, 2))
}

test "the heights may start with a sign, a point, a gap or blank lines" {
  (word, cell) = each(("-1", -100), ("+1", 100), (".5", 50), ("nan", gap))
  before = each("", " ", "   ", "\n\n")
  expect read_text("{top}{before}{word} 2 3 4 5 6\n") == [Cell(cell), 200, 300, 400, 500, 600]
}

test "a file that's cut short is refused" {
  expect read_text(top + "1 2 3\n4 5") fails Problem(:too_few(5, 6))
}

test "so is one with nothing after its last height, which may not be whole" {
  body = each(" 1 2.5\r\n3 -9999\r\n\r\n1005 6", "nan 2 3 4 5 6", "1 2 3 4 5 4.{"0".repeat(400)}")
  expect read_text(top + body) fails Problem(:ends_in_word)
}

test "wherever a file is cut, it's refused unless it still gives every height" {
  whole = top + each(
    "1 2 3\n4 5 1518.25\n",
    "1 2 3\r\n4 5 -9999\r\n",
    " 1 2 3 \n 4 5 1.5e+03 \n",
    "nan 2 3 4 5 67\n",
  )
  (piece_bytes, is_file) = (each(1, 1000), each(true, false))
  cut = read_from(whole[..each(0..whole.size)], is_file, piece_bytes) catch _ { return }
  expect cut == read_from(whole, is_file, piece_bytes)
}

test "a file with heights left over is refused" {
  expect read_text(top + "1 2 3\n4 5 6 {each("7", "x")}") fails Problem(:too_many(6))
}

test "the first bad height is named" {
  expect read_text(top + "1 2 3\n4 -32768 x") fails Problem(:bad_height(2, 2, "-32768"))
}

test "a word may run far past the end of its piece" {
  long = "4." + "0".repeat(400)
  expect read_text(top + "1 2 {long} {long} 5 {long}\n") == [100, 200, 400, 400, 500, 400]
}

test "a header with no heights after it is refused" {
  expect read_text(each(top[..], top.trim_end())) fails Problem(:too_few(0, 6))
}

// Why a survey is refused, if it is, from a file and from a pipe.
fn problem_with(columns: Int, rows: Int, body: Str, piece_bytes: Size) -> Problem? {
  text = top.replace("ncols 3\nnrows 2", "ncols {columns}\nnrows {rows}") + body
  _ = grid_from(text, each(true, false), piece_bytes) catch Problem(problem) { return problem }
  none
}

// Heights on both sides of 0 and of 100 m, and gaps, each with its cell.
const samples: List<(Text, Cell)> = [
  ("-500", -50_000),
  ("-0.01", -1),
  ("-0.009", 0),
  ("0.00", 0),
  ("0.001", 1),
  ("100.00", 10_000),
  ("100.001", 10_001),
  ("9000", 900_000),
  ("-9999", gap),
]

fn expect_plain_answer(row: [(Text, Cell)], piece_bytes: Size) {
  body = row.map(((word, _)) => word).join(" ") + "\n"
  message = problem_with(row.size, 1, body, piece_bytes).map(problem => problem.text())
  if plain.fill_of(row.map(((_, cell)) => cell)) is some(cm) {
    expect message is some(text) and text.starts_with("the lowest height is {F64(cm) / 100.0} m,")
  } else {
    expect message is none
  }
}

test "any three heights are refused as filled just if the plain rule says so" {
  expect_plain_answer(List.filled_by(3, _ => samples[each(0..samples.size)]), each(4, 1000))
}

test "so are thousands, wherever the few that decide it lie" (seed: u32) {
  var rng = random.new(seed)
  size = [1 + rng.below(600), 256 * (1 + rng.below(17)) + rng.below(3) - 1][rng.below(2)]
  var row = List.filled(size, samples[rng.below(samples.size)])
  for _ in 0..1 + rng.below(3) {
    at = [0, size - 1, rng.below(size), rng.below(size)][rng.below(4)]
    row[at] = samples[rng.below(samples.size)]
  }

  expect_plain_answer(row, [300, 5000, 1 << 20][rng.below(3)])
}

// The answer comes from how the text was made. `first_line` is how many heights that line has.
fn expect_swap_seen(edit rng: random.Rng, columns: Int, rows: Int, first_line: Int, piece: Size) {
  var body: Text = ["", "", " ", "  ", "\n", "\r\n", "\n \n\t"][rng.below(7)]
  for count in 1..=columns * rows {
    body.add(["1500", "1523.456", "7", "-9999", "nan", "+1.5e3"][rng.below(6)])
    must_break = count == first_line and count < columns * rows
    is_break = must_break or (count >= first_line and rng.below(3) == 0)
    after = if is_break { ["\n", "\r\n", " \n ", "\n\n"] } else { [" ", "\t", "   ", "\r"] }
    body.add(after[rng.below(4)])
  }

  message = problem_with(columns, rows, body, piece).map(problem => problem.text())
  if columns != rows and first_line == rows {
    expect message is some(text) and text.starts_with("ncols and nrows seem to be swapped")
  } else {
    expect message is none
  }
}

test "a swap is seen just if the first line has nrows heights, however it's spaced" (seed: u32) {
  var rng = random.new(seed)
  (columns, rows) = (1 + rng.below(4), 1 + rng.below(4))
  expect_swap_seen(edit rng, columns, rows, each(1..=columns * rows), each(1, 9, 1000))
}

test "so it is when that line takes many reads" (seed: u32) {
  var rng = random.new(seed)
  rows = 2 + rng.below(3000)
  expect_swap_seen(edit rng, 2, rows, rows + each(-1, 0, 1), [1000, 1 << 20][rng.below(2)])
}
