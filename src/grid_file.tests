import system { FakeDisk, FakeStdin }
import ./heights { Cell, gap }

with Fs, Disk, FileInfo, FileControl = FakeDisk.new()

const top = "ncols 3\nnrows 2\nxllcorner 100\nyllcorner 200.25\ncellsize 0.5\nNODATA_value -9999\n"

// Reads the text from a file and from a pipe, in pieces of each of several sizes, so that they end
// at every kind of place.
fn read_grid(text: Str) -> Grid {
  piece_bytes = each(1, 2, 5, 9, 1000)
  if each(true, false) {
    io.save("survey.asc", text)
    return read("survey.asc", piece_bytes)
  }

  with Stdin = FakeStdin.new(text) { read(none, piece_bytes) }
}

fn read_text(text: Str) -> List<Cell> {
  survey = read_grid(text)
  survey.cells(0, 0, 3) + survey.cells(1, 0, 3)
}

test "rows may be broken over lines in any way" {
  body = each("1 2.5 3\n-9999 1005 6\n", " 1 2.5\r\n3 -9999\r\n\r\n1005 6", "1 2.5 3 nan 1005 6")
  expect read_text(top + body) == [100, 250, 300, gap, 100_500, 600]
}

test "the heights may start with a sign, a point, a gap or blank lines" {
  (word, cell) = each(("-1", -100), ("+1", 100), (".5", 50), ("nan", gap))
  before = each("", " ", "   ", "\n\n")
  expect read_text("{top}{before}{word} 2 3 4 5 6") == [Cell(cell), 200, 300, 400, 500, 600]
}

test "a file that's cut short is refused" {
  expect read_text(top + "1 2 3\n4 5") fails Problem(:too_few(5, 6))
}

test "a file with heights left over is refused" {
  expect read_text(top + "1 2 3\n4 5 6 {each("7", "x")}") fails Problem(:too_many(6))
}

test "the first bad height is named" {
  expect read_text(top + "1 2 3\n4 -32768 x") fails Problem(:bad_height(2, 2, "-32768"))
}

test "a word may run far past the end of its piece" {
  long = "4." + "0".repeat(400)
  expect read_text(top + "1 2 {long} {long} 5 {long}") == [100, 200, 400, 400, 500, 400]
}

test "a header with no heights after it is refused" {
  expect read_text(each(top[..], top.trim_end())) fails Problem(:too_few(0, 6))
}
