import system { FakeDisk, FakeStdin }
import ./heights { Cell, gap }

with Fs, Disk, FileInfo, FileControl = FakeDisk.new()

const top = "ncols 3\nnrows 2\nxllcorner 100\nyllcorner 200.25\ncellsize 0.5\nNODATA_value -9999\n"

fn read_from(text: Str, is_file: Bool, piece_bytes: Size) -> List<Cell> {
  survey = if is_file {
    io.save("survey.asc", text)
    read("survey.asc", piece_bytes)
  } else {
    with Stdin = FakeStdin.new(text) { read(none, piece_bytes) }
  }

  survey.cells(0, 0, 3) + survey.cells(1, 0, 3)
}

// Reads the text from a file and from a pipe, in pieces of each of several sizes, so that they end
// at every kind of place.
fn read_text(text: Str) -> List<Cell> { read_from(text, each(true, false), each(1, 2, 5, 9, 1000)) }

test "rows may be broken over lines in any way" {
  body =
    each("1 2.5 3\n-9999 1005 6\n", " 1 2.5\r\n3 -9999\r\n\r\n1005 6\r\n", "1 2.5 3 nan 1005 6 ")
  expect read_text(top + body) == [100, 250, 300, gap, 100_500, 600]
}

test "the heights may start with a sign, a point, a gap or blank lines" {
  (word, cell) = each(("-1", -100), ("+1", 100), (".5", 50), ("nan", gap))
  before = each("", " ", "   ", "\n\n")
  expect read_text("{top}{before}{word} 2 3 4 5 6\n") == [Cell(cell), 200, 300, 400, 500, 600]
}

test "a file that's cut short is refused" {
  expect read_text(top + "1 2 3\n4 5") fails Problem(:too_few(5, 6))
}

test "so is one with nothing after its last height, which may not be whole" {
  body = each(" 1 2.5\r\n3 -9999\r\n\r\n1005 6", "nan 2 3 4 5 6", "1 2 3 4 5 4.{"0".repeat(400)}")
  expect read_text(top + body) fails Problem(:ends_in_word)
}

test "wherever a file is cut, it's refused unless it still gives every height" {
  whole = top + each(
    "1 2 3\n4 5 1518.25\n",
    "1 2 3\r\n4 5 -9999\r\n",
    " 1 2 3 \n 4 5 1.5e+03 \n",
    "nan 2 3 4 5 67\n",
  )
  (piece_bytes, is_file) = (each(1, 1000), each(true, false))
  cut = read_from(whole[..each(0..whole.size)], is_file, piece_bytes) catch _ { return }
  expect cut == read_from(whole, is_file, piece_bytes)
}

test "a file with heights left over is refused" {
  expect read_text(top + "1 2 3\n4 5 6 {each("7", "x")}") fails Problem(:too_many(6))
}

test "the first bad height is named" {
  expect read_text(top + "1 2 3\n4 -32768 x") fails Problem(:bad_height(2, 2, "-32768"))
}

test "a word may run far past the end of its piece" {
  long = "4." + "0".repeat(400)
  expect read_text(top + "1 2 {long} {long} 5 {long}\n") == [100, 200, 400, 400, 500, 400]
}

test "a header with no heights after it is refused" {
  expect read_text(each(top[..], top.trim_end())) fails Problem(:too_few(0, 6))
}
