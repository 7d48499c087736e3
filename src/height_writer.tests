import random
import ./height_reader { Unpacked, parse, unpacked }
import ./units { Height, highest_cm, lowest_cm }

fn put_row(edit out: List<u8>, row: [Cell]) {
  start = out.size
  out.grow_by(widest_word * row.size, 0)
  out.truncate(start + max(put_words(edit out[start..], row) - 1, 0))
  out.push('\n')
}

test "a row reads back as it was written" (row: List<Height?>) {
  cells: List<Cell> = row.map(height => if height is some(cm) { Cell(cm) } else { gap })
  var text = List<u8>()
  put_row(edit text, cells)
  expect unpacked(parse(text, -9999.0)) == Unpacked { cells, bad_word: none }
}

test "a row is written in meters" {
  var text = List<u8>()
  put_row(edit text, [152_305, -7, gap, 0])
  expect text == "1523.05 -0.07 -9999 0.00\n".bytes
}

fn plain_row(cells: [Cell]) -> List<u8> {
  var text = List<u8>()
  for column, cell in cells {
    if column > 0 { text.push(' ') }
    if cell == gap { text.extend(written_gap) } else { put_meters(edit text, cell) }
  }

  concat([text, "\n"])
}

test "the vector code writes a row as it would be written a cell at a time" (seed: u32, size: u8) {
  var rng = random.new(seed)
  start =
    [lowest_cm, -10_000, -1000, -100, 0, 1000, 10_000, 100_000, rng.below(900_000)][rng.below(9)]
  cells = List.filled_by(1 + size, i => {
    if rng.below(50) == 0 { gap } else { Cell((start + i - 40).clamp(lowest_cm, highest_cm)) }
  })

  var text = List<u8>()
  put_row(edit text, cells)
  expect text == plain_row(cells)
}

test "and so it does for every height that there is" {
  set_time_limit(120s)
  cells = List.filled_by(highest_cm - lowest_cm + 1, i => Cell(lowest_cm + i))
  var text = List<u8>()
  put_row(edit text, cells)
  expect text == plain_row(cells)
}
