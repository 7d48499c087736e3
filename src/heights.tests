import sim

fn plain_parse(text: [u8], gap_marker: F64) -> Parsed {
  var cells = List<Cell>()
  for word in text.split_in(spaces) {
    if word.is_empty() { continue }
    cells.push(cell_of(word, gap_marker) else return Parsed { cells, bad_word: copy word })
  }

  Parsed { cells, bad_word: none }
}

// The last few words of a text never take the fast path, so this tries a word both ways.
fn read_word(word: Str, gap_marker: F64 = -9999.0) -> Cell? {
  alone = parse(word, gap_marker).cells.first()
  expect parse(word + " ".repeat(40), gap_marker).cells.first() == alone
  alone
}

test read_word {
  "1523.45"               => 152_345
  "1523.4"                => 152_340
  "1523"                  => 152_300
  "7."                    => 700
  "0.07"                  => 7
  "-3.219"                => -321
  "1523.4501"             => 152_346
  "1523.449951171875"     => 152_345
  "1523.4500000001"       => 152_346
  "1523.4500000000000455" => 152_345  // This is how C prints the float that's nearest to 1523.45.
  "1.52345e+03"           => 152_345
  "-9999.00"              => gap
  "NaN"                   => gap
  "-nan"                  => gap
  "inf"                   => none
  "9999"                  => none
  "-32768"                => none
  "1523,45"               => none
  "15.23.45"              => none
}

test "the header's marker is a gap, however it's spelled, and nothing near it is" {
  expect read_word(each("0", "0.00", "-0"), 0.0) == gap
  expect read_word("9999", 9999.0) == gap
  expect read_word("-3.4028234663852885981e+38", -3.4028234663852886e38) == gap
  expect read_word("254.999", 255.0) == 25_500
  expect read_word("-9999", 0.0) is none
}

fn any_digits(most: Int) -> Text {
  List
    .filled_by(Sim.below(most + 1), _ => sim.one_of(["0", "0", "0", "9", "{Sim.below(10)}"]))
    .join("")
}

fn any_word() -> Text {
  match Sim.below(40) {
    0 => sim.one_of(["x", "1e2", "+4", ".5", "12:", "1/2", "é", "99999"])
    1..=4 => sim.one_of(["-9999", "nan", "0", "-1.005"])
    5..=9 => "{Sim.below(9000)}"
    else => "{Sim.below(sim.one_of([10, 1000, 9000]))}.{any_digits(sim.one_of([2, 9, 20]))}"
  }
}

test "the fast reader agrees with reading each word as a float" (words: u8, marker_is_zero: Bool) {
  var text = ""
  for _ in 0..words {
    text.add(any_word() + sim.one_of([" ", " ", "\n", "\r\n", " \t"]))
  }

  marker = if marker_is_zero { 0.0 } else { -9999.0 }
  expect parse(text, marker) == plain_parse(text, marker)
}

test "a row reads back as it was written" (row: List<Height?>) {
  cells: List<Cell> = row.map(height => if height is some(cm) { Cell(cm) } else { gap })
  var text = List<u8>()
  put_row(edit text, cells)
  expect parse(text, -9999.0) == Parsed { cells, bad_word: none }
}

test "a row is written in meters" {
  var text = List<u8>()
  put_row(edit text, [152_305, -7, gap, 0])
  expect text == "1523.05 -0.07 -9999 0.00\n".bytes
}
