import random
import sim

pub data Unpacked { cells: List<Cell>, bad_word: List<u8>? }

pub fn unpacked(parsed: Parsed) -> Unpacked {
  var cells = List<Cell>.filled(parsed.cells.size, 0)
  parsed.cells.read(0, edit cells)
  Unpacked { cells, bad_word: parsed.bad_word }
}

fn plain_parse(text: [u8], gap_marker: F64) -> Unpacked {
  var cells = List<Cell>()
  for word in text.split_in(spaces) {
    if word.is_empty() { continue }
    cells.push(cell_of(word, gap_marker) else return Unpacked { cells, bad_word: copy word })
  }

  Unpacked { cells, bad_word: none }
}

// The last few words of a text never take the fast path, so this tries a word both ways.
fn read_word(word: Str, gap_marker: F64 = -9999.0) -> Cell? {
  alone = unpacked(parse(word, gap_marker)).cells.first()
  expect unpacked(parse(word + " ".repeat(40), gap_marker)).cells.first() == alone
  alone
}

test read_word {
  "1523.45"               => 152_345
  "1523.4"                => 152_340
  "1523"                  => 152_300
  "7."                    => 700
  "0.07"                  => 7
  "-3.219"                => -321
  "1523.4501"             => 152_346
  "1523.449951171875"     => 152_345
  "1523.4500000001"       => 152_346
  "1523.4500000000000455" => 152_345  // This is how C prints the float that's nearest to 1523.45.
  "1.52345e+03"           => 152_345
  "-9999.00"              => gap
  "NaN"                   => gap
  "-nan"                  => gap
  "inf"                   => none
  "9999"                  => none
  "-32768"                => none
  "1523,45"               => none
  "15.23.45"              => none
}

test "the header's marker is a gap, however it's spelled, and nothing near it is" {
  expect read_word(each("0", "0.00", "-0"), 0.0) == gap
  expect read_word("9999", 9999.0) == gap
  expect read_word("-3.4028234663852885981e+38", -3.4028234663852886e38) == gap
  expect read_word("-1.7976931348623157e+308", -F64.max_value()) == gap
  expect read_word("254.999", 255.0) == 25_500
  expect read_word("-9999", 0.0) is none
}

// The expected cells come from how the text was made, and not from any reader. A gap's word often
// has the same shape as the heights around it, so that each of the fast readers meets it.
test "any marker is a gap, whether it's written from 32 bits or from 64" (seed: u32) {
  var rng = random.new(seed)
  meters = F64(rng.below(1_100_000) - 100_000) / 100.0
  (marker, stored) = each((meters, F64(F32(meters))), (F64(F32(meters)), meters))
  places = each(2, 4, 6, 14)
  are_gaps = List.filled_by(100, _ => rng.below(20) == 0)
  (height, cm) = if meters == 1500.0 { (1501.0, 150_100) } else { (1500.0, 150_000) }
  words = are_gaps.map(is_gap => (if is_gap { stored } else { height }).to_fixed(places))
  expect unpacked(parse(words.join(" "), marker)).cells
    == are_gaps.map(is_gap => if is_gap { gap } else { Cell(cm) })
}

test "a height that's a centimeter from the marker is never a gap" (cm: Height) {
  expect read_word((F64(cm) / 100.0).to_fixed(2), F64(cm + each(-1, 1)) / 100.0) == Cell(cm)
}

fn any_digits(most: Int) -> Text {
  List
    .filled_by(Sim.below(most + 1), _ => sim.one_of(["0", "0", "0", "9", "{Sim.below(10)}"]))
    .join("")
}

fn any_word() -> Text {
  match Sim.below(40) {
    0 => sim.one_of(["x", "1e2", "+4", ".5", "12:", "1/2", "é", "99999"])
    1..=4 => sim.one_of(["-9999", "nan", "0", "-1.005"])
    5..=9 => "{Sim.below(9000)}"
    else => "{Sim.below(sim.one_of([10, 1000, 9000]))}.{any_digits(sim.one_of([2, 9, 20]))}"
  }
}

test "the fast reader agrees with reading each word as a float" (words: u8, marker_is_zero: Bool) {
  var text = ""
  for _ in 0..words {
    text.add(any_word() + sim.one_of([" ", " ", "\n", "\r\n", " \t"]))
  }

  marker = if marker_is_zero { 0.0 } else { -9999.0 }
  expect unpacked(parse(text, marker)) == plain_parse(text, marker)
}

// Long runs of one shape, with now and then another word, another space or one wrong byte.
fn any_runs(edit rng: random.Rng) -> List<u8> {
  var text = List<u8>()
  for _ in 0..1 + rng.below(3) {
    (digits, places) = (1 + rng.below(4), rng.below(7) - 1)
    space = [" ", " ", " ", "\n", "\r\n"][rng.below(5)]
    for _ in 0..rng.below(90) {
      text.extend(rng.below(min(10.pow(digits), 9000)).zero_pad(digits))
      if places >= 0 { text.push('.') }
      for _ in 0..max(places, 0) { text.push('0' + u8([0, 0, 9, rng.below(10)][rng.below(4)])) }
      text.extend(space)
    }

    other = ["-9999", "nan", "9000.00", "0255.00", "0254.999", "-3.25", "\n"][rng.below(7)]
    text.extend("{other}{space}".repeat(rng.below(20)))
  }

  if text.size > 0 and rng.below(2) == 0 {
    text[rng.below(text.size)] = [u8('9'), '/', ':', '.', ' ', '-', 0xb5, 0][rng.below(8)]
  }

  text
}

test "so does the vector code, in batches of any size" (seed: u32, room: u8) {
  var rng = random.new(seed)
  (text, marker) = (any_runs(edit rng), [-9999.0, -9999.0, 255.0][rng.below(3)])
  expected = plain_parse(text, marker)
  expect unpacked(parse(text, marker)) == expected

  var scanner = Scanner(text, marker), batch = List<Cell>.filled(1 + room, 0), cells = List<Cell>()
  while scanner.read(edit batch) == batch.size { cells.extend(batch) }
  expect cells == expected.cells[..expected.cells.size.round_down(batch.size)]
}

test "the vector code takes each usual shape, and stops at a height that's too high" {
  word = each("1523 ", "15.23 ", "523.45\n", "1523.45 ", "1523.456 ", "1523.4567 ")
  var pattern = alike.Pattern(), cells = [Cell(0); 64]
  pattern.learn(word)
  expect pattern.read(word.repeat(120), word.size, bottom, edit cells) == (64, 64 * word.size)
  expect cells.all(cell => cell == cell_of(word.trim(), -9999.0))

  text = "9000.000 ".repeat(20) + "9000.001 " + "9000.000 ".repeat(40)
  pattern.learn(text[..9])
  expect pattern.read(text, 9, bottom, edit cells).0 == 16
}
