// Tells whether a header's ncols and nrows are swapped, from the first line of heights.
import ./header { Layout }
import ./height_reader { spaces }

// `words` counts gaps too, since each takes up a column.
pub type FirstLine { layout: Layout, words: Size = 0, last_byte: u8 = ' ', has_ended: Bool = false }

pub fn FirstLine.new(layout: Layout) -> FirstLine { FirstLine { layout } }

// The line could be the whole survey, so counting stops once it's too long to show a swap.
pub fn FirstLine.wants_more(self) -> Bool { not @has_ended and @words <= @layout.rows }

// This takes any control character for a space. A survey with one that isn't is refused anyway.
inline fn starts_word(before: u8, byte: u8) -> Bool { (before <= ' ') & (byte > ' ') }

// Leaves out any word that starts at the first byte.
simd fn count_later_words(text: [u8]) -> Size {
  var count: Size = 0
  for i in 1..text.size { count += Int(starts_word(text[i - 1], text[i])) }
  count
}

// Takes the next of the text after the header, which may be cut anywhere.
pub fn FirstLine.add(edit self, text: [u8]) {
  if not @wants_more() { return }
  start = if @words == 0 { text.skip(0, spaces) } else { 0 }
  (line, rest) = text[start..].cut('\n')
  @has_ended = rest is not none
  if line.is_empty() { return }
  @words += Int(starts_word(@last_byte, line[0])) + count_later_words(line)
  @last_byte = line[line.size - 1]
}

// Ask this once it wants no more, or the text has run out.
pub fn FirstLine.shows_swap(self) -> Bool {
  @layout.columns != @layout.rows and @words == @layout.rows
}
