// Groups spans that are within some reach of each other, directly or through others. Its work is at
// most one step for each cell of the survey, however long the reach is. For spans that have to
// touch, `patches.Forest` is faster.
import graph { UnionFind }
import ./spans { Span }

// Whether two spans have cells that are at most `reach` columns and `reach` rows apart.
fn are_linked(a: Span, b: Span, reach: Size) -> Bool {
  (a.row - b.row).abs() <= reach and a.first < b.end + reach and b.first < a.end + reach
}

// Returns the number of the first span in each one's group. They have to be in the order of the
// file.
pub fn leaders(spans: [Span], reach: Size) -> List<Size> {
  require every span in spans { span.first < span.end }
  require every i in 1..spans.size {
    (spans[i - 1].row, spans[i - 1].end) <= (spans[i].row, spans[i].first)
  }

  // Each span marks its own columns, and `reach` more to the east. Two are near enough east-west
  // just if they'd mark the same column, so a span need only look at the marks that it replaces.
  var columns = 0
  for span in spans { columns = max(columns, span.end) }
  var groups = UnionFind(), marks = List<Size?>.filled(columns, none)
  for number, span in spans {
    var start = span.first
    if number > 0
        and spans[number - 1].row == span.row
        and are_linked(spans[number - 1], span, reach) {
      // That span's marks will do for this one, so no column is marked twice in a row.
      _ = groups.union(number - 1, number)
      start = spans[number - 1].end + reach
    }

    var last_seen: Size? = none
    for column in start..min(span.end + reach, columns) {
      mark = replace(edit marks[column], number)
      if mark != last_seen and mark is some(other) and are_linked(spans[other], span, reach) {
        _ = groups.union(other, number)
      }

      last_seen = mark
    }
  }

  groups.labels(spans.size)
}
