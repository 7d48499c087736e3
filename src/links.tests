import random

fn cell(column: Int, row: Int) -> Span { Span { row, first: column, end: column + 1 } }

test "two cells are linked just if they're within reach both ways" {
  (reach, east, south) = (each(1, 3), each(-5..=5), each(1..=5))
  is_near = east.abs() <= reach and south <= reach
  expect leaders([cell(5, 0), cell(5 + east, south)], reach) == [0, Int(not is_near)]
}

expect leaders([], 5) == []
expect leaders([cell(0, 0), cell(3, 0), cell(7, 0)], 3) == [0, 0, 2]
expect leaders([cell(0, 0), cell(6, 0), cell(3, 3)], 3) == [0, 0, 0]

fn plain_leaders(spans: [Span], reach: Int) -> List<Size> {
  var found = List<Size>.filled_by(spans.size, i => i)
  for j, b in spans {
    for i, a in spans[..j] {
      columns_apart = max(a.first - (b.end - 1), b.first - (a.end - 1))
      if max(columns_apart, b.row - a.row) > reach { continue }
      (kept, lost) = (min(found[i], found[j]), max(found[i], found[j]))
      found = found.map(leader => if leader == lost { kept } else { leader })
    }
  }

  found
}

test "the groups are those that trying every pair gives" (seed: u32) {
  var rng = random.new(seed), spans = List<Span>(), row = 0
  reach = 1 + rng.below(12)
  for _ in 0..12 {
    row += 1 + rng.below(reach + 1)
    var end = 0
    for _ in 0..rng.below(8) {
      first = end + rng.below(4 * reach)
      end = first + 1 + rng.below(3)
      spans.push(Span { row, first, end })
    }
  }

  expect leaders(spans, reach) == plain_leaders(spans, reach)
}
