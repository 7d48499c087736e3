import random
import ./plain
import ./scenes { any_approach, any_survey }
import ./units { farthest, meter }

const field = Layout { columns: 10, rows: 6, west: 0, north: 6 * meter, cell: meter }

const eastward = Approach {
  from: Point { east: 2 * meter, north: 3 * meter },
  to: Point { east: 8 * meter, north: 3 * meter },
  height: 1000,
  slope: 5,
  half_width: meter,
  splay: 25,
}

test "the approach widens, and covers each cell that it overlaps" {
  slope = Slope(eastward, field)
  expect List.filled_by(6, row => slope.columns_under(row))
    == [(6, 8), (2, 8), (2, 8), (2, 8), (2, 8), (6, 8)]
  expect slope.overhangs.is_empty()
}

test "a cell is held to the slope's height at its lowest corner" {
  expect List.filled_by(3, i => Slope(eastward, field).limit(2 + i, 3)) == [1000, 1005, 1010]
}

test "it says how far it runs past the survey" {
  slope = Slope(Approach { ..eastward, to: Point { east: 14 * meter, north: 3 * meter } }, field)
  expect slope.overhangs == [(:north, meter), (:east, 4 * meter), (:south, meter)]
}

fn compare_with_plain(seed: u32) {
  var rng = random.new(seed)
  layout = any_survey(edit rng, 24).layout
  approach = any_approach(edit rng, layout)
  slope = Slope(approach, layout)
  expect slope.overhangs.is_empty() == plain.is_within(approach, layout)
  for row in 0..layout.rows {
    (first, end) = slope.columns_under(row)
    var limits = slope.limits_from(0, row), lowest = Int.max_value()
    for column in 0..layout.columns {
      expect (first <= column < end) == plain.is_under(approach, layout, column, row)
      expect slope.limit(column, row) == plain.limit(approach, layout, column, row)
      expect limits.next() == slope.limit(column, row)
      lowest = min(lowest, slope.limit(column, row))
      expect slope.clears(i32(lowest), row, 0, column + 1)
      expect not slope.clears(i32(lowest + 1), row, 0, column + 1)
    }
  }
}

test "the cells and their limits match the plain version's" (seed: u32) { compare_with_plain(seed) }

// Rounding the center line's length to a micrometer once made a limit here a centimeter too low.
test "a limit that's barely over a whole centimeter matches too" {
  compare_with_plain(2_836_552_128)
}

test "the most extreme measurements don't overflow" {
  far = each(farthest, -farthest)
  layout = Layout { columns: 1, rows: 1, west: far, north: far, cell: each(1000, farthest) }
  slope = Slope(
    Approach {
      from: Point { east: -far, north: -far },
      to: Point { east: each(far, far.sign() - far), north: each(far, -far) },
      height: 0,
      slope: 1000,
      half_width: farthest,
      splay: 1000,
    },
    layout,
  )

  expect slope.columns_under(0).1 <= 1
  expect slope.limit(0, 0) >= 0
  var limits = slope.limits_from(0, 0)
  expect limits.next() == slope.limit(0, 0)
  expect slope.clears(units.lowest_cm, 0, 0, 1)
  expect slope.clears(units.highest_cm, 0, 0, 1) == (slope.limit(0, 0) >= units.highest_cm)
}
