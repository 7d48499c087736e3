import random
import ./approach { Approach, Point }
import ./plain
import ./scenes { any_margin, sift, survey_of }
import ./units { Percent, meter }

// A long, rough field with a few posts and gaps, under an approach that runs either way along it.
fn any_field(edit rng: random.Rng) -> (plain.Survey, Approach) {
  (columns, rows, noise) = (200 + rng.below(700), 1 + rng.below(16), 1 + rng.below(400))
  var survey = survey_of(columns, rows, meter, (_, _) => rng.below(noise))
  for _ in 0..rng.below(8) {
    survey.cells[rng.below(survey.cells.size)] = [gap, 2000, Cell(rng.below(800))][rng.below(3)]
  }

  ends = [rng.below(100), columns - rng.below(100)].map(x => Point {
    east: x * meter,
    north: rng.below(rows) * meter,
  })

  near = rng.below(2)
  plan = Approach {
    from: ends[near],
    to: ends[1 - near],
    height: noise - 1 - rng.below(3),
    slope: Percent.units(rng.below(2000)),
    half_width: (1 + rng.below(8)) * meter,
    splay: 1,
  }

  (survey, plan)
}

fn cells_of(spans: [Span]) -> List<(Int, Int)> {
  spans.flat_map(span => List.filled_by(span.end - span.first, i => (span.first + i, span.row)))
}

test "it finds each cell that isn't clear, and keeps all that are near one that's too high" (
  seed: u32,
) {
  var rng = random.new(seed)
  (survey, exact) = any_field(edit rng)

  // The slope is raised to match, so that most stretches are still cleared by their tops.
  margin = if each(false, true) { any_margin(edit rng) } else { 0 }
  plan = Approach { ..exact, height: exact.height + margin, margin }
  (layout, border) = (survey.layout, [1, 2, 5, 40, 200][rng.below(5)])
  (slope, found, kept) = sift(survey, Sieve(layout, plan, border), 1 + rng.below(40)).finish()

  var high = List<(Int, Int)>(), gaps = List<(Int, Int)>(), under = 0
  for y in 0..layout.rows {
    (first, end) = slope.columns_under(y)
    for x in first..end {
      cell = survey.cells[y * layout.columns + x]
      under += 1
      if cell == gap {
        gaps.push((x, y))
      } else if cell + margin > slope.limit(x, y) {
        high.push((x, y))
      }
    }
  }

  // With a margin, it may also take surveyed cells that closely follow a high one under the slope.
  (taken, is_high) = (cells_of(found.high), Set.of(high))
  expect (taken.filter(cell => is_high.has(cell)), cells_of(found.gaps), found.under)
    == (high, gaps, under)
  var last_high = (0, -1)
  for (x, y) in taken {
    if is_high.has((x, y)) {
      last_high = (x, y)
    } else {
      expect margin > 0 and y == last_high.1 and x - last_high.0 < high_cell_reach
      expect x < slope.columns_under(y).1 and survey.cells[y * layout.columns + x] != gap
    }

    (first, end) = (max(x - border, 0), min(x + border + 1, layout.columns))
    for row in max(y - border, 0)..min(y + border + 1, layout.rows) {
      expect kept.cells(row, first, end) == survey.cells.chunk(row, layout.columns)[first..end]
    }
  }
}

test "what's far from any such cell isn't kept" {
  survey = survey_of(900, 30, meter, (x, y) => if (x, y) == (450, 15) { 900 } else { 0 })
  (from, to) =
    (Point { east: 0, north: 15 * meter }, Point { east: 900 * meter, north: 15 * meter })
  plan = Approach { from, to, height: 100, slope: 0, half_width: 15 * meter, splay: 0 }
  (_, _, kept) = sift(survey, Sieve(survey.layout, plan, 4), 30).finish()
  expect kept.cells(15, 449, 452) == [0, 900, 0]
  expect (kept.cells(15, 0, 300) + kept.cells(5, 0, 900) + kept.cells(25, 0, 900)).all(
    cell => cell == gap
  )
}
