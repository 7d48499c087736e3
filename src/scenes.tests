// Surveys for the tests.
import random
import ./approach { Approach, Margin, Point }
import ./cells { Cell, gap }
import ./findings { Findings }
import ./grid { Grid }
import ./header { CellSize, Layout }
import ./height_reader
import ./height_writer
import ./packed { Packed }
import ./plain { Survey }
import ./suspects { Sieve }
import ./terrain { Filter }
import ./units { Percent, highest_cm, lowest_cm, meter }

// A grid whose southwest corner is at 0,0. `height` gets a column and a row.
pub fn survey_of(columns: Int, rows: Int, cell: CellSize, height: fn(Int, Int) -> Int) -> Survey {
  Survey {
    layout: Layout { columns, rows, west: 0, north: rows * cell, cell },
    cells: List.filled_by(columns * rows, at => Cell(height(at % columns, at / columns))),
  }
}

pub fn packed_of(cells: [Cell]) -> Packed {
  var packed = Packed(cells.size)
  packed.extend(cells)
  packed
}

// The parts end at all kinds of places in the rows.
pub fn grid_of(survey: Survey) -> Grid {
  var whole = Grid(survey.layout)
  size = survey.cells.size / 5 + 3
  for first in 0..survey.cells.size by size {
    whole.add(first, packed_of(survey.cells[first..].first_items(size)))
  }

  whole
}

// Passes the survey to a sieve, in about as many pieces as are asked for.
pub fn sift(survey: Survey, take sieve: Sieve, pieces: Int = 5) -> Sieve {
  size = survey.cells.size / pieces + 3
  var text = List<u8>.filled(size * height_writer.widest_word, 0)
  for first in 0..survey.cells.size by size {
    bytes = height_writer.put_words(edit text, survey.cells[first..].first_items(size))
    sieve.add(first, height_reader.parse(text[..bytes], -9999.0))
  }

  sieve
}

pub fn findings_of(survey: Survey, filter: Filter, plan: Approach) -> Findings {
  Findings(sift(survey, findings.sieve_for(survey.layout, filter, plan)), filter)
}

// A rough hillside with clumps of growth, and perhaps gaps and the most extreme heights.
pub fn any_survey(edit rng: random.Rng, longest_side: Int, widest_clump: Int = 7) -> Survey {
  (columns, rows) = (1 + rng.below(longest_side), 1 + rng.below(longest_side))
  cell = [meter, meter / 2, 1_234_567][rng.below(3)]
  (east, south, noise) = (rng.below(61) - 30, rng.below(61) - 30, 1 + rng.below(40))
  var survey = survey_of(columns, rows, cell, (x, y) => 150_000 + east * x + south * y)
  for edit height in survey.cells { height += i32(rng.below(noise)) }

  for _ in 0..rng.below(12) {
    (left, top, size) = (rng.below(columns), rng.below(rows), 1 + rng.below(widest_clump))
    height = match rng.below(16) {
      0..=2 => Int(gap)
      3 => [lowest_cm, highest_cm][rng.below(2)]
      else => 150_000 + east * left + south * top + rng.below(1000)
    }

    for y in top..min(top + size, rows) {
      for x in left..min(left + size, columns) { survey.cells[y * columns + x] = Cell(height) }
    }
  }

  survey
}

pub fn any_filter(edit rng: random.Rng) -> Filter {
  Filter {
    window: rng.below([6, 12, 40][rng.below(3)] * 4) * meter / 4,
    allowance: Percent.units([0, 30_000, rng.below(100_000)][rng.below(3)]),
    roughness: rng.below(40),
  }
}

// An approach in any direction, which may run off the grid. Its ends are on a quarter-meter
// lattice, so that its edges often run along those of the cells, or through their corners.
pub fn any_approach(edit rng: random.Rng, layout: Layout) -> Approach {
  quarter = meter / 4
  from = Point {
    east: (rng.below(layout.east() / quarter + 9) - 4) * quarter,
    north: (rng.below(layout.north / quarter + 9) - 4) * quarter,
  }

  (a, b) = [(1, 0), (0, 1), (3, 4), (1, 1), (1 + rng.below(9), rng.below(9))][rng.below(5)]
  scale = (1 + rng.below(80 / (a + b))) * quarter
  Approach {
    from,
    to: Point {
      east: from.east + a * scale * (2 * rng.below(2) - 1),
      north: from.north + b * scale * (2 * rng.below(2) - 1),
    },
    height: 149_800 + rng.below(500),
    slope: Percent.units([0, 5000, rng.below(40_000)][rng.below(3)]),
    half_width: (1 + rng.below(24)) * quarter,
    splay: Percent.units([0, 25_000, rng.below(60_000)][rng.below(3)]),
  }
}

pub fn any_margin(edit rng: random.Rng) -> Margin { [1, 200, rng.below(600), 10_000][rng.below(4)] }
