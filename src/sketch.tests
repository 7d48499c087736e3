import random
import ./scenes { any_survey, grid_of, survey_of }
import ./units { meter }

fn plain_summary(survey: Grid, blocks: Area) -> Summary {
  var cells = List<Cell>()
  for y in blocks.top * side..blocks.end() * side {
    cells.append(survey.cells(y, blocks.left * side, blocks.right() * side))
  }

  surveyed = cells.filter(cell => cell != gap)
  Summary {
    lowest: surveyed.min() else gap,
    highest: surveyed.max() else bottom,
    has_gap: cells.has(gap),
  }
}

fn expect_each_block(coarse: Sketch, survey: Grid) {
  for top in coarse.blocks.top..coarse.blocks.end() {
    for left in coarse.blocks.left..coarse.blocks.right() {
      cell = Area { left: left * side, top: top * side, width: 1, height: 1 }
      expect coarse.summary(cell) == plain_summary(survey, Area { left, top, width: 1, height: 1 })
    }
  }
}

test "it sums up each block's cells, before and after it moves" (seed: u32) {
  var rng = random.new(seed)
  survey = grid_of(any_survey(edit rng, 50))
  (left, top) = (rng.below(survey.layout.columns), rng.below(survey.layout.rows))
  cells = Area { left, top, width: 1 + rng.below(30), height: 1 + rng.below(30) }
  var coarse = Sketch(survey, cells)
  expect_each_block(coarse, survey)
  expect coarse.summary(cells) == plain_summary(survey, blocks_of(cells))

  coarse.move_south(survey, Area { ..cells, top: top + rng.below(cells.height + 1) })
  expect_each_block(coarse, survey)
}

test "so does one that's wider than a batch" {
  survey =
    grid_of(survey_of(3 * batch * side - 5, side, meter, (x, y) => (x * 7919 + y * 613) % 1000))
  expect_each_block(Sketch(survey, survey.layout.area()), survey)
}
