import random
import ./plain
import ./scenes { any_survey, grid_of, survey_of }
import ./units { lowest_cm, meter }

fn block_bounds(survey: plain.Survey, area: Area, radius: Int) -> Bounds<u32> {
  reach = area.grown(2 * radius).within(survey.layout.area())
  Bounds<u32>.new(Sketch(grid_of(survey), reach), area, reach, lowest_cm)
}

test "what a window leaves of each cell is within its block's bounds" (seed: u32) {
  var rng = random.new(seed)
  survey = any_survey(edit rng, 64, widest_clump: 30)
  (layout, radius) = (survey.layout, side - 1 + rng.below(20))
  (left, top) = (rng.below(layout.columns), rng.below(layout.rows))
  area = Area { left: left / 2, top: top / 2, width: left / 2 + 1, height: top / 2 + 1 }
  limits = block_bounds(survey, area, radius)
  (most, least) = (limits.at_most(radius), limits.at_least(radius))
  opened = plain.opening_by_lines(plain.heights_of(survey.cells), layout.columns, radius)
  for y in area.top..area.end() {
    for x in area.left..area.right() {
      level = (opened[y * layout.columns + x] else continue) - lowest_cm
      expect least.row(y / side, x / side, 1)[0] <= level <= most.row(y / side, x / side, 1)[0]
    }
  }
}

test "on a hillside, only a thicket that the last window fit inside is looked at" {
  survey =
    survey_of(160, 96, meter, (x, y) => 3 * x + if 40 <= x < 64 and 32 <= y < 56 { 900 } else { 0 })
  limits = block_bounds(survey, survey.layout.area(), 32)
  expect limits.parts_to_check(8, 16, 200) == [Area { left: 32, top: 24, width: 40, height: 40 }]
  expect limits.parts_to_check(16, 32, 1000).is_empty()
}
