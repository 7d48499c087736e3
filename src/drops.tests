import random
import ./plain
import ./scenes { grid_of, survey_of }
import ./terrain { Filter }
import ./units { meter }

test "the sweeps find what looking out from each cell does, with steps near the limit" (seed: u32) {
  var rng = random.new(seed)
  (radius, allowed, rarity) = (1 + rng.below(6), rng.below(3), 1 + rng.below(30))
  survey = survey_of(20 + rng.below(40), 20, meter, (_, _) => {
    if rng.below(rarity) == 0 { rng.below(9) - 4 } else { 0 }
  })

  layout = survey.layout
  wanted = Area {
    left: rng.below(9),
    top: rng.below(9),
    width: 7 + rng.below(50),
    height: 7 + rng.below(9),
  }

  found = find(grid_of(survey), Search { radius, allowed }, wanted)
  filter = Filter { window: 0, allowance: 0, roughness: allowed }
  for y in max(wanted.top, radius)..min(wanted.end(), layout.rows - radius) {
    for x in max(wanted.left, radius)..min(wanted.right(), layout.columns - radius) {
      expect found.has(x, y) == plain.is_above_drop(survey, filter, radius, y * layout.columns + x)
    }
  }
}

test "nothing is swept if the window is wider than the survey" {
  survey = survey_of(5, 4, meter, (_, _) => 0)
  search = Search { radius: each(2, 1 << 35), allowed: 0 }
  expect find(grid_of(survey), search, survey.layout.area()).area.size() == 0
}
