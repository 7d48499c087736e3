import random
import ./plain
import ./scenes { any_filter, any_survey, grid_of, survey_of }
import ./units { meter }

const usual = Filter { window: 20 * meter, allowance: 30, roughness: 30 }

test "the windows double, and the last is just wide enough" {
  expect usual.steps(meter).map(step => (step.radius, step.allowed_drop))
    == [(1, 73), (2, 73), (4, 115), (8, 200), (10, 115)]
  expect usual.steps(30 * meter).map(step => step.radius) == [1]
}

fn ground_of(survey: plain.Survey, filter: Filter) -> plain.Survey {
  whole = Area { left: 0, top: 0, width: survey.layout.columns, height: survey.layout.rows }
  plain.Survey { layout: survey.layout, cells: ground_in(grid_of(survey), filter, whole) }
}

fn any_area(edit rng: random.Rng, layout: Layout) -> Area {
  if rng.below(2) == 0 {
    return Area { left: 0, top: 0, width: layout.columns, height: layout.rows }
  }

  (left, top) = (rng.below(layout.columns), rng.below(layout.rows))
  Area {
    left,
    top,
    width: 1 + rng.below(layout.columns - left),
    height: 1 + rng.below(layout.rows - top),
  }
}

fn part_of<T: Copy>(cells: [T], layout: Layout, area: Area) -> List<T> {
  List.filled_by(area.width * area.height, at => {
    cells[(area.top + at / area.width) * layout.columns + area.left + at % area.width]
  })
}

test "every height matches the plain version's, in any part of the grid" (seed: u32) {
  var rng = random.new(seed)
  (survey, filter) = (any_survey(edit rng, 24), any_filter(edit rng))
  (layout, area) = (survey.layout, any_area(edit rng, survey.layout))
  expected = plain.estimate(survey, filter)
  widest = widest_in(grid_of(survey), filter, area)
  expect plain.heights_of(ground_in(grid_of(survey), filter, area))
    == part_of(expected.ground, layout, area)
  expect plain.heights_of(widest.opened) == part_of(expected.opened, layout, area)
  expect widest.near_gaps == part_of(plain.near_gaps(survey, expected.radius), layout, area)
}

test "the ground is never above the surface, and has the same gaps" (seed: u32, filter: Filter) {
  var rng = random.new(seed)
  survey = any_survey(edit rng, 30)
  for at, ground in ground_of(survey, filter).cells {
    expect lowest_cm <= ground <= survey.cells[at]
    expect (ground == gap) == (survey.cells[at] == gap)
  }
}

test "land that's no steeper than the allowance is left as it is" (seed: u32) {
  var rng = random.new(seed)
  percent = rng.below(120)
  peaks = List.filled_by(1 + rng.below(4), _ => (rng.below(30), rng.below(30), rng.below(500)))
  survey = survey_of(30, 30, meter, (x, y) => {
    cones = peaks.map(((east, south, top)) => {
      distance = F64((x - east) * (x - east) + (y - south) * (y - south)).sqrt()
      (F64(top) - F64(percent) * distance).ceil().to_int() else panic("it's a small number")
    })

    cones.max() else panic("there's a peak")
  })

  filter = Filter { window: rng.below(70) * meter, allowance: Percent(percent), roughness: 0 }
  expect ground_of(survey, filter) == survey
}

fn ridge(x: Int) -> Int { 150_000 - 25 * (x - 20).abs() }

test "a tree comes off a ridge, and the ridge stays" {
  survey = survey_of(41, 41, meter, (x, y) => {
    ridge(x) + if (x - 20).abs() <= 1 and (y - 20).abs() <= 1 { 900 } else { 0 }
  })

  // Under the tree, the ground is as high as the window that first spans it can reach.
  expect ground_of(survey, usual) == survey_of(41, 41, meter, (x, y) => {
    if (x - 20).abs() <= 1 and (y - 20).abs() <= 1 { ridge(22) } else { ridge(x) }
  })
}

test "without an allowance, the ridge is cut down" {
  survey = survey_of(41, 1, meter, (x, _) => ridge(x))
  expect ground_of(survey, Filter { ..usual, allowance: 0 }).cells[20] == ridge(30)
}

test "a tree at the edge of a wide gap is still stripped" {
  survey = survey_of(60, 1, meter, (x, _) => if x < 30 { gap } else if x < 33 { 900 } else { 0 })
  expect ground_of(survey, usual).cells[30..].all(ground => ground == 0)
}

test is_anywhere_above {
  [5, gap, 7], [5, gap, 8] => false
  [5, gap, 9], [5, gap, 8] => true
}
