import random
import ./plain
import ./scenes { any_filter, any_survey, grid_of, survey_of }
import ./units { meter }

const usual = Filter { window: 20 * meter, allowance: 30, roughness: 30 }

test "the windows double, and the last is just wide enough" {
  expect usual.steps(meter).map(step => (step.radius, step.tolerance))
    == [(1, 73), (2, 73), (4, 115), (8, 200), (10, 115)]
  expect usual.steps(30 * meter).map(step => step.radius) == [1]
}

fn ground_in(survey: Grid, filter: Filter, area: Area, narrow_radius: Size = 32) -> List<Cell> {
  coarse = Sketch(survey, reach(filter, survey.layout, area))
  ground = Ground(survey, filter, coarse, area, narrow_radius)
  var cells = List<Cell>.filled(area.size(), 0)
  for y in 0..area.height {
    ground.read(area.top + y, area.left, edit cells.chunk(y, area.width))
  }

  cells
}

fn ground_of(survey: plain.Survey, filter: Filter) -> plain.Survey {
  plain.Survey { ..survey, cells: ground_in(grid_of(survey), filter, survey.layout.area()) }
}

fn any_area(edit rng: random.Rng, layout: Layout) -> Area {
  if rng.below(2) == 0 {
    return Area { left: 0, top: 0, width: layout.columns, height: layout.rows }
  }

  (left, top) = (rng.below(layout.columns), rng.below(layout.rows))
  Area {
    left,
    top,
    width: 1 + rng.below(layout.columns - left),
    height: 1 + rng.below(layout.rows - top),
  }
}

fn part_of<T: Copy>(cells: [T], layout: Layout, area: Area) -> List<T> {
  List.filled_by(area.width * area.height, at => {
    cells[(area.top + at / area.width) * layout.columns + area.left + at % area.width]
  })
}

test "every height matches the plain version's, however the work is divided" (seed: u32) {
  var rng = random.new(seed)
  (survey, filter) = (any_survey(edit rng, 24), any_filter(edit rng))
  (layout, area) = (survey.layout, any_area(edit rng, survey.layout))
  narrow_radius = [1, 8, 32][rng.below(3)]
  expected = plain.estimate(survey, filter)
  expect plain.heights_of(ground_in(grid_of(survey), filter, area, narrow_radius))
    == part_of(expected.ground, layout, area)

  near = plain.near_gaps(survey, expected.radius)
  coarse = Sketch(grid_of(survey), reach(filter, layout, area))
  widest = Widest(grid_of(survey), filter, coarse, area)
  for y in area.top..area.end() {
    for x in area.left..area.right() {
      at = y * layout.columns + x
      expect widest.is_near_gap(x, y) == near[at]
      if expected.opened[at] is some(height) { expect widest.height(x, y) == height }
    }
  }
}

test "so does the ground in a larger survey, where wide windows are mostly ruled out" (seed: u32) {
  var rng = random.new(seed)
  survey = any_survey(edit rng, 72, widest_clump: 40)
  filter = Filter { ..any_filter(edit rng), window: (18 + rng.below(60)) * survey.layout.cell }
  (area, narrow_radius) = (any_area(edit rng, survey.layout), [8, 8, 32][rng.below(3)])
  expect plain.heights_of(ground_in(grid_of(survey), filter, area, narrow_radius))
    == part_of(plain.estimate(survey, filter, by_lines: true).ground, survey.layout, area)
}

test "the two plain versions agree" (seed: u32) {
  var rng = random.new(seed)
  (survey, filter) = (any_survey(edit rng, 12), any_filter(edit rng))
  expect plain.estimate(survey, filter, by_lines: true) == plain.estimate(survey, filter)
}

test "land that just fits in 16 bits, or just doesn't, comes out the same" {
  span = each(0xfffd..0x1_0002)
  survey = survey_of(12, 1, meter, (x, _) => if x < 4 { 0 } else if x == 6 { gap } else { span })
  filter = Filter { ..usual, window: each(3, 5) * meter }
  expect plain.heights_of(
    ground_in(grid_of(survey), filter, survey.layout.area(), narrow_radius: 1)
  ) == plain.estimate(survey, filter).ground
}

test "the ground is never above the surface, and has the same gaps" (seed: u32, filter: Filter) {
  var rng = random.new(seed)
  survey = any_survey(edit rng, 30)
  for at, ground in ground_of(survey, filter).cells {
    expect lowest_cm <= ground <= survey.cells[at]
    expect (ground == gap) == (survey.cells[at] == gap)
  }
}

test "land that's no steeper than the allowance is left as it is" (seed: u32) {
  var rng = random.new(seed)
  percent = rng.below(120)
  peaks = List.filled_by(1 + rng.below(4), _ => (rng.below(30), rng.below(30), rng.below(500)))
  survey = survey_of(30, 30, meter, (x, y) => {
    cones = peaks.map(((east, south, top)) => {
      distance = F64((x - east) * (x - east) + (y - south) * (y - south)).sqrt()
      (F64(top) - F64(percent) * distance).ceil().to_int() else panic("it's a small number")
    })

    cones.max() else panic("there's a peak")
  })

  filter = Filter { window: rng.below(70) * meter, allowance: Percent(percent), roughness: 0 }
  expect ground_of(survey, filter) == survey
}

fn ridge(x: Int) -> Int { 150_000 - 25 * (x - 20).abs() }

test "a tree comes off a ridge, and the ridge stays" {
  survey = survey_of(41, 41, meter, (x, y) => {
    ridge(x) + if (x - 20).abs() <= 1 and (y - 20).abs() <= 1 { 900 } else { 0 }
  })

  // Under the tree, the ground is as high as the window that first spans it can reach.
  expect ground_of(survey, usual) == survey_of(41, 41, meter, (x, y) => {
    if (x - 20).abs() <= 1 and (y - 20).abs() <= 1 { ridge(22) } else { ridge(x) }
  })
}

test "without an allowance, the ridge is cut down" {
  survey = survey_of(41, 1, meter, (x, _) => ridge(x))
  expect ground_of(survey, Filter { ..usual, allowance: 0 }).cells[20] == ridge(30)
}

test "a tree at the edge of a wide gap is still stripped" {
  survey = survey_of(60, 1, meter, (x, _) => if x < 30 { gap } else if x < 33 { 900 } else { 0 })
  expect ground_of(survey, usual).cells[30..].all(ground => ground == 0)
}

test "ground that's above the surface is noticed" {
  surface: [u16; lanes] = [5; lanes]
  var cells = Progress { ground: surface, opened: surface }, row = [gap; lanes]
  cells.ground[7] = each(5, 6)
  expect finish_row(edit row, surface, [cells], [], 100) == (cells.ground[7] == 6)
}
