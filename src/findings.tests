import random
import ./approach { Approach, Point }
import ./plain
import ./scenes { any_approach, any_filter, any_margin, any_survey, findings_of, sift, survey_of }
import ./statuses { Status }
import ./units { meter }

const filter = Filter { window: 17 * meter, allowance: 30, roughness: 30 }

// A level slope, a meter up, over the middle of a field that's 41 m square.
const level = Approach {
  from: Point { east: 2 * meter, north: 20_500_000 },
  to: Point { east: 39 * meter, north: 20_500_000 },
  height: 100,
  slope: 0,
  half_width: 5 * meter,
  splay: 0,
}

// `height` gets how far east and south a cell is from the middle.
fn findings_over(height: fn(Int, Int) -> Int, plan: Approach = level) -> Findings {
  findings_of(survey_of(41, 41, meter, (x, y) => height(x - 20, y - 20)), filter, plan)
}

fn middle(height: fn(Int, Int) -> Int, plan: Approach = level) -> Status {
  runs = findings_over(height, plan).runs
  runs.first_where(run => run.span.row == 20 and run.span.first <= 20 < run.span.end)?.status
    else :clear
}

fn block(x: Int, y: Int, radius: Int, height: Int) -> Int {
  if max(x.abs(), y.abs()) <= radius { height } else { 0 }
}

test "each kind of cell gets its label" {
  expect middle((_, _) => 100) == :clear
  expect middle((_, _) => 101) == :bare_ground
  expect middle((x, y) => block(x, y, 2, 900)) == :growth
  expect middle((x, _) => 500 - 25 * x.abs()) == :bare_ground
  expect middle((x, _) => 150 - 25 * x.abs()) == :ridge_or_brush
  expect middle((x, y) => block(x, y, 5, 150)) == :ridge_or_brush
  expect middle((x, y) => 101 + block(x, y, 2, 900)) == :growth_on_high_ground
  expect middle((x, _) => if x == 8 { gap } else { 101 }) == :near_gap
  expect middle((x, _) => if x >= 8 { 0 } else { 101 }) == :above_drop
  expect middle((x, _) => if x >= 9 { 0 } else { 101 }) == :bare_ground
  expect middle((x, y) => block(x, y, 0, gap)) == :unsurveyed
}

fn is_clear(found: Findings) -> Bool { found.is_clear() }

test "growth is rising if it's within the margin, and bare land never is" {
  plan = Approach { ..level, height: 900, margin: 200 }
  expect middle((x, y) => block(x, y, 2, 700), plan) == :clear
  expect middle((x, y) => block(x, y, 2, 701), plan) == :rising
  expect middle((x, y) => block(x, y, 2, 900), plan) == :rising
  expect middle((x, y) => block(x, y, 2, 901), plan) == :growth
  expect is_clear(findings_over((x, y) => block(x, y, 2, 900), plan))
  expect findings_over((_, _) => 900, plan).runs == []
}

test "one cell that's too high, or one gap, and the approach isn't clear" {
  expect is_clear(findings_over((_, _) => 0))
  height = each(101, gap)
  expect not is_clear(findings_over((x, y) => block(x - 18, y - 5, 0, height)))
}

test "what's beside the approach doesn't count" {
  height = each(900, gap)
  expect is_clear(findings_over((x, y) => block(x, y - 6, 0, height)))
}

test "an approach that leaves the survey, or misses it, isn't clear" {
  from = Point { ..level.from, east: each(2, 500) * meter }
  plan = Approach { ..level, from, to: Point { ..level.to, east: 41 * meter + 1 } }
  expect not is_clear(findings_over((_, _) => 0, plan))
}

test "every label and height matches the plain version's, however the grid is tiled" (seed: u32) {
  var rng = random.new(seed)
  survey = any_survey(edit rng, 24)
  (settings, exact) = (any_filter(edit rng), any_approach(edit rng, survey.layout))
  plan = if each(false, true) { Approach { ..exact, margin: any_margin(edit rng) } } else { exact }

  sieve = sift(survey, sieve_for(survey.layout, settings, plan), 1 + rng.below(20))
  (width, height) = (3 + rng.below(24), 3 + rng.below(24))
  found = label_in_tiles(sieve, settings, width, height)

  var cells = List<plain.Finding>()
  for run in found.runs {
    for column in run.span.first..run.span.end {
      reading = found.readings_of(run).map(all => all[column - run.span.first])
      cells.push(plain.Finding {
        column,
        row: run.span.row,
        kind: "{run.status.label.name},{run.status.note}",
        surface: reading.map(cell => Int(cell.surface)),
        ground: reading.map(cell => Int(cell.ground)),
        limit: reading.map(cell => Int(cell.limit)) else found.slope.limit(column, run.span.row),
      })
    }
  }

  expect cells == plain.findings(survey, settings, plan)
  layout = survey.layout
  expect found.under == List.filled_by(layout.size(), at => at).count(at => {
    plain.is_under(plan, layout, at % layout.columns, at / layout.columns)
  })
}
