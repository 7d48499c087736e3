import random
import ./approach { Approach, Point }
import ./plain
import ./scenes { any_approach, any_filter, any_margin, any_survey, findings_of, survey_of }
import ./units { centimeter, meter }

fn expect_plain_jobs(survey: plain.Survey, filter: terrain.Filter, plan: Approach, join: Length) {
  listed = find(findings_of(survey, filter, plan), join).map(job => {
    Cluster { cells, peak, west, east, north, south, .. } = job.cluster
    plain.Job {
      column: peak.column,
      row: peak.row,
      above: peak.above,
      growth: peak.growth,
      leave: job.cut?.leave,
      trim: job.cut?.trim,
      cells,
      size: (east - west + 1, south - north + 1),
      action: job.action(),
    }
  })

  expect listed.sorted_by(job => (job.row, job.column)) == plain.jobs(survey, filter, plan, join)
}

test "the jobs are the plain version's" (seed: u32) {
  var rng = random.new(seed)
  survey = any_survey(edit rng, 24)
  plan = Approach { ..any_approach(edit rng, survey.layout), margin: any_margin(edit rng) }
  expect_plain_jobs(survey, any_filter(edit rng), plan, rng.below(20) * meter / 4)
}

test "so are many small ones, whose worst cells often tie" (seed: u32) {
  var rng = random.new(seed)
  (heights, rarity) = ([90, 100, 800, 900, 900, Int(gap)], 1 + rng.below(8))
  survey = survey_of(16, 16, meter, (x, _) => {
    if rng.below(rarity) == 0 { heights[rng.below(heights.size)] } else { 10 * x }
  })

  filter = terrain.Filter { window: 3 * meter, allowance: 10, roughness: 5 }
  (from, to) = (Point { east: 0, north: 8 * meter }, Point { east: 16 * meter, north: 8 * meter })
  plan = Approach { from, to, height: 100, slope: 0, half_width: 8 * meter, splay: 0, margin: 30 }
  expect_plain_jobs(survey, filter, plan, [0, 199, 200, 300, 10_000][rng.below(5)] * centimeter)
}

test "jobs go by kind, then by whole meters out, and then in the order of the file" {
  posts = [(50, 2), (21, 2), (23, 8), (5, 8)]
  survey = survey_of(60, 12, meter / 10, (x, y) => {
    if posts.has((x, y)) { 900 } else if (x, y) == (58, 0) { gap } else { 0 }
  })

  filter = terrain.Filter { window: meter, allowance: 30, roughness: 30 }
  (from, to) = (Point { east: 6 * meter, north: 0 }, Point { east: 0, north: 0 })
  westward = Approach { from, to, height: 100, slope: 0, half_width: 2 * meter, splay: 0 }
  listed = find(findings_of(survey, filter, westward), 0)
  expect listed.map(job => job.cluster.peak.column) == [50, 21, 23, 5, 58]
}
