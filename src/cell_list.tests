import random
import ./plain { meters }
import ./scenes { any_approach, any_filter, any_survey, findings_of }

test "the list has the plain version's cells, labels and heights" (seed: u32) {
  var rng = random.new(seed)
  survey = any_survey(edit rng, 24)
  layout = survey.layout
  (filter, plan) = (any_filter(edit rng), any_approach(edit rng, layout))

  var expected = Text(heading)
  for cell in plain.findings(survey, filter, plan) {
    east = ((2 * cell.column + 1) * layout.cell + 10_000) / 20_000
    north = ((2 * (layout.rows - cell.row) - 1) * layout.cell + 10_000) / 20_000
    expected.add("{meters(east)},{meters(north)},{cell.row + 1},{cell.column + 1},{cell.kind},")
    expected.add("{meters(cell.limit)},{meters(cell.surface)},{meters(cell.ground)},")
    expected.add("{meters(cell.surface.map(top => top - cell.limit))}\n")
  }

  var written = List<u8>()
  _ = write_in_groups(
    findings_of(survey, filter, plan),
    1 + rng.below(20),
    1 + rng.below(4),
    bytes => written.extend(bytes),
  )
  expect written.utf8_lossy() == expected
}
