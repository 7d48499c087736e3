import random
import ./cells { gap }
import ./plain
import ./scenes { any_filter, any_survey, grid_of, survey_of }
import ./units { meter }

test "a grid with nothing to strip is written as it was read" {
  cells = [100, 250, 300, Int(gap), 100_500, 600]
  layout = Layout { columns: 3, rows: 2, west: 100 * meter, north: 201_250_000, cell: meter / 2 }
  survey = plain.Survey { ..survey_of(3, 2, meter, (x, y) => cells[3 * y + x]), layout }
  var written = List<u8>()
  write(
    grid_of(survey),
    Filter { window: meter, allowance: 0, roughness: 900_000 },
    bytes => written.extend(bytes),
  )
  expect written.utf8_lossy()
    == "ncols 3\nnrows 2\nxllcorner 100\nyllcorner 200.25\ncellsize 0.5\nNODATA_value -9999\n"
      + "1.00 2.50 3.00\n-9999 1005.00 6.00\n"
}

test "it prints the plain version's ground, however the grid is tiled" (seed: u32) {
  var rng = random.new(seed)
  (survey, filter) = (any_survey(edit rng, 24), any_filter(edit rng))
  var expected = heading(survey.layout)
  for row in plain.estimate(survey, filter).ground.chunks(survey.layout.columns) {
    words = row.map(height => plain.meters(height, "-9999"))
    expected.add("{words.join(" ")}\n")
  }

  var written = List<u8>()
  write_in_tiles(
    grid_of(survey),
    filter,
    3 + rng.below(24),
    3 + rng.below(24),
    1 + rng.below(6),
    bytes => written.extend(bytes),
  )
  expect written.utf8_lossy() == expected
}
