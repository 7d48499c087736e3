// How much the sheet says to cut, in its Leave and Trim columns.
import random
import server/scenarios
import ./approach { Approach, Point }
import ./commands { expect_sheet, options_of, run_on }
import ./main { with_tool }
import ./pages { table_of }
import ./plain { meters }
import ./scenes { survey_of }
import ./survey_files { SurveyFile, file_of, wooded_ridge }
import ./terrain { Filter }
import ./units { meter }

test "Leave is the least of a job's cells', and never below 0" with scenarios {
  heights = """
    1500.0 1500.5 1501.0 1501.5 1502.0 1502.5 1503.0 1503.5 1504.0 1504.5 1505 1505
    1500.0 1510 1505 1501.5 1502.0 1502.5 1503.0 1507 1504.0 1504.5 1505 1509
    1500.0 1500.5 1501.0 1501.5 1502.0 1502.5 1503.0 1503.5 1504.0 1504.5 1505 1505
    """
  survey = SurveyFile(heights, 2 * meter)
  page = """
    NOT CLEAR
    Cells under the slope: 7 clear, 3 vegetation, 1 ground, 1 uncertain, 0 unsurveyed.

    Job  Out    Side   East  North  Above  Growth  Leave  Trim  Area   Size  Do
    1      3  center   3.00   3.00   5.40    9.50   1.60  7.40     8  4 x 2  cut
    2     15  center  15.00   3.00   2.40    3.50   0.00  4.40     4  2 x 2  cut
    3     23  center  23.00   3.00   4.40    4.00      -     -     4  2 x 2  look
    4     21  center  21.00   3.00   0.40    0.00      -     -     4  2 x 2  report
    """
  flags = "--from 0,3 --to 24,3 --height 1504.6 --width 2 --slope 0 --splay 0 --window 6 --join 0"
  expect_sheet(survey, flags, 1, page)
}

test "among sinkholes, Trim says what to cut though Leave is above the tree" with scenarios {
  survey = survey_of(13, 13, 5 * meter, (x, y) => {
    if (x, y) == (6, 6) { 151_200 } else if x is 3 | 9 and y is 3 | 9 { 147_000 } else { 150_000 }
  })

  page = """
    NOT CLEAR
    Cells under the slope: 12 clear, 1 vegetation, 0 ground, 0 uncertain, 0 unsurveyed.

    Job  Out    Side   East  North  Above  Growth  Leave  Trim  Area   Size  Do
    1     33  center  32.50  32.50   7.00   42.00  33.00  9.00    25  5 x 5  cut
    """
  flags = "--from 0,32.5 --to 65,32.5 --height 1505 --width 5 --slope 0 --splay 0"
  expect_sheet(file_of(survey), flags, 1, page)
}

test "astride a ridge, Trim takes off more than Leave would" with scenarios {
  page = """
    NOT CLEAR
    Cells under the slope: 20 clear, 5 vegetation, 0 ground, 0 uncertain, 0 unsurveyed.

    Job  Out    Side   East  North  Above  Growth  Leave   Trim  Area    Size  Do
    1     50  center  50.00   2.00  10.00   19.00   8.50  10.50    80  20 x 4  cut
    """
  flags = "--from 0,2 --to 100,2 --height 1505 --width 4 --slope 0 --splay 0 --margin 0.5"
  expect_sheet(wooded_ridge(10, 14), flags, 1, page)
}

test "a party that follows the sheet leaves the margin, wherever the real ground is" (seed: u32)
    with scenarios {
  var rng = random.new(seed)
  (steepness, pit, margin) = (rng.below(200), rng.below(3000), rng.below(300))
  land = survey_of(13, 9, 4 * meter, (x, _) => {
    150_000 - steepness * (x - 6).abs() - if rng.below(20) == 0 { pit } else { 0 }
  })

  var survey = copy land
  for edit cell in survey.cells {
    if rng.below(3) == 0 { cell += i32(rng.below(2000)) }
  }

  filter = Filter { window: 40 * meter, allowance: 30, roughness: 30 }
  (from, to) = (Point { east: 0, north: 0 }, Point { east: 52 * meter, north: 0 })
  plan = Approach { from, to, height: 150_300, slope: 5, half_width: 36 * meter, splay: 0 }
  to_cut = plain.findings(survey, filter, Approach { ..plan, margin: margin })
    .filter(cell => cell.kind == "vegetation," or cell.kind == plain.rising)

  // All of the growth is joined into the first job.
  command = "jobs {options_of(filter, plan)} --margin {meters(margin)} --join 100"
  with_tool(() => {
    rows = table_of(run_on(file_of(survey), command).stdout)
    for cell in to_cut {
      at = cell.row * survey.layout.columns + cell.column
      var height = Int(survey.cells[at])
      if rows[0].number_under("Trim") is some(trim) { height -= trim }
      if rows[0].number_under("Leave") is some(leave) {
        height = min(height, land.cells[at] + leave)
      }

      expect height + margin <= cell.limit
    }
  })
}
