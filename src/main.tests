// These tests run the real main on a simulated machine.
import random
import server/scenarios { CommandResult, run_command, write_file }
import ./approach { Point }
import ./cells { gap }
import ./commands { expect_sheet, options_of, run_on }
import ./pages { table_of, top_of }
import ./plain { meters }
import ./scenes { any_approach, any_filter, any_margin, any_survey, survey_of }
import ./survey_files { SurveyFile, eastward, file_of, row_of_three, tree, wooded_ridge }
import ./units { meter }

pub fn with_tool(scene: fn()) { scenarios.run(main, autostart: false, scene) }

test "an approach that makes no sense is refused" with scenarios {
  with_tool(() => {
    (good, bad) = each(
      ("3,0.5", "0,0.5"),
      ("3,0.5", "3"),
      ("3,0.5", "1e30,0"),
      ("--width 1", "--width 0"),
      ("--slope 5", "--slope -5"),
      (" --splay 0", ""),
    )

    command = each("obstacles", "jobs")
    result = run_on(tree, "{command} {row_of_three.replace(good, bad)} --height 20")
    expect (result.exit_code, result.stdout) == (2, "")
  })
}

const demo_survey: [u8] = embed "../demo/ridge.asc"
const demo_report: [u8] = embed "../demo/ridge.txt"
const demo_sheet: [u8] = embed "../demo/jobs.txt"

test "the demo gives the report that's kept beside it" with scenarios {
  with_tool(() => {
    write_file("ridge.asc", demo_survey)
    line = "--from 254020,9312060 --to 254295,9312060"
    result =
      run_command("obstacles ridge.asc {line} --height 1520.5 --width 30 --slope 5 --splay 10")
    expect result == CommandResult { exit_code: 1, stdout: demo_report.utf8_lossy() }
    expect run_command("jobs ridge.asc {line} --height 1520.5 --width 30 --slope 5 --splay 10")
      == CommandResult { exit_code: 1, stdout: demo_sheet.utf8_lossy() }
  })
}

const sapling_heights = """
  1500 1500 1500 1500 1500 1500 1500 1500 1500 1500 1500 1500
  1500 1505.1 1500 1500 1503.4 1500 1500 1503.71 1500 1500 1500 1500
  1500 1500 1500 1500 1500 1500 1500 1500 1500 1500 1500 1500
  """

const saplings = SurveyFile(sapling_heights, 2 * meter)

test "the sheet lists growth by how far out it is, and then the gaps" with scenarios {
  heights = """
    -9999 1500 1500 1500 1507 1500 1500 1500 1500 1500 1500 1500
    1500 1500 1500 1500 1500 1500 1500 1500 1512 1504.5 1500 1500
    1500 1504 1500 1500 1509 1500 1500 1500 1500 1500 1500 1500
    """
  survey = SurveyFile(heights, 2 * meter)
  page = """
    NOT CLEAR
    Cells under the slope: 32 clear, 3 vegetation, 0 ground, 0 uncertain, 1 unsurveyed.

    Job  Out     Side   East  North  Above  Growth  Leave  Trim  Area   Size  Do
    1      3  2 right   3.00   1.00  -1.10    4.00   3.10  0.90     4  2 x 2  cut soon
    2      9   2 left   9.00   5.00   1.60    7.00   3.40  3.60     4  2 x 2  cut
    3      9  2 right   9.00   1.00   3.60    9.00   3.40  5.60     4  2 x 2  cut
    4     17   center  17.00   3.00   6.20   12.00   3.80  8.20     8  4 x 2  cut
    5      1   2 left   1.00   5.00      ?       ?      -     -     4  2 x 2  survey
    """
  expect_sheet(survey, eastward, 1, page)
}

test "rising cells alone leave the approach clear" with scenarios {
  page = """
    CLEAR
    Cells under the slope: 36 clear, 0 vegetation, 0 ground, 0 uncertain, 0 unsurveyed.

    Job  Out    Side   East  North  Above  Growth  Leave  Trim  Area   Size  Do
    1      3  center   3.00   3.00   0.00    5.10   3.10  2.00     4  2 x 2  cut soon
    2     15  center  15.00   3.00  -1.99    3.71   3.70  0.01     4  2 x 2  cut soon
    """
  expect_sheet(saplings, eastward, 0, page)
}

test "links chain, and a job's area is rounded up" with scenarios {
  heights = """
    1500 1508 1500 1500 1500 1500 1500 1500 1500 1500 1500 1500 1500 1500 1500 1500
    1500 1500 1500 1500 1500 1500 1500 1508 1500 1500 1500 1506 1500 1500 1500 1500
    1500 1500 1500 1500 1500 1500 1500 1500 1500 1500 1500 1500 1506.5 1500 1500 1500
    1500 1500 1500 1500 1504 1500 1500 1500 1500 1500 1500 1500 1500 1500 1500 1500
    1500 1500 1500 1500 1500 1500 1500 1500 1500 1500 1500 1500 1500 1500 1500 1500
    """
  survey = SurveyFile(heights, meter / 2)
  page = """
    NOT CLEAR
    Cells under the slope: 76 clear, 4 vegetation, 0 ground, 0 uncertain, 0 unsurveyed.

    Job  Out    Side  East  North  Above  Growth  Leave  Trim  Area     Size  Do
    1      1  1 left  0.75   2.25   3.00    8.00   3.75  4.25     1  3.5 x 2  cut
    2      6  center  6.25   1.25   1.50    6.50   3.75  2.75     1    1 x 1  cut
    """
  flags = "--from 0.25,1.25 --to 7.75,1.25 --height 1505 --width 2.5 --slope 0 --splay 0 "
    + "--join 1.5 --margin 1.25"
  expect_sheet(survey, flags, 1, page)
}

test "each kind of cell has jobs of its own, which say what to do" with scenarios {
  heights = """
    1500 1500 1500 1500 1500 1500 1500 1506 1506 1506 1506 1500 1500 1500
    1500 1500 1500 1500 1500 1500 1500 1506 1506 1506 1506 1500 1500 1500
    1500 -9999 1507 1500 1500 1500 1509 1512 1506 1506 1511 1504 1500 1500
    1500 -9999 1500 1500 1500 1500 1500 1506 1506 1506 1506 1500 1500 1500
    1500 1500 1500 1500 1500 1500 1500 1506 1506 1506 1506 1500 1500 1500
    """
  survey = SurveyFile(heights, 2 * meter)
  page = """
    NOT CLEAR
    Cells under the slope: 26 clear, 2 vegetation, 6 ground, 6 uncertain, 2 unsurveyed.

    Job  Out    Side   East  North  Above  Growth  Leave  Trim  Area   Size  Do
    1      5  center   5.00   5.00   2.00    7.00   3.00  4.00     4  2 x 2  cut
    2     15  center  15.00   5.00   7.00    6.00   3.00  6.00    16  4 x 6  cut and look
    3     21  center  21.00   5.00   6.00    5.00   3.00  1.00    16  4 x 6  cut soon and look
    4     17  2 left  17.00   7.00   1.00    0.00      -     -    24  4 x 6  report
    5      3  center   3.00   5.00      ?       ?      -     -     8  2 x 4  survey
    """
  flags = "--from 0,5 --to 28,5 --height 1505 --width 6 --slope 0 --splay 0 --window 6"
  expect_sheet(survey, flags, 1, page)
}

test "Leave is the least of a job's cells', and never below 0" with scenarios {
  heights = """
    1500.0 1500.5 1501.0 1501.5 1502.0 1502.5 1503.0 1503.5 1504.0 1504.5 1505 1505
    1500.0 1510 1505 1501.5 1502.0 1502.5 1503.0 1507 1504.0 1504.5 1505 1509
    1500.0 1500.5 1501.0 1501.5 1502.0 1502.5 1503.0 1503.5 1504.0 1504.5 1505 1505
    """
  survey = SurveyFile(heights, 2 * meter)
  page = """
    NOT CLEAR
    Cells under the slope: 7 clear, 3 vegetation, 1 ground, 1 uncertain, 0 unsurveyed.

    Job  Out    Side   East  North  Above  Growth  Leave  Trim  Area   Size  Do
    1      3  center   3.00   3.00   5.40    9.50   1.60  7.40     8  4 x 2  cut
    2     15  center  15.00   3.00   2.40    3.50   0.00  4.40     4  2 x 2  cut
    3     23  center  23.00   3.00   4.40    4.00      -     -     4  2 x 2  look
    4     21  center  21.00   3.00   0.40    0.00      -     -     4  2 x 2  report
    """
  flags = "--from 0,3 --to 24,3 --height 1504.6 --width 2 --slope 0 --splay 0 --window 6 --join 0"
  expect_sheet(survey, flags, 1, page)
}

test "the sheet says when the approach leaves the survey" with scenarios {
  heights = """
    1500 1500 1504 1500 1500 1500
    1500 1500 1500 1500 1500 1500
    1500 1500 1500 1500 1500 1500
    """
  survey = SurveyFile(heights, 2 * meter)
  page = """
    NOT CLEAR
    Cells under the slope: 18 clear, 0 vegetation, 0 ground, 0 uncertain, 0 unsurveyed.
    The approach runs 3.00 m past the survey's east edge. That part is unsurveyed.

    Job  Out    Side  East  North  Above  Growth  Leave  Trim  Area   Size  Do
    1      5  2 left  5.00   5.00  -1.20    4.00   3.20  0.80     4  2 x 2  cut soon
    """
  flags = "--from 0,3 --to 15,3 --height 1505 --width 6 --slope 5 --splay 0"
  expect_sheet(survey, flags, 1, page)
}

test "with no jobs, there's no table or legend" with scenarios {
  with_tool(() => {
    expect run_on(saplings, "jobs {eastward} --margin 0") == CommandResult {
      stdout: "CLEAR\n"
        + "Cells under the slope: 36 clear, 0 vegetation, 0 ground, 0 uncertain, 0 unsurveyed.\n",
    }
  })
}

test "--margin and --join are whole centimeters from 0 to 100 m" with scenarios {
  with_tool(() => {
    option = each("--margin", "--join")
    expect run_on(saplings, "jobs {eastward} {option} 100").exit_code == 0
    result = run_on(saplings, "jobs {eastward} {option} {each("100.01", "-0.01", "1.005")}")
    expect (result.exit_code, result.stdout) == (2, "")
    expect result.stderr.contains(option)
  })
}

test "no command takes another's own options" with scenarios {
  with_tool(() => {
    command =
      each("jobs --cells", "obstacles --margin 2", "obstacles --join 2", "obstacles --min-area 2")
    result = run_on(tree, "{command} {row_of_three} --height 20")
    expect (result.exit_code, result.stdout) == (2, "")
    expect run_on(tree, "ground --min-area 2").exit_code == 2
  })
}

test "any sheet begins as the report does, and has the plain version's jobs in order" (seed: u32)
    with scenarios {
  var rng = random.new(seed)
  var survey = any_survey(edit rng, 16), filter = any_filter(edit rng)
  filter.window += meter / 4
  if plain.fill_of(survey.cells) is not none { survey.cells[0] = 10_000 }
  plan = Approach { ..any_approach(edit rng, survey.layout), margin: any_margin(edit rng) }
  join = rng.below(400)

  layout = survey.layout
  expected = plain.jobs(survey, filter, plan, join * centimeter).map(job => {
    (out, _) = plan.locate(layout.center_east_cm(job.column), layout.center_north_cm(job.row))
    kind = match job.action {
      "report" => 1
      "survey" => 2
      else => 0
    }

    area = (job.cells * layout.cell * layout.cell).ceil_div(meter * meter)
    cut = "{meters(job.leave, "-")}|{meters(job.trim, "-")}"
    (kind, out.round().to_int() else panic("it's small"), cut, area, job.action)
  })

  with_tool(() => {
    common = "{options_of(filter, plan)}"
    reported = run_on(file_of(survey), "obstacles {common}")
    result =
      run_on(file_of(survey), "jobs {common} --margin {meters(plan.margin)} --join {meters(join)}")
    expect (result.exit_code, top_of(result.stdout))
      == (reported.exit_code, top_of(reported.stdout))

    rows = table_of(result.stdout)
    expect rows.size == expected.size
    for i, (_, out, cut, area, action) in expected.sorted_by(job => (job.0, job.1)) {
      values = ["Job", "Out", "Leave", "Trim", "Area", "Do"].map(heading => rows[i].under(heading))
      expect values.join("|") == "{i + 1}|{out}|{cut}|{area}|{action}"
    }
  })
}

test "among sinkholes, Trim says what to cut though Leave is above the tree" with scenarios {
  survey = survey_of(13, 13, 5 * meter, (x, y) => {
    if (x, y) == (6, 6) { 151_200 } else if x is 3 | 9 and y is 3 | 9 { 147_000 } else { 150_000 }
  })

  page = """
    NOT CLEAR
    Cells under the slope: 12 clear, 1 vegetation, 0 ground, 0 uncertain, 0 unsurveyed.

    Job  Out    Side   East  North  Above  Growth  Leave  Trim  Area   Size  Do
    1     33  center  32.50  32.50   7.00   42.00  33.00  9.00    25  5 x 5  cut
    """
  flags = "--from 0,32.5 --to 65,32.5 --height 1505 --width 5 --slope 0 --splay 0"
  expect_sheet(file_of(survey), flags, 1, page)
}

test "astride a ridge, Trim takes off more than Leave would" with scenarios {
  page = """
    NOT CLEAR
    Cells under the slope: 20 clear, 5 vegetation, 0 ground, 0 uncertain, 0 unsurveyed.

    Job  Out    Side   East  North  Above  Growth  Leave   Trim  Area    Size  Do
    1     50  center  50.00   2.00  10.00   19.00   8.50  10.50    80  20 x 4  cut
    """
  flags = "--from 0,2 --to 100,2 --height 1505 --width 4 --slope 0 --splay 0 --margin 0.5"
  expect_sheet(wooded_ridge(10, 14), flags, 1, page)
}

test "a party that follows the sheet leaves the margin, wherever the real ground is" (seed: u32)
    with scenarios {
  var rng = random.new(seed)
  (steepness, pit, margin) = (rng.below(200), rng.below(3000), rng.below(300))
  land = survey_of(13, 9, 4 * meter, (x, _) => {
    150_000 - steepness * (x - 6).abs() - if rng.below(20) == 0 { pit } else { 0 }
  })

  var survey = copy land
  for edit cell in survey.cells {
    if rng.below(3) == 0 { cell += i32(rng.below(2000)) }
  }

  filter = Filter { window: 40 * meter, allowance: 30, roughness: 30 }
  (from, to) = (Point { east: 0, north: 0 }, Point { east: 52 * meter, north: 0 })
  plan = Approach { from, to, height: 150_300, slope: 5, half_width: 36 * meter, splay: 0 }
  to_cut = plain.findings(survey, filter, Approach { ..plan, margin: margin })
    .filter(cell => cell.kind == "vegetation," or cell.kind == plain.rising)

  // All of the growth is joined into the first job.
  command = "jobs {options_of(filter, plan)} --margin {meters(margin)} --join 100"
  with_tool(() => {
    rows = table_of(run_on(file_of(survey), command).stdout)
    for cell in to_cut {
      at = cell.row * survey.layout.columns + cell.column
      var height = Int(survey.cells[at])
      if rows[0].number_under("Trim") is some(trim) { height -= trim }
      if rows[0].number_under("Leave") is some(leave) {
        height = min(height, land.cells[at] + leave)
      }

      expect height + margin <= cell.limit
    }
  })
}

test "there's a sheet for 100 km cells under a 1000% slope" with scenarios {
  survey = survey_of(33, 1, 100_000 * meter, (_, _) => 152_000)
  page = """
    NOT CLEAR
    Cells under the slope: 32 clear, 0 vegetation, 0 ground, 1 uncertain, 0 unsurveyed.

    Job    Out        Side      East     North  Above  Growth  Leave  Trim            Area             Size  Do
    1    50000  49999 left  50000.00  50000.00  15.00    0.00      -     -  10,000,000,000  100000 x 100000  look
    """
  flags = "--from 0,1 --to 3300000,1 --height 1505 --width 1 --slope 1000 --splay 0"
  expect_sheet(file_of(survey), flags, 1, page)
}

// A whole number from 1 to `most`. Half are `most`, and the rest have any number of digits.
fn any_scale(edit rng: random.Rng, most: Int) -> Int {
  if rng.below(2) == 0 { most } else { 1 + rng.below(10.pow(rng.below("{most}".size))) }
}

test "at any scale that's allowed, jobs answers as obstacles does" (seed: u32) with scenarios {
  var rng = random.new(seed)
  (columns, rows) = (1 + rng.below(40), 1 + rng.below(4))
  cell = any_scale(edit rng, units.farthest / max(columns, rows) / 1000) * 1000
  heights = [units.lowest_cm, 5000, 152_000, units.highest_cm, Int(gap)]
  var survey = survey_of(columns, rows, cell, (_, _) => heights[rng.below(heights.size)])
  survey.cells[rng.below(survey.cells.size)] = 5000  // Or it may be refused for filled gaps.

  ends = [0, columns * cell].map(east => Point { east, north: rng.below(rows + 1) * cell })
  near = rng.below(2)
  plan = Approach {
    from: ends[near],
    to: ends[1 - near],
    height: heights[each(0..4)],
    slope: units.Percent.units(any_scale(edit rng, 1_000_000)),
    half_width: any_scale(edit rng, units.farthest / centimeter) * centimeter / 2,
    splay: units.Percent.units(any_scale(edit rng, 1_000_000)),
  }

  filter = Filter {
    window: any_scale(edit rng, units.farthest / centimeter) * centimeter,
    allowance: units.Percent.units(any_scale(edit rng, 1_000_000)),
    roughness: any_scale(edit rng, 950_000),
  }

  (margin, join) = (any_scale(edit rng, 10_000), any_scale(edit rng, 10_000))
  with_tool(() => {
    common = "{options_of(filter, plan)}"
    reported = run_on(file_of(survey), "obstacles {common}")
    result =
      run_on(file_of(survey), "jobs {common} --margin {meters(margin)} --join {meters(join)}")
    expect (reported.stderr, result.stderr, result.exit_code) == ("", "", reported.exit_code)
    expect top_of(result.stdout) == top_of(reported.stdout)
  })
}
