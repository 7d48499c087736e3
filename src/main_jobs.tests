// Which jobs are on the sheet, and in what order.
import random
import server/scenarios { CommandResult }
import ./approach { Approach }
import ./commands { expect_sheet, options_of, run_on }
import ./main { with_tool }
import ./pages { table_of, top_of }
import ./plain { meters }
import ./scenes { any_approach, any_filter, any_margin, any_survey }
import ./survey_files { SurveyFile, eastward, file_of }
import ./units { centimeter, meter }

test "the sheet lists growth by how far out it is, and then the gaps" with scenarios {
  heights = """
    -9999 1500 1500 1500 1507 1500 1500 1500 1500 1500 1500 1500
    1500 1500 1500 1500 1500 1500 1500 1500 1512 1504.5 1500 1500
    1500 1504 1500 1500 1509 1500 1500 1500 1500 1500 1500 1500
    """
  survey = SurveyFile(heights, 2 * meter)
  page = """
    NOT CLEAR
    Cells under the slope: 32 clear, 3 vegetation, 0 ground, 0 uncertain, 1 unsurveyed.

    Job  Out     Side   East  North  Above  Growth  Leave  Trim  Area   Size  Do
    1      3  2 right   3.00   1.00  -1.10    4.00   3.10  0.90     4  2 x 2  cut soon
    2      9   2 left   9.00   5.00   1.60    7.00   3.40  3.60     4  2 x 2  cut
    3      9  2 right   9.00   1.00   3.60    9.00   3.40  5.60     4  2 x 2  cut
    4     17   center  17.00   3.00   6.20   12.00   3.80  8.20     8  4 x 2  cut
    5      1   2 left   1.00   5.00      ?       ?      -     -     4  2 x 2  survey
    """
  expect_sheet(survey, eastward, 1, page)
}

test "each kind of cell has jobs of its own, which say what to do" with scenarios {
  heights = """
    1500 1500 1500 1500 1500 1500 1500 1506 1506 1506 1506 1500 1500 1500
    1500 1500 1500 1500 1500 1500 1500 1506 1506 1506 1506 1500 1500 1500
    1500 -9999 1507 1500 1500 1500 1509 1512 1506 1506 1511 1504 1500 1500
    1500 -9999 1500 1500 1500 1500 1500 1506 1506 1506 1506 1500 1500 1500
    1500 1500 1500 1500 1500 1500 1500 1506 1506 1506 1506 1500 1500 1500
    """
  survey = SurveyFile(heights, 2 * meter)
  page = """
    NOT CLEAR
    Cells under the slope: 26 clear, 2 vegetation, 6 ground, 6 uncertain, 2 unsurveyed.

    Job  Out    Side   East  North  Above  Growth  Leave  Trim  Area   Size  Do
    1      5  center   5.00   5.00   2.00    7.00   3.00  4.00     4  2 x 2  cut
    2     15  center  15.00   5.00   7.00    6.00   3.00  6.00    16  4 x 6  cut and look
    3     21  center  21.00   5.00   6.00    5.00   3.00  1.00    16  4 x 6  cut soon and look
    4     17  2 left  17.00   7.00   1.00    0.00      -     -    24  4 x 6  report
    5      3  center   3.00   5.00      ?       ?      -     -     8  2 x 4  survey
    """
  flags = "--from 0,5 --to 28,5 --height 1505 --width 6 --slope 0 --splay 0 --window 6"
  expect_sheet(survey, flags, 1, page)
}

test "links chain, and a job's area is rounded up" with scenarios {
  heights = """
    1500 1508 1500 1500 1500 1500 1500 1500 1500 1500 1500 1500 1500 1500 1500 1500
    1500 1500 1500 1500 1500 1500 1500 1508 1500 1500 1500 1506 1500 1500 1500 1500
    1500 1500 1500 1500 1500 1500 1500 1500 1500 1500 1500 1500 1506.5 1500 1500 1500
    1500 1500 1500 1500 1504 1500 1500 1500 1500 1500 1500 1500 1500 1500 1500 1500
    1500 1500 1500 1500 1500 1500 1500 1500 1500 1500 1500 1500 1500 1500 1500 1500
    """
  survey = SurveyFile(heights, meter / 2)
  page = """
    NOT CLEAR
    Cells under the slope: 76 clear, 4 vegetation, 0 ground, 0 uncertain, 0 unsurveyed.

    Job  Out    Side  East  North  Above  Growth  Leave  Trim  Area     Size  Do
    1      1  1 left  0.75   2.25   3.00    8.00   3.75  4.25     1  3.5 x 2  cut
    2      6  center  6.25   1.25   1.50    6.50   3.75  2.75     1    1 x 1  cut
    """
  flags = "--from 0.25,1.25 --to 7.75,1.25 --height 1505 --width 2.5 --slope 0 --splay 0 "
    + "--join 1.5 --margin 1.25"
  expect_sheet(survey, flags, 1, page)
}

test "a job with two obstacles places only the worst, as README.md warns" with scenarios {
  heights = """
    1500 1500 1500 1500 1500 1500 1500 1500 1500 1500 1500 1500 1500 1500 1500 1500
    1500 1500 1519 1504 1504 1504 1504 1504 1504 1504 1504 1504 1504 1520 1500 1500
    1500 1500 1500 1500 1500 1500 1500 1500 1500 1500 1500 1500 1500 1500 1500 1500
    """
  page = """
    NOT CLEAR
    Cells under the slope: 46 clear, 2 vegetation, 0 ground, 0 uncertain, 0 unsurveyed.

    Job  Out    Side   East  North  Above  Growth  Leave   Trim  Area    Size  Do
    1     27  center  27.00   3.00  15.00   20.00   3.00  17.00    48  24 x 2  cut
    """
  flags = "--from 0,3 --to 32,3 --height 1505 --width 6 --slope 0 --splay 0"
  expect_sheet(SurveyFile(heights, 2 * meter), flags, 1, page)
}

const sapling_heights = """
  1500 1500 1500 1500 1500 1500 1500 1500 1500 1500 1500 1500
  1500 1505.1 1500 1500 1503.4 1500 1500 1503.71 1500 1500 1500 1500
  1500 1500 1500 1500 1500 1500 1500 1500 1500 1500 1500 1500
  """

const saplings = SurveyFile(sapling_heights, 2 * meter)

test "rising cells alone leave the approach clear" with scenarios {
  page = """
    CLEAR
    Cells under the slope: 36 clear, 0 vegetation, 0 ground, 0 uncertain, 0 unsurveyed.

    Job  Out    Side   East  North  Above  Growth  Leave  Trim  Area   Size  Do
    1      3  center   3.00   3.00   0.00    5.10   3.10  2.00     4  2 x 2  cut soon
    2     15  center  15.00   3.00  -1.99    3.71   3.70  0.01     4  2 x 2  cut soon
    """
  expect_sheet(saplings, eastward, 0, page)
}

test "with no jobs, there's no table or legend" with scenarios {
  with_tool(() => {
    expect run_on(saplings, "jobs {eastward} --margin 0") == CommandResult {
      stdout: "CLEAR\n"
        + "Cells under the slope: 36 clear, 0 vegetation, 0 ground, 0 uncertain, 0 unsurveyed.\n",
    }
  })
}

test "--margin and --join are whole centimeters from 0 to 100 m" with scenarios {
  with_tool(() => {
    option = each("--margin", "--join")
    expect run_on(saplings, "jobs {eastward} {option} 100").exit_code == 0
    result = run_on(saplings, "jobs {eastward} {option} {each("100.01", "-0.01", "1.005")}")
    expect (result.exit_code, result.stdout) == (2, "")
    expect result.stderr.contains(option)
  })
}

test "the sheet says when the approach leaves the survey" with scenarios {
  heights = """
    1500 1500 1504 1500 1500 1500
    1500 1500 1500 1500 1500 1500
    1500 1500 1500 1500 1500 1500
    """
  survey = SurveyFile(heights, 2 * meter)
  page = """
    NOT CLEAR
    Cells under the slope: 18 clear, 0 vegetation, 0 ground, 0 uncertain, 0 unsurveyed.
    The approach runs 3.00 m past the survey's east edge. That part is unsurveyed.

    Job  Out    Side  East  North  Above  Growth  Leave  Trim  Area   Size  Do
    1      5  2 left  5.00   5.00  -1.20    4.00   3.20  0.80     4  2 x 2  cut soon
    """
  flags = "--from 0,3 --to 15,3 --height 1505 --width 6 --slope 5 --splay 0"
  expect_sheet(survey, flags, 1, page)
}

test "any sheet begins as the report does, and has the plain version's jobs in order" (seed: u32)
    with scenarios {
  var rng = random.new(seed)
  var survey = any_survey(edit rng, 16), filter = any_filter(edit rng)
  filter.window += meter / 4
  if plain.fill_of(survey.cells) is not none { survey.cells[0] = 10_000 }
  plan = Approach { ..any_approach(edit rng, survey.layout), margin: any_margin(edit rng) }
  join = rng.below(400)

  layout = survey.layout
  expected = plain.jobs(survey, filter, plan, join * centimeter).map(job => {
    (out, _) = plan.locate(layout.center_east_cm(job.column), layout.center_north_cm(job.row))
    kind = match job.action {
      "report" => 1
      "survey" => 2
      else => 0
    }

    area = (job.cells * layout.cell * layout.cell).ceil_div(meter * meter)
    cut = "{meters(job.leave, "-")}|{meters(job.trim, "-")}"
    (kind, out.round().to_int() else panic("it's small"), cut, area, job.action)
  })

  with_tool(() => {
    common = options_of(filter, plan)
    reported = run_on(file_of(survey), "obstacles {common}")
    result =
      run_on(file_of(survey), "jobs {common} --margin {meters(plan.margin)} --join {meters(join)}")
    expect (result.exit_code, top_of(result.stdout))
      == (reported.exit_code, top_of(reported.stdout))

    rows = table_of(result.stdout)
    expect rows.size == expected.size
    for i, (_, out, cut, area, action) in expected.sorted_by(job => (job.0, job.1)) {
      values = ["Job", "Out", "Leave", "Trim", "Area", "Do"].map(heading => rows[i].under(heading))
      expect values.join("|") == "{i + 1}|{out}|{cut}|{area}|{action}"
    }
  })
}
