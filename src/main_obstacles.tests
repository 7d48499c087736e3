// The verdict, the report and the list of cells that `obstacles` prints.
import random
import server/scenarios { CommandResult }
import ./approach { Approach, Point }
import ./cells { gap }
import ./commands { csv_heading, options_of, run_on }
import ./header { Layout }
import ./main { with_tool }
import ./pages { table_of }
import ./plain { meters }
import ./scenes { any_approach, any_filter, any_survey, survey_of }
import ./survey_files { SurveyFile, file_of, row_of_three, tree }
import ./units { meter }

const report_legend = """
  Each line is a patch of touching cells, and gives the one that's farthest above the slope.
  Growth is its height over the estimated ground. Out and Side are measured from --from, looking
  toward --to. Size is east-west by north-south. All are in meters.
  """

fn expect_report(file: SurveyFile, flags: Str, page: Str) {
  expected = CommandResult { exit_code: 1, stdout: "{page}\n\n{report_legend}\n" }
  with_tool(() => { expect run_on(file, "obstacles {flags}") == expected })
}

test "an approach with nothing in it is clear" with scenarios {
  with_tool(() => {
    expect run_on(tree, "obstacles {row_of_three} --height 17.95") == CommandResult {
      stdout: "CLEAR\n"
        + "Cells under the slope: 3 clear, 0 vegetation, 0 ground, 0 uncertain, 0 unsurveyed.\n",
    }
  })
}

test "an approach that's longer than the survey isn't clear" with scenarios {
  with_tool(() => {
    result = run_on(tree, "obstacles {row_of_three.replace("3,", "10,")} --height 20")
    expect result.exit_code == 1
    expect result.stdout.starts_with("NOT CLEAR\n")
    expect result.stdout.contains("runs 7.00 m past the survey's east edge")
  })
}

test "the report names each edge that the approach runs past" with scenarios {
  heights = """
    1500 1509 1500 1500 1500
    1500 1500 1509 1500 1500
    1500 1500 1500 1500 1500
    """
  page = """
    NOT CLEAR
    Cells under the slope: 13 clear, 2 vegetation, 0 ground, 0 uncertain, 0 unsurveyed.
    The approach runs 1.00 m past the survey's north edge. That part is unsurveyed.
    The approach runs 1.00 m past the survey's south edge. That part is unsurveyed.
    The approach runs 1.00 m past the survey's west edge. That part is unsurveyed.

    Label       Above  Growth  East  North  Out    Side  Cells   Size  Note
    vegetation   3.85    9.00  5.00   3.00    4  center      2  4 x 4
    """
  flags = "--from 9,3 --to -1,3 --height 1505 --width 4 --slope 5 --splay 20"
  expect_report(SurveyFile(heights, 2 * meter), flags, page)
}

test "the report lists each patch, with the vegetation first" with scenarios {
  with_tool(() => {
    heights = """
      nan 10 10 10 12
      nan 10 10 10 10
      10  10 15 19 10
      """
    westward = "--from 5,1.5 --to 0,1.5 --width 3 --slope 10 --splay 0 --height 11"
    result = run_on(SurveyFile(heights), "obstacles {westward}")
    expect result.exit_code == 1
    expect result.stdout.lines()[..7] == [
      "NOT CLEAR",
      "Cells under the slope: 10 clear, 3 vegetation, 0 ground, 0 uncertain, 2 unsurveyed.",
      "",
      "Label       Above  Growth  East  North  Out     Side  Cells   Size  Note",
      "vegetation   7.90    9.00  3.50   0.50    2   1 left      2  2 x 1",
      "vegetation   1.00    2.00  4.50   2.50    1  1 right      1  1 x 1",
      "unsurveyed      ?       ?  0.50   2.50    5  1 right      2  1 x 2",
    ]
  })
}

test "patches are in order of label and note, and then of height" with scenarios {
  heights = """
    1500 1500 1509 1500 1500 1501.1 1500 1500 1500 1504 1504 1504 1504 1504 1504 1510 1504 1504 1504 -9999
    1500 1500 1509 1500 1500 1501.1 1500 1500 1500 1504 1504 1504 1504 1504 1504 1510 1504 1504 1504 -9999
    1500 1500 1509 1500 1500 1501.1 1500 1500 1500 1504 1504 1504 1504 1504 1504 1510 1504 1504 1504 -9999
    """
  page = """
    NOT CLEAR
    Cells under the slope: 7 clear, 1 vegetation, 7 ground, 4 uncertain, 1 unsurveyed.

    Label       Above  Growth   East  North  Out    Side  Cells    Size  Note
    vegetation   8.00    9.00   5.00   3.00    5  center      1   2 x 2
    ground       3.00    0.00  21.00   3.00   21  center      5  10 x 2
    ground       3.00    0.00  33.00   3.00   33  center      2   4 x 2
    uncertain    9.00    6.00  31.00   3.00   31  center      1   2 x 2  growth on high ground
    uncertain    0.10    0.00  11.00   3.00   11  center      1   2 x 2  a ridge or low brush
    uncertain    3.00    0.00  37.00   3.00   37  center      1   2 x 2  near a gap or the edge
    uncertain    3.00    0.00  19.00   3.00   19  center      1   2 x 2  above a sharp drop
    unsurveyed      ?       ?  39.00   3.00   39  center      1   2 x 2
    """
  flags = "--from 0,3 --to 40,3 --height 1501 --width 2 --slope 0 --splay 0 --window 6"
  expect_report(SurveyFile(heights, 2 * meter), flags, page)
}

test "patches above a sharp drop come last among the uncertain ones" with scenarios {
  heights = [1000, 1000, 1900, 1900, 1900, 1900, 1900, 2900, 1900, 1900, Int(gap)]
  survey = survey_of(heights.size, 3, meter, (x, _) => heights[x])
  flags = "--from 0,1.5 --to 11,1.5 --height 11 --width 1 --slope 5 --splay 0 --window 3"
  with_tool(() => {
    rows = table_of(run_on(file_of(survey), "obstacles {flags}").stdout)
    expect rows.map(row => "{row.under("Label")},{row.under("Note")}") == [
      "ground,",
      "ground,",
      "uncertain,growth on high ground",
      "uncertain,near a gap or the edge",
      "uncertain,above a sharp drop",
      "unsurveyed,",
    ]
  })
}

test "--cells lists obstacles and gaps, and gives the verdict beside them" with scenarios {
  with_tool(() => {
    expect run_on(SurveyFile("10 18 nan"), "obstacles {row_of_three} --height 17.94 --cells")
      == CommandResult {
        exit_code: 1,
        stdout: "east,north,row,column,label,note,slope_m,surface_m,ground_m,above_slope_m\n"
          + "1.50,0.50,1,2,vegetation,,17.99,18.00,10.00,0.01\n"
          + "2.50,0.50,1,3,unsurveyed,,18.04,,,\n",
        stderr: "NOT CLEAR\n"
          + "Cells under the slope: 1 clear, 1 vegetation, 0 ground, 0 uncertain, 1 unsurveyed.\n",
      }
  })
}

test "--cells lists just what's under an approach that widens" with scenarios {
  heights = """
    1500 1510 1500 1500 1510 1500 1500
    1500 1510 1500 1500 1500 1500 1500
    1500 1510 1500 1500 1500 1500 1500
    1500 1510 1500 1500 1500 1500 1500
    1500 1510 1500 1500 1500 1500 1500
    1500 1510 1500 1500 1500 1500 1500
    """
  lines = """
    9.00,11.00,1,5,vegetation,,1502.00,1510.00,1500.00,8.00
    3.00,3.00,5,2,vegetation,,1502.26,1510.00,1500.00,7.74
    3.00,1.00,6,2,vegetation,,1502.33,1510.00,1500.00,7.67
    """
  flags = "--from 7,12 --to 7,0 --height 1502 --width 2 --slope 3.333 --splay 25"
  with_tool(() => {
    result = run_on(SurveyFile(heights, 2 * meter), "obstacles {flags} --cells")
    expect (result.exit_code, result.stdout) == (1, "{csv_heading}{lines}\n")
  })
}

// The proofs start from the cells, the filter and the slope, so this covers how main gets those.
test "from the file and the options to the list, it matches the plain version" (seed: u32)
    with scenarios {
  var rng = random.new(seed)
  var survey = any_survey(edit rng, 16), filter = any_filter(edit rng)
  filter.window += meter / 4
  at_zero = any_approach(edit rng, survey.layout)

  // The other tests' surveys all have a corner at 0,0.
  (east, north) = (rng.below(2000 * meter) - 1000 * meter, rng.below(2000 * meter) - 1000 * meter)
  survey.layout = Layout { ..survey.layout, west: east, north: survey.layout.north + north }
  ends =
    [at_zero.from, at_zero.to].map(end => Point { east: end.east + east, north: end.north + north })
  plan = Approach { ..at_zero, from: ends[0], to: ends[1] }

  command = "obstacles --cells {options_of(filter, plan)}"
  with_tool(() => {
    // A pit at -500 m is taken for a filled gap, until some other cell is as low as 100 m.
    if plain.fill_of(survey.cells) is not none {
      expect run_on(file_of(survey), command).exit_code == 2
      survey.cells[0] = 10_000
    }

    expected = plain.findings(survey, filter, plan).map(cell => {
      "{cell.row + 1},{cell.column + 1},{cell.kind},{meters(cell.limit)},{meters(cell.surface)},"
        + meters(cell.ground)
    })

    is_clear = expected.is_empty() and plain.is_within(plan, survey.layout)
    result = run_on(file_of(survey), command)
    expect result.exit_code == if is_clear { 0 } else { 1 }
    expect result.stderr.lines()[0] == if is_clear { "CLEAR" } else { "NOT CLEAR" }
    expect result.stdout.lines()[1..].map(line => line.split(',').list()[2..9].join(","))
      == expected
  })
}
