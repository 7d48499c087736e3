// The verdict, the report and the list of cells that `obstacles` prints.
import random
import server/scenarios { CommandResult }
import ./approach { Approach, Point }
import ./cells { gap }
import ./commands { options_of, run_on }
import ./header { Layout }
import ./main { with_tool }
import ./pages { table_of }
import ./plain { meters }
import ./scenes { any_approach, any_filter, any_survey, survey_of }
import ./survey_files { SurveyFile, file_of, row_of_three, tree }
import ./units { meter }

test "an approach with nothing in it is clear" with scenarios {
  with_tool(() => {
    expect run_on(tree, "obstacles {row_of_three} --height 17.95") == CommandResult {
      stdout: "CLEAR\n"
        + "Cells under the slope: 3 clear, 0 vegetation, 0 ground, 0 uncertain, 0 unsurveyed.\n",
    }
  })
}

test "an approach that's longer than the survey isn't clear" with scenarios {
  with_tool(() => {
    result = run_on(tree, "obstacles {row_of_three.replace("3,", "10,")} --height 20")
    expect result.exit_code == 1
    expect result.stdout.starts_with("NOT CLEAR\n")
    expect result.stdout.contains("runs 7.00 m past the survey's east edge")
  })
}

test "the report lists each patch, with the vegetation first" with scenarios {
  with_tool(() => {
    heights = """
      nan 10 10 10 12
      nan 10 10 10 10
      10  10 15 19 10
      """
    westward = "--from 5,1.5 --to 0,1.5 --width 3 --slope 10 --splay 0 --height 11"
    result = run_on(SurveyFile(heights), "obstacles {westward}")
    expect result.exit_code == 1
    expect result.stdout.lines()[..7] == [
      "NOT CLEAR",
      "Cells under the slope: 10 clear, 3 vegetation, 0 ground, 0 uncertain, 2 unsurveyed.",
      "",
      "Label       Above  Growth  East  North  Out     Side  Cells   Size  Note",
      "vegetation   7.90    9.00  3.50   0.50    2   1 left      2  2 x 1",
      "vegetation   1.00    2.00  4.50   2.50    1  1 right      1  1 x 1",
      "unsurveyed      ?       ?  0.50   2.50    5  1 right      2  1 x 2",
    ]
  })
}

test "patches above a sharp drop come last among the uncertain ones" with scenarios {
  heights = [1000, 1000, 1900, 1900, 1900, 1900, 1900, 2900, 1900, 1900, Int(gap)]
  survey = survey_of(heights.size, 3, meter, (x, _) => heights[x])
  flags = "--from 0,1.5 --to 11,1.5 --height 11 --width 1 --slope 5 --splay 0 --window 3"
  with_tool(() => {
    rows = table_of(run_on(file_of(survey), "obstacles {flags}").stdout)
    expect rows.map(row => "{row.under("Label")},{row.under("Note")}") == [
      "ground,",
      "ground,",
      "uncertain,growth on high ground",
      "uncertain,near a gap or the edge",
      "uncertain,above a sharp drop",
      "unsurveyed,",
    ]
  })
}

test "--cells lists obstacles and gaps, and gives the verdict beside them" with scenarios {
  with_tool(() => {
    expect run_on(SurveyFile("10 18 nan"), "obstacles {row_of_three} --height 17.94 --cells")
      == CommandResult {
        exit_code: 1,
        stdout: "east,north,row,column,label,note,slope_m,surface_m,ground_m,above_slope_m\n"
          + "1.50,0.50,1,2,vegetation,,17.99,18.00,10.00,0.01\n"
          + "2.50,0.50,1,3,unsurveyed,,18.04,,,\n",
        stderr: "NOT CLEAR\n"
          + "Cells under the slope: 1 clear, 1 vegetation, 0 ground, 0 uncertain, 1 unsurveyed.\n",
      }
  })
}

// The proofs start from the cells, the filter and the slope, so this covers how main gets those.
test "from the file and the options to the list, it matches the plain version" (seed: u32)
    with scenarios {
  var rng = random.new(seed)
  var survey = any_survey(edit rng, 16), filter = any_filter(edit rng)
  filter.window += meter / 4
  at_zero = any_approach(edit rng, survey.layout)

  // The other tests' surveys all have a corner at 0,0.
  (east, north) = (rng.below(2000 * meter) - 1000 * meter, rng.below(2000 * meter) - 1000 * meter)
  survey.layout = Layout { ..survey.layout, west: east, north: survey.layout.north + north }
  ends =
    [at_zero.from, at_zero.to].map(end => Point { east: end.east + east, north: end.north + north })
  plan = Approach { ..at_zero, from: ends[0], to: ends[1] }

  command = "obstacles --cells {options_of(filter, plan)}"
  with_tool(() => {
    // A pit at -500 m is taken for a filled gap, until some other cell is as low as 100 m.
    if plain.fill_of(survey.cells) is not none {
      expect run_on(file_of(survey), command).exit_code == 2
      survey.cells[0] = 10_000
    }

    expected = plain.findings(survey, filter, plan).map(cell => {
      "{cell.row + 1},{cell.column + 1},{cell.kind},{meters(cell.limit)},{meters(cell.surface)},"
        + meters(cell.ground)
    })

    is_clear = expected.is_empty() and plain.is_within(plan, survey.layout)
    result = run_on(file_of(survey), command)
    expect result.exit_code == if is_clear { 0 } else { 1 }
    expect result.stderr.lines()[0] == if is_clear { "CLEAR" } else { "NOT CLEAR" }
    expect result.stdout.lines()[1..].map(line => line.split(',').list()[2..9].join(","))
      == expected
  })
}
