// What's taken for ground, and what the user is told where the heights leave that in doubt.
import server/scenarios { CommandResult }
import ./commands { csv_heading, expect_sheet, run_on }
import ./main { with_tool }
import ./scenes { survey_of }
import ./survey_files { SurveyFile, file_of, tree, wooded_ridge }
import ./units { meter }

test "the filter's options decide what's kept as ground" with scenarios {
  with_tool(() => {
    expect run_on(tree, "ground {each("--roughness 8", "--allowance 600")}").stdout
      == SurveyFile("10.00 18.00 10.00").text()

    thicket = SurveyFile("10 18 18 18 10")
    expect run_on(thicket, "ground --window 3").stdout.contains("18.00")
    expect not run_on(thicket, "ground --window 3.01").stdout.contains("18.00")
  })
}

test "a bump within --roughness is kept, and so is growth as wide as the window" with scenarios {
  survey = SurveyFile("1500 1500 1500.1 1500 1500 1500.11 1500 1500 1506 1506 1506 1500 1500")
  ground = """
    1500.00 1500.00 1500.10 1500.00 1500.00 1500.00 1500.00 1500.00 1506.00 1506.00 1506.00 1500.00 1500.00
    """
  with_tool(() => {
    expect run_on(survey, "ground --window 3 --allowance 0 --roughness 0.1")
      == CommandResult { stdout: SurveyFile(ground).text() }
  })
}

test "a gap beside a stand counts toward its width, as README.md warns" with scenarios {
  (beside, ground) = each(("1500", "1500.00"), ("-9999", "1520.00"))
  survey = SurveyFile("1500 1500 1500 1520 1520 1520 {beside} {beside} 1500 1500 1500")
  with_tool(() => {
    printed = run_on(survey, "ground --window 5").stdout
    expect printed.contains("\n1500.00 1500.00 1500.00 {ground} {ground} {ground} ")
  })
}

// Brush that thickens toward the trees could have the same heights.
test "a bare crest beside trees is taken for growth, as README.md warns" with scenarios {
  page = """
    NOT CLEAR
    Cells under the slope: 0 clear, 1 vegetation, 0 ground, 0 uncertain, 0 unsurveyed.

    Job  Out    Side   East  North  Above  Growth  Leave  Trim  Area   Size  Do
    1      2  center  50.00   2.00   1.00    4.00   1.00  3.00    16  4 x 4  cut
    """
  flags = "--from 48,2 --to 52,2 --height 1499 --width 4 --slope 0 --splay 0"
  expect_sheet(wooded_ridge(13, 16), flags, 1, page)
}

test "a cell is uncertain if the first sharp step within the radius goes down" with scenarios {
  survey = survey_of(21, 5, meter, (x, _) => match x {
    0..=4 => 150_000
    5..=9 => 150_073
    15 => 151_000
    else => 150_147
  })

  lines = """
    5.50,2.50,3,6,ground,,1500.50,1500.73,1500.73,0.23
    6.50,2.50,3,7,ground,,1500.50,1500.73,1500.73,0.23
    7.50,2.50,3,8,ground,,1500.50,1500.73,1500.73,0.23
    8.50,2.50,3,9,ground,,1500.50,1500.73,1500.73,0.23
    9.50,2.50,3,10,ground,,1500.50,1500.73,1500.73,0.23
    10.50,2.50,3,11,uncertain,above a sharp drop,1500.50,1501.47,1501.47,0.97
    11.50,2.50,3,12,uncertain,above a sharp drop,1500.50,1501.47,1501.47,0.97
    12.50,2.50,3,13,ground,,1500.50,1501.47,1501.47,0.97
    13.50,2.50,3,14,ground,,1500.50,1501.47,1501.47,0.97
    14.50,2.50,3,15,ground,,1500.50,1501.47,1501.47,0.97
    15.50,2.50,3,16,uncertain,growth on high ground,1500.50,1510.00,1501.47,9.50
    16.50,2.50,3,17,ground,,1500.50,1501.47,1501.47,0.97
    17.50,2.50,3,18,ground,,1500.50,1501.47,1501.47,0.97
    18.50,2.50,3,19,ground,,1500.50,1501.47,1501.47,0.97
    19.50,2.50,3,20,uncertain,near a gap or the edge,1500.50,1501.47,1501.47,0.97
    20.50,2.50,3,21,uncertain,near a gap or the edge,1500.50,1501.47,1501.47,0.97
    """
  flags = "--from 0,2.5 --to 21,2.5 --height 1500.5 --width 1 --slope 0 --splay 0 --window 5"
  with_tool(() => {
    result = run_on(file_of(survey), "obstacles {flags} --cells")
    expect (result.exit_code, result.stdout) == (1, "{csv_heading}{lines}\n")
  })
}

test "a stand of trees on a hillside gets a look" with scenarios {
  survey = survey_of(20, 20, 5 * meter, (x, y) => {
    148_600 + 100 * (x + y) + if 7 <= x <= 12 and 7 <= y <= 12 { 500 } else { 0 }
  })

  page = """
    NOT CLEAR
    Cells under the slope: 45 clear, 0 vegetation, 0 ground, 15 uncertain, 0 unsurveyed.

    Job  Out      Side   East  North  Above  Growth  Leave  Trim  Area     Size  Do
    1     42  11 right  57.50  62.50   5.00    0.00      -     -   375  25 x 25  look
    """
  flags = "--from 20,40 --to 60,80 --height 1504 --width 20 --slope 0 --splay 0"
  expect_sheet(file_of(survey), flags, 1, page)
}
