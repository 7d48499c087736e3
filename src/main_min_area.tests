// Which jobs stay in the table, and which --min-area leaves off.
import random
import server/scenarios { CommandResult }
import ./cells { gap }
import ./commands { expect_sheet, job_legend, run_on }
import ./main { with_tool }
import ./pages { table_of, top_of }
import ./scenes { survey_of }
import ./survey_files { SurveyFile, eastward, file_of }
import ./units { meter, meters_text }

test "small survey jobs are left off and counted, and the rest keep their numbers" with scenarios {
  heights = """
    1500 1500 1504 1500 1500 1500 1500 1500 1500 1500 1500 -9999 -9999 -9999 1500 1500 1500 1500 -9999 -9999
    1500 1500 1500 1500 1500 1500 1500 1509 1509 1509 1500 -9999 -9999 -9999 1500 1500 1500 1500 -9999 -9999
    1500 1500 1500 1500 1500 1500 1500 1509 1509 1509 1500 1500 1500 1500 1504.5 1504.5 1504.5 1500 1500 1500
    1500 -9999 -9999 1500 1500 1500 1500 1500 1500 1500 1500 1500 1500 1500 1504.5 1504.5 1504.5 1500 1500 1500
    """
  survey = SurveyFile(heights)
  page = """
    NOT CLEAR
    Cells under the slope: 62 clear, 6 vegetation, 0 ground, 0 uncertain, 12 unsurveyed.
    Small jobs left off: 2, with an Area of 6 in all.

    Job  Out     Side   East  North  Above  Growth  Leave  Trim  Area   Size  Do
    1      3   2 left   2.50   3.50  -1.10    4.00   3.10  0.90     1  1 x 1  cut soon
    2      8   1 left   7.50   2.50   3.65    9.00   3.35  5.65     6  3 x 2  cut
    3     15  1 right  14.50   1.50  -1.20    4.50   3.70  0.80     6  3 x 2  cut soon
    5     12   2 left  11.50   3.50      ?       ?      -     -     6  3 x 2  survey
    """
  flags = "--from 0,2 --to 20,2 --height 1505 --width 4 --slope 5 --splay 0 --min-area 5"
  expect_sheet(survey, flags, 1, page)
}

test "--min-area goes by each Area as it's printed" with scenarios {
  heights = """
    1500 -9999 1500 1500 1500 1500 1500 1500 1500 1500 1500 1500 1500 1500 1500 1500 1500 1500 1500 1500 1510 1510 1510 1500
    1500 1500 1500 1500 1500 1500 1500 -9999 -9999 1500 1500 1500 1500 1500 1500 1500 1500 1500 1500 1500 1510 1510 1510 1500
    1500 1500 1500 1500 1500 1500 1500 -9999 -9999 1500 1500 1500 1500 1500 1500 1500 1500 1500 1500 1500 1500 1500 1500 1500
    1500 1500 1500 1500 1500 1500 1500 1500 1500 1500 1500 1500 1500 1500 -9999 -9999 -9999 -9999 -9999 1500 1500 1500 1500 1500
    """
  survey = SurveyFile(heights, meter / 2)
  page = """
    NOT CLEAR
    Cells under the slope: 80 clear, 6 vegetation, 0 ground, 0 uncertain, 10 unsurveyed.
    Small jobs left off: 2, with an Area of 2 in all.

    Job  Out     Side   East  North  Above  Growth  Leave  Trim  Area       Size  Do
    1     10   1 left  10.25   1.75   4.50   10.00   3.50  6.50     2    1.5 x 1  cut
    4      7  1 right   7.25   0.25      ?       ?      -     -     2  2.5 x 0.5  survey
    """
  flags = "--from 0,1 --to 12,1 --height 1505 --width 2 --slope 5 --splay 0 --min-area 2"
  expect_sheet(survey, flags, 1, page)
}

const pinhole_heights = """
  1500 1500 1500 1500 1500 1500 1500 1500 1500 1500 1511 1511 1500 1500
  1500 1500 -9999 1500 -9999 1500 -9999 1500 1500 1500 1511 1511 1500 1500
  1500 1500 1500 1500 1500 1500 1500 1500 1500 1500 1500 1500 1500 1500
  """

const pinholes = SurveyFile(pinhole_heights)

test "specks that join into a large enough job stay" with scenarios {
  page = """
    NOT CLEAR
    Cells under the slope: 35 clear, 4 vegetation, 0 ground, 0 uncertain, 3 unsurveyed.

    Job  Out    Side   East  North  Above  Growth  Leave  Trim  Area   Size  Do
    1     11  1 left  10.50   2.50   5.50   11.00   3.50  7.50     4  2 x 2  cut
    2      3  center   2.50   1.50      ?       ?      -     -     3  5 x 1  survey
    """
  flags = "--from 0,1.5 --to 14,1.5 --height 1505 --width 3 --slope 5 --splay 0 --min-area 3"
  expect_sheet(pinholes, flags, 1, page)
}

test "a small job stays if it's rising or pierces the slope, whatever its label" with scenarios {
  heights = """
    1500.0 1500.5 1501.0 1501.5 1502.0 1502.5 1503.0 1503.5 1504.0 1504.5 1505 1505
    -9999 1504.61 1501.0 1501.5 1504.6 1502.5 1503.0 1503.5 1504.0 1504.5 1505 1509
    1500.0 1500.5 1501.0 1501.5 1502.0 1502.5 1503.0 1503.5 1504.0 1504.5 1505 1505
    """
  survey = SurveyFile(heights, 2 * meter)
  page = """
    NOT CLEAR
    Cells under the slope: 8 clear, 1 vegetation, 1 ground, 1 uncertain, 1 unsurveyed.
    Small jobs left off: 1, with an Area of 4 in all.

    Job  Out    Side   East  North  Above  Growth  Leave  Trim  Area   Size  Do
    1      3  center   3.00   3.00   0.01    4.11   2.10  2.01     4  2 x 2  cut
    2      9  center   9.00   3.00   0.00    2.60   0.60  2.00     4  2 x 2  cut soon
    3     23  center  23.00   3.00   4.40    4.00      -     -     4  2 x 2  look
    4     21  center  21.00   3.00   0.40    0.00      -     -     4  2 x 2  report
    """
  flags = "--from 0,3 --to 24,3 --height 1504.6 --width 2 --slope 0 --splay 0 --window 6"
  expect_sheet(survey, "{flags} --min-area {each(5, 1_000_000)}", 1, page)
}

test "a small tree that's about to pierce the slope stays in the table" with scenarios {
  survey = survey_of(14, 3, meter, (x, y) => {
    if (x, y) == (2, 1) { gap } else if (x, y) == (9, 1) { 152_100 } else { 150_000 }
  })

  page = """
    NOT CLEAR
    Cells under the slope: 41 clear, 0 vegetation, 0 ground, 0 uncertain, 1 unsurveyed.
    Small jobs left off: 1, with an Area of 1 in all.

    Job  Out    Side  East  North  Above  Growth  Leave  Trim  Area   Size  Do
    1     10  center  9.50   1.50  -0.13   21.00  19.13  1.87     1  1 x 1  cut soon
    """
  flags = "--from 0,1.5 --to 14,1.5 --height 1521.13 --width 3 --slope 0 --splay 0 --min-area 5"
  expect_sheet(file_of(survey), flags, 1, page)
}

test "a clear approach keeps its table, if one small tree is rising" with scenarios {
  heights = """
    1500 1500 1500 1500 1500 1500 1500 1500 1500 1500 1500 1500
    1500 1500 1500 1504.2 1500 1500 1500 1500 1500 1500 1500 1500
    1500 1500 1500 1500 1500 1500 1500 1500 1500 1500 1500 1500
    """
  survey = SurveyFile(heights, 2 * meter)
  page = """
    CLEAR
    Cells under the slope: 36 clear, 0 vegetation, 0 ground, 0 uncertain, 0 unsurveyed.

    Job  Out    Side  East  North  Above  Growth  Leave  Trim  Area   Size  Do
    1      7  center  7.00   3.00  -1.10    4.20   3.30  0.90     4  2 x 2  cut soon
    """
  expect_sheet(survey, "{eastward} --min-area 5", 0, page)
}

test "small jobs are counted after the lines about the survey's edges" with scenarios {
  page = """
    NOT CLEAR
    Cells under the slope: 35 clear, 4 vegetation, 0 ground, 0 uncertain, 3 unsurveyed.
    The approach runs 3.00 m past the survey's east edge. That part is unsurveyed.
    Small jobs left off: 3, with an Area of 3 in all.

    Job  Out    Side   East  North  Above  Growth  Leave  Trim  Area   Size  Do
    1     11  1 left  10.50   2.50   5.50   11.00   3.50  7.50     4  2 x 2  cut
    """
  flags =
    "--from 0,1.5 --to 17,1.5 --height 1505 --width 3 --slope 5 --splay 0 --join 0 --min-area 3"
  expect_sheet(pinholes, flags, 1, page)
}

test "the Area that's left off has commas" with scenarios {
  heights = """
    1500 -9999 1500 1500 1500 1500 1500 1500 1500 1500 1500 1500
    1500 1500 1500 1500 -9999 -9999 1500 1500 1500 -9999 -9999 1500
    1500 1500 1500 1500 -9999 -9999 1500 1500 1500 1500 1500 1500
    """
  survey = SurveyFile(heights, 20 * meter)
  page = """
    NOT CLEAR
    Cells under the slope: 29 clear, 0 vegetation, 0 ground, 0 uncertain, 7 unsurveyed.
    Small jobs left off: 2, with an Area of 1,200 in all.

    Job  Out    Side   East  North  Above  Growth  Leave  Trim   Area     Size  Do
    2     90  center  90.00  30.00      ?       ?      -     -  1,600  40 x 40  survey
    """
  flags = "--from 0,30 --to 240,30 --height 1505 --width 60 --slope 5 --splay 0 --min-area 1000"
  expect_sheet(survey, flags, 1, page)
}

test "with every job left off, there's no table or legend" with scenarios {
  survey = survey_of(14, 3, meter, (x, y) => if (x, y) is (9, 0) | (2, 1) { gap } else { 150_000 })
  page = """
    NOT CLEAR
    Cells under the slope: 40 clear, 0 vegetation, 0 ground, 0 uncertain, 2 unsurveyed.
    Small jobs left off: 2, with an Area of 2 in all.
    """
  flags = "--from 0,1.5 --to 14,1.5 --height 1505 --width 3 --slope 5 --splay 0 --min-area 2"
  with_tool(() => {
    expect run_on(file_of(survey), "jobs {flags}")
      == CommandResult { exit_code: 1, stdout: "{page}\n" }
  })
}

test "--min-area is a whole number from 0 to 1,000,000" with scenarios {
  flags = "--from 0,1.5 --to 14,1.5 --height 1505 --width 3 --slope 5 --splay 0"
  with_tool(() => {
    command = "jobs {flags}"
    expect run_on(pinholes, "{command} --min-area 0") == run_on(pinholes, command)
    expect run_on(pinholes, "{command} --min-area 1000000").exit_code == 1
    result = run_on(pinholes, "{command} --min-area={each("2.5", "1000001", "-1", "five", "")}")
    expect (result.exit_code, result.stdout) == (2, "")
    expect result.stderr.contains("--min-area")
  })
}

// Works out a shorter sheet from just the full one's text.
fn plainly_shortened(full: Str, min_area: Int) -> Text {
  if table_of(full).is_empty() { return full }
  var kept = List<pages.Row>(), areas = List<Int>(), page = "{top_of(full)}\n"
  for row in table_of(full) {
    area = row.number_under("Area") else panic("every job has an Area")
    if area < min_area and row.under("Do") == "survey" { areas.push(area) } else { kept.push(row) }
  }

  (count, total) = (areas.size.with_commas(), areas.sum().with_commas())
  if areas.size > 0 {
    page.add("Small jobs left off: {count}, with an Area of {total} in all.\n")
  }

  if kept.is_empty() { return page }
  var lines: List<List<Text>> = [kept[0].headings]
  for row in kept { lines.push(row.values) }
  last = lines[0].size - 1
  widths =
    List.filled_by(last, i => lines.map(line => line[i].size).max() else panic("it has rows"))
  for line in lines {
    page.add("\n{line[0].pad_end(widths[0])}")
    for i in 1..last { page.add("  {line[i].pad_start(widths[i])}") }
    page.add("  {line[last]}")
  }

  "{page}\n\n{job_legend}\n"
}

test "each job of any full sheet is either in the shorter one or counted there" (seed: u32)
    with scenarios {
  var rng = random.new(seed)
  specks = [1300, 1400, 1401, 1900, Int(gap), Int(gap)].filter(_ => rng.below(3) > 0) + [1300]
  (cell, rarity) = ([meter / 2, meter, 1_234_567, 20 * meter][rng.below(4)], 2 + rng.below(12))

  // The land itself may climb through the slope, at its far end.
  climb = rng.below(30)
  survey = survey_of(20, 12, cell, (x, _) => {
    if rng.below(rarity) == 0 { specks[rng.below(specks.size)] } else { 1000 + climb * x }
  })

  (middle, end) = (meters_text(6 * cell), meters_text((19 + rng.below(3)) * cell))
  command = "jobs --from 0,{middle} --to {end},{middle} --width {10 * cell / meter} "
    + "--height 14 --slope 0 --splay 0 --window {3 * cell / meter} --join {rng.below(3)}"
  min_area = (rng.below(5) * cell * cell).ceil_div(meter * meter) + rng.below(2)
  with_tool(() => {
    full = run_on(file_of(survey), command)
    expect full.stderr == ""
    expect run_on(file_of(survey), "{command} --min-area {min_area}")
      == CommandResult { ..full, stdout: plainly_shortened(full.stdout, min_area) }
  })
}
