// These tests run the real main on a simulated machine. This file has the demo and the options'
// limits, and each main_*.tests beside it has one other subject.
import random
import server/scenarios { CommandResult, run_command, write_file }
import ./approach { Point }
import ./cells { gap }
import ./commands { expect_sheet, options_of, run_on }
import ./pages { top_of }
import ./plain { meters }
import ./scenes { survey_of }
import ./survey_files { file_of, row_of_three, tree }
import ./units { meter }

pub fn with_tool(scene: fn()) { scenarios.run(main, autostart: false, scene) }

const demo_survey: [u8] = embed "../demo/ridge.asc"
const demo_report: [u8] = embed "../demo/ridge.txt"
const demo_sheet: [u8] = embed "../demo/jobs.txt"

test "the demo gives the report that's kept beside it" with scenarios {
  with_tool(() => {
    write_file("ridge.asc", demo_survey)
    line = "--from 254020,9312060 --to 254295,9312060"
    result =
      run_command("obstacles ridge.asc {line} --height 1520.5 --width 30 --slope 5 --splay 10")
    expect result == CommandResult { exit_code: 1, stdout: demo_report.utf8_lossy() }
    expect run_command("jobs ridge.asc {line} --height 1520.5 --width 30 --slope 5 --splay 10")
      == CommandResult { exit_code: 1, stdout: demo_sheet.utf8_lossy() }
  })
}

const readme: [u8] = embed "../README.md"

test "README.md shows all that the demo prints" {
  expect readme.contains(each(demo_sheet, demo_report))
}

test "an approach that makes no sense is refused" with scenarios {
  with_tool(() => {
    (good, bad) = each(
      ("3,0.5", "0,0.5"),
      ("3,0.5", "3"),
      ("3,0.5", "1e30,0"),
      ("--width 1", "--width 0"),
      ("--slope 5", "--slope -5"),
      (" --splay 0", ""),
    )

    command = each("obstacles", "jobs")
    result = run_on(tree, "{command} {row_of_three.replace(good, bad)} --height 20")
    expect (result.exit_code, result.stdout) == (2, "")
  })
}

test "no command takes another's own options" with scenarios {
  with_tool(() => {
    command =
      each("jobs --cells", "obstacles --margin 2", "obstacles --join 2", "obstacles --min-area 2")
    result = run_on(tree, "{command} {row_of_three} --height 20")
    expect (result.exit_code, result.stdout) == (2, "")
    expect run_on(tree, "ground --min-area 2").exit_code == 2
  })
}

test "there's a sheet for 100 km cells under a 1000% slope" with scenarios {
  survey = survey_of(33, 1, 100_000 * meter, (_, _) => 152_000)
  page = """
    NOT CLEAR
    Cells under the slope: 32 clear, 0 vegetation, 0 ground, 1 uncertain, 0 unsurveyed.

    Job    Out        Side      East     North  Above  Growth  Leave  Trim            Area             Size  Do
    1    50000  49999 left  50000.00  50000.00  15.00    0.00      -     -  10,000,000,000  100000 x 100000  look
    """
  flags = "--from 0,1 --to 3300000,1 --height 1505 --width 1 --slope 1000 --splay 0"
  expect_sheet(file_of(survey), flags, 1, page)
}

// A whole number from 1 to `most`. Half are `most`, and the rest have any number of digits.
fn any_scale(edit rng: random.Rng, most: Int) -> Int {
  if rng.below(2) == 0 { most } else { 1 + rng.below(10.pow(rng.below("{most}".size))) }
}

test "at any scale that's allowed, jobs answers as obstacles does" (seed: u32) with scenarios {
  var rng = random.new(seed)
  (columns, rows) = (1 + rng.below(40), 1 + rng.below(4))
  cell = any_scale(edit rng, units.farthest / max(columns, rows) / 1000) * 1000
  heights = [units.lowest_cm, 5000, 152_000, units.highest_cm, Int(gap)]
  var survey = survey_of(columns, rows, cell, (_, _) => heights[rng.below(heights.size)])
  survey.cells[rng.below(survey.cells.size)] = 5000  // Or it may be refused for filled gaps.

  ends = [0, columns * cell].map(east => Point { east, north: rng.below(rows + 1) * cell })
  near = rng.below(2)
  plan = Approach {
    from: ends[near],
    to: ends[1 - near],
    height: heights[each(0..4)],
    slope: units.Percent.units(any_scale(edit rng, 1_000_000)),
    half_width: any_scale(edit rng, units.farthest / centimeter) * centimeter / 2,
    splay: units.Percent.units(any_scale(edit rng, 1_000_000)),
  }

  filter = Filter {
    window: any_scale(edit rng, units.farthest / centimeter) * centimeter,
    allowance: units.Percent.units(any_scale(edit rng, 1_000_000)),
    roughness: any_scale(edit rng, 950_000),
  }

  (margin, join) = (any_scale(edit rng, 10_000), any_scale(edit rng, 10_000))
  with_tool(() => {
    common = options_of(filter, plan)
    reported = run_on(file_of(survey), "obstacles {common}")
    result =
      run_on(file_of(survey), "jobs {common} --margin {meters(margin)} --join {meters(join)}")
    expect (reported.stderr, result.stderr, result.exit_code) == ("", "", reported.exit_code)
    expect top_of(result.stdout) == top_of(reported.stdout)
  })
}
