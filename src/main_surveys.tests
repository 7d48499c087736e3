// Which surveys the commands read, and which they refuse.
import sim
import server/scenarios { CommandResult, run_command, write_file }
import ./commands { csv_heading, run_on }
import ./main { with_tool }
import ./survey_files { SurveyFile, row_of_three, tree }
import ./units { meter }

fn refusal(message: Str) -> CommandResult {
  CommandResult { exit_code: 2, stderr: "bareground: {message}\n" }
}

const two_cells = "--from 0,0.5 --to 2,0.5 --height 1505 --width 1 --slope 5 --splay 0"

// Gives a survey to each command.
fn run_each_command(file: SurveyFile) -> CommandResult {
  command =
    each("ground", "obstacles {two_cells}", "obstacles {two_cells} --cells", "jobs {two_cells}")
  run_on(file, command)
}

test "a survey is read from a file or from standard input" with scenarios {
  with_tool(() => {
    write_file("tree.asc", tree.text())
    expected = CommandResult { stdout: SurveyFile("10.00 10.00 10.00").text() }
    expect run_command("ground tree.asc") == expected
    expect run_command("ground -", input: tree.text()) == expected
  })
}

test "a survey may have capitals, CR LF, a cell's center and any kind of number" with scenarios {
  exported = """
    CELLSIZE 2
    NROWS 3
    NCOLS 5
    XLLCENTER 254001.5
    YLLCENTER 9312001
    1500.001 1500.001 1500.001 1500.001 nan
    1500.001 1512 1500.001 1.5004e3 1500.001
    -9999 1500.001 1500.001 1500.001 1500.001
    """
  ground = """
    ncols 5
    nrows 3
    xllcorner 254000.5
    yllcorner 9312000
    cellsize 2
    NODATA_value -9999
    1500.01 1500.01 1500.01 1500.01 -9999
    1500.01 1500.01 1500.01 1500.40 1500.01
    -9999 1500.01 1500.01 1500.01 1500.01
    """
  with_tool(() => {
    write_file("exported.asc", "{exported}\n".replace("\n", "\r\n"))
    expect run_command("ground exported.asc") == CommandResult { stdout: "{ground}\n" }
  })
}

test "a survey that can't be read is refused, with the reason" with scenarios {
  with_tool(() => {
    expect run_command("ground x") == refusal("\"x\": no such file or folder")
    expect run_command("ground -", input: "x,y,z\n")
      == refusal("there's no ncols line, so this isn't an ESRI ASCII grid of square cells")
    expect run_on(SurveyFile { ..tree, heights: "1 2" }, "ground")
      == refusal("the file ends after 2 of its 3 heights")
    expect run_on(SurveyFile { ..tree, heights: "1 2,5 3" }, "ground") == refusal(
      "row 1, column 2: \"2,5\" is neither the NODATA_value nor a height from -500 to 9000 m"
    )
  })
}

test "a damaged survey gets no verdict, even if the damage is beyond the approach" with scenarios {
  with_tool(() => {
    (body, reason) = each(
      ("1 2", "the file ends after 2 of its 3 heights"),
      ("1 2 3 4", "the file has more than the 3 heights that its header gives"),
      (
        "1 2 x",
        "row 1, column 3: \"x\" is neither the NODATA_value nor a height from -500 to 9000 m",
      ),
      (
        "1500 1500 -32768\n",
        "row 1, column 3: \"-32768\" is neither the NODATA_value nor a height from -500 to 9000 m",
      ),
    )

    first_cell = row_of_three.replace("3,", "1,")
    command = each("obstacles", "jobs")
    damaged = SurveyFile { ..tree, heights: body }
    expect run_on(damaged, "{command} {first_cell} --height 20") == refusal(reason)
  })
}

test "a survey that's cut short in its last height gets no verdict" with scenarios {
  with_tool(() => {
    command = "{each("obstacles", "jobs")} {row_of_three} --height 1505"
    expect run_on(SurveyFile("1500 1500 1518.25"), command).exit_code == 1
    expect run_on(SurveyFile { ..tree, heights: "1500 1500 151" }, command) == refusal(
      "the last height has no line break after it, so the file may have been cut short. "
        + "If that height is complete, add one"
    )
  })
}

test "a gap isn't clear when its marker has been through a 32-bit float" with scenarios {
  with_tool(() => {
    (marker, word) =
      each(("-99.9", "-99.90000152587890625"), ("-3.4028234663852886e+38", "-3.4028235e+38"))

    survey = SurveyFile("10 {word} 10", gap_marker: marker)
    result = run_on(survey, "obstacles {row_of_three} --height 20")
    expect result.exit_code == 1
    expect result.stdout.contains("2 clear, 0 vegetation, 0 ground, 0 uncertain, 1 unsurveyed")
  })
}

test "with 0 as the NODATA_value, such a cell is unsurveyed" with scenarios {
  with_tool(() => {
    survey = SurveyFile("1500 0 1500", gap_marker: "0")
    result = run_on(survey, "obstacles {two_cells} --cells")
    expect result.exit_code == 1
    expect result.stdout == csv_heading + "1.50,0.50,1,2,unsurveyed,,1505.05,,,\n"
  })
}

test "a survey whose gaps seem to be filled is refused, with its lowest height" with scenarios {
  with_tool(() => {
    (rows, body, lowest) = each(
      (1, "1500 0 1500\n", "0"),
      (2, "100.001 -9999 -99\n1500 1500 1500\n", "-99"),
      (1, "0 -9999 0.00\n", "0"),
      (1, "1500 0 -1.259\n", "-1.25"),
    )

    expect run_each_command(SurveyFile { columns: 3, rows, heights: body }) == refusal(
      "the lowest height is {lowest} m, and none is above 0 and at most 100 m, so gaps seem to "
        + "have been filled. If {lowest} marks gaps, make that the NODATA_value"
    )
  })
}

test "land that climbs from the sea can be clear" with scenarios {
  with_tool(() => {
    survey = SurveyFile("0 100 140")
    expect run_on(survey, "obstacles {two_cells}") == CommandResult {
      stdout: "CLEAR\n"
        + "Cells under the slope: 2 clear, 0 vegetation, 0 ground, 0 uncertain, 0 unsurveyed.\n",
    }
  })
}

test "a survey whose ncols and nrows seem to be swapped is refused" with scenarios {
  with_tool(() => {
    (columns, rows, body) = each(
      (2, 3, "1500 1500 1500\n1520 1500 1500\n"),
      (3, 2, "\n1500 1500 \r\n1500 1520 \r\n1500 1500 \r\n"),
      (2, 3, "nan -9999 1500\n1520 1500 1500\n"),
      (1, 3, "1500 1520 1500 "),
    )

    expect run_each_command(SurveyFile { columns, rows, heights: body }) == refusal(
      "ncols and nrows seem to be swapped, since ncols is {columns} but the first line of heights "
        + "has {rows}. Otherwise, put each row on its own line"
    )
  })
}

test "one whose lines break in another way is read" with scenarios {
  with_tool(() => {
    survey = SurveyFile { columns: 3, rows: 2, heights: "1500 1500 1500 1520\n1500 1500\n" }
    result = run_on(survey, "obstacles {two_cells} --cells")
    expect result.exit_code == 1
    expect result.stdout
      == csv_heading + "0.50,0.50,2,1,vegetation,,1505.00,1520.00,1500.00,15.00\n"
  })
}

// This is more file operations than it takes to read a small survey.
const most_operations = 20

// Runs a command, and overwrites tree.asc just before one of its file operations. Also returns
// whether it made that many.
fn run_during_overwrite(command: Str, operation: Int, newer: SurveyFile) -> (CommandResult, Bool) {
  (result, write) = sim.pause_at_file_operation(
    operation,
    1m,
    () => run_command(command),
    _ => write_file("tree.asc", newer.text()),
  )
  (result, write is not none)
}

test "two surveys that aren't clear can't be mixed into one that is" with scenarios {
  with_tool(() => {
    write_file("tree.asc", SurveyFile("10 -1 10", gap_marker: "-1").text())
    newer = SurveyFile("10 -2 10", gap_marker: "-2")
    operation = each(1..=most_operations)
    (result, _) =
      run_during_overwrite("obstacles tree.asc {row_of_three} --height 12", operation, newer)
    expect result.exit_code != 0
  })
}

test "whenever a survey is overwritten, any answer is one version's" with scenarios {
  with_tool(() => {
    obstacles = "obstacles tree.asc {row_of_three} --height 12"
    command = each(
      "ground tree.asc",
      obstacles,
      "{obstacles} --cells",
      obstacles.replace("obstacles", "jobs"),
    )
    newer = SurveyFile {
      ..tree,
      west: meter,
      heights: each("19 11 11\n", "9 1 1\n", "19 11 11 \n"),
    }

    operation = each(1..=most_operations)

    write_file("tree.asc", tree.text())
    before = run_command(command)
    (during, was_overwritten) = run_during_overwrite(command, operation, newer)
    after = run_command(command)
    if operation == most_operations { expect not was_overwritten }
    is_refused = was_overwritten and (during.exit_code, during.stdout) == (2, "")
    expect during == before or during == after or is_refused
  })
}
