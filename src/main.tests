// These tests run the real main on a simulated machine.
import server/scenarios { CommandResult, run_command }

const top = "ncols 3\nnrows 1\nxllcorner 0\nyllcorner 0\ncellsize 1\nNODATA_value -9999\n"

fn with_tool(scene: fn()) {
  scenarios.run(main, autostart: false, files: [("tree.asc", top + "10 18 10\n")], scene)
}

fn refusal(message: Str) -> CommandResult {
  CommandResult { exit_code: 2, stderr: "bareground: {message}\n" }
}

test "a survey is read from a file or from standard input" with scenarios {
  with_tool(() => {
    expected = CommandResult { stdout: top + "10.00 10.00 10.00\n" }
    expect run_command("ground tree.asc") == expected
    expect run_command("ground -", input: top + "10 18 10\n") == expected
  })
}

test "a survey that can't be read is refused, with the reason" with scenarios {
  with_tool(() => {
    expect run_command("ground x") == refusal("\"x\": no such file or folder")
    expect run_command("ground -", input: "x,y,z\n")
      == refusal("there's no ncols line, so this isn't an ESRI ASCII grid of square cells")
    expect run_command("ground -", input: top + "1 2")
      == refusal("the file ends after 2 of its 3 heights")
    expect run_command("ground -", input: top + "1 2,5 3") == refusal(
      "row 1, column 2: \"2,5\" is neither the NODATA_value nor a height from -500 to 9000 m"
    )
  })
}

test "the filter's options decide what's kept as ground" with scenarios {
  with_tool(() => {
    expect run_command("ground tree.asc {each("--roughness 8", "--allowance 600")}").stdout
      == top + "10.00 18.00 10.00\n"

    thicket = top.replace("ncols 3", "ncols 5") + "10 18 18 18 10"
    expect run_command("ground - --window 3", input: thicket).stdout.contains("18.00")
    expect not run_command("ground - --window 3.01", input: thicket).stdout.contains("18.00")
  })
}

const row_of_three = "--from 0,0.5 --to 3,0.5 --width 1 --slope 5 --splay 0"

test "an approach with nothing in it is clear" with scenarios {
  with_tool(() => {
    expect run_command("obstacles tree.asc {row_of_three} --height 17.95") == CommandResult {
      stdout: "CLEAR\nCells under the slope: 3 clear, 0 vegetation, 0 ground, 0 uncertain, 0 unsurveyed.\n",
    }
  })
}

test "--cells lists obstacles and gaps, and gives the verdict beside them" with scenarios {
  with_tool(() => {
    expect run_command(
      "obstacles - {row_of_three} --height 17.94 --cells",
      input: top + "10 18 nan",
    )
      == CommandResult {
        exit_code: 1,
        stdout: "east,north,row,column,label,note,slope_m,surface_m,ground_m,above_slope_m\n"
          + "1.50,0.50,1,2,vegetation,,17.99,18.00,10.00,0.01\n"
          + "2.50,0.50,1,3,unsurveyed,,18.04,,,\n",
        stderr: "NOT CLEAR\n"
          + "Cells under the slope: 1 clear, 1 vegetation, 0 ground, 0 uncertain, 1 unsurveyed.\n",
      }
  })
}

test "an approach that's longer than the survey isn't clear" with scenarios {
  with_tool(() => {
    result = run_command("obstacles tree.asc {row_of_three.replace("3,", "10,")} --height 20")
    expect result.exit_code == 1
    expect result.stdout.starts_with("NOT CLEAR\n")
    expect result.stdout.contains("runs 7.00 m past the survey's east edge")
  })
}

test "an approach that makes no sense is refused" with scenarios {
  with_tool(() => {
    (good, bad) = each(
      ("3,0.5", "0,0.5"),
      ("3,0.5", "3"),
      ("3,0.5", "1e30,0"),
      ("--width 1", "--width 0"),
      ("--slope 5", "--slope -5"),
      (" --splay 0", ""),
    )

    result = run_command("obstacles tree.asc {row_of_three.replace(good, bad)} --height 20")
    expect (result.exit_code, result.stdout) == (2, "")
  })
}
