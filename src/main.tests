// These tests run the real main on a simulated machine.
import server/scenarios { CommandResult, run_command }

const top = "ncols 3\nnrows 1\nxllcorner 0\nyllcorner 0\ncellsize 1\nNODATA_value -9999\n"

fn with_tool(scene: fn()) {
  scenarios.run(main, autostart: false, files: [("tree.asc", top + "10 18 10\n")], scene)
}

fn refusal(message: Str) -> CommandResult {
  CommandResult { exit_code: 2, stderr: "bareground: {message}\n" }
}

test "a survey is read from a file or from standard input" with scenarios {
  with_tool(() => {
    expected = CommandResult { stdout: top + "10.00 10.00 10.00\n" }
    expect run_command("ground tree.asc") == expected
    expect run_command("ground -", input: top + "10 18 10\n") == expected
  })
}

test "a survey that can't be read is refused, with the reason" with scenarios {
  with_tool(() => {
    expect run_command("ground x") == refusal("\"x\": no such file or folder")
    expect run_command("ground -", input: "x,y,z\n")
      == refusal("there's no ncols line, so this isn't an ESRI ASCII grid of square cells")
    expect run_command("ground -", input: top + "1 2")
      == refusal("the file ends after 2 of its 3 heights")
    expect run_command("ground -", input: top + "1 2,5 3") == refusal(
      "row 1, column 2: \"2,5\" is neither the NODATA_value nor a height from -500 to 9000 m"
    )
  })
}

test "the filter's options decide what's kept as ground" with scenarios {
  with_tool(() => {
    expect run_command("ground tree.asc {each("--roughness 8", "--allowance 600")}").stdout
      == top + "10.00 18.00 10.00\n"

    thicket = top.replace("ncols 3", "ncols 5") + "10 18 18 18 10"
    expect run_command("ground - --window 3", input: thicket).stdout.contains("18.00")
    expect not run_command("ground - --window 3.01", input: thicket).stdout.contains("18.00")
  })
}
