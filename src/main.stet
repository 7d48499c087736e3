// The streams and the exit codes.
import cli
import io
import system
import ./approach { Approach }
import ./cell_list
import ./findings { Findings, Site }
import ./grid { Grid }
import ./grid_file
import ./ground_file
import ./options { Options }
import ./report
import ./sheet
import ./suspects { Sieve }
import ./terrain { Filter }
import ./units { Length, centimeter }

const exit_not_clear = 1
const exit_bad_input = 2
const exit_output_lost = 3

// Each holds the message for the user.
type Failure = bad_input(Text) | output_lost(Text)

fn read_survey(file: cli.FileOrDash) -> Grid {
  grid_file.read(file.path()) catch e { fail Failure.bad_input("{e}") }
}

fn sift_survey(file: cli.FileOrDash, filter: Filter, plan: Approach) -> Sieve {
  grid_file.fold(
    file.path(),
    layout => findings.sieve_for(layout, filter, plan),
    Sieve.add,
  ) catch e {
    fail Failure.bad_input("{e}")
  }
}

fn print(bytes: [u8]) {
  io.with_stdout(add => add(bytes)) catch e {
    fail Failure.output_lost("the output is incomplete: {e}")
  }
}

// Prints what the sieve found, and returns the exit code.
fn list_obstacles(take sieve: Sieve, filter: Filter, as_cells: Bool) -> u8 {
  require sieve.slope.approach.margin == 0  // Or else it would list rising cells too.
  claim if succeeds {
    is_clear = Site { survey: sieve.survey(), filter, slope: sieve.slope }.is_clear()
    sieve.survey().is_whole() and result == if is_clear { 0 } else { exit_not_clear }
  }

  found = Findings(sieve, filter)
  if as_cells {
    cell_list.write(found, print)

    // The list can't show what's beyond the survey, so an empty one mustn't stand alone.
    io.print_error(report.verdict(found).trim_end())
  } else {
    print(report.text(found))
  }

  if found.is_clear() { 0 } else { exit_not_clear }
}

// Prints the sheet of jobs, and returns the same exit code.
fn list_jobs(take sieve: Sieve, filter: Filter, join: Length, min_area: Size) -> u8 {
  claim if succeeds {
    is_clear = Site { survey: sieve.survey(), filter, slope: sieve.slope }.is_clear()
    sieve.survey().is_whole() and result == if is_clear { 0 } else { exit_not_clear }
  }

  found = Findings(sieve, filter)
  print(sheet.text(found, join, min_area))
  if found.is_clear() { 0 } else { exit_not_clear }
}

fn run(given: Options) -> u8 {
  match given.command {
    :obstacles(file, request, listing) => {
      sieve = sift_survey(file, given.filter(), request.approach())
      list_obstacles(sieve, given.filter(), listing.cells)
    }
    :jobs(file, request, planning) => {
      plan = Approach { ..request.approach(), margin: planning.margin.units }
      sieve = sift_survey(file, given.filter(), plan)
      list_jobs(sieve, given.filter(), planning.join.units * centimeter, planning.min_area)
    }
    :ground(file) => {
      ground_file.write(read_survey(file), given.filter(), print)
      0
    }
  }
}

fn report_error(exit_code: u8, message: Str) -> u8 {
  io.report(exit_code, "bareground: {system.unquoted_line(message)}")
}

fn main() -> u8 {
  given = cli.read<Options>("bareground") catch e { return cli.report(e) }
  run(given) catch failure {
    match failure {
      :bad_input(message) => report_error(exit_bad_input, message)
      :output_lost(message) => report_error(exit_output_lost, message)
    }
  }
}
