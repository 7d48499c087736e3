// The streams and the exit codes.
import cli
import io
import system
import ./approach { Approach }
import ./cell_list
import ./findings { Findings }
import ./grid { Grid }
import ./grid_file
import ./ground_file
import ./options { Options }
import ./report
import ./sheet
import ./sites { Site }
import ./suspects { Sieve }
import ./terrain { Filter }
import ./units { Length, centimeter }

const exit_not_clear = 1
const exit_bad_input = 2
const exit_output_lost = 3

// Each holds the message for the user.
type Failure = bad_input(Text) | output_lost(Text)

fn read_survey(file: cli.FileOrDash) -> Grid {
  grid_file.read(file.path()) catch e { fail Failure.bad_input("{e}") }
}

fn sift_survey(file: cli.FileOrDash, filter: Filter, plan: Approach) -> Sieve {
  grid_file.fold(
    file.path(),
    layout => findings.sieve_for(layout, filter, plan),
    Sieve.add,
  ) catch e {
    fail Failure.bad_input("{e}")
  }
}

fn print(bytes: [u8]) {
  io.with_stdout(add => add(bytes)) catch e {
    fail Failure.output_lost("the output is incomplete: {e}")
  }
}

// The ways to print what's under an approach.
type Output = report | cell_list | sheet(join: Length, min_area: Size)

// Prints what the sieve found, and returns the exit code.
fn print_findings(take sieve: Sieve, filter: Filter, output: Output) -> u8 {
  // With a margin, the others would list rising cells too.
  require output is :sheet(_, _) or sieve.slope.approach.margin == 0
  claim if succeeds {
    is_clear = Site { survey: sieve.survey(), filter, slope: sieve.slope }.is_clear()
    sieve.survey().is_whole() and result == if is_clear { 0 } else { exit_not_clear }
  }

  found = Findings(sieve, filter)
  match output {
    :report => print(report.text(found))
    :sheet(join, min_area) => print(sheet.text(found, join, min_area))
    :cell_list => {
      cell_list.write(found, print)

      // The list can't show what's beyond the survey, so an empty one mustn't stand alone.
      io.print_error(report.verdict(found).trim_end())
    }
  }

  if found.is_clear() { 0 } else { exit_not_clear }
}

fn run(given: Options) -> u8 {
  match given.command {
    :obstacles(file, request, listing) => {
      sieve = sift_survey(file, given.filter(), request.approach())
      print_findings(sieve, given.filter(), if listing.cells { :cell_list } else { :report })
    }
    :jobs(file, request, planning) => {
      plan = Approach { ..request.approach(), margin: planning.margin.units }
      sieve = sift_survey(file, given.filter(), plan)
      join = planning.join.units * centimeter
      print_findings(sieve, given.filter(), :sheet(join, planning.min_area))
    }
    :ground(file) => {
      ground_file.write(read_survey(file), given.filter(), print)
      0
    }
  }
}

fn report_error(exit_code: u8, message: Str) -> u8 {
  io.report(exit_code, "bareground: {system.unquoted_line(message)}")
}

fn main() -> u8 {
  given = cli.read<Options>("bareground") catch e { return cli.report(e) }
  run(given) catch failure {
    match failure {
      :bad_input(message) => report_error(exit_bad_input, message)
      :output_lost(message) => report_error(exit_output_lost, message)
    }
  }
}
