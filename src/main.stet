// The command line, the streams and the exit codes.
import cli
import io
import system
import ./grid

// Checks a height survey, and prints it in whole centimeters.
data Options { survey: cli.FileOrDash }

Options is cli.Cli { survey as "SURVEY" }

const exit_bad_input = 2
const exit_output_lost = 3

fn report_error(exit_code: u8, message: Str) -> u8 {
  io.report(exit_code, "bareground: {system.unquoted_line(message)}")
}

fn main() -> u8 {
  options = cli.read<Options>("bareground") catch e { return cli.report(e) }
  survey = grid.read(io.reader_or_stdin(options.survey.path())) catch e {
    return report_error(exit_bad_input, "{e}")
  }

  io.with_stdout(add => survey.write(add)) catch e {
    return report_error(exit_output_lost, "the output is incomplete: {e}")
  }

  0
}
