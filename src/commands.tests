// Runs the commands for the tests, and has the parts of their output that never change.
import server/scenarios { CommandResult, run_command, write_file }
import ./approach { Approach }
import ./main { with_tool }
import ./plain { meters }
import ./survey_files { SurveyFile }
import ./terrain { Filter }
import ./units { meters_text }

// Gives a survey to a command in a file and on standard input, and expects the same result of both.
pub fn run_on(file: SurveyFile, command: Str) -> CommandResult {
  write_file("survey.asc", file.text())
  result = run_command("{command} survey.asc")
  expect run_command("{command} -", input: file.text()) == result
  result
}

pub fn options_of(filter: Filter, plan: Approach) -> Text {
  "--from={plan.from} --to={plan.to} --height {meters(plan.height)} --slope {plan.slope} "
    + "--width {meters_text(2 * plan.half_width)} --splay {plan.splay} "
    + "--window {meters_text(filter.window)} --allowance {filter.allowance} "
    + "--roughness {meters(filter.roughness)}"
}

pub const csv_heading =
  "east,north,row,column,label,note,slope_m,surface_m,ground_m,above_slope_m\n"

pub const job_legend = """
  Each job is placed at its worst cell. Cut its growth down to Leave, measured from the ground.
  The ground is an estimate, so cut lower if need be, to take Trim off the top of the worst growth.
  Out and Side are measured from --from, looking toward --to. Size is east-west by north-south.
  Area is in square meters, and the rest are in meters.
  """

pub fn expect_sheet(file: SurveyFile, flags: Str, exit_code: u8, page: Str) {
  expected = CommandResult { exit_code, stdout: "{page}\n\n{job_legend}\n" }
  with_tool(() => { expect run_on(file, "jobs {flags}") == expected })
}
