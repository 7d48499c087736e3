// The list of jobs that a cutting party takes into the field.
import parallel
import ./findings { Findings }
import ./header { CellSize }
import ./jobs { Job }
import ./report { Wording, meters }
import ./units { Length, meter }

const headings: List<Text> = [
  "Job", "Out", "Side", "East", "North", "Above", "Growth", "Leave", "Area", "Size", "Do",
]

const legend = """
  Each job is placed at its worst cell. Cut its growth down to Leave, measured from the ground.
  Out and Side are measured from --from, looking toward --to. Size is east-west by north-south.
  Area is in square meters, and the rest are in meters.
  """

// In square meters, rounded up.
fn area_of(cells: Int, cell: CellSize) -> Int {
  Int(-(-i128(cells) * cell * cell).floor_div(meter * meter))
}

expect area_of(100, meter / 10) == 1
expect area_of(101, meter / 10) == 2
expect area_of(1, units.farthest) == 10_000_000_000_000_000

fn columns_of(found: Findings, number: Int, job: Job) -> List<Text> {
  Wording { above, growth, east, north, out, side, size } = take Wording(found, job.patch)
  leave: Text = if job.leave is some(cm) { meters(cm) } else { "-" }
  area = area_of(job.patch.cells, found.layout.cell).with_commas()
  ["{number}", out, side, east, north, above, growth, leave, area, size, job.action()]
}

pub fn text(found: Findings, join: Length) -> Text {
  claim report.true_verdict(found).is_prefix_of(result)

  listed = jobs.find(found, join)
  if listed.is_empty() { return report.verdict(found) }
  lines = parallel.filled_by(listed.size, i => columns_of(found, i + 1, listed[i]))
  report.page_of(report.verdict(found), headings, lines, legend)
}
