// The list of jobs that a cutting party takes into the field.
import parallel
import ./findings { Findings }
import ./header { CellSize }
import ./jobs { Job }
import ./report { Wording, meters }
import ./units { Length, meter }

const headings: List<Text> = [
  "Job", "Out", "Side", "East", "North", "Above", "Growth", "Leave", "Trim", "Area", "Size", "Do",
]

const legend = """
  Each job is placed at its worst cell. Cut its growth down to Leave, measured from the ground.
  The ground is an estimate, so cut lower if need be, to take Trim off the top of the worst growth.
  Out and Side are measured from --from, looking toward --to. Size is east-west by north-south.
  Area is in square meters, and the rest are in meters.
  """

// In square meters, rounded up.
fn area_of(cells: Int, cell: CellSize) -> Int {
  Int(-(-i128(cells) * cell * cell).floor_div(meter * meter))
}

expect area_of(100, meter / 10) == 1
expect area_of(101, meter / 10) == 2
expect area_of(1, units.farthest) == 10_000_000_000_000_000

fn columns_of(found: Findings, number: Int, job: Job) -> List<Text> {
  Wording { above, growth, east, north, out, side, size } =
    take Wording(found, job.cluster, job.is_survey())
  (leave, trim) = if job.cut is some(cut) {
    (meters(cut.leave), meters(cut.trim))
  } else {
    (Text("-"), Text("-"))
  }

  area = area_of(job.cluster.cells, found.layout.cell).with_commas()
  ["{number}", out, side, east, north, above, growth, leave, trim, area, size, job.action()]
}

// Any other job stays however small it is, since its Area may be just the tip of a tall tree.
fn is_left_off(job: Job, cell: CellSize, min_area: Size) -> Bool {
  job.is_survey() and area_of(job.cluster.cells, cell) < min_area
}

// `kept` has the positions, in the full list, of the jobs that stay in the table.
data Shortlist { kept: List<Size> = [], left_off: Size = 0, area_left_off: Int = 0 }

fn Shortlist.new(found: Findings, listed: [Job], min_area: Size) -> Shortlist {
  proved require every job in listed { job.hides_nothing(found.site) }

  // Rule 12: a job is kept once, in its place in the order, or else it's counted.
  claim every i in result.kept { i < listed.size }
  claim every k in 1..result.kept.size { result.kept[k - 1] < result.kept[k] }
  claim every i, job in listed {
    result.kept.has(i) != is_left_off(job, found.layout.cell, min_area)
  }

  claim result.kept.size + result.left_off == listed.size
  claim result.area_left_off == listed.sum(job => {
    cell = found.layout.cell
    if is_left_off(job, cell, min_area) { area_of(job.cluster.cells, cell) } else { 0 }
  })

  // Rules 2 and 12: no obstacle is hidden from the party, and nor is any growth to cut.
  claim every i, job in listed {
    if job.has_obstacle(found.site) or job.has_growth_to_cut(found.site) { result.kept.has(i) }
  }

  cell = found.layout.cell
  var short = Shortlist {}
  for i, job in listed {
    if is_left_off(job, cell, min_area) {
      short.left_off += 1
      short.area_left_off += area_of(job.cluster.cells, cell)
    } else {
      short.kept.push(i)
    }
  }

  short
}

pub fn text(found: Findings, join: Length, min_area: Size) -> Text {
  claim report.true_verdict(found).is_prefix_of(result)
  claim {
    full = jobs.find(found, join)
    kept = Shortlist(found, full, min_area).kept
    kept.is_empty() or report.has_table(result, kept.map(i => columns_of(found, i + 1, full[i])))
  }

  listed = jobs.find(found, join)
  short = Shortlist(found, listed, min_area)
  var top = report.verdict(found)
  if short.left_off > 0 {
    top.add("Small jobs left off: {short.left_off.with_commas()}, ")
    top.add("with an Area of {short.area_left_off.with_commas()} in all.\n")
  }

  if short.kept.is_empty() { return top }
  lines = parallel.map(short.kept, i => columns_of(found, i + 1, listed[i]))
  report.page_of(top, headings, lines, legend)
}
