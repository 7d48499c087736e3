// The report that people read.
import parallel
import ./findings { Findings, Status }
import ./patches { Patch }
import ./units { centimeter }

type Meters = Decimal(2)

fn meters(cm: Int) -> Text { Meters.units(cm).text() }

// Says whether the approach is clear, and if it isn't, all the reasons why.
pub fn verdict(found: Findings) -> Text {
  var counts = Map<Text, Int>(), by_status = List.filled(Status.all.size, 0)
  for run in found.runs { by_status[Int(run.status)] += run.span.end - run.span.first }
  by_status[Int(Status.clear)] = found.under - by_status.sum()

  for status in Status.all {
    counts.get_or_insert(status.label, 0) += by_status[Int(status)]
  }

  var text = if found.is_clear() { "CLEAR\n" } else { "NOT CLEAR\n" }
  parts = counts.map((label, count) => "{count.with_commas()} {label}")
  text.add("Cells under the slope: {parts.join(", ")}.\n")
  for (side, distance) in found.slope.overhangs {
    text.add("The approach runs {meters(distance.ceil_div(centimeter))} m past the survey's ")
    text.add("{side.name} edge. That part is unsurveyed.\n")
  }

  text
}

// Rounded up to a tenth of a meter, so that no patch is said to have no size.
fn span(found: Findings, first: Int, last: Int) -> Text {
  units.meters_text(((last - first + 1) * found.layout.cell).round_up(10 * centimeter))
}

fn whole(meters: F64) -> Int { meters.round().to_int() else panic("it's within the map") }

const headings: List<Text> = [
  "Label", "Above", "Growth", "East", "North", "Out", "Side", "Cells", "Size", "Note",
]

const legend = """
  Each line is a patch of touching cells, and gives the one that's farthest above the slope.
  Growth is its height over the estimated ground. Out and Side are measured from --from, looking
  toward --to. Size is east-west by north-south. All are in meters.
  """

fn columns_of(found: Findings, patch: Patch) -> List<Text> {
  (x, y) = (patch.peak.column, patch.peak.row)
  (east, north) = (found.layout.center_east_cm(x), found.layout.center_north_cm(y))
  (out, right) = found.slope.approach.locate(east, north)
  side = whole(right)
  (above, growth) = if patch.status is :unsurveyed {
    (Text("?"), Text("?"))
  } else {
    (meters(patch.peak.above), meters(patch.peak.growth))
  }

  [
    patch.status.label,
    above,
    growth,
    meters(east),
    meters(north),
    "{whole(out)}",
    if side == 0 { "center" } else if side > 0 { "{side} right" } else { "{-side} left" },
    patch.cells.with_commas(),
    "{span(found, patch.west, patch.east)} x {span(found, patch.north, patch.south)}",
    patch.status.note,
  ]
}

// The first and last columns are aligned left, and the others right. All of the cells are ASCII.
fn add_line(edit out: Text, cells: [Text], widths: [Int]) {
  for i, cell in cells[..cells.size - 1] {
    if i == 0 { out.add(cell) }
    for _ in cell.size..widths[i] + if i == 0 { 0 } else { 2 } { out.push(' ') }
    if i > 0 { out.add(cell) }
  }

  note = cells[cells.size - 1]
  if not note.is_empty() { out.add("  {note}") }
  out.push('\n')
}

pub fn text(found: Findings) -> Text {
  listed = patches.find(found)
  if listed.is_empty() { return verdict(found) }

  lines = parallel.map(listed, patch => columns_of(found, patch))
  var widths = headings.map(heading => heading.size), out = "{verdict(found)}\n"
  for line in lines {
    for i, cell in line { widths[i] = max(widths[i], cell.size) }
  }

  add_line(edit out, headings, widths)
  for line in lines { add_line(edit out, line, widths) }
  out.add("\n{legend}\n")
  out
}
