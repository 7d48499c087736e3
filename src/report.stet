// The report that people read.
import parallel
import ./clusters { Cluster }
import ./findings { Findings }
import ./patches { Patch }
import ./statuses { Status, cells_with }
import ./units { centimeter }

type Meters = Decimal(2)

pub fn meters(cm: Int) -> Text { Meters.units(cm).text() }

// How many of the cells under the slope have each status.
fn count_cells(found: Findings) -> List<Int> {
  claim result.size == Status.all.size, result.sum() == found.under
  claim every status: Status {
    status is :clear or result[Int(status)] == cells_with(found.runs, status)
  }

  var counts = List.filled(Status.all.size, 0)
  for run in found.runs { counts[Int(run.status)] += run.span.end - run.span.first }

  counts[Int(Status.clear)] += found.under - counts.sum()
  counts
}

pub spec fn true_verdict(found: Findings) -> [u8] {
  if found.site.is_clear() { "CLEAR\n".bytes } else { "NOT CLEAR\n".bytes }
}

// Says whether the approach is clear, and if it isn't, all the reasons why.
pub fn verdict(found: Findings) -> Text {
  claim true_verdict(found).is_prefix_of(result)

  by_status = count_cells(found)
  var counts = Map<Text, Int>()
  for status in Status.all {
    counts.get_or_insert(status.label.name, 0) += by_status[Int(status)]
  }

  var text = if found.is_clear() { "CLEAR\n" } else { "NOT CLEAR\n" }
  parts = counts.map((label, count) => "{count.with_commas()} {label}")
  text.add("Cells under the slope: {parts.join(", ")}.\n")
  for (side, distance) in found.slope.overhangs {
    text.add("The approach runs {meters(distance.ceil_div(centimeter))} m past the survey's ")
    text.add("{side.name} edge. That part is unsurveyed.\n")
  }

  text
}

// Rounded up to a tenth of a meter, so that no patch is said to have no size.
fn span(found: Findings, first: Int, last: Int) -> Text {
  units.meters_text(((last - first + 1) * found.layout.cell).round_up(10 * centimeter))
}

const patch_headings: List<Text> = [
  "Label", "Above", "Growth", "East", "North", "Out", "Side", "Cells", "Size", "Note",
]

const patch_legend = """
  Each line is a patch of touching cells, and gives the one that's farthest above the slope.
  Growth is its height over the estimated ground. Out and Side are measured from --from, looking
  toward --to. Size is east-west by north-south. All are in meters.
  """

// The columns that the report and the sheet of jobs both have.
pub data Wording {
  above: Text,
  growth: Text,
  east: Text,
  north: Text,
  out: Text,
  side: Text,
  size: Text,
}

pub fn Wording.new(found: Findings, cluster: Cluster, is_unsurveyed: Bool) -> Wording {
  (x, y) = (cluster.peak.column, cluster.peak.row)
  (east, north) = (found.layout.center_east_cm(x), found.layout.center_north_cm(y))
  (out, side) = cluster.peak.place(found)
  (above, growth) = if is_unsurveyed {
    (Text("?"), Text("?"))
  } else {
    (meters(cluster.peak.above), meters(cluster.peak.growth))
  }

  Wording {
    above,
    growth,
    east: meters(east),
    north: meters(north),
    out: "{out}",
    side: if side == 0 { "center" } else if side > 0 { "{side} right" } else { "{-side} left" },
    size: "{span(found, cluster.west, cluster.east)} x {span(found, cluster.north, cluster.south)}",
  }
}

fn columns_of(found: Findings, patch: Patch) -> List<Text> {
  claim result.size == patch_headings.size, result[0] == patch.status.label.name

  Wording { above, growth, east, north, out, side, size } =
    take Wording(found, patch.cluster, patch.status is :unsurveyed)
  cells = patch.cluster.cells.with_commas()
  [patch.status.label.name, above, growth, east, north, out, side, cells, size, patch.status.note]
}

// The first and last columns are aligned left, and the others right. All of the cells are ASCII.
spec fn aligned(cells: [Text], widths: [Int], i: Int) -> [u8] {
  opaque
  if not (0 <= i < cells.size) { return [] }
  cell = cells[i].bytes
  if i == cells.size - 1 {
    return if cell.is_empty() { [] } else { "  ".bytes + cell }
  }

  spare = (widths.get(i) else 0) - cell.size
  if i == 0 {
    cell + repeated_byte(' ', max(spare, 0))
  } else {
    repeated_byte(' ', max(spare + 2, 0)) + cell
  }
}

spec fn line_of(cells: [Text], widths: [Int]) -> [u8] {
  opaque
  range_list(0, cells.size).flat_map(i => aligned(cells, widths, i)) + ['\n']
}

fn add_spaces(edit out: Text, count: Int) {
  claim out.bytes == old out.bytes + repeated_byte(' ', max(count, 0))

  for _ in 0..count { out.push(' ') }
}

fn add_line(edit out: Text, cells: [Text], widths: [Int]) {
  claim out.bytes == old out.bytes + line_of(cells, widths)

  for i, cell in cells {
    invariant out.bytes == old out.bytes + range_list(0, i).flat_map(k => aligned(cells, widths, k))

    spec before = out.bytes
    if i == cells.size - 1 {
      if not cell.is_empty() { out.add("  {cell}") }
    } else if i == 0 {
      out.add(cell)
      add_spaces(edit out, widths[i] - cell.size)
    } else {
      add_spaces(edit out, widths[i] + 2 - cell.size)
      out.add(cell)
    }

    prove out.bytes == before + aligned(cells, widths, i)
  }

  out.push('\n')
}

// Whether a text has each of these lines of a table.
pub spec fn has_table(text: [u8], lines: [List<Text>]) -> Bool {
  any widths: List<Int>, at: Size {
    appears_at(text, lines.flat_map(line => line_of(line, widths)), at)
  }
}

pub fn page_of(take top: Text, headings: [Text], lines: [List<Text>], legend: Str) -> Text {
  claim top.bytes.is_prefix_of(result), has_table(result, lines)

  var widths = headings.map(heading => heading.size), out = top
  for line in lines {
    for i, cell in line { widths[i] = max(widths[i], cell.size) }
  }

  out.push('\n')
  add_line(edit out, headings, widths)
  spec before = out.bytes
  for done, line in lines {
    invariant out.bytes == before + lines[..done].flat_map(each => line_of(each, widths))

    add_line(edit out, line, widths)
  }

  out.add("\n{legend}\n")
  prove appears_at(out, lines.flat_map(line => line_of(line, widths)), before.size)
  out
}

pub fn text(found: Findings) -> Text {
  claim true_verdict(found).is_prefix_of(result)
  claim found.runs.is_empty()
    or has_table(result, patches.find(found).map(patch => columns_of(found, patch)))

  listed = patches.find(found)
  if listed.is_empty() { return verdict(found) }
  lines = parallel.map(listed, patch => columns_of(found, patch))
  page_of(verdict(found), patch_headings, lines, patch_legend)
}
