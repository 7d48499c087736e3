// Every cell under the slope that isn't clear, as CSV.
import ./findings { Findings }
import ./height_writer { in_meters, put_meters }
import ./statuses { Run }

const heading = "east,north,row,column,label,note,slope_m,surface_m,ground_m,above_slope_m\n"

spec fn field(cm: Int) -> [u8] { [','] + in_meters(cm) }

// The heights in a cell's line. All but the ground are taken from the survey and the slope.
spec fn heights_of(found: Findings, run: Run, x: Int) -> [u8] {
  opaque
  (limit, surface) = (found.slope.ceiling(x, run.span.row), found.site.survey.at(x, run.span.row))
  if run.status is :unsurveyed { return field(limit) + ",,,".bytes }
  ground = (found.readings.get(run.tile) else []).get(run.at + x - run.span.first)?.ground else 0
  field(limit) + field(surface) + field(ground) + field(surface - limit)
}

spec fn line_of(found: Findings, run: Run, x: Int) -> [u8] {
  opaque
  y = run.span.row
  in_meters(found.layout.east_cm(x))
    + field(found.layout.north_cm(y))
    + ",{y + 1},{x + 1},{run.status.label.name},{run.status.note}".bytes
    + heights_of(found, run, x)
    + ['\n']
}

spec fn run_lines(found: Findings, run: Run) -> [u8] {
  range_list(run.span.first, run.span.end).flat_map(x => line_of(found, run, x))
}

spec fn lines_of(found: Findings, runs: [Run]) -> [u8] {
  runs.flat_map(run => run_lines(found, run))
}

fn put_run(edit out: List<u8>, found: Findings, run: Run) {
  proved require found.site.is_true(run, found.readings)
  claim out == old out + run_lines(found, run)

  (y, readings) = (run.span.row, found.readings_of(run))

  // These fields are the same for the whole run.
  var place = List<u8>()
  put_field(edit place, found.layout.center_north_cm(y))
  place.extend(",{y + 1},")
  words = ",{run.status.label.name},{run.status.note}"

  for x in run.span.first..run.span.end {
    invariant out == old out + range_list(run.span.first, x).flat_map(at => line_of(found, run, at))

    spec before = out
    put_meters(edit out, found.layout.center_east_cm(x))
    out.extend(place)
    out.extend_number(x + 1, 10)
    out.extend(words)
    if readings is some(cells) {
      cell = cells[x - run.span.first]
      for cm in [Int(cell.limit), cell.surface, cell.ground, cell.above()] {
        put_field(edit out, cm)
      }
    } else {
      put_field(edit out, found.slope.limit(x, y))
      out.extend(",,,")
    }

    out.push('\n')
    prove out == before + line_of(found, run, x)
  }
}

inline fn put_field(edit out: List<u8>, cm: Int) {
  claim out == old out + field(cm)

  out.push(',')
  put_meters(edit out, cm)
}

spec fn are_cuts(cuts: [Size], end: Int) -> Bool {
  every j in 0..cuts.size {
    every i in 0..=j { cuts[i] <= cuts[j] <= end }
  }
}

// Divides runs into groups that each have at least `cells`, apart from the last. Returns where each
// group starts, and then where the last one ends.
fn cuts_of(runs: [Run], cells: Size) -> List<Size> {
  claim result.first() == 0, result.last() == runs.size
  claim are_cuts(result, runs.size)

  var cuts: List<Size> = [0], count = 0
  for i, run in runs {
    count += run.span.end - run.span.first
    if count < cells and i + 1 < runs.size { continue }
    cuts.push(i + 1)
    count = 0
  }

  cuts
}

// Makes `text` the lines of the runs from `first` up to `end`.
fn set_lines(edit text: List<u8>, found: Findings, first: Size, end: Size) {
  require first <= end <= found.runs.size
  claim text == lines_of(found, found.runs[first..end])

  text.clear()
  for run in found.runs[first..end] { put_run(edit text, found, run) }
}

spec fn joined(texts: [List<u8>]) -> [u8] {
  opaque
  texts.flat_map(text => text)
}

// Makes a text for each group, on all cores.
fn set_groups(edit texts: List<List<u8>>, found: Findings, cuts: [Size]) {
  proved require cuts.size > 0, are_cuts(cuts, found.runs.size)
  claim joined(texts) == lines_of(found, found.runs[cuts[0]..cuts[cuts.size - 1]])

  texts.truncate(cuts.size - 1)
  texts.grow_to(cuts.size - 1, [])
  texts.parallel_each((i, edit text) => set_lines(edit text, found, cuts[i], cuts[i + 1]))

  prove every i in 0..cuts.size {
    texts[..i].flat_map(text => text) == lines_of(found, found.runs[cuts[0]..cuts[i]])
  }
}

// `proof_only` can't be in the same function as a closure that has a `spec` line.
fn nothing_yet() -> ProofOnly<List<u8>> { proof_only([]) }

// All of the output goes through here, so that claims can say what it was.
fn send<E>(bytes: [u8], edit sent: ProofOnly<List<u8>>, add: nonblocking fn([u8]) fails E) {
  claim if succeeds { sent == old sent + bytes }

  add(bytes)
  sent = proof_only(sent + bytes)
}

fn send_all<E>(
  texts: [List<u8>],
  edit sent: ProofOnly<List<u8>>,
  add: nonblocking fn([u8]) fails E,
) {
  claim if succeeds { sent == old sent + joined(texts) }

  for text in texts { send(text, edit sent, add) }
}

// The lines of the batches from `first` up to `end`.
spec fn batch_lines(found: Findings, cuts: [Size], batch: Size, first: Int, end: Int) -> [u8] {
  opaque
  (from, to) =
    (cuts.get(first * batch) else found.runs.size, cuts.get(end * batch) else found.runs.size)
  if from <= to <= found.runs.size { lines_of(found, found.runs[from..to]) } else { [] }
}

proof fn one_more_batch(found: Findings, cuts: [Size], batch: Size, done: Int) {
  require done >= 0, cuts.first() == 0, are_cuts(cuts, found.runs.size)
  claim batch_lines(found, cuts, batch, 0, done + 1)
    == batch_lines(found, cuts, batch, 0, done) + batch_lines(found, cuts, batch, done, done + 1)
}

fn set_batch(edit texts: List<List<u8>>, found: Findings, cuts: [Size], batch: Size, number: Size) {
  proved require are_cuts(cuts, found.runs.size), cuts.last() == found.runs.size
  require number * batch < cuts.size
  claim joined(texts) == batch_lines(found, cuts, batch, number, number + 1)

  set_groups(edit texts, found, cuts[number * batch..=min((number + 1) * batch, cuts.size - 1)])
}

// One core writes each batch of groups, while the others make the next one's text.
fn write_in_groups<E>(
  found: Findings,
  cells: Size,
  batch: Size,
  add: nonblocking fn([u8]) fails E,
) -> ProofOnly<List<u8>> {
  require batch > 0

  // It sends one line for each cell of each run, and nothing else but the heading.
  claim if succeeds { result == heading.bytes + lines_of(found, found.runs) }

  var sent = nothing_yet()
  send(heading, edit sent, add)
  cuts = cuts_of(found.runs, cells)
  groups = cuts.size - 1
  var batches = List<List<List<u8>>>.filled(2, [])
  spec var done = 0
  spec var made = batches[0]
  count = groups.ceil_div(batch)
  _total = batches.pipeline(
    count,
    (number, edit texts) => {
      set_batch(edit texts, found, cuts, batch, number)
      spec made = texts
      true
    },
    (_number, edit texts) => {
      invariant sent == heading.bytes + batch_lines(found, cuts, batch, 0, done)

      prove done == _number
      prove texts == made  // These are the texts that the first stage has just made.
      prove joined(texts) == batch_lines(found, cuts, batch, done, done + 1)
      proof one_more_batch(found, cuts, batch, done)
      send_all(texts, edit sent, add)
      spec done += 1
    },
  )

  sent
}

// A group is one core's task. This makes it some 75 KB of text, which is worth handing to a core.
const cells_per_group = 1024

// This gives each core several groups, so that they finish at about the same time. Only two batches
// are in memory at once, however long the list is.
const groups_per_batch = 24

pub fn write<E>(found: Findings, add: nonblocking fn([u8]) fails E) {
  _ = write_in_groups(found, cells_per_group, groups_per_batch, add)
}
