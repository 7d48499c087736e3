// Every cell under the slope that isn't clear, as CSV.
import ./findings { Findings, Run }
import ./heights { put_meters }

const heading = "east,north,row,column,label,note,slope_m,surface_m,ground_m,above_slope_m\n"

fn put_run(edit out: List<u8>, found: Findings, run: Run) {
  (y, readings) = (run.span.row, found.readings_of(run))

  // These fields are the same for the whole run.
  var place = List<u8>()
  put_field(edit place, found.layout.center_north_cm(y))
  place.extend(",{y + 1},")
  words = ",{run.status.label},{run.status.note}"

  for x in run.span.first..run.span.end {
    put_meters(edit out, found.layout.center_east_cm(x))
    out.extend(place)
    out.extend_number(x + 1, 10)
    out.extend(words)
    if readings is some(cells) {
      cell = cells[x - run.span.first]
      for cm in [Int(cell.limit), cell.surface, cell.ground, cell.above()] {
        put_field(edit out, cm)
      }
    } else {
      put_field(edit out, found.slope.limit(x, y))
      out.extend(",,,")
    }

    out.push('\n')
  }
}

inline fn put_field(edit out: List<u8>, cm: Int) {
  out.push(',')
  put_meters(edit out, cm)
}

// Divides runs into groups that each have at least `cells`, apart from the last.
fn in_groups(runs: [Run], cells: Size) -> List<[Run]> {
  var groups = List<[Run]>(), first = 0, count = 0
  for i, run in runs {
    count += run.span.end - run.span.first
    if count < cells and i + 1 < runs.size { continue }
    groups.push(runs[first..i + 1])
    (first, count) = (i + 1, 0)
  }

  groups
}

// One core writes each batch of groups, while the others make the next one's text.
fn write_in_groups<E>(
  found: Findings,
  cells: Size,
  batch: Size,
  add: nonblocking fn([u8]) fails E,
) {
  require batch > 0

  add(heading)
  groups = in_groups(found.runs, cells)
  var batches = List.filled(2, List<List<u8>>.filled(batch, []))
  _ = batches.pipeline(
    groups.size.ceil_div(batch),
    (number, edit texts) => {
      texts.parallel_each((i, edit text) => {
        text.clear()
        runs = groups.get(number * batch + i) else return
        for run in runs { put_run(edit text, found, run) }
      })

      true
    },
    (_, edit texts) => for text in texts { add(text) },
  )
}

pub fn write<E>(found: Findings, add: nonblocking fn([u8]) fails E) {
  write_in_groups(found, 1024, 24, add)
}
