// Every cell under the slope that isn't clear, as CSV.
import parallel
import ./findings { Findings, Run }
import ./heights { put_meters }

const heading = "east,north,row,column,label,note,slope_m,surface_m,ground_m,above_slope_m\n"

fn put_run(edit out: List<u8>, found: Findings, run: Run) {
  (y, readings) = (run.span.row, found.readings_of(run))
  for x in run.span.first..run.span.end {
    put_meters(edit out, found.layout.center_east_cm(x))
    put_field(edit out, found.layout.center_north_cm(y))
    for number in [y + 1, x + 1] {
      out.push(',')
      out.extend_number(number, 10)
    }

    for word in [run.status.label, run.status.note] {
      out.push(',')
      out.extend(word)
    }

    if readings is some(cells) {
      cell = cells[x - run.span.first]
      for cm in [Int(cell.limit), cell.surface, cell.ground, cell.above()] {
        put_field(edit out, cm)
      }
    } else {
      put_field(edit out, found.slope.limit(x, y))
      out.extend(",,,")
    }

    out.push('\n')
  }
}

fn put_field(edit out: List<u8>, cm: Int) {
  out.push(',')
  put_meters(edit out, cm)
}

pub fn write<E>(found: Findings, add: fn([u8]) fails E) {
  add(heading)
  for batch in found.runs.chunks(2048) {
    texts = parallel.map(batch.chunks(64).list(), runs => {
      var text = List<u8>()
      for run in runs { put_run(edit text, found, run) }
      text
    })

    for text in texts { add(text) }
  }
}
