// Every cell under the slope that isn't clear, as CSV.
import io
import ./findings { Row, Site }
import ./grid
import ./heights { put_meters }

const heading = "east,north,row,column,label,note,slope_m,surface_m,ground_m,above_slope_m\n"

fn put_row(edit out: List<u8>, site: Site, y: Int, row: Row) {
  layout = site.survey.layout
  for i, status in row.statuses {
    if status is :clear { continue }

    x = row.first + i
    put_meters(edit out, layout.center_east_cm(x))
    put_field(edit out, layout.center_north_cm(y))
    for number in [y + 1, x + 1] {
      out.push(',')
      out.extend_number(number, 10)
    }

    for word in [status.label, status.note] {
      out.push(',')
      out.extend(word)
    }

    if status is :unsurveyed {
      put_field(edit out, site.slope.limit(x, y))
      out.extend(",,,")
    } else {
      cell = site.reading(x, y)
      for cm in [cell.limit, cell.surface, cell.ground, cell.above()] { put_field(edit out, cm) }
    }

    out.push('\n')
  }
}

fn put_field(edit out: List<u8>, cm: Int) {
  out.push(',')
  put_meters(edit out, cm)
}

pub fn write(site: Site, rows: [Row], add: fn([u8]) fails io.Error) {
  add(heading)
  grid.write_rows(site.survey.layout, (edit text, y) => put_row(edit text, site, y, rows[y]), add)
}
