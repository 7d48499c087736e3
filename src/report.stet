// The report that people read.
import ./findings { Row, Site, Status }
import ./units { centimeter }

type Meters = Decimal(2)

fn meters(cm: Int) -> Text { Meters.units(cm).text() }

// Says whether the approach is clear, and if it isn't, all the reasons why.
pub fn verdict(site: Site, rows: [Row]) -> Text {
  var counts = Map<Text, Int>(), by_status = List.filled(Status.all.size, 0)
  for row in rows {
    for status in row.statuses { by_status[Int(status)] += 1 }
  }

  for status in Status.all {
    counts.get_or_insert(status.label, 0) += by_status[Int(status)]
  }

  var text = if site.is_clear(rows) { "CLEAR\n" } else { "NOT CLEAR\n" }
  parts = counts.map((label, count) => "{count.with_commas()} {label}")
  text.add("Cells under the slope: {parts.join(", ")}.\n")
  for (side, distance) in site.slope.overhangs {
    text.add("The approach runs {meters(distance.ceil_div(centimeter))} m past the survey's ")
    text.add("{side.name} edge. That part is unsurveyed.\n")
  }

  text
}
