// The plain version, which is written from README.md's words and calls none of the real code.
import ./grid { Grid }
import ./heights { gap }
import ./terrain { Filter }

// A cell that wasn't surveyed is none.
pub type Heights = List<Int?>

pub fn heights_of(grid: Grid) -> Heights {
  grid.cells.map(cell => if cell == gap { none } else { Int(cell) })
}

// The surveyed heights within `radius` cells of one cell.
fn window(cells: Heights, columns: Int, at: Int, radius: Int) -> List<Int> {
  (x, y) = (at % columns, at / columns)
  var found = List<Int>()
  for row in max(y - radius, 0)..min(y + radius + 1, cells.size / columns) {
    for column in max(x - radius, 0)..min(x + radius + 1, columns) {
      if cells[row * columns + column] is some(height) { found.push(height) }
    }
  }

  found
}

fn opening(cells: Heights, columns: Int, radius: Int) -> Heights {
  lowest = List.filled_by(cells.size, at => {
    if cells[at] is none { none } else { window(cells, columns, at, radius).min() }
  })

  List.filled_by(cells.size, at => {
    if cells[at] is none { none } else { window(lowest, columns, at, radius).max() }
  })
}

pub data Estimate { ground: Heights, opened: Heights, radius: Int }

pub fn estimate(survey: Grid, filter: Filter) -> Estimate {
  surface = heights_of(survey)
  cell = survey.layout.cell
  var last = 1
  while (2 * last + 1) * cell < filter.window { last += 1 }

  var ground = copy surface, opened = copy surface, previous = 0
  for radius in 1..=last {
    if not radius.is_power_of_two() and radius != last { continue }
    wider = opening(surface, survey.layout.columns, radius)
    for at in 0..surface.size {
      (some(before), some(after)) = (opened[at], wider[at]) else continue

      // The allowance is rounded up to a centimeter. This compares in units of 10^-12 cm.
      allowed = i128(filter.allowance.units) * 1415 * (radius - previous) * cell
      excess = before - after - filter.roughness
      if i128(excess - 1) * 1_000_000_000_000 >= allowed { ground[at] = after }
    }

    opened = wider
    previous = radius
  }

  Estimate { ground, opened, radius: last }
}
