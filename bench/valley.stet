// Prints a made-up drone survey of a highland valley, to time the program on: 3 km by 1 km at
// 12.5 cm a cell, which is 1.7 GB. README.md says how to use it.
import io
import parallel
import random

const columns = 24_000
const rows = 8000
const cell = 0.125

// A tree or a gap. Like everything here, it's in meters from the northwest corner.
data Disc { x: F64, y: F64, radius: F64, height: F64 }

fn scatter(edit rng: random.Rng, count: Int, narrowest: F64, widest: F64) -> List<Disc> {
  List.filled_by(count, _ => Disc {
    x: 3000.0 * rng.float(),
    y: 1000.0 * rng.float(),
    radius: narrowest + (widest - narrowest) * rng.float(),
    height: 6.0 + 19.0 * rng.float(),
  })
}

// Calls `visit` with each column that a disc covers in a row, and how near that is to its center.
fn Disc.each_column(self, y: F64, visit: fn(Int, F64)) {
  if (y - @y).abs() >= @radius { return }
  first = ((@x - @radius) / cell).to_int_clamped(0, columns)
  for column in first..((@x + @radius) / cell + 1.0).to_int_clamped(0, columns) {
    inward = 1.0 - ((F64(column) * cell - @x).hypot(y - @y) / @radius).powi(2)
    if inward > 0.0 { visit(column, inward) }
  }
}

fn land(x: F64, y: F64) -> F64 {
  side = (y - 500.0 - 40.0 * (x / 600.0).sin()).abs() / 500.0
  spur = (1.0 - (x / 190.0 + y / 700.0).sin().abs()).powi(2)
  1450.0
    + 0.025 * x
    + 110.0 * side * side
    + 60.0 * spur * side
    + 0.8 * (x / 17.0).sin() * (y / 23.0).sin()
}

fn border(along: F64) -> F64 {
  14.0 + 8.0 * (along / 37.0).sin() + 4.0 * (along / 3.1).sin()
}

fn row_text(row: Int, trees: [Disc], gaps: [Disc]) -> List<u8> {
  var rng = random.new(row)
  y = F64(row) * cell
  bare = List.filled_by(columns, column => land(F64(column) * cell, y))
  var heights = List<F64?>.filled_by(columns, column => {
    x = F64(column) * cell
    is_grass = (x / 83.0 + (y / 50.0).sin()).sin() * (y / 61.0).sin() > 0.45
    grass = if is_grass { 0.6 + 1.2 * rng.float() } else { 0.0 }
    is_inside = min(x, 3000.0 - x) > border(y) and min(y, 1000.0 - y) > border(x)
    if is_inside { bare[column] + grass + 0.06 * rng.float() } else { none }
  })

  for tree in trees {
    tree.each_column(y, (column, inward) => {
      crown = bare[column] + tree.height * (0.4 + 0.6 * inward.sqrt()) - 0.5 * rng.float()
      heights[column] = heights[column].map(height => max(height, crown))
    })
  }

  for gap in gaps {
    gap.each_column(y, (column, _) => { heights[column] = none })
  }

  words = heights.map(height => if height is some(meters) { meters.to_fixed(3) } else { "-9999" })
  concat([words.join(" "), "\n"])
}

fn main() {
  var rng = random.new(1)
  (trees, gaps) = (scatter(edit rng, 4000, 1.5, 6.0), scatter(edit rng, 300, 0.5, 3.0))
  io.write_stdout("ncols {columns}\nnrows {rows}\nxllcorner 254000\nyllcorner 9312000\n")
  io.write_stdout("cellsize {cell}\nNODATA_value -9999\n")
  for first in 0..rows by 100 {
    for text in parallel.filled_by(100, i => row_text(first + i, trees, gaps)) {
      io.write_stdout(text)
    }
  }
}
