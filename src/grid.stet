// A grid of heights.
import io
import parallel
import ./header { Layout }
import ./heights { Cell }
import ./units

// The cells are in rows, from north to south. Each is a height in centimeters, or `heights.gap`.
pub data Grid { layout: Layout, cells: List<Cell> } where cells.size == layout.size()

pub fn Grid.row(self, row: Int) -> [Cell] { @cells.chunk(row, @layout.columns) }

// Passes each row's text to `add`, in order. The text is made on all cores, a batch at a time.
pub fn write_rows(
  layout: Layout,
  put_row: pure fn(edit List<u8>, Int),
  add: fn([u8]) fails io.Error,
) {
  batch = (1 << 20).ceil_div(layout.columns)
  for first in 0..layout.rows by batch {
    texts = parallel.filled_by(min(batch, layout.rows - first), i => {
      var text = List<u8>()
      put_row(edit text, first + i)
      text
    })

    for text in texts { add(text) }
  }
}

pub fn Grid.write(self, add: fn([u8]) fails io.Error) {
  add("ncols {@layout.columns}\nnrows {@layout.rows}\n")
  add("xllcorner {units.meters_text(@layout.west)}\n")
  add("yllcorner {units.meters_text(@layout.south())}\n")
  add("cellsize {units.meters_text(@layout.cell)}\nNODATA_value {heights.written_gap}\n")
  write_rows(@layout, (edit text, row) => heights.put_row(edit text, @row(row)), add)
}
