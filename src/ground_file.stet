// Prints the estimated ground as an ESRI ASCII grid, a band of rows at a time.
import parallel
import ./grid { Grid }
import ./header { Layout }
import ./heights { Cell }
import ./terrain { Filter }
import ./units
import ./windows { Area }

data Tile { area: Area, cells: List<Cell> }

// This much text is written at once. It's still in the cache when the system copies it.
const write_bytes = 1 << 18

fn heading(layout: Layout) -> Text {
  "ncols {layout.columns}\nnrows {layout.rows}\n"
    + "xllcorner {units.meters_text(layout.west)}\n"
    + "yllcorner {units.meters_text(layout.south())}\n"
    + "cellsize {units.meters_text(layout.cell)}\nNODATA_value {heights.written_gap}\n"
}

// `band` is tiles of one height, from west to east.
fn write_band<E>(band: [Tile], add: nonblocking fn([u8]) fails E) {
  var text = List<u8>.filled(write_bytes + heights.widest_word * band[0].area.width, 0)
  var size: Size = 0
  for y in 0..band[0].area.height {
    for tile in band {
      if size >= write_bytes {
        add(text[..size])
        size = 0
      }

      size += heights.put_words(edit text[size..], tile.cells.chunk(y, tile.area.width))
    }

    text[size - 1] = '\n'
  }

  add(text[..size])
}

// One core writes each band, while the others work out the next.
fn write_in_tiles<E>(
  survey: Grid,
  filter: Filter,
  width: Size,
  height: Size,
  add: nonblocking fn([u8]) fails E,
) {
  require width > 0, height > 0

  layout = survey.layout
  add(heading(layout))
  var bands = List<List<Tile>>.filled(2, [])
  _ = bands.pipeline(
    layout.rows.ceil_div(height),
    (down, edit band) => {
      band.clear()
      band = parallel.filled_by(layout.columns.ceil_div(width), across => {
        (left, top) = (across * width, down * height)
        area = Area {
          left,
          top,
          width: min(width, layout.columns - left),
          height: min(height, layout.rows - top),
        }

        Tile { area, cells: terrain.ground_in(survey, filter, area) }
      })

      true
    },
    (_, edit band) => write_band(band, add),
  )
}

pub fn write<E>(survey: Grid, filter: Filter, add: nonblocking fn([u8]) fails E) {
  (width, height) = terrain.tile_size(filter, survey.layout)
  write_in_tiles(survey, filter, width, height, add)
}
