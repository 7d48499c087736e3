// Prints the estimated ground as an ESRI ASCII grid, a band of rows at a time.
import parallel
import ./area { Area }
import ./cells { Cell }
import ./grid { Grid }
import ./header { Layout }
import ./height_writer
import ./sketch { Sketch }
import ./terrain { Filter, Ground }
import ./units

// A survey that's being passed from north to south, with a sketch of the part that's in use.
type Passing { survey: Grid, coarse: Sketch }
  claim @coarse.of == @survey.surface()

fn Passing.move_to(edit self, reach: Area) {
  @survey.forget_before(reach.top)
  @coarse.move_south(@survey, reach)
}

// This much text is written at once. It's still in the cache when the system copies it.
const write_bytes = 1 << 18

fn heading(layout: Layout) -> Text {
  "ncols {layout.columns}\nnrows {layout.rows}\n"
    + "xllcorner {units.meters_text(layout.west)}\n"
    + "yllcorner {units.meters_text(layout.south())}\n"
    + "cellsize {units.meters_text(layout.cell)}\nNODATA_value {height_writer.written_gap}\n"
}

// The tiles are of one height, from west to east.
fn write_tiles<E>(tiles: [Ground], add: nonblocking fn([u8]) fails E) {
  var text = List<u8>.filled(write_bytes + height_writer.widest_word * tiles[0].area.width, 0)
  var size: Size = 0
  var row = List<Cell>.filled(tiles[0].area.width, 0)
  for y in tiles[0].area.top..tiles[0].area.end() {
    for tile in tiles {
      if size >= write_bytes {
        add(text[..size])
        size = 0
      }

      tile.read(y, tile.area.left, edit row[..tile.area.width])
      size += height_writer.put_words(edit text[size..], row[..tile.area.width])
    }

    text[size - 1] = '\n'
  }

  add(text[..size])
}

// One core writes each band, while the others work out the next. A band has as many rows of tiles
// as it takes to have `least_tiles`.
fn write_in_tiles<E>(
  take whole: Grid,
  filter: Filter,
  width: Size,
  height: Size,
  least_tiles: Size,
  add: nonblocking fn([u8]) fails E,
) {
  require width > 0, height > 0, least_tiles > 0

  layout = copy whole.layout
  add(heading(layout))
  across = layout.columns.ceil_div(width)
  band_height = height * least_tiles.ceil_div(across)
  var bands = List<List<Ground>>.filled(2, [])
  var passing = Passing {
    coarse: Sketch(whole, Area { ..layout.area(), height: 0 }),
    survey: whole,
  }

  _ = bands.pipeline(
    layout.rows.ceil_div(band_height),
    (number, edit band) => {
      band.clear()
      rows = Area { ..layout.area(), top: number * band_height, height: band_height }.within(
        layout.area()
      )
      passing.move_to(terrain.reach(filter, layout, rows))
      band = parallel.filled_by(across * rows.height.ceil_div(height), i => {
        (left, top) = (i % across * width, rows.top + i / across * height)
        Ground(
          passing.survey,
          filter,
          passing.coarse,
          Area { left, top, width, height }.within(rows),
        )
      })

      true
    },
    (_, edit band) => for tiles in band.chunks(across) { write_tiles(tiles, add) },
  )
}

// A tile is one core's task, so a band needs several for each core. With just one row of tiles, a
// narrow survey would leave most cores idle.
const least_tiles_per_band = 24

pub fn write<E>(take survey: Grid, filter: Filter, add: nonblocking fn([u8]) fails E) {
  side = terrain.tile_side(filter, survey.layout)
  write_in_tiles(survey, filter, side, side, least_tiles_per_band, add)
}
