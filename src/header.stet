// The lines at the top of an ESRI ASCII grid, which say where its cells are.
import ./area { Area }
import ./units { Coordinate, centimeter, farthest, meter }

// A cell under a millimeter means that the grid is in degrees.
pub type CellSize = Int where meter / 1000 <= it <= farthest

// The number of cells along one side of a grid.
pub type Count = Int where 1 <= it < 1 << 31

// Row 0 is the northernmost, and column 0 the westernmost.
pub data Layout { columns: Count, rows: Count, west: Coordinate, north: Coordinate, cell: CellSize }
  where columns * i128(cell) <= farthest, rows * i128(cell) <= farthest

pub fn Layout.size(self) -> Int { @columns * @rows }
pub fn Layout.area(self) -> Area { Area { left: 0, top: 0, width: @columns, height: @rows } }
pub fn Layout.east(self) -> Int { @west + @columns * @cell }
pub fn Layout.south(self) -> Int { @north - @rows * @cell }

pub spec fn Layout.has(self, column: Int, row: Int) -> Bool {
  0 <= column < @columns and 0 <= row < @rows
}

// How many cells come before this one in the file.
pub spec fn Layout.number(self, column: Int, row: Int) -> Int { row * @columns + column }

// A cell's center, to the nearest centimeter.
pub spec fn Layout.east_cm(self, column: Int) -> Int {
  nearest_cm(@west + (2 * column + 1) * @cell / 2)
}

pub spec fn Layout.north_cm(self, row: Int) -> Int {
  nearest_cm(@north - ((2 * row + 1) * @cell).ceil_div(2))
}

spec fn nearest_cm(distance: Int) -> Int { (distance + centimeter / 2).floor_div(centimeter) }

pub fn Layout.center_east_cm(self, column: Size) -> Int {
  claim result == @east_cm(column)

  (@west + column * @cell + @cell / 2 + centimeter / 2).floor_div(centimeter)
}

pub fn Layout.center_north_cm(self, row: Size) -> Int {
  claim result == @north_cm(row)

  (@north - (row + 1) * @cell + @cell / 2 + centimeter / 2).floor_div(centimeter)
}

// `gap_marker` is the number that stands in a cell that wasn't surveyed.
pub data Header { layout: Layout, gap_marker: F64 }

const usual_gap_marker = -9999.0

pub type Key =
  | ncols
  | nrows
  | xllcorner
  | xllcenter
  | yllcorner
  | yllcenter
  | cellsize
  | nodata_value

pub type Problem =
  | missing(Key)
  | repeated(Key)
  | bad_value(Key)
  | both(Key, Key)
  | tiny_cells
  | too_wide

pub Problem is Shown {
  fn text(self) -> Text {
    match self {
      :missing(key) =>
        "there's no {key.name} line, so this isn't an ESRI ASCII grid of square cells"
      :repeated(key) => "the header has two {key.name} lines"
      :bad_value(key) => "the header's {key.name} isn't a number that it can be"
      :both(corner, center) => "the header has both {corner.name} and {center.name}"
      :tiny_cells =>
        "the cells are under a millimeter wide. Export the survey in meters, not degrees"
      :too_wide => "the grid reaches farther than any map does"
    }
  }
}

// The header's lines so far, which may come in any order.
pub type Lines { values: Map<Key, F64> }

pub fn Lines.new() -> Lines { Lines { values: Map() } }

// Returns false if the line isn't a header's, which means that the heights have begun.
pub fn Lines.add(edit self, line: [u8]) -> Bool {
  words = line.words_n(2)
  name = words.first() else return true
  key = Key.from_name(name.lower_ascii().utf8_lossy()) else return false
  if @values.has(key) { fail Problem.repeated(key) }

  value = (words.get(1) else fail Problem.bad_value(key)).trim()
  @values[key] = value.to_float() else value.to_inf_or_nan() else fail Problem.bad_value(key)
  true
}

fn Lines.value(self, key: Key) -> F64 { @values.get(key) else fail Problem.missing(key) }

fn Lines.count(self, key: Key) -> Count {
  value = @value(key)
  whole = value.to_int() else fail Problem.bad_value(key)
  if F64(whole) != value { fail Problem.bad_value(key) }
  Count.of(whole) else fail Problem.bad_value(key)
}

fn Lines.distance(self, key: Key) -> Coordinate {
  units.coordinate_of(@value(key)) else fail Problem.bad_value(key)
}

// The west or south edge, which is given either as itself or as the center of the cell beside it.
fn Lines.edge(self, corner: Key, center: Key, cell: CellSize) -> Int {
  if not @values.has(center) { return @distance(corner) }
  if @values.has(corner) { fail Problem.both(corner, center) }
  @distance(center) - cell / 2
}

pub fn Lines.header(self) -> Header {
  columns = @count(:ncols)
  rows = @count(:nrows)
  size = @distance(:cellsize)
  if @value(:cellsize) <= 0.0 { fail Problem.bad_value(:cellsize) }
  cell = CellSize.of(size) else fail Problem.tiny_cells
  if max(columns, rows) * i128(cell) > farthest { fail Problem.too_wide }

  west = Coordinate.of(@edge(:xllcorner, :xllcenter, cell)) else fail Problem.too_wide
  south = @edge(:yllcorner, :yllcenter, cell)
  north = Coordinate.of(south + rows * cell) else fail Problem.too_wide
  Header {
    layout: Layout { columns, rows, west, north, cell },
    gap_marker: @values.get(:nodata_value) else usual_gap_marker,
  }
}
