// The approach slope: which cells lie under it, and how high it is over each.
//
// It's a flat surface that starts at the end of the strip, and rises and widens away from it. A
// cell is a square and not a point, so it's under the slope if any part of it is, and is held to
// the height over its lowest corner. The arithmetic is in whole numbers, and wherever that takes
// rounding, it makes the slope wider or lower.
import ./header { Layout }
import ./units { Coordinate, Height, Length, Percent, centimeter, one_in_one }

pub data Point { east: Coordinate, north: Coordinate }

pub Point is Shown {
  fn text(self) -> Text { "{units.meters_text(@east)},{units.meters_text(@north)}" }
}

pub Point is FromText {
  misfit = "must be EAST,NORTH in the survey's meters"

  fn read(text: Str) -> Point? {
    (east, north) = text.cut(',')
    Point { east: try read_coordinate(east), north: try read_coordinate(try north) }
  }
}

fn read_coordinate(text: Str) -> Coordinate? { units.coordinate_of(try text.trim().to_float()) }

// The growth that's expected before the next survey, in centimeters.
pub type Margin = Int where 0 <= it <= 10_000

// The center line runs from `from`, where the slope is `height` high and twice `half_width` wide,
// to `to`. Along it the slope climbs by `slope`, and each side spreads by `splay`. Growth needs
// work unless it's at least `margin` below the slope.
pub data Approach {
  from: Point,
  to: Point,
  height: Height,
  slope: Percent,
  half_width: Length,
  splay: Percent,
  margin: Margin = 0,
} where from != to, half_width > 0

// How far a point is out along the center line, and to its right, in meters. This is only to help
// someone find it, so floats will do.
pub fn Approach.locate(self, east_cm: Int, north_cm: Int) -> (F64, F64) {
  (to_x, to_y) = (F64(@to.east - @from.east), F64(@to.north - @from.north))
  (x, y) = (F64(east_cm * centimeter - @from.east), F64(north_cm * centimeter - @from.north))
  scale = to_x.hypot(to_y) * F64(units.meter)
  ((to_x * x + to_y * y) / scale, (to_y * x - to_x * y) / scale)
}

fn ceil_div(a: i128, b: i128) -> i128 { -(-a).floor_div(b) }

// Returns the square root, rounded down and rounded up.
fn square_roots(square: i128) -> (Int, Int) {
  require 0 < square < i128(1) << 100

  var low = 1, high = 1 << 50
  while high - low > 1 {
    middle = (low + high) / 2
    if i128(middle) * middle <= square { low = middle } else { high = middle }
  }

  (low, if i128(low) * low == square { low } else { high })
}

// A quantity that changes evenly over the map, as its least value in each cell.
data Ramp { first: i128, per_column: i128, per_row: i128 }

// The ramp of `east * x + north * y - less`, where x and y are measured from `origin`.
fn Ramp.new(layout: Layout, origin: Point, east: i128, north: i128, less: i128) -> Ramp {
  claim every column: Int, row: Int {
    (x, y) = (
      layout.west + column * layout.cell - origin.east,
      layout.north - row * layout.cell - origin.north,
    )
    result.value(column, row)
      == min(east * x, east * (x + layout.cell)) + min(north * y, north * (y - layout.cell)) - less
  }

  x = layout.west - origin.east + if east < 0 { layout.cell } else { 0 }
  y = layout.north - origin.north - if north < 0 { 0 } else { layout.cell }
  Ramp {
    first: east * x + north * y - less,
    per_column: east * layout.cell,
    per_row: -north * layout.cell,
  }
}

fn Ramp.at(self, column: Int, row: Int) -> i128 { @first + @per_row * row + @per_column * column }

spec fn Ramp.value(self, column: Int, row: Int) -> Int {
  @first + @per_row * row + @per_column * column
}

pub type Side = north | east | south | west

// An approach, laid over one survey's cells.
pub type Slope {
  pub readonly approach: Approach,
  pub readonly layout: Layout,
  pub readonly overhangs: List<(Side, Int)>,  // How far it runs past each edge that it crosses.
  outline: List<Ramp>,  // A cell is under the slope if all of these are negative somewhere in it.
  rise: Ramp,  // Centimeters above its start, times `divisor`.
  divisor: i128,
} where divisor > 0
  // If it's over any place that's beyond the survey, it says so.
  claim every x: Int, y: Int {
    if @overlaps(x, y) and not @layout.has(x, y) { @overhangs.size > 0 }
  }

pub fn Slope.new(approach: Approach, layout: Layout) -> Slope {
  claim result.approach == approach, result.layout == layout

  Approach { from, to, slope, half_width, splay, .. } = approach
  (to_x, to_y) = (to.east - from.east, to.north - from.north)

  // The direction is stretched until rounding its length changes only the fifteenth digit.
  stretch = (1 << 49) / max(to_x.abs(), to_y.abs())
  (east, north) = (i128(to_x * stretch), i128(to_y * stretch))
  (short_length, length) = square_roots(east * east + north * north)
  (x_low, x_high) = extent(to_x, to_y, splay, ceil_div(north.abs() * half_width, short_length))
  (y_low, y_high) = extent(to_y, to_x, splay, ceil_div(east.abs() * half_width, short_length))

  // `east * x + north * y` is the distance along the center line, times `length`, and
  // `north * x - east * y` is the same for the distance to its right.
  (right_x, right_y) = (north * one_in_one, -east * one_in_one)
  (spread_x, spread_y) = (east * splay.units, north * splay.units)
  side = i128(half_width) * length * one_in_one
  outline: List<Ramp> = [
    Ramp(layout, from, -east, -north, 0),
    Ramp(layout, from, east, north, east * to_x + north * to_y),
    Ramp(layout, from, right_x - spread_x, right_y - spread_y, side),
    Ramp(layout, from, -right_x - spread_x, -right_y - spread_y, side),

    // A cell can reach inside each of those four lines, and still miss the corner between two.
    Ramp(layout, from, -1, 0, -x_low),
    Ramp(layout, from, 1, 0, x_high),
    Ramp(layout, from, 0, -1, -y_low),
    Ramp(layout, from, 0, 1, y_high),
  ]

  past_edges = [
    (Side.north, from.north + y_high - layout.north),
    (Side.east, from.east + x_high - layout.east()),
    (Side.south, layout.south() - (from.north + y_low)),
    (Side.west, layout.west - (from.east + x_low)),
  ]

  Slope {
    approach,
    layout,
    overhangs: past_edges.filter(((_, distance)) => distance > 0),
    outline,
    rise: Ramp(layout, from, east * slope.units, north * slope.units, 0),
    divisor: i128(length) * one_in_one * centimeter,
  }
}

// How far the approach's corners reach from its start, each way along one of the map's axes. The
// center line goes `along` that axis and `across` the other, and the first two corners reach
// `near`.
fn extent(along: Int, across: Int, splay: Percent, near: i128) -> (Int, Int) {
  far = near + ceil_div(i128(across.abs()) * splay.units, one_in_one)
  (Int(min(-near, along - far)), Int(max(near, along + far)))
}

// Whether a cell is under the slope. It may be off the grid.
pub spec fn Slope.overlaps(self, column: Int, row: Int) -> Bool {
  every ramp in @outline { ramp.value(column, row) < 0 }
}

// The same, for the grid's columns alone.
pub spec fn Slope.covers(self, column: Int, row: Int) -> Bool {
  opaque
  0 <= column < @layout.columns and @overlaps(column, row)
}

// The columns of a row that are under the slope, as the first and the one after the last.
pub fn Slope.columns_under(self, row: Int) -> (Size, Size) {
  claim every column: Int { (result.0 <= column < result.1) == @covers(column, row) }

  var first: i128 = 0, end: i128 = @layout.columns
  for done, ramp in @outline {
    invariant 0 <= first and end <= @layout.columns
    invariant every column in 0..@layout.columns {
      (first <= column < end) == every i in 0..done { @outline[i].value(column, row) < 0 }
    }

    start = ramp.at(0, row)
    if ramp.per_column > 0 {
      end = min(end, ceil_div(-start, ramp.per_column))
    } else if ramp.per_column < 0 {
      first = max(first, start.floor_div(-ramp.per_column) + 1)
    } else if start >= 0 {
      return (0, 0)
    }
  }

  if first < end { (Int(first), Int(end)) } else { (0, 0) }
}

// The greatest height, in centimeters, that doesn't pierce the slope anywhere in a cell.
pub spec fn Slope.ceiling(self, column: Int, row: Int) -> Int {
  opaque
  @approach.height + max(@rise.value(column, row), 0) / @divisor
}

pub fn Slope.limit(self, column: Int, row: Int) -> Int {
  claim result == @ceiling(column, row)

  @approach.height + Int(max(@rise.at(column, row), 0) / @divisor)
}

// Whether a height is within the limit of every cell in a row from the column `first` up to `end`.
pub inline fn Slope.clears(self, height: i32, row: Int, first: Int, end: Int) -> Bool {
  require first < end
  claim result == every column in first..end { height <= @ceiling(column, row) }

  lowest = if @rise.per_column < 0 { end - 1 } else { first }
  (height - @approach.height) * @divisor <= max(@rise.at(lowest, row), 0)
}

// The limits along a row, which this finds without a division for each. The slope has risen by
// `whole` and `part / divisor` centimeters, and each column adds the steps to those.
pub type Limits {
  height: Height,
  whole: Int,
  part: i128,
  whole_step: Int,
  part_step: i128,
  divisor: i128,
}
  claim 0 <= @part < @divisor, 0 <= @part_step < @divisor

// The limit that's some columns after the next one.
pub spec fn Limits.ahead(self, columns: Int) -> Int {
  opaque
  @height
    + max((@whole + @whole_step * columns) * @divisor + @part + @part_step * columns, 0) / @divisor
}

pub fn Slope.limits_from(self, column: Int, row: Int) -> Limits {
  claim every columns: Size { result.ahead(columns) == @ceiling(column + columns, row) }

  rise = @rise.at(column, row)
  (whole, whole_step) = (rise.floor_div(@divisor), @rise.per_column.floor_div(@divisor))
  Limits {
    height: @approach.height,
    whole: Int(whole),
    part: rise - whole * @divisor,
    whole_step: Int(whole_step),
    part_step: @rise.per_column - whole_step * @divisor,
    divisor: @divisor,
  }
}

// Returns one column's limit, and moves to the next column.
pub inline fn Limits.next(edit self) -> Int {
  claim result == (old self).ahead(0)
  claim every columns: Size { @ahead(columns) == (old self).ahead(columns + 1) }

  limit = @height + max(@whole, 0)
  @part += @part_step
  carries = @part >= @divisor
  @part -= if carries { @divisor } else { 0 }
  @whole += @whole_step + Int(carries)
  limit
}
