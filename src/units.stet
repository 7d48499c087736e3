// Heights and distances. Both are whole numbers, so that comparing two of them is exact.

// No land is outside this range, so a number beyond it is a mistake or an undeclared marker for a
// gap, such as -32768. Read as a height, that would be a deep pit, and would be called clear.
pub const lowest_cm = -50_000
pub const highest_cm = 900_000

// Centimeters above the survey's datum.
pub type Height = Int where lowest_cm <= it <= highest_cm

// Distances are in micrometers, because a cell's size is multiplied by thousands of columns.
pub const meter = 1_000_000

// 100,000 km, which is more than any map projection needs.
pub const farthest = 100_000_000 * meter

pub type Coordinate = Int where -farthest <= it <= farthest
pub type Length = Int where 0 <= it <= farthest

// Rounds up to a whole centimeter, so that rounding can't hide an obstacle.
pub fn height_of(meters: F64) -> Height? {
  // Rounding the product up would turn 1.1 into 111 cm, since 1.1 * 100 is a hair over 110.
  nearest = try (meters * 100.0).round().to_int(lowest_cm, highest_cm)
  Height.of(if F64(nearest) / 100.0 < meters { nearest + 1 } else { nearest })
}

test height_of {
  1.1      => 110
  1523.451 => 152_346
  -0.019   => -1
  9000.0   => 900_000
  9000.001 => none
  -9999.0  => none
}

pub fn coordinate_of(meters: F64) -> Coordinate? {
  Coordinate.of(try (meters * F64(meter)).round().to_int())
}

test coordinate_of {
  9_312_000.25 => 9_312_000_250_000
  -0.0523417   => -52_342
  1.0e9        => none
}

type ExactMeters = Decimal(6)

pub fn meters_text(distance: Int) -> Text {
  ExactMeters.units(distance).text().without_trailing_zeros()
}

test meters_text {
  100 * meter => "100"
  -52_340     => "-0.05234"
}

// A gradient, as the rise for every hundred along.
pub type Percent = Decimal(3) where 0 <= it <= 1000

// A Percent's `units` for a rise of one in one.
pub const one_in_one = 100_000

pub const centimeter = meter / 100
