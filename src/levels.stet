// Heights as small unsigned numbers, so that a vector holds as many as it can.
//
// A level is a height over some base. It's a u16 where the land spans under 655 m, and else a u32.
// The type's top level stands for a gap, so that a minimum passes over it.
import ./area { Area }
import ./grid { Grid }
import ./heights { Cell }
import ./land
import ./units { highest_cm, lowest_cm }
import ./windows { Plane, lanes }

// The height of level 0.
pub type Base = i32 where lowest_cm <= it <= highest_cm

pub trait Level {
  // Anything too large gives the top level.
  capped(centimeters: u32) -> Self
  centimeters(self) -> i32
  value(self) -> Int  // This is for claims.
}

u16 is Level {
  inline fn capped(centimeters: u32) -> u16 { u16(min(centimeters, 0xffff)) }
  inline fn centimeters(self) -> i32 { i32(self) }
  inline fn value(self) -> Int { self }
}

u32 is Level {
  inline fn capped(centimeters: u32) -> u32 { min(centimeters, 0xff_ffff) }
  inline fn centimeters(self) -> i32 { i32.wrap(self) }
  inline fn value(self) -> Int { self }
}

pub inline fn top<T: Level>() -> T { T.capped(0xffff_ffff) }

// `cell` is a gap, or is no lower than `base`.
pub inline fn of<T: Level>(cell: Cell, base: Base) -> T {
  claim top<T>().value() - result.value() == land.depth_of(cell, base, top<T>().value())

  T.capped(u32.wrap(cell -% base))
}

// A level in the land turned upside down, where a gap is 0. A maximum of those finds a minimum.
pub inline fn depth<T: Level + Number>(cell: Cell, base: Base) -> T { top<T>() - of<T>(cell, base) }

// Whether a step that takes a cell from `before` to `after` is more than the allowance explains.
pub inline fn is_drop<T: Number>(before: T, after: T, allowed: T) -> Bool {
  after < max(before, allowed) - allowed
}

// Reads an area of the survey, and then has at least `spare` columns of zeros.
pub simd fn load<T: Number>(
  survey: Grid,
  area: Area,
  spare: Size,
  level_of: fn(Cell) -> T,
) -> Plane<T> {
  var plane = Plane<T>.blank(Area { ..area, width: area.width + spare })
  for y in area.top..area.end() {
    at = plane.area.index(area.left, y)
    survey.look_ahead(area, y)
    survey.read_as(y, area.left, edit plane.cells[at..at + area.width], level_of)
  }

  plane
}

// Turns depths into levels, or into 0 where `centers` is.
inline fn turn_over<T: Level + Number>(edit row: [T], centers: [T]) {
  require centers.size >= row.size

  var at: Size = 0
  while at + lanes <= row.size {
    var found: [T; lanes] = [0; lanes]
    for k in 0..lanes {
      found[k] = if centers[at + k] == 0 { 0 } else { top<T>() - row[at + k] }
    }

    for k in 0..lanes { row[at + k] = found[k] }
    at += lanes
  }
}

// Takes minimums within `narrowing` and then maximums within `widening`, for each cell of `area`,
// and returns them as levels. Windows are centered only where `centers` isn't 0. Both planes have
// depths for the cells of `inside`, and then a vector of gaps on the east.
pub simd fn opening<T: Level + Number>(
  depths: Plane<T>,
  centers: Plane<T>,
  inside: Area,
  area: Area,
  narrowing: Size,
  widening: Size,
) -> Plane<T> {
  middle = area.grown(widening).within(inside)
  var minimums = depths.maximums(middle, narrowing)
  width = copy minimums.area.width
  for y in 0..middle.height {
    turn_over(edit minimums.cells.chunk(y, width), centers.row(middle.top + y, middle.left, width))
  }

  minimums.maximums(area, widening)
}
