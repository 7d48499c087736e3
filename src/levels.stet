// Heights as small unsigned numbers, so that a vector holds as many as it can.
//
// A level is a height over some base. It's a u16 where the land spans under 655 m, and else a u32.
// The type's top level stands for a gap, so that a minimum passes over it.
import ./area { Area }
import ./cells { Cell }
import ./fields { same_near }
import ./grid { Grid }
import ./land { Land, depth_of }
import ./units { highest_cm, lowest_cm }
import ./windows { Plane, lanes }

// The height of level 0.
pub type Base = i32 where lowest_cm <= it <= highest_cm

pub trait Level {
  // Anything too large gives the top level.
  capped(centimeters: u32) -> Self
  centimeters(self) -> i32
  value(self) -> Int  // This is for claims.
}

u16 is Level {
  inline fn capped(centimeters: u32) -> u16 { u16(min(centimeters, 0xffff)) }
  inline fn centimeters(self) -> i32 { i32(self) }
  inline fn value(self) -> Int { self }
}

u32 is Level {
  inline fn capped(centimeters: u32) -> u32 { min(centimeters, 0xff_ffff) }
  inline fn centimeters(self) -> i32 { i32.wrap(self) }
  inline fn value(self) -> Int { self }
}

pub inline fn top<T: Level>() -> T { T.capped(0xffff_ffff) }

// `cell` is a gap, or is no lower than `base`.
pub inline fn of<T: Level>(cell: Cell, base: Base) -> T {
  claim top<T>().value() - result.value() == depth_of(cell, base, top<T>().value())

  T.capped(u32.wrap(cell -% base))
}

// A level in the land turned upside down, where a gap is 0. A maximum of those finds a minimum.
pub inline fn depth<T: Level + Number>(cell: Cell, base: Base) -> T { top<T>() - of<T>(cell, base) }

// Whether a step that takes a cell from `before` to `after` is more than the allowance explains.
pub inline fn falls_too_far<T: Number>(before: T, after: T, allowed: T) -> Bool {
  after < max(before, allowed) - allowed
}

pub spec fn land_in<T: Level>(survey: Grid, base: Base) -> Land {
  land.land_of(survey.surface(), base, top<T>().value())
}

// Reads an area of the survey, and then has at least `spare` columns of zeros.
pub simd fn load<T: Level + Number>(
  survey: Grid,
  area: Area,
  spare: Size,
  level_of: fn(Cell) -> T,
) -> Plane<T> {
  claim every x: Int, y: Int {
    result.at(x, y) == if area.has(x, y) { level_of(survey.surface().at(x, y)).value() } else { 0 }
  }

  var plane = Plane<T>.blank(Area { ..area, width: area.width + spare })
  for row in area.top..area.end() {
    invariant every x: Int, y: Int {
      is_read = area.has(x, y) and y < row
      plane.at(x, y) == if is_read { level_of(survey.surface().at(x, y)).value() } else { 0 }
    }

    at = plane.area.index(area.left, row)
    survey.look_ahead(area, row)
    survey.read_as(row, area.left, edit plane.cells[at..at + area.width], level_of)
  }

  plane
}

spec fn turned_over<T: Level>(deepest: T, center: T) -> Int {
  if center.value() == 0 { 0 } else { top<T>().value() - deepest.value() }
}

// Turns depths into levels, or into 0 where `centers` is.
inline fn turn_over<T: Level + Number>(edit row: [T], centers: [T]) {
  require centers.size >= row.size
  proved require row.size % lanes == 0
  claim every i in 0..row.size { row[i].value() == turned_over((old row)[i], centers[i]) }

  var at: Size = 0
  while at + lanes <= row.size {
    invariant at % lanes == 0, at <= row.size, every i in at..row.size { row[i] == (old row)[i] }

    var found: [T; lanes] = [0; lanes]
    for k in 0..lanes {
      found[k] = if centers[at + k] == 0 { 0 } else { top<T>() - row[at + k] }
    }

    for k in 0..lanes { row[at + k] = found[k] }
    at += lanes
  }
}

// Takes minimums within `narrowing` and then maximums within `widening`, for each cell of `area`,
// and returns them as levels. Windows are centered only where `centers` isn't 0. Both planes have
// depths for the cells of `inside`, and then a vector of gaps on the east.
pub simd fn opening<T: Level + Number>(
  depths: Plane<T>,
  centers: Plane<T>,
  inside: Area,
  area: Area,
  narrowing: Size,
  widening: Size,
  whole: ProofOnly<Land>,
) -> Plane<T> {
  require centers.area.holds(Area { ..inside, width: inside.width + lanes })
  proved require whole.top == top<T>().value()
  proved require every x: Int, y: Int {
    if area.is_near(x, y, narrowing + widening) {
      depths.at(x, y) == whole.depths.at(x, y)
        and centers.at(x, y) == whole.centers.at(x, y)
        and (inside.has(x, y) or centers.at(x, y) == 0)
    }
  }

  claim result.area == Area { ..area, width: area.width.round_up(lanes) }
  claim every x: Int, y: Int {
    if area.has(x, y) {
      result.at(x, y) == whole.minimums(narrowing).most_near(x, y, widening)
    }
  }

  middle = area.grown(widening).within(inside)
  var minimums = depths.maximums(middle, narrowing)
  spec deepest = minimums
  prove every x: Int, y: Int {
    if middle.has(x, y) { deepest.at(x, y) == whole.depths.most_near(x, y, narrowing) }
  } by {
    same_near(depths.field(), whole.depths, x, y, narrowing)
  }

  width = copy minimums.area.width
  for row in middle.top..middle.end() {
    invariant every x: Int, y: Int {
      level = if centers.at(x, y) == 0 { 0 } else { whole.top - deepest.at(x, y) }
      minimums.at(x, y)
        == if minimums.area.has(x, y) and y < row { level } else { deepest.at(x, y) }
    }

    turn_over(
      edit minimums.cells.chunk(row - middle.top, width),
      centers.row(row, middle.left, width),
    )
  }

  found = minimums.maximums(area, widening)
  prove every x: Int, y: Int {
    if area.has(x, y) {
      found.at(x, y) == whole.minimums(narrowing).most_near(x, y, widening)
    }
  } by {
    same_near(minimums.field(), whole.minimums(narrowing), x, y, widening)
  }

  found
}
