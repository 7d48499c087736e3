// Finds the cells that are above a sharp drop, as the top of a stand of trees is.
//
// Looking out from each cell would take a radius of steps. So this sweeps once in each direction,
// and carries along how far back the last drop was.
import ./approach { Side }
import ./area { Area, nowhere }
import ./cells { Cell }
import ./grid { Grid }
import ./model
import ./surface { Surface }
import ./terrain { HeightDifference }

// It looks `radius` cells each way. A step between neighbors is sharp if it's more than `allowed`.
pub data Search { radius: Size, allowed: HeightDifference }

spec fn Search.meets_drop(self, survey: Surface, x: Int, y: Int, way: Side) -> Bool {
  model.meets_drop(survey, x, y, way, @radius, @allowed)
}

// Whether a cell's drop is `distance` steps away, as far as a sweep of `swept` steps can tell. Any
// distance over the radius means that it has none.
spec fn Search.is_distance(
  self,
  survey: Surface,
  x: Int,
  y: Int,
  way: Side,
  swept: Int,
  distance: Int,
) -> Bool {
  distance >= 1 and every count in 0..min(swept, @radius) + 1 {
    model.meets_drop(survey, x, y, way, count, @allowed) == (distance <= count)
  }
}

// A cell's distance from its drop, given that of the neighbor that it looks toward.
inline fn Search.next(self, distance: Int, cell: Cell, neighbor: Cell) -> Int {
  fall = Int(cell) - neighbor
  if fall > @allowed { 1 } else if -fall > @allowed { @radius + 1 } else { distance + 1 }
}

inline fn Search.next_row(self, edit distances: [Int], cells: [Cell], neighbors: [Cell]) {
  require cells.size == distances.size, neighbors.size == distances.size
  claim every i in 0..distances.size {
    distances[i] == @next((old distances)[i], cells[i], neighbors[i])
  }

  for i in 0..distances.size { distances[i] = @next(distances[i], cells[i], neighbors[i]) }
}

inline fn Search.mark_row(self, edit marks: [Bool], distances: [Int]) {
  require distances.size == marks.size
  claim every i in 0..marks.size { marks[i] == ((old marks)[i] or distances[i] <= @radius) }

  for i in 0..marks.size { marks[i] |= distances[i] <= @radius }
}

// Whether each of an area's cells in one row meets a drop to the west or the east.
fn Search.along_row(self, survey: Grid, area: Area, y: Int) -> List<Bool> {
  spec surface = survey.surface()
  claim result.size == area.width
  claim every i, is_marked in result {
    x = area.left + i
    is_marked == (@meets_drop(surface, x, y, :west) or @meets_drop(surface, x, y, :east))
  }

  first = area.left - @radius
  cells = survey.cells(y, first, area.right() + @radius)
  var marks = List.filled(area.width, false), distance = @radius + 1
  for at in 1..@radius + area.width {
    invariant @is_distance(surface, first + at - 1, y, :west, at - 1, distance)
    invariant every i in 0..area.width {
      marks[i] == (i + @radius < at and @meets_drop(surface, area.left + i, y, :west))
    }

    distance = @next(distance, cells[at], cells[at - 1])
    if at >= @radius { marks[at - @radius] = distance <= @radius }
  }

  distance = @radius + 1
  for swept in 1..@radius + area.width {
    invariant @is_distance(surface, first + cells.size - swept, y, :east, swept - 1, distance)
    invariant every i in 0..area.width {
      (x, is_done) = (area.left + i, i + @radius >= cells.size - swept)
      marks[i]
        == (@meets_drop(surface, x, y, :west) or (is_done and @meets_drop(surface, x, y, :east)))
    }

    at = cells.size - 1 - swept
    distance = @next(distance, cells[at], cells[at + 1])
    if swept >= @radius { marks[at - @radius] |= distance <= @radius }
  }

  marks
}

spec fn are_rows_of(marks: [List<Bool>], area: Area) -> Bool {
  marks.size == area.height and every row in marks { row.size == area.width }
}

// Marks those of an area's cells that meet a drop to the north, or else to the south. All of the
// columns are swept at once.
simd fn Search.along_columns(self, survey: Grid, area: Area, way: Side, edit marks: [List<Bool>]) {
  spec surface = survey.surface()
  proved require way is :north | :south, are_rows_of(marks, area)
  claim are_rows_of(marks, area)
  claim every k in 0..area.height, i in 0..area.width {
    marks[k][i] == ((old marks)[k][i] or @meets_drop(surface, area.left + i, area.top + k, way))
  }

  start = if way is :north { area.top - @radius } else { area.end() - 1 + @radius }
  var neighbors = survey.cells(start, area.left, area.right()), y = start
  var distances = List<Int>.filled(area.width, @radius + 1)
  for swept in 1..@radius + area.height {
    invariant y == if way is :north { start + swept - 1 } else { start - swept + 1 }
    invariant every i in 0..area.width { neighbors[i] == surface.at(area.left + i, y) }
    invariant every i in 0..area.width {
      @is_distance(surface, area.left + i, y, way, swept - 1, distances[i])
    }

    invariant every k in 0..area.height, i in 0..area.width {
      is_done = if way is :north { area.top + k <= y } else { area.top + k >= y }
      marks[k][i]
        == ((old marks)[k][i]
          or (is_done and @meets_drop(surface, area.left + i, area.top + k, way)))
    }

    y += if way is :north { 1 } else { -1 }
    cells = survey.cells(y, area.left, area.right())
    @next_row(edit distances, cells, neighbors)
    neighbors = cells
    if swept >= @radius { @mark_row(edit marks[y - area.top], distances) }
  }
}

// Which of an area's cells are above a sharp drop.
pub type CellsAboveDrops {
  pub readonly area: Area,
  pub readonly search: Search,
  marks: List<List<Bool>>,
  pub readonly of: ProofOnly<Surface>,
}
  claim are_rows_of(@marks, @area)
  claim every k in 0..@area.height, i in 0..@area.width {
    @marks[k][i]
      == model.is_above_drop(@of, @area.left + i, @area.top + k, @search.radius, @search.allowed)
  }

// Whether it has looked from each cell of `wanted` that's at least the radius from each edge. The
// rest can't be ground, and the radius may be far larger than the survey.
pub spec fn CellsAboveDrops.covers(self, wanted: Area) -> Bool {
  every x: Int, y: Int {
    if wanted.has(x, y) and @of.layout.area().is_near(x, y, -@search.radius) { @area.has(x, y) }
  }
}

pub fn find(survey: Grid, search: Search, wanted: Area) -> CellsAboveDrops {
  claim result.of == survey.surface(), result.search == search, result.covers(wanted)

  (left, top) = (max(wanted.left, search.radius), max(wanted.top, search.radius))
  right = min(wanted.right(), survey.layout.columns - search.radius)
  end = min(wanted.end(), survey.layout.rows - search.radius)
  if right <= left or end <= top {
    return CellsAboveDrops { area: nowhere, search, marks: [], of: proof_only(survey.surface()) }
  }

  area = Area { left, top, width: right - left, height: end - top }
  var marks = List.filled_by(area.height, k => search.along_row(survey, area, top + k))
  search.along_columns(survey, area, :north, edit marks)
  search.along_columns(survey, area, :south, edit marks)
  CellsAboveDrops { area, search, marks, of: proof_only(survey.surface()) }
}

pub fn CellsAboveDrops.has(self, column: Int, row: Int) -> Bool {
  proved require @area.has(column, row)
  claim result == model.is_above_drop(@of, column, row, @search.radius, @search.allowed)

  @marks[row - @area.top][column - @area.left]
}
