// Compares each cell under the approach with the slope, and labels those that pierce it.
import parallel
import ./approach { Slope }
import ./grid { Grid }
import ./heights { gap }
import ./terrain { Drop, Filter, Terrain }

pub table Status        | label: Str   | note: Str {
  clear                 | "clear"      | ""
  growth                | "vegetation" | ""
  bare_ground           | "ground"     | ""
  growth_on_high_ground | "uncertain"  | "growth on high ground"
  ridge_or_brush        | "uncertain"  | "a ridge or low brush"
  near_gap              | "uncertain"  | "near a gap or the edge"
  unsurveyed            | "unsurveyed" | ""
}

// All that's known of one surveyed cell. The heights are in centimeters.
pub data Reading { surface: Int, ground: Int, opened: Int, limit: Int, is_near_gap: Bool }
  where ground <= surface

pub fn Reading.above(self) -> Int { @surface - @limit }

// Labels a cell that pierces the slope. It's called ground only on good evidence, since nobody will
// go out to cut what has that label.
fn label(cell: Reading, roughness: Drop) -> Status {
  claim result is not :clear | :unsurveyed

  // Vegetation is just what would be cleared by cutting it down to the estimated ground.
  claim (result is :growth) == (cell.ground <= cell.limit)
  claim if result is :bare_ground { cell.ground == cell.surface and not cell.is_near_gap }

  if cell.ground <= cell.limit { return :growth }
  if cell.ground < cell.surface { return :growth_on_high_ground }
  if cell.is_near_gap { return :near_gap }

  // Only the slope allowance kept this cell above the slope, and it keeps low brush as well.
  if cell.opened <= cell.limit and cell.opened < cell.surface - roughness { return :ridge_or_brush }
  :bare_ground
}

// A survey, with what has been worked out from it, and the slope that it's held to.
pub data Site {
  survey: Grid,
  terrain: Terrain,
  near_gaps: List<Bool>,
  roughness: Drop,
  slope: Slope,
} where terrain.ground.cells.size == survey.cells.size, near_gaps.size == survey.cells.size

pub fn Site.new(take survey: Grid, filter: Filter, plan: approach.Approach) -> Site {
  Site {
    terrain: terrain.estimate(survey, filter),
    near_gaps: terrain.near_gaps(survey, filter),
    roughness: filter.roughness,
    slope: Slope(plan, survey.layout),
    survey,
  }
}

pub fn Site.surface(self, column: Int, row: Int) -> Int {
  @survey.cells[row * @survey.layout.columns + column]
}

pub inline fn Site.reading(self, column: Int, row: Int) -> Reading {
  at = row * @survey.layout.columns + column
  Reading {
    surface: @survey.cells[at],
    ground: @terrain.ground.cells[at],
    opened: @terrain.opened.cells[at],
    limit: @slope.limit(column, row),
    is_near_gap: @near_gaps[at],
  }
}

// Whatever its label, a cell is clear just if it was surveyed and is no higher than its limit. The
// last two lines carry `label`'s claims over to the grids themselves.
spec fn is_fair(site: Site, column: Int, row: Int, status: Status) -> Bool {
  at = row * site.survey.layout.columns + column
  (surface, ground) = (site.survey.cells[at], site.terrain.ground.cells[at])
  limit = site.slope.limit(column, row)
  (status is :unsurveyed) == (surface == gap)
    and (status is :clear) == (surface != gap and surface <= limit)
    and (status is :growth) == (surface != gap and ground <= limit < surface)
    and (status is not :bare_ground or (ground == surface and not site.near_gaps[at]))
}

inline fn Site.status(self, column: Int, row: Int) -> Status {
  claim is_fair(self, column, row, result)

  if @surface(column, row) == gap { return :unsurveyed }
  cell = @reading(column, row)
  if cell.surface <= cell.limit { :clear } else { label(cell, @roughness) }
}

// The cells of one row that are under the slope, from the column `first` on.
pub data Row { first: Size, statuses: List<Status> }

fn Site.check_row(self, row: Int) -> Row {
  claim (result.first, result.first + result.statuses.size) == @slope.columns_under(row)
  claim every i, status in result.statuses { is_fair(self, result.first + i, row, status) }

  (first, end) = @slope.columns_under(row)
  Row { first, statuses: List.filled_by(end - first, i => @status(first + i, row)) }
}

// Every cell under the slope gets a status.
pub fn Site.check(self) -> List<Row> {
  claim result.size == @survey.layout.rows
  claim every y, row in result {
    (row.first, row.first + row.statuses.size) == @slope.columns_under(y)
      and every i, status in row.statuses { is_fair(self, row.first + i, y, status) }
  }

  parallel.filled_by(@survey.layout.rows, row => @check_row(row))
}

pub fn Site.is_clear(self, rows: [Row]) -> Bool {
  claim result
    == (@slope.overhangs.is_empty() and every row in rows {
      every status in row.statuses { status is :clear }
    })

  @slope.overhangs.is_empty() and rows.all(row => row.statuses.all(status => status is :clear))
}
