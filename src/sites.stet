// The specification of which cells need work, what each is called and when an approach is clear.
// The code is proved to agree with it, so it mustn't call that code. None of this is built.
import ./approach { Slope }
import ./cells { gap }
import ./grid { Grid }
import ./model
import ./spans { Span }
import ./statuses { Reading, Run, Status }
import ./surface { Surface }
import ./suspects { outcome }
import ./terrain { Filter }

// All that a cell's label depends on.
pub spec data Site { survey: Surface, filter: Filter, slope: Slope }

pub spec fn site_of(survey: Grid, filter: Filter, slope: Slope) -> Site {
  Site { survey: survey.surface(), filter, slope }
}

pub spec fn Site.radius(self) -> Size { @filter.widest_radius(@survey.layout.cell) }

pub spec fn Site.is_above_drop(self, x: Int, y: Int) -> Bool {
  model.is_above_drop(@survey, x, y, @radius(), @filter.first_tolerance(@survey.layout.cell))
}

// Whether a cell pierces the slope, or is rising.
pub spec fn Site.is_threat(self, x: Int, y: Int) -> Bool {
  (surface, limit) = (@survey.at(x, y), @slope.ceiling(x, y))
  has_growth = surface > terrain.plain_ground(@survey, @filter, x, y)
  surface > limit or (has_growth and limit - surface < @slope.approach.margin)
}

// With no margin, these are just the cells under the slope that aren't clear.
pub spec fn Site.needs_work(self, x: Int, y: Int) -> Bool {
  found = outcome(@survey, @slope, x, y)
  found is :unsurveyed or (found is :high and @is_threat(x, y))
}

// Whether these are the heights at a place.
pub spec fn Site.has_reading(self, x: Int, y: Int, cell: Reading) -> Bool {
  (cell.surface == @survey.at(x, y) and cell.limit == @slope.ceiling(x, y))
    and cell.ground == terrain.plain_ground(@survey, @filter, x, y)
}

// Whether a surveyed cell has its own heights, and the status that they call for.
pub spec fn Site.is_fair(self, x: Int, y: Int, cell: Reading, status: Status) -> Bool {
  is_near_gap = model.is_near_gap(@survey, x, y, @radius())
  opened = model.opened(@survey, x, y, @radius())
  is_solid = opened > cell.limit or cell.surface - opened <= @filter.roughness
  is_called_clear = status is :clear | :rising
  @has_reading(x, y, cell) and is_called_clear == (cell.surface <= cell.limit) and match status {
    :unsurveyed => false
    :clear => not @is_threat(x, y)
    :rising => @is_threat(x, y)
    :growth => cell.ground <= cell.limit
    :growth_on_high_ground => cell.limit < cell.ground < cell.surface
    :near_gap => cell.ground == cell.surface and is_near_gap
    :ridge_or_brush => cell.ground == cell.surface and not is_near_gap and not is_solid
    :above_drop =>
      cell.ground == cell.surface and not is_near_gap and is_solid and @is_above_drop(x, y)
    :bare_ground =>
      cell.ground == cell.surface and not is_near_gap and is_solid and not @is_above_drop(x, y)
  }
}

// Whether each of a run's cells has its own reading, and deserves the run's status.
pub spec fn Site.is_fair_run(self, run: Run, readings: [Reading]) -> Bool {
  Span { row, first, end } = run.span
  first < end
    and run.at + end - first <= readings.size
    and every x in first..end { @is_fair(x, row, readings[run.at + x - first], run.status) }
}

// Whether a span's readings start at `at`.
pub spec fn Site.has_readings(self, span: Span, readings: [Reading], at: Size) -> Bool {
  at + span.end - span.first <= readings.size
    and every x in span.first..span.end { @has_reading(x, span.row, readings[at + x - span.first]) }
}

// Whether a run is all gaps and says so, or else has fair labels and its own readings.
pub spec fn Site.is_true(self, run: Run, readings: [List<Reading>]) -> Bool {
  Span { row, first, end } = run.span
  if run.status is :unsurveyed {
    first < end and every x in first..end { @survey.at(x, row) == gap }
  } else {
    run.tile < readings.size and @is_fair_run(run, readings[run.tile])
  }
}

// The approach stays within the survey, and every cell under it was surveyed and is low enough.
pub spec fn Site.is_clear(self) -> Bool {
  @slope.overhangs.is_empty() and every x: Int, y: Int {
    if @survey.layout.has(x, y) and @slope.covers(x, y) {
      @survey.at(x, y) != gap and @survey.at(x, y) <= @slope.ceiling(x, y)
    }
  }
}
