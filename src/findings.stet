// Labels the cells under the approach that aren't clear. The ground is only estimated near those.
import parallel
import ./approach { Slope }
import ./area { Area, add_part }
import ./grid { Grid }
import ./header { Layout }
import ./heights
import ./sketch { Sketch }
import ./spans { Span, add_cell }
import ./suspects { Sieve, Suspects }
import ./terrain { Drop, Filter, Widest }

pub table Status        | label: Str   | note: Str {
  clear                 | "clear"      | ""
  growth                | "vegetation" | ""
  bare_ground           | "ground"     | ""
  growth_on_high_ground | "uncertain"  | "growth on high ground"
  ridge_or_brush        | "uncertain"  | "a ridge or low brush"
  near_gap              | "uncertain"  | "near a gap or the edge"
  unsurveyed            | "unsurveyed" | ""
}

// A cell that pierces the slope. The heights are in centimeters.
pub data Reading { surface: i32, ground: i32, limit: i32 } where ground <= surface, limit < surface

pub fn Reading.above(self) -> Int { Int(@surface) - @limit }
pub fn Reading.growth(self) -> Int { Int(@surface) - @ground }

// What the widest window shows around a cell. `opened` is what it leaves, with no allowance for
// slope.
data Setting { opened: Int, is_near_gap: Bool }

// Labels a cell that pierces the slope. It's called ground only on good evidence, since nobody will
// go out to cut what has that label. Only a cell that the filter left as it was needs its setting.
fn label(cell: Reading, setting: Setting?, roughness: Drop) -> Status {
  require setting is not none or cell.ground < cell.surface
  claim result is not :clear | :unsurveyed

  // Vegetation is just what would be cleared by cutting it down to the estimated ground.
  claim (result is :growth) == (cell.ground <= cell.limit)
  claim if result is :bare_ground {
    cell.ground == cell.surface and setting is some(around) and not around.is_near_gap
  }

  if cell.ground <= cell.limit { return :growth }
  if cell.ground < cell.surface { return :growth_on_high_ground }
  around = setting else panic("it's required")
  if around.is_near_gap { return :near_gap }

  // Only the slope allowance kept this cell above the slope, and it keeps low brush as well.
  is_raised = around.opened < cell.surface - roughness
  if is_raised and around.opened <= cell.limit { :ridge_or_brush } else { :bare_ground }
}

// Cells side by side that have one status. Unless they're unsurveyed, their readings start at `at`
// among those of a tile.
pub data Run { span: Span, status: Status, tile: Size = 0, at: Size = 0 }

data Labeled { runs: List<Run> = [], readings: List<Reading> = [] }

fn bounds_of(spans: [Span]) -> Area {
  require spans.size > 0

  var left = spans[0].first, right = spans[0].end
  for span in spans {
    (left, right) = (min(left, span.first), max(right, span.end))
  }

  top = spans[0].row
  Area { left, top, width: right - left, height: spans[spans.size - 1].row + 1 - top }
}

// Carries `label`'s claims over to a run's readings.
spec fn is_fair(run: Run, readings: [Reading]) -> Bool {
  run.status is not :clear | :unsurveyed
    and every cell in readings[run.at..run.at + run.span.end - run.span.first] {
      (run.status is :growth) == (cell.ground <= cell.limit)
        and (run.status is not :bare_ground or cell.ground == cell.surface)
    }
}

// Labels some spans that pierce the slope, and are near each other.
fn label_spans(
  survey: Grid,
  filter: Filter,
  coarse: Sketch,
  slope: Slope,
  spans: [Span],
) -> Labeled {
  tested claim every run in result.runs { is_fair(run, result.readings) }
  tested claim result.runs.sum(run => run.span.end - run.span.first)
    == spans.sum(span => span.end - span.first)

  area = bounds_of(spans)
  var ground = List<heights.Cell>()
  ground.reserve_exact(area.size())
  terrain.each_ground_row(survey, filter, coarse, area, row => ground.extend(row[..area.width]))

  var readings = List<Reading>(), bare = List<Span>()
  readings.reserve_exact(spans.sum(span => span.end - span.first))
  for span in spans {
    var limits = slope.limits_from(span.first, span.row)
    for i, surface in survey.cells(span.row, span.first, span.end) {
      column = span.first + i
      under = ground[area.index(column, span.row)]
      readings.push(Reading { surface, ground: under, limit: i32(limits.next()) })
      if under == surface { add_cell(edit bare, span.row, column) }
    }
  }

  widest: Widest? = if bare.is_empty() {
    none
  } else {
    Widest(survey, filter, coarse, bounds_of(bare))
  }

  var runs = List<Run>(), at: Size = 0
  for span in spans {
    for column in span.first..span.end {
      cell = readings[at]
      setting: Setting? = if cell.ground == cell.surface and widest is some(around) {
        Setting {
          opened: around.height(column, span.row),
          is_near_gap: around.is_near_gap(column, span.row),
        }
      } else {
        none
      }

      status = label(cell, setting, filter.roughness)
      if column > span.first and runs[runs.size - 1].status == status {
        runs[runs.size - 1].span.end += 1
      } else {
        runs.push(Run { span: Span { row: span.row, first: column, end: column + 1 }, status, at })
      }

      at += 1
    }
  }

  Labeled { runs, readings }
}

// Cuts the spans at the edges of tiles, and returns those of each tile that has any.
fn by_tile(spans: [Span], width: Size, height: Size) -> List<List<Span>> {
  require width > 0, height > 0

  var tiles = Map<(Int, Int), List<Span>>()
  for span in spans {
    for across in span.first / width..span.end.ceil_div(width) {
      (first, end) = (max(span.first, across * width), min(span.end, (across + 1) * width))
      tiles.get_or_insert((span.row / height, across), []).push(Span { ..span, first, end })
    }
  }

  tiles.values()
}

// Tiles that are near each other share a sketch.
fn label_tiles(survey: Grid, filter: Filter, slope: Slope, tiles: [List<Span>]) -> List<Labeled> {
  (areas, margin) = (tiles.map(spans => bounds_of(spans)), terrain.margin(filter, survey.layout))
  var groups = List<Area>()
  for area in areas { add_part(edit groups, area, margin) }
  sketches =
    parallel.map(groups, group => Sketch(survey, terrain.reach(filter, survey.layout, group)))
  parallel.filled_by(tiles.size, i => {
    number = groups.find_where(group => group.around(areas[i]) == group) else panic("it was added")
    label_spans(survey, filter, sketches[number], slope, tiles[i])
  })
}

// What's under one approach. `under` counts the cells, and `runs` has all that aren't clear, in the
// order of the file. Two runs of one status may be side by side.
pub data Findings {
  layout: Layout,
  slope: Slope,
  under: Size,
  runs: List<Run>,
  readings: List<List<Reading>>,
}

fn label_in_tiles(
  survey: Grid,
  filter: Filter,
  take slope: Slope,
  found: Suspects,
  tile_width: Size,
  tile_height: Size,
) -> Findings {
  var runs = found.gaps.map(span => Run { span, status: :unsurveyed })
  var readings = List<List<Reading>>()
  for part in take label_tiles(
    survey,
    filter,
    slope,
    by_tile(found.pierced, tile_width, tile_height),
  ) {
    for run in part.runs { runs.push(Run { ..run, tile: readings.size }) }
    readings.push(part.readings)
  }

  layout = survey.layout
  runs.sort_by_int(run => run.span.row * layout.columns + run.span.first)
  Findings { layout, slope, under: found.under, runs, readings }
}

// What a survey has to be read into.
pub fn sieve_for(layout: Layout, filter: Filter, plan: approach.Approach) -> Sieve {
  Sieve(layout, plan, terrain.margin(filter, layout))
}

pub fn Findings.new(take sieve: Sieve, filter: Filter) -> Findings {
  (slope, found, survey) = sieve.finish()
  side = terrain.tile_side(filter, survey.layout)
  label_in_tiles(survey, filter, slope, found, side, side)
}

// The readings of a run's cells, or none if they weren't surveyed.
pub fn Findings.readings_of(self, run: Run) -> [Reading]? {
  if run.status is :unsurveyed { return none }
  @readings[run.tile][run.at..run.at + run.span.end - run.span.first]
}

pub fn Findings.is_clear(self) -> Bool {
  claim result == (@slope.overhangs.is_empty() and @runs.is_empty())

  @slope.overhangs.is_empty() and @runs.is_empty()
}
