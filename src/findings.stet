// Labels the cells under the approach that need work. The ground is only estimated near high cells.
import parallel
import ./approach { Margin, Slope }
import ./area { Area, add_part, nowhere }
import ./cells { gap }
import ./drops { CellsAboveDrops }
import ./grid { Grid }
import ./header { Layout }
import ./model
import ./sites { Site, site_of }
import ./sketch { Sketch }
import ./spans { Span, bounds_of, by_tile, times_in, times_in_tiles }
import ./statuses { Reading, Run, Status, times_run }
import ./surface { Surface }
import ./suspects { Sieve, outcome }
import ./terrain { HeightDifference, Filter, Ground, Widest }

// What it takes to label some cells, besides their own readings.
type Labeler {
  margin: Margin,
  roughness: HeightDifference,
  widest: Widest,
  above_drops: CellsAboveDrops,
  site: ProofOnly<Site>,
}
  claim @margin == @site.slope.approach.margin, @roughness == @site.filter.roughness
  claim @widest.of == @site.survey, @widest.radius == @site.radius()
  claim @above_drops.of == @site.survey, @above_drops.covers(@widest.area)
  claim @above_drops.search.radius == @site.radius()
  claim @above_drops.search.allowed == @site.filter.first_tolerance(@site.survey.layout.cell)

spec fn Labeler.bare_area(self) -> Area { @widest.area }

// `bare_area` has to hold each bare obstacle that it will be asked about. It's usually empty.
fn Labeler.new(
  survey: Grid,
  filter: Filter,
  coarse: Sketch,
  slope: Slope,
  bare_area: Area,
) -> Labeler {
  proved require coarse.of == survey.surface()
  claim result.site == site_of(survey, filter, slope), result.bare_area() == bare_area

  Labeler {
    margin: slope.approach.margin,
    roughness: filter.roughness,
    widest: Widest(survey, filter, coarse, bare_area),
    above_drops: drops.find(survey, filter.drop_search(survey.layout.cell), bare_area),
    site: proof_only(site_of(survey, filter, slope)),
  }
}

// Labels a surveyed cell. It's called ground only on good evidence, since nobody will go out to cut
// what has that label.
inline fn Labeler.status_of(self, cell: Reading, x: Int, y: Int) -> Status {
  proved require @site.has_reading(x, y, cell)
  proved require if cell.is_bare_obstacle() { @bare_area().has(x, y) }
  claim @site.is_fair(x, y, cell, result)

  if cell.surface <= cell.limit {
    return if cell.growth() > 0 and cell.above() > -@margin { :rising } else { :clear }
  }

  if cell.ground <= cell.limit { return :growth }
  if cell.ground < cell.surface { return :growth_on_high_ground }
  if @widest.is_near_gap(x, y) { return :near_gap }

  // Only the slope allowance kept this cell above the slope, and it keeps low brush as well.
  opened = @widest.height(x, y)
  if opened < cell.surface - @roughness and opened <= cell.limit { return :ridge_or_brush }

  // On a hillside, the windows leave the lower side of a stand of trees as it is.
  if @above_drops.has(x, y) { :above_drop } else { :bare_ground }
}

// The readings of some spans' cells, and where each span's start.
fn read_spans(
  survey: Grid,
  filter: Filter,
  coarse: Sketch,
  slope: Slope,
  spans: [Span],
) -> (List<Reading>, List<Size>) {
  spec site = site_of(survey, filter, slope)
  proved require coarse.of == site.survey
  claim result.1.size == spans.size
  claim every i, span in spans { site.has_readings(span, result.0, result.1[i]) }

  ground = Ground(survey, filter, coarse, bounds_of(spans))
  var readings = List<Reading>(), starts = List<Size>(), under = List.filled(ground.area.width, gap)
  readings.reserve_exact(spans.sum(span => span.end - span.first))
  for done, span in spans {
    invariant every i in 0..done { site.has_readings(spans[i], readings, starts[i]) }

    spec before = readings
    starts.push(readings.size)
    ground.read(span.row, span.first, edit under[..span.end - span.first])
    var limits = slope.limits_from(span.first, span.row)
    for i, surface in survey.cells(span.row, span.first, span.end) {
      invariant readings.size == before.size + i, before.is_prefix_of(readings)
      invariant every x in span.first..span.first + i {
        site.has_reading(x, span.row, readings[before.size + x - span.first])
      }

      invariant every x in span.first + i..span.end {
        limits.ahead(x - span.first - i) == slope.ceiling(x, span.row)
      }

      readings.push(Reading { surface, ground: under[i], limit: i32(limits.next()) })
    }
  }

  (readings, starts)
}

// The least area that holds the spans' bare obstacles.
fn bare_area_of(spans: [Span], readings: [Reading], starts: [Size]) -> Area {
  proved require starts.size == spans.size
  proved require every i, span in spans { starts[i] + span.end - span.first <= readings.size }
  claim every i, span in spans {
    every x in span.first..span.end {
      if readings[starts[i] + x - span.first].is_bare_obstacle() { result.has(x, span.row) }
    }
  }

  var bare: Area? = none
  for i, span in spans {
    cells = readings[starts[i]..][..span.end - span.first]
    first = cells.find_where(cell => cell.is_bare_obstacle()) else continue
    last = cells.find_last_where(cell => cell.is_bare_obstacle()) else first
    part = Area { left: span.first + first, top: span.row, width: last + 1 - first, height: 1 }
    bare = part.around(bare else part)
  }

  bare else nowhere
}

data Labeled { runs: List<Run> = [], readings: List<Reading> = [] }

// Whether each cell of the spans is in one run, with a fair label, and no other cell is.
spec fn Labeled.is_for(self, spans: [Span], site: Site) -> Bool {
  (every run in @runs { site.is_fair_run(run, @readings) })
    and every x: Int, y: Int { times_run(@runs, x, y) == times_in(spans, x, y) }
}

// The same, but for just those of the spans' cells that are threats.
spec fn Labeled.has_threats_of(self, spans: [Span], site: Site) -> Bool {
  (every run in @runs { site.is_fair_run(run, @readings) }) and every x: Int, y: Int {
    times_run(@runs, x, y) == if site.is_threat(x, y) { times_in(spans, x, y) } else { 0 }
  }
}

// Adds the next cell of a span, whose reading is at `at`.
inline fn Labeled.add(
  edit self,
  span: Span,
  column: Size,
  status: Status,
  at: Size,
  site: ProofOnly<Site>,
) {
  proved require at < @readings.size, site.is_fair(column, span.row, @readings[at], status)
  proved require every run in @runs { site.is_fair_run(run, @readings) }
  proved require column <= span.first or @ends_at(span.row, column, at)
  claim every run in @runs { site.is_fair_run(run, @readings) }
  claim @ends_at(span.row, column + 1, at + 1)
  claim every x: Int, y: Int {
    times_run(@runs, x, y) == times_run(old @runs, x, y) + Int(x == column and y == span.row)
  }

  if column > span.first and @runs[@runs.size - 1].status == status {
    @runs[@runs.size - 1].span.end += 1
  } else {
    @runs.push(Run { span: Span { row: span.row, first: column, end: column + 1 }, status, at })
  }
}

spec fn Labeled.ends_at(self, row: Int, column: Int, at: Int) -> Bool {
  @runs.last() is some(run)
    and (run.span.row, run.span.end) == (row, column)
    and run.at + column - run.span.first == at
}

// Bare land that's just below the slope needs no work, and can be most of a survey. So its readings
// are dropped a tile at a time.
fn Labeled.without_clear(take self, site: ProofOnly<Site>) -> Labeled {
  proved require every run in @runs { site.is_fair_run(run, @readings) }
  claim every run in result.runs { site.is_fair_run(run, result.readings) }
  claim every x: Int, y: Int {
    times_run(result.runs, x, y) == if site.is_threat(x, y) { times_run(@runs, x, y) } else { 0 }
  }

  if @runs.all(run => run.status is not :clear) { return self }
  var kept = Labeled {}
  for run in @runs {
    if run.status is :clear { continue }
    kept.runs.push(Run { ..run, at: kept.readings.size })
    kept.readings.extend(@readings[run.at..run.at + run.span.end - run.span.first])
  }

  kept
}

// Labels some spans of high cells that are near each other, and keeps those that need work.
fn label_spans(
  survey: Grid,
  filter: Filter,
  coarse: Sketch,
  slope: Slope,
  spans: [Span],
) -> Labeled {
  spec site = site_of(survey, filter, slope)
  proved require coarse.of == site.survey
  claim result.has_threats_of(spans, site)

  (readings, starts) = read_spans(survey, filter, coarse, slope, spans)
  labeler = Labeler(survey, filter, coarse, slope, bare_area_of(spans, readings, starts))
  var labeled = Labeled { readings }
  for i, span in spans {
    invariant labeled.is_for(spans[..i], site)

    for column in span.first..span.end {
      invariant every run in labeled.runs { site.is_fair_run(run, labeled.readings) }
      invariant column == span.first
        or labeled.ends_at(span.row, column, starts[i] + column - span.first)
      invariant every x: Int, y: Int {
        times_run(labeled.runs, x, y)
          == times_in(spans[..i], x, y) + Int(span.has(x, y) and x < column)
      }

      at = starts[i] + column - span.first
      status = labeler.status_of(labeled.readings[at], column, span.row)
      labeled.add(span, column, status, at, proof_only(site))
    }
  }

  labeled.without_clear(proof_only(site))
}

// Tiles that are near each other share a sketch.
fn label_tiles(survey: Grid, filter: Filter, slope: Slope, tiles: [List<Span>]) -> List<Labeled> {
  claim result.size == tiles.size
  claim every i, part in result {
    part.has_threats_of(tiles[i], site_of(survey, filter, slope))
  }

  (areas, border) = (tiles.map(spans => bounds_of(spans)), terrain.border(filter, survey.layout))
  var groups = List<Area>()
  for area in areas { add_part(edit groups, area, border) }
  sketches =
    parallel.map(groups, group => Sketch(survey, terrain.reach(filter, survey.layout, group)))
  parallel.filled_by(tiles.size, i => {
    number = groups.find_where(group => group.around(areas[i]) == group) else panic("it was added")
    label_spans(survey, filter, sketches[number], slope, tiles[i])
  })
}

// Puts the tiles' runs in one list, and returns that with each tile's readings.
fn join_tiles(
  take parts: List<Labeled>,
  tiles: ProofOnly<List<List<Span>>>,
  site: ProofOnly<Site>,
) -> (List<Run>, List<List<Reading>>) {
  proved require parts.size == tiles.size,
    every i, part in parts { part.has_threats_of(tiles[i], site) }
  claim every run in result.0 {
    run.status is not :unsurveyed and site.is_true(run, result.1)
  }

  claim every x: Int, y: Int {
    times_run(result.0, x, y) == if site.is_threat(x, y) { times_in_tiles(tiles, x, y) } else { 0 }
  }

  var runs = List<Run>(), readings = List<List<Reading>>()
  for tile, part in take parts {
    invariant readings.size == tile
    invariant every run in runs {
      run.status is not :unsurveyed and site.is_true(run, readings)
    }

    invariant every x: Int, y: Int {
      times_run(runs, x, y)
        == if site.is_threat(x, y) { times_in_tiles(tiles[..tile], x, y) } else { 0 }
    }

    runs.append(part.runs.map(run => Run { ..run, tile }))
    readings.push(part.readings)
  }

  (runs, readings)
}

// What the sieve kept gives the same heights and labels as the whole survey would.
proof fn kept_is_enough(site: Site, kept: Surface, run: Run, readings: [Reading]) {
  require Site { ..site, survey: kept }.is_fair_run(run, readings),
    kept.layout == site.survey.layout
  require every x in run.span.first..run.span.end {
    kept.agrees_near(site.survey, x, run.span.row, 2 * site.radius())
  }

  claim site.is_fair_run(run, readings)

  (whole, radius, y) = (site.survey, site.radius(), run.span.row)
  steps = site.filter.steps_after(kept.layout.cell, 0)
  prove every x in run.span.first..run.span.end {
    model.ground(kept, steps, x, y) == model.ground(whole, steps, x, y)
      and model.opened(kept, x, y, radius) == model.opened(whole, x, y, radius)
      and model.is_near_gap(kept, x, y, radius) == model.is_near_gap(whole, x, y, radius)
      and Site { ..site, survey: kept }.is_above_drop(x, y) == site.is_above_drop(x, y)
  } by {
    model.drop_is_local(kept, whole, x, y, radius, site.filter.first_tolerance(kept.layout.cell))
    model.ground_is_local(kept, whole, steps, radius, x, y)
    model.opened_is_local(kept, whole, x, y, radius)
  }
}

// What's under one approach. `under` counts the cells, and `runs` has all that need work, in the
// order of the file. Two runs of one status may be side by side.
pub type Findings {
  pub readonly layout: Layout,
  pub readonly slope: Slope,
  pub readonly under: Size,
  pub readonly runs: List<Run>,
  pub readonly readings: List<List<Reading>>,
  pub readonly site: ProofOnly<Site>,
}
  claim @site.survey.is_whole(), @site.survey.layout == @layout
  claim @site.slope == @slope, @slope.layout == @layout
  claim @under == suspects.count_under(@slope, 0, @site.survey.cells.size)
  // Each cell that needs work is in one run, and no other cell is.
  claim every x: Int, y: Int { times_run(@runs, x, y) == Int(@site.needs_work(x, y)) }
  claim every run in @runs { @site.is_true(run, @readings) }

fn label_in_tiles(
  take sieve: Sieve,
  filter: Filter,
  tile_width: Size,
  tile_height: Size,
) -> Findings {
  spec site = Site { survey: (old sieve).survey(), filter, slope: old sieve.slope }
  require sieve.border() >= terrain.border(filter, sieve.layout)
  claim result.site == site

  (slope, found, kept) = sieve.finish()
  tiles = by_tile(found.high, tile_width, tile_height)
  parts = label_tiles(kept, filter, slope, tiles)
  (labeled, readings) =
    join_tiles(parts, proof_only(tiles), proof_only(site_of(kept, filter, slope)))

  prove every run in labeled {
    every x in run.span.first..run.span.end { times_in(found.high, x, run.span.row) > 0 }
  }

  prove every run in labeled { site.is_true(run, readings) } by {
    kept_is_enough(site, kept.surface(), run, readings[run.tile])
  }

  prove every span in found.gaps {
    every x in span.first..span.end { times_in(found.gaps, x, span.row) > 0 }
  }

  // The same cells are threats in what was kept as in the whole survey.
  prove every x: Int, y: Int {
    if times_in(found.high, x, y) > 0 {
      site_of(kept, filter, slope).is_threat(x, y) == site.is_threat(x, y)
    }
  } by {
    steps = filter.steps_after(kept.layout.cell, 0)
    model.ground_is_local(kept.surface(), site.survey, steps, site.radius(), x, y)
  }

  runs = in_order(labeled, found.gaps, kept.layout)
  Findings {
    layout: kept.layout,
    slope,
    under: found.under,
    runs,
    readings,
    site: proof_only(site),
  }
}

// Adds the gaps' runs, and sorts them all into the order of the file.
fn in_order(take runs: List<Run>, gaps: [Span], layout: Layout) -> List<Run> {
  claim every x: Int, y: Int {
    times_run(result, x, y) == times_run(runs, x, y) + times_in(gaps, x, y)
  }

  claim every run in result {
    runs.has(run) or (run.status is :unsurveyed and gaps.has(run.span))
  }

  runs.append(gaps.map(span => Run { span, status: :unsurveyed }))
  runs.sort_by_int(run => run.span.row * layout.columns + run.span.first)
  runs
}

// What a survey has to be read into.
pub fn sieve_for(layout: Layout, filter: Filter, plan: approach.Approach) -> Sieve {
  Sieve(layout, plan, terrain.border(filter, layout))
}

pub fn Findings.new(take sieve: Sieve, filter: Filter) -> Findings {
  claim result.site == Site { survey: sieve.survey(), filter, slope: sieve.slope }

  side = terrain.tile_side(filter, sieve.layout)
  label_in_tiles(sieve, filter, side, side)
}

// The readings of a run's cells, or none if they weren't surveyed.
pub fn Findings.readings_of(self, run: Run) -> [Reading]? {
  if run.status is :unsurveyed { return none }
  @readings[run.tile][run.at..run.at + run.span.end - run.span.first]
}

pub fn Findings.is_clear(self) -> Bool {
  claim result == @site.is_clear()

  // Rule 3. A place that's off the grid counts as a gap here.
  claim every x: Int, y: Int {
    if result and @slope.overlaps(x, y) { @site.survey.at(x, y) != gap }
  }

  prove every run in @runs { times_run(@runs, run.span.first, run.span.row) > 0 }
  @slope.overhangs.is_empty() and @runs.all(run => run.status is :rising)
}
