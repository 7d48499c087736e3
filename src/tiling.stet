// Labels the high cells a tile at a time, on all cores. The ground is only estimated near them.
import parallel
import ./approach { Slope }
import ./area { Area, add_part, nowhere }
import ./cells { gap }
import ./grid { Grid }
import ./labeling { Labeler }
import ./sites { Site, site_of }
import ./sketch { Sketch }
import ./spans { Span, bounds_of, times_in, times_in_tiles }
import ./statuses { Reading, Run, Status, times_run }
import ./terrain { Filter, Ground }

// The readings of some spans' cells, and where each span's start.
fn read_spans(
  survey: Grid,
  filter: Filter,
  coarse: Sketch,
  slope: Slope,
  spans: [Span],
) -> (List<Reading>, List<Size>) {
  spec site = site_of(survey, filter, slope)
  proved require coarse.of == site.survey
  claim result.1.size == spans.size
  claim every i, span in spans { site.has_readings(span, result.0, result.1[i]) }

  ground = Ground(survey, filter, coarse, bounds_of(spans))
  var readings = List<Reading>(), starts = List<Size>(), under = List.filled(ground.area.width, gap)
  readings.reserve_exact(spans.sum(span => span.end - span.first))
  for done, span in spans {
    invariant every i in 0..done { site.has_readings(spans[i], readings, starts[i]) }

    spec before = readings
    starts.push(readings.size)
    ground.read(span.row, span.first, edit under[..span.end - span.first])
    var limits = slope.limits_from(span.first, span.row)
    for i, surface in survey.cells(span.row, span.first, span.end) {
      invariant readings.size == before.size + i, before.is_prefix_of(readings)
      invariant every x in span.first..span.first + i {
        site.has_reading(x, span.row, readings[before.size + x - span.first])
      }

      invariant every x in span.first + i..span.end {
        limits.ahead(x - span.first - i) == slope.ceiling(x, span.row)
      }

      readings.push(Reading { surface, ground: under[i], limit: i32(limits.next()) })
    }
  }

  (readings, starts)
}

// The least area that holds the spans' bare obstacles.
fn bare_area_of(spans: [Span], readings: [Reading], starts: [Size]) -> Area {
  proved require starts.size == spans.size
  proved require every i, span in spans { starts[i] + span.end - span.first <= readings.size }
  claim every i, span in spans {
    every x in span.first..span.end {
      if readings[starts[i] + x - span.first].is_bare_obstacle() { result.has(x, span.row) }
    }
  }

  var bare: Area? = none
  for i, span in spans {
    cells = readings[starts[i]..][..span.end - span.first]
    first = cells.find_where(cell => cell.is_bare_obstacle()) else continue
    last = cells.find_last_where(cell => cell.is_bare_obstacle()) else first
    part = Area { left: span.first + first, top: span.row, width: last + 1 - first, height: 1 }
    bare = part.around(bare else part)
  }

  bare else nowhere
}

// One tile's runs, and the readings of their cells.
pub type Labeled { runs: List<Run> = [], readings: List<Reading> = [] }

// Whether each cell of the spans is in one run, with a fair label, and no other cell is.
spec fn Labeled.is_for(self, spans: [Span], site: Site) -> Bool {
  (every run in @runs { site.is_fair_run(run, @readings) })
    and every x: Int, y: Int { times_run(@runs, x, y) == times_in(spans, x, y) }
}

// The same, but for just those of the spans' cells that are threats.
spec fn Labeled.has_threats_of(self, spans: [Span], site: Site) -> Bool {
  (every run in @runs { site.is_fair_run(run, @readings) }) and every x: Int, y: Int {
    times_run(@runs, x, y) == if site.is_threat(x, y) { times_in(spans, x, y) } else { 0 }
  }
}

// Adds the next cell of a span, whose reading is at `at`.
inline fn Labeled.add(
  edit self,
  span: Span,
  column: Size,
  status: Status,
  at: Size,
  site: ProofOnly<Site>,
) {
  proved require at < @readings.size, site.is_fair(column, span.row, @readings[at], status)
  proved require every run in @runs { site.is_fair_run(run, @readings) }
  proved require column <= span.first or @ends_at(span.row, column, at)
  claim every run in @runs { site.is_fair_run(run, @readings) }
  claim @ends_at(span.row, column + 1, at + 1)
  claim every x: Int, y: Int {
    times_run(@runs, x, y) == times_run(old @runs, x, y) + Int(x == column and y == span.row)
  }

  if column > span.first and @runs[@runs.size - 1].status == status {
    @runs[@runs.size - 1].span.end += 1
  } else {
    @runs.push(Run { span: Span { row: span.row, first: column, end: column + 1 }, status, at })
  }
}

spec fn Labeled.ends_at(self, row: Int, column: Int, at: Int) -> Bool {
  @runs.last() is some(run)
    and (run.span.row, run.span.end) == (row, column)
    and run.at + column - run.span.first == at
}

// Bare land that's just below the slope needs no work, and can be most of a survey. So its readings
// are dropped a tile at a time.
fn Labeled.without_clear(take self, site: ProofOnly<Site>) -> Labeled {
  proved require every run in @runs { site.is_fair_run(run, @readings) }
  claim every run in result.runs { site.is_fair_run(run, result.readings) }
  claim every x: Int, y: Int {
    times_run(result.runs, x, y) == if site.is_threat(x, y) { times_run(@runs, x, y) } else { 0 }
  }

  if @runs.all(run => run.status is not :clear) { return self }
  var kept = Labeled {}
  for run in @runs {
    if run.status is :clear { continue }
    kept.runs.push(Run { ..run, at: kept.readings.size })
    kept.readings.extend(@readings[run.at..run.at + run.span.end - run.span.first])
  }

  kept
}

// Labels some spans of high cells that are near each other, and keeps those that need work.
fn label_spans(
  survey: Grid,
  filter: Filter,
  coarse: Sketch,
  slope: Slope,
  spans: [Span],
) -> Labeled {
  spec site = site_of(survey, filter, slope)
  proved require coarse.of == site.survey
  claim result.has_threats_of(spans, site)

  (readings, starts) = read_spans(survey, filter, coarse, slope, spans)
  labeler = Labeler(survey, filter, coarse, slope, bare_area_of(spans, readings, starts))
  var labeled = Labeled { readings }
  for i, span in spans {
    invariant labeled.is_for(spans[..i], site)

    for column in span.first..span.end {
      invariant every run in labeled.runs { site.is_fair_run(run, labeled.readings) }
      invariant column == span.first
        or labeled.ends_at(span.row, column, starts[i] + column - span.first)
      invariant every x: Int, y: Int {
        times_run(labeled.runs, x, y)
          == times_in(spans[..i], x, y) + Int(span.has(x, y) and x < column)
      }

      at = starts[i] + column - span.first
      status = labeler.status_of(labeled.readings[at], column, span.row)
      labeled.add(span, column, status, at, proof_only(site))
    }
  }

  labeled.without_clear(proof_only(site))
}

// Tiles that are near each other share a sketch.
pub fn label_tiles(
  survey: Grid,
  filter: Filter,
  slope: Slope,
  tiles: [List<Span>],
) -> List<Labeled> {
  claim result.size == tiles.size
  claim every i, part in result {
    part.has_threats_of(tiles[i], site_of(survey, filter, slope))
  }

  (areas, border) = (tiles.map(spans => bounds_of(spans)), terrain.border(filter, survey.layout))
  var groups = List<Area>()
  for area in areas { add_part(edit groups, area, border) }
  sketches =
    parallel.map(groups, group => Sketch(survey, terrain.reach(filter, survey.layout, group)))
  parallel.filled_by(tiles.size, i => {
    number = groups.find_where(group => group.around(areas[i]) == group) else panic("it was added")
    label_spans(survey, filter, sketches[number], slope, tiles[i])
  })
}

// Puts the tiles' runs in one list, and returns that with each tile's readings.
pub fn join_tiles(
  take parts: List<Labeled>,
  tiles: ProofOnly<List<List<Span>>>,
  site: ProofOnly<Site>,
) -> (List<Run>, List<List<Reading>>) {
  proved require parts.size == tiles.size,
    every i, part in parts { part.has_threats_of(tiles[i], site) }
  claim every run in result.0 {
    run.status is not :unsurveyed and site.is_true(run, result.1)
  }

  claim every x: Int, y: Int {
    times_run(result.0, x, y) == if site.is_threat(x, y) { times_in_tiles(tiles, x, y) } else { 0 }
  }

  var runs = List<Run>(), readings = List<List<Reading>>()
  for tile, part in take parts {
    invariant readings.size == tile
    invariant every run in runs {
      run.status is not :unsurveyed and site.is_true(run, readings)
    }

    invariant every x: Int, y: Int {
      times_run(runs, x, y)
        == if site.is_threat(x, y) { times_in_tiles(tiles[..tile], x, y) } else { 0 }
    }

    runs.append(part.runs.map(run => Run { ..run, tile }))
    readings.push(part.readings)
  }

  (runs, readings)
}
