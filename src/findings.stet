// The result that all of the output is made from: each cell under the approach that needs work.
import ./approach { Slope }
import ./cells { gap }
import ./header { Layout }
import ./model
import ./sites { Site, site_of }
import ./spans { Span, by_tile, times_in }
import ./statuses { Reading, Run, times_run }
import ./surface { Surface }
import ./suspects { Sieve }
import ./terrain { Filter }
import ./tiling { join_tiles, label_tiles }

// What the sieve kept gives the same heights and labels as the whole survey would.
proof fn kept_is_enough(site: Site, kept: Surface, run: Run, readings: [Reading]) {
  require Site { ..site, survey: kept }.is_fair_run(run, readings),
    kept.layout == site.survey.layout
  require every x in run.span.first..run.span.end {
    kept.agrees_near(site.survey, x, run.span.row, 2 * site.radius())
  }

  claim site.is_fair_run(run, readings)

  (whole, radius, y) = (site.survey, site.radius(), run.span.row)
  steps = site.filter.steps_after(kept.layout.cell, 0)
  prove every x in run.span.first..run.span.end {
    model.ground(kept, steps, x, y) == model.ground(whole, steps, x, y)
      and model.opened(kept, x, y, radius) == model.opened(whole, x, y, radius)
      and model.is_near_gap(kept, x, y, radius) == model.is_near_gap(whole, x, y, radius)
      and Site { ..site, survey: kept }.is_above_drop(x, y) == site.is_above_drop(x, y)
  } by {
    model.drop_is_local(kept, whole, x, y, radius, site.filter.first_tolerance(kept.layout.cell))
    model.ground_is_local(kept, whole, steps, radius, x, y)
    model.opened_is_local(kept, whole, x, y, radius)
  }
}

// What's under one approach. `under` counts the cells, and `runs` has all that need work, in the
// order of the file. Two runs of one status may be side by side.
pub type Findings {
  pub readonly layout: Layout,
  pub readonly slope: Slope,
  pub readonly under: Size,
  pub readonly runs: List<Run>,
  pub readonly readings: List<List<Reading>>,
  pub readonly site: ProofOnly<Site>,
}
  claim @site.survey.is_whole(), @site.survey.layout == @layout
  claim @site.slope == @slope, @slope.layout == @layout
  claim @under == suspects.count_under(@slope, 0, @site.survey.cells.size)
  // Each cell that needs work is in one run, and no other cell is.
  claim every x: Int, y: Int { times_run(@runs, x, y) == Int(@site.needs_work(x, y)) }
  claim every run in @runs { @site.is_true(run, @readings) }

fn label_in_tiles(
  take sieve: Sieve,
  filter: Filter,
  tile_width: Size,
  tile_height: Size,
) -> Findings {
  spec site = Site { survey: (old sieve).survey(), filter, slope: old sieve.slope }
  require sieve.border() >= terrain.border(filter, sieve.layout)
  claim result.site == site

  (slope, found, kept) = sieve.finish()
  tiles = by_tile(found.high, tile_width, tile_height)
  parts = label_tiles(kept, filter, slope, tiles)
  (labeled, readings) =
    join_tiles(parts, proof_only(tiles), proof_only(site_of(kept, filter, slope)))

  prove every run in labeled {
    every x in run.span.first..run.span.end { times_in(found.high, x, run.span.row) > 0 }
  }

  prove every run in labeled { site.is_true(run, readings) } by {
    kept_is_enough(site, kept.surface(), run, readings[run.tile])
  }

  prove every span in found.gaps {
    every x in span.first..span.end { times_in(found.gaps, x, span.row) > 0 }
  }

  // The same cells are threats in what was kept as in the whole survey.
  prove every x: Int, y: Int {
    if times_in(found.high, x, y) > 0 {
      site_of(kept, filter, slope).is_threat(x, y) == site.is_threat(x, y)
    }
  } by {
    steps = filter.steps_after(kept.layout.cell, 0)
    model.ground_is_local(kept.surface(), site.survey, steps, site.radius(), x, y)
  }

  runs = in_order(labeled, found.gaps, kept.layout)
  Findings {
    layout: kept.layout,
    slope,
    under: found.under,
    runs,
    readings,
    site: proof_only(site),
  }
}

// Adds the gaps' runs, and sorts them all into the order of the file.
fn in_order(take runs: List<Run>, gaps: [Span], layout: Layout) -> List<Run> {
  claim every x: Int, y: Int {
    times_run(result, x, y) == times_run(runs, x, y) + times_in(gaps, x, y)
  }

  claim every run in result {
    runs.has(run) or (run.status is :unsurveyed and gaps.has(run.span))
  }

  runs.append(gaps.map(span => Run { span, status: :unsurveyed }))
  runs.sort_by_int(run => run.span.row * layout.columns + run.span.first)
  runs
}

// What a survey has to be read into.
pub fn sieve_for(layout: Layout, filter: Filter, plan: approach.Approach) -> Sieve {
  Sieve(layout, plan, terrain.border(filter, layout))
}

pub fn Findings.new(take sieve: Sieve, filter: Filter) -> Findings {
  claim result.site == Site { survey: sieve.survey(), filter, slope: sieve.slope }

  side = terrain.tile_side(filter, sieve.layout)
  label_in_tiles(sieve, filter, side, side)
}

// The readings of a run's cells, or none if they weren't surveyed.
pub fn Findings.readings_of(self, run: Run) -> [Reading]? {
  if run.status is :unsurveyed { return none }
  @readings[run.tile][run.at..run.at + run.span.end - run.span.first]
}

pub fn Findings.is_clear(self) -> Bool {
  claim result == @site.is_clear()

  // Rule 3. A place that's off the grid counts as a gap here.
  claim every x: Int, y: Int {
    if result and @slope.overlaps(x, y) { @site.survey.at(x, y) != gap }
  }

  prove every run in @runs { times_run(@runs, run.span.first, run.span.row) > 0 }
  @slope.overhangs.is_empty() and @runs.all(run => run.status is :rising)
}
