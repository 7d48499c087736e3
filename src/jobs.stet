// Joins the cells that need work into jobs, and says what to do at each.
import ./cells { gap }
import ./clusters { Cluster }
import ./findings { Findings }
import ./links
import ./sites { Site }
import ./spans { Span }
import ./statuses { Label, Reading, Run, times_run }
import ./terrain
import ./units { Length }

// A job's cells are all of one kind. The sheet lists the kinds in this order.
pub type Kind = growth | ground | unsurveyed

// The only clear cells that need work are rising ones.
table kind_of(label: Label) -> Kind {
  :clear or :vegetation or :uncertain => :growth
  :ground                             => :ground
  :unsurveyed                         => :unsurveyed
}

// How tall growth may be left above the estimated ground, and the most that any of it must lose
// from its top, in centimeters. `trim` doesn't depend on the estimate, which can be far too low.
pub data Cut { leave: Size, trim: Size }

fn Cut.stricter(self, other: Cut) -> Cut {
  Cut { leave: min(@leave, other.leave), trim: max(@trim, other.trim) }
}

// `cut` is none if it has no vegetation or rising cell.
pub data Job {
  kind: Kind,
  cluster: Cluster,
  cut: Cut?,
  has_vegetation: Bool,
  has_uncertain: Bool,
  runs: ProofOnly<List<Run>>,
}

// How far the slope is above a cell's estimated ground.
spec fn room_at(site: Site, x: Int, y: Int) -> Int {
  site.slope.ceiling(x, y) - terrain.plain_ground(site.survey, site.filter, x, y)
}

// Whether a cell is vegetation or rising, going by its heights and not by its label.
spec fn is_to_cut(site: Site, x: Int, y: Int) -> Bool {
  site.survey.at(x, y) != gap and site.needs_work(x, y) and room_at(site, x, y) >= 0
}

// Rule 10, for one cell.
spec fn Job.is_safe_at(self, site: Site, x: Int, y: Int) -> Bool {
  Cut { leave, trim } = @cut else return false
  (room, margin) = (room_at(site, x, y), site.slope.approach.margin)
  leave <= room
    and (leave == 0 or leave + margin <= room)
    and site.survey.at(x, y) - trim + margin <= site.slope.ceiling(x, y)
}

spec fn Job.is_safe(self, site: Site) -> Bool {
  every run in @runs {
    every x in run.span.first..run.span.end {
      if is_to_cut(site, x, run.span.row) { @is_safe_at(site, x, run.span.row) }
    }
  }
}

// Whether one of a job's cells is above the slope, going by the survey and not by the job's kind.
pub spec fn Job.has_obstacle(self, site: Site) -> Bool {
  any run in @runs {
    Span { row, first, end } = run.span
    any x in first..end {
      site.survey.at(x, row) != gap and site.survey.at(x, row) > site.slope.ceiling(x, row)
    }
  }
}

pub spec fn Job.has_growth_to_cut(self, site: Site) -> Bool {
  any run in @runs {
    any x in run.span.first..run.span.end { is_to_cut(site, x, run.span.row) }
  }
}

// The sheet may leave off a "survey" job, so one mustn't hold anything that the party has to see.
pub spec fn Job.hides_nothing(self, site: Site) -> Bool {
  if @is_survey() { not @has_obstacle(site) and not @has_growth_to_cut(site) }
}

fn least_room(cells: [Reading]) -> Int {
  claim every cell in cells { result <= cell.room() }

  var least = cells[0].room()
  for cell in cells { least = min(least, cell.room()) }
  least
}

fn job_of(found: Findings, run: Run) -> Job {
  proved require found.site.is_true(run, found.readings)
  claim result.runs == [run], result.is_safe(found.site), result.hides_nothing(found.site)

  can_cut = run.status is :growth | :rising
  cluster = Cluster(found, run)
  cut: Cut? = if can_cut and found.readings_of(run) is some(cells) {
    prove every x in run.span.first..run.span.end {
      0 <= cells[x - run.span.first].room() == room_at(found.site, x, run.span.row)
    }

    margin = found.slope.approach.margin
    Cut { leave: max(least_room(cells) - margin, 0), trim: cluster.peak.above + margin }
  } else {
    none
  }

  Job {
    kind: kind_of(run.status.label),
    cluster,
    cut,
    has_vegetation: run.status.label is :vegetation,
    has_uncertain: run.status.label is :uncertain,
    runs: proof_only([run]),
  }
}

fn Job.absorb(edit self, other: Job) {
  require @kind == other.kind

  @cluster.absorb(other.cluster)
  if other.cut is some(cut) { @cut = cut.stricter(@cut else cut) }
  @has_vegetation |= other.has_vegetation
  @has_uncertain |= other.has_uncertain
  @runs = proof_only(@runs + other.runs)
}

// How many times a cell is in the jobs.
spec fn times_listed(jobs: [Job], x: Int, y: Int) -> Int {
  jobs.sum(job => times_run(job.runs, x, y))
}

// Joins some runs of one kind, which are in the order of the file, and sorts the jobs by Out.
fn jobs_of(found: Findings, runs: [Run], reach: Size) -> List<Job> {
  proved require every run in runs { found.site.is_true(run, found.readings) }
  claim every x: Int, y: Int { times_listed(result, x, y) == times_run(runs, x, y) }
  claim every job in result { job.is_safe(found.site) }
  claim every job in result { job.hides_nothing(found.site) }

  leaders = links.leaders(runs.map(run => run.span), reach)
  var jobs = List<Job>(), job_led_by = List<Size?>.filled(runs.size, none)
  for i, run in runs {
    invariant every x: Int, y: Int { times_listed(jobs, x, y) == times_run(runs[..i], x, y) }

    if job_led_by[leaders[i]] is some(number) {
      jobs[number].absorb(job_of(found, run))
    } else {
      job_led_by[leaders[i]] = jobs.size
      jobs.push(job_of(found, run))
    }
  }

  jobs.sort_by(job => {
    peak = job.cluster.peak
    (peak.place(found).0, peak.row, peak.column)
  })

  jobs
}

// Cells of one kind are joined if they touch, or their centers are at most `join` apart both ways.
// The jobs of each kind are in the order that someone walking out from the strip would meet them.
pub fn find(found: Findings, join: Length) -> List<Job> {
  // Rules 9 and 10, and what the sheet needs for rule 12.
  claim every x: Int, y: Int {
    times_listed(result, x, y) == Int(found.site.needs_work(x, y))
  }

  claim every job in result { job.is_safe(found.site) }
  claim every job in result { job.hides_nothing(found.site) }

  reach = max(join / found.layout.cell, 1)
  var jobs = List<Job>()
  for done, kind in Kind.all {
    invariant every x: Int, y: Int {
      times_listed(jobs, x, y) == found.runs.count(
        run => Kind.all[..done].has(kind_of(run.status.label)) and run.span.has(x, y)
      )
    }

    jobs.append(jobs_of(found, found.runs.filter(run => kind_of(run.status.label) == kind), reach))
  }

  jobs
}

pub fn Job.is_survey(self) -> Bool { @kind is :unsurveyed }

// What the party is to do there.
pub fn Job.action(self) -> Text {
  if @kind is :ground { return "report" }
  if @is_survey() { return "survey" }
  if @cut is none { return "look" }
  cut = if @has_vegetation { "cut" } else { "cut soon" }
  if @has_uncertain { "{cut} and look" } else { cut }
}
