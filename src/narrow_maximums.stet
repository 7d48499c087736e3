// The narrow windows' maximums, found as rows of minimums go by.
import ./fields { Field, join_columns }
import ./levels { Level }
import ./windows { lanes }

// A vector of cells, partway through the steps. `opened` is what the last window left of them.
pub data Progress<T> { ground: [T; lanes], opened: [T; lanes] }

// Whether a lane has taken one step, whose window left it at the level `now`.
pub spec fn Progress.follows<T: Level>(
  self,
  before: Progress<T>,
  k: Int,
  now: Int,
  allowed: T,
) -> Bool {
  require 0 <= k < lanes

  is_lowered = before.opened[k].value() - now > allowed.value()
  @opened[k].value() == now
    and @ground[k].value() == if is_lowered { now } else { before.ground[k].value() }
}

inline fn Progress.take_step<T: Level + Number>(edit self, now: [T; lanes], allowed: T) {
  claim every k in 0..lanes { @follows(old self, k, now[k].value(), allowed) }

  for k in 0..lanes {
    @ground[k] = if levels.falls_too_far(@opened[k], now[k], allowed) { now[k] } else { @ground[k] }
  }

  @opened = now
}

// The part of a field that's east of a column, and between two rows.
pub spec data Band { field: Field, left: Int, top: Int, end: Int }

// The maximum of the `run` columns that end with the one at `at`.
pub spec fn Band.most(self, at: Int, run: Int) -> Int {
  opaque
  @field.most(@left + max(at + 1 - run, 0), @left + max(at + 1, 0), @top, @end)
}

spec fn Band.has_runs<T: Level>(self, most: [T; lanes], at: Int, run: Int) -> Bool {
  every k in 0..lanes { most[k].value() == @most(at + k, run) }
}

proof fn join_runs(band: Band, at: Int, near: Size, far: Size) {
  claim band.most(at, near + far) == max(band.most(at, near), band.most(at - near, far))
}

// The cells that are `shift` places west of those in a vector, given the vector before it.
inline fn west_of<T: Number>(before: [T; lanes], cells: [T; lanes], shift: Size) -> [T; lanes] {
  require shift <= lanes
  claim every k in 0..lanes {
    result[k] == if k >= shift { cells[k - shift] } else { before[lanes - shift + k] }
  }

  var found: [T; lanes] = [0; lanes]
  for k in 0..lanes {
    found[k] = if k >= shift { cells[k - shift] } else { before[lanes - shift + k] }
  }

  found
}

// Makes the runs in `most` twice as long. `before` has those of the last vector, and gets this
// one's.
inline fn double_runs<T: Level + Number>(
  edit most: [T; lanes],
  edit before: [T; lanes],
  run: Size,
  at: Size,
  band: ProofOnly<Band>,
) {
  require run <= lanes
  proved require band.has_runs(most, at, run), band.has_runs(before, at - lanes, run)
  claim band.has_runs(most, at, 2 * run), band.has_runs(before, at, run)

  west = west_of(before, most, run)
  before = most
  for k in 0..lanes { most[k] = max(most[k], west[k]) }
  prove every k in 0..lanes { most[k].value() == band.most(at + k, 2 * run) } by {
    join_runs(band, at + k, run, run)
  }
}

// Finds the maximums along a row in registers, by doubling the length of the runs that they're for.
// `runs[i]` has those for runs of 2^i cells, from the vector before. `earlier` has the cells of the
// vector before that.
type Slider<T> { runs: [[T; lanes]; 6], earlier: [T; lanes] }

spec fn Slider.is_at<T: Level>(self, band: Band, at: Int, power: Int) -> Bool {
  band.has_runs(@earlier, at - 2 * lanes, 1)
    and every i in 0..6 { i > power or band.has_runs(@runs[i], at - lanes, 1 << i) }
}

// Given the row's next vector, which is at `at`, returns the maximums of the windows that end at
// its cells. `radius` is 2^`power`, which has to be a constant.
inline fn Slider.next<T: Level + Number>(
  edit self,
  cells: [T; lanes],
  power: Size,
  at: Size,
  band: ProofOnly<Band>,
) -> [T; lanes] {
  require power < 6
  proved require @is_at(band, at, power), band.has_runs(cells, at, 1)
  claim @is_at(band, at + lanes, power), band.has_runs(result, at, (2 << power) + 1)

  farthest = if power == 5 { @earlier } else { west_of(@runs[0], cells, 2 << power) }
  @earlier = @runs[0]
  var most = cells
  for i in 0..6 {
    invariant band.has_runs(most, at, 1 << min(i, power + 1))
    invariant every j in 0..6 {
      j > power or band.has_runs(@runs[j], if j < i { at } else { at - lanes }, 1 << j)
    }

    if i <= power { double_runs(edit most, edit @runs[i], 1 << i, at, band) }
  }

  for k in 0..lanes { most[k] = max(most[k], farthest[k]) }
  prove every k in 0..lanes { most[k].value() == band.most(at + k, (2 << power) + 1) } by {
    join_runs(band, at + k, 2 << power, 1)
  }

  most
}

// Whether the first `count` vectors have taken a step. Each one's windows end `skipped` vectors
// farther along the band.
pub spec fn have_stepped<T: Level>(
  before: [Progress<T>],
  after: [Progress<T>],
  count: Int,
  band: Band,
  radius: Int,
  allowed: T,
) -> Bool {
  count <= min(before.size, after.size) and every i in 0..count, k in 0..lanes {
    now = band.most((2 * radius).round_up(lanes) + i * lanes + k, 2 * radius + 1)
    after[i].follows(before[i], k, now, allowed)
  }
}

// Raises `running` to `row`, and saves `row` in the first half of `both`. The higher of `running`
// and the second half is then the maximum of each of the band's columns, and this slides along
// those.
inline fn step_row<T: Level + Number>(
  power: Size,
  row: [T],
  edit running: [T],
  edit both: [T],
  edit progress: [Progress<T>],
  allowed: T,
  band: ProofOnly<Band>,
) {
  require power < 6, running.size == row.size, both.size == 2 * row.size
  proved require row.size % lanes == 0,
    (2 << power).round_up(lanes) + progress.size * lanes <= row.size
  proved require every x in 0..row.size {
    max(max(running[x], row[x]), both[row.size + x]).value() == band.most(x, 1)
  }

  claim every x in 0..row.size { running[x] == max((old running)[x], row[x]) }
  claim every x in 0..both.size {
    both[x] == if x < row.size { row[x] } else { (old both)[x] }
  }

  claim have_stepped(old progress, progress, progress.size, band, 1 << power, allowed)

  (width, skipped) = (row.size, (2 << power).ceil_div(lanes))
  var slider = Slider<T> { runs: [[0; lanes]; 6], earlier: [0; lanes] }, at: Size = 0
  while at + lanes <= width {
    spec done = max(min(at / lanes - skipped, progress.size), 0)

    invariant at % lanes == 0, at <= width, slider.is_at(band, at, power)
    invariant every x in 0..width {
      running[x] == if x < at { max((old running)[x], row[x]) } else { (old running)[x] }
    }

    invariant every x in 0..both.size {
      both[x] == if x < at { row[x] } else { (old both)[x] }
    }

    invariant every i in done..progress.size { progress[i] == (old progress)[i] }

    var newest: [T; lanes] = [0; lanes], most: [T; lanes] = [0; lanes]
    for k in 0..lanes { newest[k] = row[at + k] }
    for k in 0..lanes { most[k] = max(running[at + k], newest[k]) }
    for k in 0..lanes { running[at + k] = most[k] }
    for k in 0..lanes { most[k] = max(most[k], both[width + at + k]) }
    for k in 0..lanes { both[at + k] = newest[k] }
    now = slider.next(most, power, at, band)
    if edit progress.get(at / lanes - skipped) is some(cells) { cells.take_step(now, allowed) }
    at += lanes
  }
}

// One step's maximums.
//
// Those down the columns are by van Herk's method, whose cost doesn't grow with the radius.
// Rows come in blocks as tall as a window, so each window is the end of one block joined to the
// start of the next. `running` has the maximums of this block's `count` rows so far, which are also
// at the start of `rows`. The rest of those have the maximums from there to the last block's end.
pub type Maximums<T> {
  pub readonly radius: Size,
  pub readonly allowed: T,
  pub readonly width: Size,
  running: List<T>,
  rows: List<T>,
  count: Size = 0,
}

// Whether row i has the maximums of a band's columns, between two other rows.
spec fn has_row<T: Level + Number>(
  rows: [T],
  width: Size,
  i: Int,
  band: Band,
  top: Int,
  end: Int,
) -> Bool {
  opaque
  0 <= i
    and (i + 1) * width <= rows.size
    and band.field.has_columns(rows[i * width..(i + 1) * width], band.left, top, end)
}

// Whether the rows that it has been given are those of this band.
pub spec fn Maximums.is_at<T: Level + Number>(self, band: Band) -> Bool {
  opaque
  (block, start) = (2 * @radius + 1, band.end - @count)
  (@count < block and band.top <= start and @running.size == @width and @width % lanes == 0)
    and band.field.has_columns(@running, band.left, start, band.end)
    and (every i in 0..@count { has_row(@rows, @width, i, band, start + i, start + i + 1) })
    and every i in @count + 1..block + 1 {
      has_row(@rows, @width, i, band, max(start - block + i, band.top), start)
    }
}

pub fn Maximums.new<T: Level + Number>(
  radius: Size,
  allowed: T,
  width: Size,
  band: ProofOnly<Band>,
) -> Maximums<T> {
  require width % lanes == 0
  proved require band.end == band.top
  claim result.is_at(band),
    (result.radius, result.allowed, result.width) == (radius, allowed, width)

  (running, rows) = (List<T>.filled(width, 0), List<T>.filled((2 * radius + 2) * width, 0))
  Maximums { radius, allowed, width, running, rows }
}

// Turns each of a block's rows but the first into the maximums from there to the block's end.
inline fn close_block<T: Level + Number>(
  edit rows: [T],
  width: Size,
  block: Size,
  band: ProofOnly<Band>,
) {
  spec start = band.end - block
  proved require width % lanes == 0, block >= 2, has_row(rows, width, block, band, start, start)
  proved require every i in 0..block { has_row(rows, width, i, band, start + i, start + i + 1) }
  claim every i in 1..block + 1 { has_row(rows, width, i, band, start + i, band.end) }

  for i in reverse 1..block - 1 {
    invariant every k in 0..i { has_row(rows, width, k, band, start + k, start + k + 1) }
    invariant every k in i..block + 1 { has_row(rows, width, k, band, start + k, band.end) }

    spec (before, y) = (rows, start + i)
    next = (i + 1) * width
    windows.raise(edit rows[next - width..next], rows[next..])
    proof join_columns(band.field, band.left, width, y, y + 1, y + 1, band.end)
  }
}

// The rows of the windows that end with a band's next row.
pub spec fn Band.next_windows(self, radius: Int) -> Band {
  Band { ..self, top: max(@end - 2 * radius, @top), end: @end + 1 }
}

inline fn Maximums.step<T: Level + Number>(
  edit self,
  row: [T],
  edit progress: [Progress<T>],
  band: ProofOnly<Band>,
) {
  spec at = old @count * row.size
  proved require row.size % lanes == 0,
    (2 * @radius).round_up(lanes) + progress.size * lanes <= row.size
  proved require @running.size == row.size, at + 2 * row.size <= @rows.size
  proved require every x in 0..row.size {
    max(max(@running[x], row[x]), @rows[at + row.size + x]).value() == band.most(x, 1)
  }

  claim @running.size == row.size, @rows.size == old @rows.size
  claim every x in 0..row.size { @running[x] == max((old @running)[x], row[x]) }
  claim every x in 0..@rows.size {
    @rows[x] == if at <= x < at + row.size { row[x - at] } else { (old @rows)[x] }
  }

  claim have_stepped(old progress, progress, progress.size, band, @radius, @allowed)

  allowed = @allowed
  edit running = @running[..]
  edit both = @rows[@count * row.size..][..2 * row.size]
  match @radius {
    1 => step_row(0, row, edit running, edit both, edit progress, allowed, band)
    2 => step_row(1, row, edit running, edit both, edit progress, allowed, band)
    4 => step_row(2, row, edit running, edit both, edit progress, allowed, band)
    8 => step_row(3, row, edit running, edit both, edit progress, allowed, band)
    16 => step_row(4, row, edit running, edit both, edit progress, allowed, band)
    32 => step_row(5, row, edit running, edit both, edit progress, allowed, band)
    else => panic("a narrow step's radius is a power of two")
  }
}

// Adds the row of minimums that follows a band's, and takes the step for the row of cells that no
// later window holds. `progress` is that row, or is empty if it's not in the area.
pub inline fn Maximums.add_row<T: Level + Number>(
  edit self,
  row: [T],
  edit progress: [Progress<T>],
  band: ProofOnly<Band>,
) {
  proved require @is_at(band),
    @radius > 0,
    (2 * @radius).round_up(lanes) + progress.size * lanes <= @width
  proved require row.size == @width, band.field.has_columns(row, band.left, band.end, band.end + 1)
  claim @is_at(Band { ..band, end: band.end + 1 })
  claim have_stepped(
    old progress,
    progress,
    progress.size,
    band.next_windows(@radius),
    @radius,
    @allowed,
  )

  spec (start, end, tall) = (band.end - @count, band.end, band.next_windows(@radius))
  (width, block) = (@width, 2 * @radius + 1)
  proof join_columns(band.field, band.left, width, start, end, end, end + 1)
  proof join_columns(band.field, band.left, width, tall.top, start, start, end + 1)
  prove has_row(@rows, width, @count + 1, band, tall.top, start)
  @step(row, edit progress, proof_only(tall))

  spec longer = Band { ..band, end: end + 1 }

  prove has_row(@rows, width, @count, longer, end, end + 1)

  @count += 1
  if @count < block { return }
  @count = 0
  @running.fill(0)
  close_block(edit @rows, width, block, proof_only(longer))
}
