// What can be found at a cell under the approach.
import ./spans { Span }

// What the user is told that a cell is.
pub type Label = clear | vegetation | ground | uncertain | unsurveyed

// The order of these rows is the order of the output: both of the counts under the verdict, and of
// the report's patches.
pub table Status        | label: Label | note: Str {
  clear                 | :clear       | ""
  rising                | :clear       | ""
  growth                | :vegetation  | ""
  bare_ground           | :ground      | ""
  growth_on_high_ground | :uncertain   | "growth on high ground"
  ridge_or_brush        | :uncertain   | "a ridge or low brush"
  near_gap              | :uncertain   | "near a gap or the edge"
  above_drop            | :uncertain   | "above a sharp drop"
  unsurveyed            | :unsurveyed  | ""
}

// A surveyed cell. The heights are in centimeters.
pub data Reading { surface: i32, ground: i32, limit: i32 } where ground <= surface

pub fn Reading.above(self) -> Int { Int(@surface) - @limit }
pub fn Reading.growth(self) -> Int { Int(@surface) - @ground }
pub fn Reading.room(self) -> Int { Int(@limit) - @ground }

// Whether it pierces the slope, and the filter left it as it was. Only such a cell's status depends
// on the cells around it.
pub fn Reading.is_bare_obstacle(self) -> Bool { @limit < @surface and @ground == @surface }

// Cells side by side that have one status. Unless they're unsurveyed, their readings start at `at`
// among those of a tile.
pub data Run { span: Span, status: Status, tile: Size = 0, at: Size = 0 }

// How many of the runs have a cell.
pub spec fn times_run(runs: [Run], column: Int, row: Int) -> Int {
  runs.count(run => run.span.has(column, row))
}

pub spec fn cells_with(runs: [Run], status: Status) -> Int {
  runs.sum(run => if run.status == status { run.span.end - run.span.first } else { 0 })
}
