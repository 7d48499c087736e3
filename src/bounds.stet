// Rules out most of the work for the wide windows, from the sketch alone.
//
// The lowest cell of each block gives a bound from above on what one window leaves, and a bound
// from below on what the next leaves. Wherever those are within the allowed drop, the step changes
// nothing.
import ./area { Area, add_part }
import ./levels { Base, Level }
import ./sketch { Sketch, side }
import ./windows { Plane, lanes }

// `depths` has how far each block's lowest cell is below the top level, or 0 if it's all gaps.
// `whole` is the same, but is 0 for a block with any gap.
pub type Bounds<T> { area: Area, blocks: Area, depths: Plane<T>, whole: Plane<T> }

// `reach` has all the cells that the ground in `area` depends on.
pub simd fn Bounds.new<T: Level + Number>(
  coarse: Sketch,
  area: Area,
  reach: Area,
  base: Base,
) -> Bounds<T> {
  around = sketch.blocks_of(reach)
  var depths = Plane<T>.blank(Area { ..around, width: around.width + lanes }), whole = copy depths
  for y in around.top..around.end() {
    (lowest, has_gap) = coarse.row(y, around.left, around.width)
    at = depths.area.index(around.left, y)
    edit out = depths.cells[at..at + around.width]
    for i in 0..out.size { out[i] = levels.depth<T>(lowest[i], base) }
    edit whole_out = whole.cells[at..at + around.width]
    for i in 0..out.size {
      whole_out[i] = if has_gap[i] { 0 } else { out[i] }
    }
  }

  Bounds { area, blocks: sketch.blocks_of(area), depths, whole }
}

fn Bounds.inside<T>(self) -> Area { Area { ..@depths.area, width: @depths.area.width - lanes } }

// For each block, a level that a window leaves none of its cells above. Every window that holds a
// cell has its center within some blocks of it, and wholly covers the blocks around that center.
fn Bounds.at_most<T: Level + Number>(self, radius: Size) -> Plane<T> {
  require radius >= side - 1

  levels.opening(
    @depths,
    @depths,
    @inside(),
    @blocks,
    (radius + 1) / side - 1,
    radius.ceil_div(side),
  )
}

// The same, from below. Every block that's within some blocks of a cell, and has no gaps, has the
// center of a window that holds the cell. That window is no lower than the blocks that it touches.
fn Bounds.at_least<T: Level + Number>(self, radius: Size) -> Plane<T> {
  levels.opening(@depths, @whole, @inside(), @blocks, radius.ceil_div(side), radius / side)
}

// Returns parts of the area that hold every cell that's more than `allowed` lower after a window of
// radius `wider` than after one of `radius`.
pub simd fn Bounds.parts_to_check<T: Level + Number>(
  self,
  radius: Size,
  wider: Size,
  allowed: T,
) -> List<Area> {
  if radius < side - 1 { return [@area] }
  (before, after) = (@at_most(radius), @at_least(wider))
  var parts = List<Area>()
  for y in @blocks.top..@blocks.end() {
    (most, least) =
      (before.row(y, @blocks.left, @blocks.width), after.row(y, @blocks.left, @blocks.width))
    own = @depths.row(y, @blocks.left, @blocks.width)
    var first = 0
    for i in 0..=@blocks.width {
      if i < @blocks.width and own[i] != 0 and levels.is_drop(most[i], least[i], allowed) {
        continue
      }

      if first < i {
        run = Area {
          left: (@blocks.left + first) * side,
          top: y * side,
          width: (i - first) * side,
          height: side,
        }

        add_part(edit parts, run.within(@area), 2 * wider)
      }

      first = i + 1
    }
  }

  parts
}
