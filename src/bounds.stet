// Rules out most of the work for the wide windows, from the sketch alone.
//
// The lowest cell of each block gives a bound from above on what one window leaves, and a bound
// from below on what the next leaves. Wherever those are within the step's tolerance, it changes
// nothing.
import ./area { Area, add_part, is_in_any }
import ./cells { gap, is_cell }
import ./fields { is_greatest_near }
import ./land { Land, depth_of, land_of }
import ./levels { Base, Level }
import ./sketch { Sketch, Summary, shares_block, side }
import ./surface { Surface }
import ./windows { Plane, lanes }

spec fn block_of(cell: Int) -> Int { cell.floor_div(side) }

spec fn deepest_in(land: Land, x: Int, y: Int) -> Int {
  land.depths.most(x * side, (x + 1) * side, y * side, (y + 1) * side)
}

// `depths` has how far each block's lowest cell is below the top level, or 0 if it's all gaps.
// `whole` is the same, but is 0 for a block with any gap. Both are 0 beyond the blocks `inside`.
pub type Bounds<T: Level + Number> {
  pub readonly area: Area,
  inside: Area,
  depths: Plane<T>,
  whole: Plane<T>,
  pub readonly land: ProofOnly<Land>,
}
  claim @land.top == levels.top<T>().value(), @land.centers == @land.depths
  claim every x: Int, y: Int {
    @inside.has(x, y) or (@depths.at(x, y), @whole.at(x, y)) == (0, 0)
  }
  claim every x: Int, y: Int {
    if @inside.has(x, y) {
      is_block(@land, x, y, @depths.at(x, y), @whole.at(x, y) != 0)
    }
  }

// Whether a block's deepest cell has this depth, and it has no gap if it's said to be whole.
spec fn is_block(land: Land, column: Int, row: Int, depth: Int, is_whole: Bool) -> Bool {
  opaque
  depth <= deepest_in(land, column, row)
    and every y in row * side..(row + 1) * side, x in column * side..(column + 1) * side {
      Int(is_whole) <= land.depths.at(x, y) <= depth
    }
}

// Whether it has a block for each surveyed cell that a window of this radius could look at.
pub spec fn Bounds.reaches<T: Level + Number>(self, radius: Int) -> Bool {
  every x: Int, y: Int {
    if @area.is_near(x, y, 2 * radius) and @land.depths.at(x, y) != 0 {
      @inside.has(block_of(x), block_of(y))
    }
  }
}

// Whether each height in the blocks of an area is in range, and has a level below the top one.
pub spec fn fits_in(survey: Surface, base: Int, top: Int, cells: Area) -> Bool {
  every x: Int, y: Int {
    cell = survey.at(x, y)
    if shares_block(cells, x, y) { is_cell(cell) and (cell == gap or base <= cell < base + top) }
  }
}

proof fn summary_is_block(
  survey: Surface,
  base: Base,
  top: Int,
  found: Summary,
  column: Int,
  row: Int,
) {
  require 0 < top < 1 << 24, found.is_of(survey, column * side, side, row)
  require every y in row * side..(row + 1) * side, x in column * side..(column + 1) * side {
    survey.at(x, y) == gap or base <= survey.at(x, y) < base + top
  }

  spec land = land_of(survey, base, top)
  claim is_block(land, column, row, depth_of(found.lowest, base, top), not found.has_gap)
}

// The depths of some blocks' lowest cells. With `only_whole`, a block that has a gap gets 0.
inline fn depths_of<T: Level + Number>(
  coarse: Sketch,
  blocks: Area,
  base: Base,
  only_whole: Bool,
) -> Plane<T> {
  claim every x: Int, y: Int {
    result.at(x, y)
      == if blocks.has(x, y) { block_depth<T>(coarse.block(x, y), base, only_whole) } else { 0 }
  }

  var plane = Plane<T>.blank(Area { ..blocks, width: blocks.width + lanes })
  for row in blocks.top..blocks.end() {
    invariant every x: Int, y: Int {
      depth = block_depth<T>(coarse.block(x, y), base, only_whole)
      plane.at(x, y) == if blocks.has(x, y) and y < row { depth } else { 0 }
    }

    (lowest, has_gap) = coarse.row(row, blocks.left, blocks.width)
    at = plane.area.index(blocks.left, row)
    edit out = plane.cells[at..at + blocks.width]
    for i in 0..out.size {
      depth = levels.depth<T>(lowest[i], base)
      out[i] = if only_whole & has_gap[i] { 0 } else { depth }
    }
  }

  plane
}

spec fn block_depth<T: Level>(block: Summary, base: Base, only_whole: Bool) -> Int {
  if only_whole and block.has_gap {
    0
  } else {
    depth_of(block.lowest, base, levels.top<T>().value())
  }
}

// `reach` has all the cells that the ground in `area` depends on.
pub simd fn Bounds.new<T: Level + Number>(
  coarse: Sketch,
  area: Area,
  reach: Area,
  base: Base,
) -> Bounds<T> {
  require coarse.blocks.holds(sketch.blocks_of(reach))
  spec top = levels.top<T>().value()
  spec land = land_of(coarse.of, base, top)
  proved require fits_in(coarse.of, base, top, reach)
  claim result.area == area, result.land == land
  claim every radius: Size {
    if reach == area.reach(2 * radius, coarse.of.layout.area()) { result.reaches(radius) }
  }

  inside = sketch.blocks_of(reach)
  prove every x: Int, y: Int {
    block = coarse.block(x, y)
    if inside.has(x, y) {
      is_block(land, x, y, depth_of(block.lowest, base, top), not block.has_gap)
    }
  } by {
    summary_is_block(coarse.of, base, top, coarse.block(x, y), x, y)
  }

  (depths, whole) =
    (depths_of<T>(coarse, inside, base, false), depths_of<T>(coarse, inside, base, true))
  Bounds { area, inside, depths, whole, land: proof_only(land) }
}

// The land as blocks, with windows centered on those that `centers` has.
spec fn Bounds.coarse<T: Level + Number>(self, centers: Plane<T>) -> Land {
  Land { depths: @depths.field(), centers: centers.field(), top: @land.top }
}

// Every window that holds a cell has its center within some blocks of it, and wholly covers the
// blocks around that center.
proof fn is_at_most<T: Level + Number>(limits: Bounds<T>, x: Int, y: Int, radius: Size) {
  require radius >= side - 1, limits.reaches(radius), limits.area.has(x, y)

  spec (inner, outer) = ((radius + 1) / side - 1, radius.ceil_div(side))
  spec blocks = limits.coarse(limits.depths)
  claim limits.land.opened(x, y, radius)
    <= blocks.minimums(inner).most_near(block_of(x), block_of(y), outer)

  (u, v) = limits.land.minimums(radius).peak_near(x, y, radius)
  if limits.land.depths.at(u, v) != 0 {
    is_greatest_near(blocks.depths, block_of(u), block_of(v), inner)
    (a, b) = blocks.depths.peak_near(block_of(u), block_of(v), inner)
    prove blocks.depths.at(a, b) <= deepest_in(limits.land, a, b)
    prove blocks.centers.at(block_of(u), block_of(v)) != 0
    prove limits.land.minimum(u, v, radius) <= blocks.minimums(inner).at(block_of(u), block_of(v))
  }
}

// Every block that's within some blocks of a cell, and has no gaps, has the center of a window that
// holds the cell. That window is no lower than the blocks that it touches.
proof fn is_at_least<T: Level + Number>(limits: Bounds<T>, x: Int, y: Int, radius: Size) {
  require limits.reaches(radius), limits.area.has(x, y)

  spec (inner, outer) = (radius / side, radius.ceil_div(side))
  spec blocks = limits.coarse(limits.whole)
  claim blocks.minimums(outer).most_near(block_of(x), block_of(y), inner)
    <= limits.land.opened(x, y, radius)

  (a, b) = blocks.minimums(outer).peak_near(block_of(x), block_of(y), inner)
  if blocks.centers.at(a, b) != 0 {
    (u, v) = (x + (a - block_of(x)) * side, y + (b - block_of(y)) * side)
    prove limits.land.depths.at(u, v) != 0
    is_greatest_near(limits.land.depths, u, v, radius)
    (p, q) = limits.land.depths.peak_near(u, v, radius)
    prove limits.land.depths.at(p, q) <= blocks.depths.at(block_of(p), block_of(q))
    prove blocks.minimum(a, b, outer) <= limits.land.minimums(radius).at(u, v)
  }
}

// For each block, a level that a window leaves none of its cells above.
fn Bounds.at_most<T: Level + Number>(self, radius: Size) -> Plane<T> {
  require radius >= side - 1
  proved require @reaches(radius)
  claim every x: Int, y: Int {
    if @area.has(x, y) {
      result.area.has(block_of(x), block_of(y))
        and @land.opened(x, y, radius) <= result.at(block_of(x), block_of(y))
    }
  } by {
    is_at_most(self, x, y, radius)
  }

  (blocks, inner, outer) = (sketch.blocks_of(@area), (radius + 1) / side - 1, radius.ceil_div(side))
  levels.opening(@depths, @depths, @inside, blocks, inner, outer, proof_only(@coarse(@depths)))
}

// The same, from below.
fn Bounds.at_least<T: Level + Number>(self, radius: Size) -> Plane<T> {
  proved require @reaches(radius)
  claim every x: Int, y: Int {
    if @area.has(x, y) {
      result.area.has(block_of(x), block_of(y))
        and result.at(block_of(x), block_of(y)) <= @land.opened(x, y, radius)
    }
  } by {
    is_at_least(self, x, y, radius)
  }

  (blocks, inner, outer) = (sketch.blocks_of(@area), radius / side, radius.ceil_div(side))
  levels.opening(@depths, @whole, @inside, blocks, outer, inner, proof_only(@coarse(@whole)))
}

// Whether the step from one window to a wider one lowers the ground of one of the area's cells.
spec fn Bounds.step_lowers<T: Level + Number>(
  self,
  x: Int,
  y: Int,
  radius: Int,
  wider: Int,
  allowed: T,
) -> Bool {
  @area.has(x, y)
    and @land.depths.at(x, y) != 0
    and @land.lowering(x, y, radius, wider) > allowed.value()
}

// Returns parts of the area that hold every cell that's more than `allowed` lower after a window of
// radius `wider` than after one of `radius`.
pub simd fn Bounds.parts_to_check<T: Level + Number>(
  self,
  radius: Size,
  wider: Size,
  allowed: T,
) -> List<Area> {
  proved require @reaches(max(radius, wider))
  claim every x: Int, y: Int {
    if @step_lowers(x, y, radius, wider, allowed) { is_in_any(result, x, y) }
  }

  if radius < side - 1 { return [@area] }
  (before, after, blocks) = (@at_most(radius), @at_least(wider), sketch.blocks_of(@area))
  prove every x: Int, y: Int {
    (u, v) = (block_of(x), block_of(y))
    if @step_lowers(x, y, radius, wider, allowed) {
      @depths.area.has(u, v) and @depths.at(u, v) != 0
    }
  }

  var parts = List<Area>()
  for row in blocks.top..blocks.end() {
    (most, least) =
      (before.row(row, blocks.left, blocks.width), after.row(row, blocks.left, blocks.width))
    own = @depths.row(row, blocks.left, blocks.width)

    var first = 0
    for i in 0..blocks.width + 1 {
      invariant first <= i, i <= blocks.width or first == i
      invariant every x: Int, y: Int {
        is_passed = block_of(y) < row or (block_of(y) == row and block_of(x) < blocks.left + first)
        if is_passed and @step_lowers(x, y, radius, wider, allowed) { is_in_any(parts, x, y) }
      }

      if i < blocks.width and own[i] != 0 and levels.falls_too_far(most[i], least[i], allowed) {
        continue
      }

      if first < i {
        run = Area {
          left: (blocks.left + first) * side,
          top: row * side,
          width: (i - first) * side,
          height: side,
        }

        add_part(edit parts, run.within(@area), 2 * wider)
      }

      first = i + 1
    }
  }

  parts
}
