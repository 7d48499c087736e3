// The model again, in levels and not centimeters, which is how the vector code's claims put it.
import ./cells { gap }
import ./fields { Field, field_of, is_greatest_near }
import ./levels { Base }
import ./model
import ./surface { Surface }
import ./terrain { Step }

// `depths` has how far each cell is below the level `top`. Windows are centered only where
// `centers` isn't 0.
pub spec data Land { depths: Field, centers: Field, top: Int }

pub spec fn depth_of(cell: Int, base: Int, top: Int) -> Int {
  if base <= cell < base + top { base + top - cell } else { 0 }
}

pub spec fn land_of(survey: Surface, base: Base, top: Int) -> Land {
  opaque

  require 0 < top < 1 << 24
  claim result.top == top,
    result.centers == result.depths,
    result.depths.area == survey.layout.area()

  depths = field_of(survey.layout.area(), (x, y) => depth_of(survey.at(x, y), base, top))
  Land { depths, centers: depths, top }
}

pub proof fn depth_in_land(survey: Surface, base: Base, top: Int, x: Int, y: Int) {
  require 0 < top < 1 << 24

  about land_of(survey, base, top).depths.at(x, y)
  claim land_of(survey, base, top).depths.at(x, y) == depth_of(survey.at(x, y), base, top)
}

// Whether it's the cells of a survey, and not blocks of them.
pub spec fn Land.is_plain(self) -> Bool {
  area = @depths.area
  @centers == @depths
    and every y in area.top..area.top + area.height, x in area.left..area.left + area.width {
      @depths.at(x, y) >= 0
    }
}

pub spec fn Land.level(self, x: Int, y: Int) -> Int { @top - @depths.at(x, y) }

pub spec fn Land.minimum(self, x: Int, y: Int, radius: Int) -> Int {
  if @centers.at(x, y) == 0 { 0 } else { @top - @depths.most_near(x, y, radius) }
}

pub spec fn Land.minimums(self, radius: Int) -> Field {
  opaque
  field_of(@centers.area, (x, y) => @minimum(x, y, radius))
}

pub proof fn minimum_in_land(land: Land, radius: Int, x: Int, y: Int) {
  about land.minimums(radius).at(x, y)
  claim land.minimums(radius).at(x, y) == land.minimum(x, y, radius)
}

pub spec fn Land.opened(self, x: Int, y: Int, radius: Int) -> Int {
  @minimums(radius).most_near(x, y, radius)
}

// How much lower a window of radius `wider` leaves a cell than one of `radius` does.
pub spec fn Land.lowering(self, x: Int, y: Int, radius: Int, wider: Int) -> Int {
  @opened(x, y, radius) - @opened(x, y, wider)
}

// What the last of the first `count` steps' windows leaves of a cell.
pub spec fn Land.opened_after(self, steps: [Step], count: Int, x: Int, y: Int) -> Int {
  if 0 < count <= steps.size { @opened(x, y, steps[count - 1].radius) } else { @level(x, y) }
}

pub spec fn Land.ground_after(self, steps: [Step], count: Int, x: Int, y: Int) -> Int {
  opaque

  decreases max(count, 0)

  if not (0 < count <= steps.size) { return @level(x, y) }
  (before, after) = (@opened_after(steps, count - 1, x, y), @opened_after(steps, count, x, y))
  if before - after > min(steps[count - 1].tolerance, @top) { return after }
  @ground_after(steps, count - 1, x, y)
}

// Whether each height within `border` of a cell has a level below the top one.
pub spec fn fits_near(
  survey: Surface,
  base: Int,
  top: Int,
  column: Int,
  row: Int,
  border: Int,
) -> Bool {
  every y in row - border..row + border + 1, x in column - border..column + border + 1 {
    survey.at(x, y) == gap or base <= survey.at(x, y) < base + top
  }
}

proof fn minimum_matches(survey: Surface, base: Base, top: Int, x: Int, y: Int, radius: Size) {
  require 0 < top < 1 << 24, fits_near(survey, base, top, x, y, radius)

  spec level = land_of(survey, base, top).minimum(x, y, radius)
  claim 0 <= level < top
  claim level == if survey.at(x, y) == gap { 0 } else { model.lowest(survey, x, y, radius) - base }

  is_greatest_near(land_of(survey, base, top).depths, x, y, radius)
  is_greatest_near(model.upside_down(survey), x, y, radius)
}

pub proof fn opened_matches(survey: Surface, base: Base, top: Int, x: Int, y: Int, radius: Size) {
  require 0 < top < 1 << 24, survey.at(x, y) != gap, fits_near(survey, base, top, x, y, 2 * radius)

  spec level = land_of(survey, base, top).opened(x, y, radius)
  claim 0 <= level < top, model.opened(survey, x, y, radius) == base + level

  (levels, heights) = (land_of(survey, base, top).minimums(radius), model.minimums(survey, radius))
  is_greatest_near(levels, x, y, radius)
  is_greatest_near(heights, x, y, radius)
  (a, b) = (levels.peak_near(x, y, radius), heights.peak_near(x, y, radius))
  minimum_matches(survey, base, top, x, y, radius)
  minimum_matches(survey, base, top, a.0, a.1, radius)
  minimum_matches(survey, base, top, b.0, b.1, radius)
}

pub proof fn ground_matches(
  survey: Surface,
  base: Base,
  top: Int,
  steps: [Step],
  radius: Size,
  x: Int,
  y: Int,
) {
  require 0 < top < 1 << 24, survey.at(x, y) != gap, fits_near(survey, base, top, x, y, 2 * radius)
  require every step in steps { step.radius <= radius }

  spec land = land_of(survey, base, top)
  claim model.ground(survey, steps, x, y) == base + land.ground_after(steps, steps.size, x, y)

  prove every step in steps {
    level = land.opened(x, y, step.radius)
    level < top and model.opened(survey, x, y, step.radius) == base + level
  } by {
    opened_matches(survey, base, top, x, y, step.radius)
  }

  prove every count in 0..steps.size + 1 {
    model.ground_after(survey, steps, count, x, y) == base + land.ground_after(steps, count, x, y)
  }
}
