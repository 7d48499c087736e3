import random
import sim

type Side = Int where 1 <= it <= 70
type Small = Int where 1 <= it <= 12
type Radius = Int where 0 <= it <= 45

fn any_plane(width: Int, height: Int, seed: u32) -> Plane<u16> {
  var rng = random.new(seed)
  var plane =
    Plane<u16>.blank(Area { left: rng.below(9) - 4, top: rng.below(9) - 4, width, height })
  for at in 0..plane.area.size() { plane.cells[at] = u16(rng.below(65_536)) }
  plane
}

fn window(plane: Plane<u16>, column: Int, row: Int, radius: Int) -> List<u16> {
  var found = List<u16>()
  for y in max(row - radius, plane.area.top)..min(row + radius + 1, plane.area.end()) {
    for x in max(column - radius, plane.area.left)..min(column + radius + 1, plane.area.right()) {
      found.push(plane.cells[plane.area.index(x, y)])
    }
  }

  found
}

test "each maximum is that of its window" (width: Side, height: Small, radius: Radius, seed: u32) {
  plane = any_plane(width, 2 * height - Sim.below(2), seed)
  (x, y) = (Sim.below(plane.area.width), Sim.below(plane.area.height))
  area = Area {
    left: plane.area.left + x,
    top: plane.area.top + y,
    width: 1 + Sim.below(plane.area.width - x),
    height: 1 + Sim.below(plane.area.height - y),
  }

  maximums = plane.maximums(area, radius)
  for row in area.top..area.end() {
    for i, found in maximums.row(row, area.left, area.width) {
      expect window(plane, area.left + i, row, radius).max() == found
    }
  }
}
