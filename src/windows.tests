import random
import sim

type Side = Int where 1 <= it <= 24
type Radius = Int where 0 <= it <= 30

fn any_cells(count: Int, seed: u32) -> List<Cell> {
  var rng = random.new(seed)
  List.filled_by(count, _ => Cell(rng.below(100_000) - 50_000))
}

fn window(cells: [Cell], width: Int, at: Int, radius: Int) -> List<Cell> {
  var found = List<Cell>()
  for i, cell in cells {
    is_near = (i / width - at / width).abs() <= radius and (i % width - at % width).abs() <= radius
    if is_near { found.push(cell) }
  }

  found
}

fn plain_minimums(cells: [Cell], width: Int, radius: Int) -> List<Cell> {
  List.filled_by(cells.size, at => window(cells, width, at, radius).min() else panic("it has `at`"))
}

type Small = Int where 1 <= it <= 12

test "widened minimums are those of the wider window" (
  width: Side,
  height: Small,
  radius: u8,
  step: u8,
  seed: u32,
) {
  cells = any_cells(width * height, seed)
  narrow = Int(radius % 8)
  more = step % (2 * narrow + 2)
  var wide = copy cells
  widen_minimums(plain_minimums(cells, width, narrow), edit wide, width, more)
  expect wide == plain_minimums(cells, width, narrow + more)
}

test "each maximum is that of its window" (width: Side, height: Small, radius: Radius, seed: u32) {
  cells = any_cells(width * height, seed)
  (left, top) = (Sim.below(width), Sim.below(height))
  area = Area { left, top, width: 1 + Sim.below(width - left), height: 1 + Sim.below(height - top) }

  var scratch = any_cells(50, seed), next_row = top
  each_row_of_maximums(cells, width, area, radius, edit scratch, (y, maximums) => {
    expect (y, maximums.size) == (next_row, area.width)
    for x, found in maximums {
      expect window(cells, width, y * width + left + x, radius).max() == found
    }

    next_row += 1
  })

  expect next_row == area.end()
}
