import random
import ./scenes { packed_of }
import ./units { highest_cm, lowest_cm }

// Stretches that just fit in a byte or just don't, with gaps and the most extreme heights.
fn any_cells(edit rng: random.Rng) -> List<Cell> {
  var cells = List<Cell>()
  for _ in 0..rng.below(6) {
    spread = [1, 128, 129, 256, 257, 100_000][rng.below(6)]
    base = [lowest_cm, -100, 150_000, highest_cm + 1 - spread][rng.below(4)]
    gaps_in_64 = [0, 0, 1, 64][rng.below(4)]
    for _ in 0..rng.below(100) {
      offset = [0, spread - 1, rng.below(spread)][rng.below(3)]
      cells.push(if rng.below(64) < gaps_in_64 { gap } else { Cell(base + offset) })
    }
  }

  cells
}

test "any part reads back as it was packed" (seed: u32) {
  var rng = random.new(seed)
  cells = any_cells(edit rng)
  packed = packed_of(cells)
  start = rng.below(cells.size + 1)
  for (first, end) in [(0, cells.size), (start, start + rng.below(cells.size - start + 1))] {
    var out = List<Cell>.filled(end - first, 0)
    packed.read(first, edit out)
    expect out == cells[first..end]

    out.fill(0)
    packed.part(first.round_down(block), end).read(first % block, edit out)
    expect out == cells[first..end]
  }
}

test "a slope, or a stretch of gaps, takes a byte for each cell" {
  expect packed_of(List.filled_by(100, i => Cell(150_000 + 7 * i))).highs.is_empty()
  expect packed_of([gap; 100]).highs.is_empty()
}
