import random
import ./fields { empty_field }

// Tests keep no proof-only values, so any will do.
fn no_band() -> ProofOnly<Band> {
  proof_only(Band { field: empty_field(), left: 0, top: 0, end: 0 })
}

test "a stage leaves each cell the maximum of the windows that hold it" (seed: u32) {
  var rng = random.new(seed)
  radius = 1 << rng.below(6)
  before = (2 * radius).round_up(lanes)
  (width, height) = (before + 2 * lanes, 2 * radius + 1 + rng.below(3 * radius))
  var stage = Maximums<u16>.new(radius, 0, width, no_band())
  minimums = List.filled_by(width * height, _ => u16(rng.below(65_536)))
  var progress = [Progress<u16> { ground: [0; lanes], opened: [0; lanes] }; 2]
  for y in 0..height {
    stage.add_row(minimums.chunk(y, width), edit progress, no_band())
  }

  highest = List.filled_by(width, x => {
    List.filled_by(2 * radius + 1, up => minimums[(height - 1 - up) * width + x]).max() else 0
  })

  for x in 0..2 * lanes {
    corner = before + x
    expect highest[corner - 2 * radius..corner + 1].max() == progress[x / lanes].opened[x % lanes]
  }
}
