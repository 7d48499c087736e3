import random

type Side = Int where 1 <= it <= 24

test "widened minimums are those of the wider window" (height: Side, seed: u32) {
  var rng = random.new(seed)
  (width, step) = (2 * lanes, 1 + rng.below(4))
  surface = List.filled_by(width * height, _ => u16(rng.below(65_536)))
  var wideners = [1, 2, step].map(n => Widener<u16>.new(n, width)), line = [u16(0); 3 * lanes]
  window = 4 + step
  for y in 0..height {
    line[..width].copy_from(surface.chunk(y, width))
    for edit widener in wideners { widener.widen(edit line, width) }
    if y + 1 < window { continue }
    for x in 0..=width - window {
      cells =
        List.filled_by(window * window, i => surface[(y - i / window) * width + x + i % window])
      expect cells.min() == line[x]
    }
  }
}

test "a stage leaves each cell the maximum of the windows that hold it" (seed: u32) {
  var rng = random.new(seed)
  radius = 1 << rng.below(6)
  var stage = Stage<u16>.new(Step { radius, allowed_drop: 0 }, 2 * lanes, 0)
  (width, height) = (stage.before + 2 * lanes, 2 * radius + 1 + rng.below(3 * radius))
  minimums = List.filled_by(width * height, _ => u16(rng.below(65_536)))
  var progress = [Progress<u16> { ground: [0; lanes], opened: [0; lanes] }; 2]
  for y in 0..height { stage.add_row(minimums.chunk(y, width), edit progress) }

  highest = List.filled_by(width, x => {
    List.filled_by(2 * radius + 1, up => minimums[(height - 1 - up) * width + x]).max() else 0
  })

  for x in 0..2 * lanes {
    corner = stage.before + x
    expect highest[corner - 2 * radius..corner + 1].max() == progress[x / lanes].opened[x % lanes]
  }
}
