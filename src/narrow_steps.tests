import random

type Side = Int where 1 <= it <= 24

test "widened minimums are those of the wider window" (height: Side, seed: u32) {
  var rng = random.new(seed)
  (width, step) = (2 * lanes, 1 + rng.below(4))
  surface = List.filled_by(width * height, _ => u16(rng.below(65_536)))
  var wideners = [1, 2, step].map(n => Widener<u16>.new(n, width)), line = [u16(0); 3 * lanes]
  window = 4 + step
  for y in 0..height {
    line[..width].copy_from(surface.chunk(y, width))
    for edit widener in wideners { widener.widen(edit line, width) }
    if y + 1 < window { continue }
    for x in 0..=width - window {
      cells =
        List.filled_by(window * window, i => surface[(y - i / window) * width + x + i % window])
      expect cells.min() == line[x]
    }
  }
}
