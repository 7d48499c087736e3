import random
import ./fields { empty_field }

type Side = Int where 1 <= it <= 24

// Tests keep no proof-only values, so any will do.
fn no_view() -> ProofOnly<View> {
  proof_only(
    View {
      land: Land { depths: empty_field(), centers: empty_field(), top: 0 },
      area: empty_field().area,
    }
  )
}

test "widened minimums are those of the wider window" (height: Side, seed: u32) {
  var rng = random.new(seed)
  (width, step) = (2 * lanes, 1 + rng.below(4))
  surface = List.filled_by(width * height, _ => u16(rng.below(65_536)))
  var wideners = [1, 2, step].map(n => Widener<u16>.new(n, width)), line = [u16(0); 3 * lanes]
  window = 4 + step
  for y in 0..height {
    line[..width].copy_from(surface.chunk(y, width))
    for i, edit widener in wideners { widener.widen(edit line, y, 1 << i, no_view()) }
    if y + 1 < window { continue }
    for x in 0..=width - window {
      cells =
        List.filled_by(window * window, i => surface[(y - i / window) * width + x + i % window])
      expect cells.min() == line[x]
    }
  }
}
