// Tells whether a survey's gaps were filled with a number such as 0, which its header doesn't give.
import cpu/simd512
import ./cells { Cell, gap }

// Land that climbs from 0 to above this height is expected to have some heights between the two.
pub const lowland_cm = 10_000

// The lowest height among some cells, and the lowest that's above 0. Each is `gap` if there's none.
pub type Lows {
  lowest: Cell = gap,
  lowest_positive: Cell = gap,
  pub readonly seen: ProofOnly<List<Cell>> = proof_only([]),
}
  claim @lowest == gap or @seen.has(@lowest)
  claim @lowest_positive == gap or (@lowest_positive > 0 and @seen.has(@lowest_positive))
  claim every cell in @seen { @lowest <= cell and (cell <= 0 or @lowest_positive <= cell) }

// The lowest of the cells that are at least `floor`, or else `gap`.
simd fn lowest_from(floor: Cell, cells: [Cell]) -> Cell {
  claim result == gap or (floor <= result and cells.has(result))
  claim every cell in cells { cell < floor or result <= cell }

  simd512.enable()
  var lowest = gap
  for cell in cells {
    lowest = min(lowest, if cell < floor { gap } else { cell })
  }

  lowest
}

pub fn Lows.new(cells: [Cell]) -> Lows {
  claim result.seen == cells

  lowest = lowest_from(i32.min_value(), cells)
  Lows {
    lowest,
    lowest_positive: if lowest > 0 { lowest } else { lowest_from(1, cells) },
    seen: proof_only(copy cells),
  }
}

pub fn Lows.add(edit self, more: Lows) {
  claim @seen == old @seen + more.seen

  @lowest = min(@lowest, more.lowest)
  @lowest_positive = min(@lowest_positive, more.lowest_positive)
  @seen = proof_only(@seen + more.seen)
}

spec fn seem_filled(cells: [Cell]) -> Bool {
  is_split = cells.any(cell => cell <= 0)
    and cells.any(cell => cell != gap and cell > 10_000)
    and not cells.any(cell => 0 < cell <= 10_000)
  is_split or (cells.has(0) and cells.all(cell => cell == 0 or cell == gap))
}

// The lowest height, if these are a whole survey's and its gaps seem to have been filled.
pub fn Lows.likely_fill(self) -> Cell? {
  claim (result is not none) == seem_filled(@seen)
  claim if result is some(fill) {
    @seen.has(fill) and every cell in @seen { fill <= cell }
  }

  // A survey with nothing at or below 0 is never turned away.
  claim if every cell in @seen { cell > 0 } { result is none }

  is_filled = if @lowest_positive == gap {
    @lowest == 0
  } else {
    @lowest <= 0 and @lowest_positive > lowland_cm
  }

  if is_filled { @lowest } else { none }
}
