// Picks out the cells under the approach that aren't clear, which are usually few.
import ./approach { Slope }
import ./grid { Grid }
import ./heights { Cell, gap }

// The cells of one row from the column `first` up to `end`.
pub data Span { row: Size, first: Size, end: Size }

// `under` counts all of the cells under the slope. The spans are in the order of the file.
pub data Suspects { under: Size = 0, pierced: List<Span> = [], gaps: List<Span> = [] }

// Adds a cell that comes after all those in `spans`.
pub inline fn add_cell(edit spans: List<Span>, row: Size, column: Size) {
  if edit spans.last() is some(last) and last.row == row and last.end == column {
    last.end += 1
  } else {
    spans.push(Span { row, first: column, end: column + 1 })
  }
}

// Holds each of some cells to the slope's height over it.
fn Suspects.check(edit self, slope: Slope, row: Size, first: Size, cells: [Cell]) {
  var limits = slope.limits_from(first, row)
  for i, cell in cells {
    limit = limits.next()
    if cell == gap {
      add_cell(edit @gaps, row, first + i)
    } else if cell > limit {
      add_cell(edit @pierced, row, first + i)
    }
  }
}

simd fn highest(cells: [Cell]) -> Cell {
  var found: Cell = heights.bottom
  for cell in cells { found = max(found, cell) }
  found
}

pub fn find(survey: Grid, slope: Slope) -> Suspects {
  var found = Suspects {}
  for row in 0..survey.layout.rows {
    (first, end) = slope.columns_under(row)
    found.under += end - first
    for left in first..end by 256 {
      cells = survey.cells(row, left, min(left + 256, end))
      top = highest(cells)
      if top == gap or not slope.clears(top, row, left, left + cells.size) {
        found.check(slope, row, left, cells)
      }
    }
  }

  found
}
