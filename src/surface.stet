// A survey as claims see it, with nothing packed, left out or freed.
import ./cells { Cell, gap }
import ./header { Layout }

// The cells that have been read, in the order of the file.
pub spec data Surface { layout: Layout, cells: List<Cell> }

pub spec fn Surface.is_whole(self) -> Bool { @cells.size == @layout.columns * @layout.rows }

pub spec fn Surface.extended(self, cells: [Cell]) -> Surface {
  Surface { ..self, cells: @cells + cells }
}

pub spec fn Surface.has(self, column: Int, row: Int) -> Bool {
  @layout.has(column, row) and 0 <= @layout.number(column, row) < @cells.size
}

// A cell that's off the grid counts as a gap.
pub spec fn Surface.at(self, column: Int, row: Int) -> Cell {
  opaque
  if @has(column, row) { @cells[@layout.number(column, row)] } else { gap }
}

// Whether two surveys are the same within `border` of a cell.
pub spec fn Surface.agrees_near(self, other: Surface, column: Int, row: Int, border: Int) -> Bool {
  every y in row - border..=row + border {
    every x in column - border..=column + border { @at(x, y) == other.at(x, y) }
  }
}
