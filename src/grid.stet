// A grid of heights.
import ./header { Layout }
import ./heights { Cell }

// The cells are in rows, from north to south. Each is a height in centimeters, or `heights.gap`.
pub data Grid { layout: Layout, cells: List<Cell> } where cells.size == layout.size()

pub fn Grid.row(self, row: Int) -> [Cell] { @cells.chunk(row, @layout.columns) }
