// What a grid holds for each of its cells.
import ./units { highest_cm, lowest_cm }

// A height in centimeters, `gap` or `bottom`. It's an i32 so that a vector holds many.
pub type Cell = i32

// What a grid holds for a cell that wasn't surveyed. It's above every height, so that a minimum
// passes over it, and code that forgot about gaps would see an obstacle and not clear air.
pub const gap: Cell = 0x7fff_ffff

// What stands for no height at all in a maximum.
pub const bottom = lowest_cm - 1

// What a survey can hold.
pub spec fn is_cell(cell: Int) -> Bool { cell == gap or lowest_cm <= cell <= highest_cm }
