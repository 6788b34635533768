// The water's depth and its warmth.
// A length is counted in columns. x runs right from the left wall, and y runs up from the floor.
import ./cells
import ./ledger { Ledger, gram }

pub const width = F32(cells.columns)

// A full kettle has a gram in each cell, and its cells are square.
pub const full = cells.water_count * gram

pub fn depth(books: Ledger) -> F32 { F32(books.water) / F32(cells.columns * gram) }
