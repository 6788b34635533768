// The water's depth and its warmth.
// A length is counted in columns. x runs right from the left wall, and y runs up from the floor.
import shading { Vec2 }
import ./cells { Cell, Column, Row }
import ./heat { boiling_point, in_one_step, tap_temperature }
import ./ledger { Ledger, Mass, gram, heat_of_steam }

pub const width = F32(cells.columns)

// The kettle starts with a gram in each cell, which makes the cells square.
pub const full = cells.water_count * gram

pub fn depth(books: Ledger) -> F32 { F32(books.water) / F32(cells.columns * gram) }

pub fn column_at(x: F32) -> Column { x.to_int_clamped(0, cells.columns - 1) }

// The cell that's nearest to a place.
pub fn cell_at(at: Vec2, deep: F32) -> (Column, Row) {
  (column_at(at.x), (at.y / max(deep, 1) * F32(cells.rows)).to_int_clamped(0, cells.rows - 1))
}

// The grams in each cell. The walls hold a little heat too, so this is never zero.
pub fn share(books: Ledger) -> F32 { max(F32(books.water) / F32(full), 0.1) }

// The same, for whole numbers.
pub fn cell_mass(books: Ledger) -> Mass { max(books.water / cells.water_count, gram / 10) }

pub fn temperature(books: Ledger, cell: Cell) -> F32 {
  tap_temperature + F32(books.heat[cell]) / (share(books) * F32(gram))
}

pub fn temperatures(books: Ledger) -> List<F32> {
  List.filled_by(cells.water_count, cell => temperature(books, cell))
}

pub fn mean_temperature(books: Ledger) -> F32 { temperatures(books).sum() / F32(cells.water_count) }

pub fn preheat(edit books: Ledger, degrees: F32) {
  for cell in 0..cells.water_count {
    books.warm(cell, heat.of((degrees - tap_temperature) * share(books)))
  }
}

// The surface steams gently as it nears the boil, and quickly sheds any heat beyond that.
pub fn evaporate(edit books: Ledger) {
  for column in 0..cells.columns {
    cell = cells.water(column, cells.rows - 1)
    degrees = temperature(books, cell)
    loss = (degrees / boiling_point).powi(8) * 2 + max(degrees - boiling_point, 0) * 8
    books.evaporate(cell, in_one_step(loss * share(books)) / heat_of_steam)
  }
}
