// The kettle is cut into cells. The metal floor is one row of them, and the water is a grid above
// it. The water's cells all hold an equal share, so they get shorter as it boils away.

pub const columns = 56
pub const rows = 28
pub const water_count = columns * rows
pub const count = water_count + columns

pub type Column = Int where 0 <= it < columns

// Row 0 is the water that touches the floor.
pub type Row = Int where 0 <= it < rows

pub type Cell = Int where 0 <= it < count

pub fn water(column: Column, row: Row) -> Cell { row * columns + column }

pub fn metal(column: Column) -> Cell { water_count + column }

// No two places share a cell.
pub proof fn are_distinct(column: Column, row: Row, other_column: Column, other_row: Row) {
  claim water(column, row) != metal(other_column)
  claim if metal(column) == metal(other_column) { column == other_column }
  claim if water(column, row) == water(other_column, other_row) {
    column == other_column and row == other_row
  }
}
