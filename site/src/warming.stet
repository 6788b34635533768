// The heat that raw dough trades with the water around it.
import shading { vec2 }
import ./bagels { Bagel, radius }
import ./cells { Cell }
import ./heat { tap_temperature }
import ./ledger { Heat, Ledger, Piece, gram, is_changed_by }
import ./water

// A piece takes as much heat for each degree as this much water.
pub const piece_mass = 100 * gram

// In a step, a cell closes one part in this many of the gap between its warmth and the dough's.
const pace = 100

// Dough goes in as warm as the tap, so it brings no heat with it.
pub fn temperature(held: Heat) -> F32 { tap_temperature + F32(held) / F32(piece_mass) }

pub fn step(edit books: Ledger, piece: Piece, bagel: Bagel) {
  claim if bagel.wetness == :dry { identical(books, old books) }

  // The piece gains just the heat that the water loses, and soaks up none of it.
  claim is_changed_by(old books.dough, books.dough, piece, old books.heat.sum() - books.heat.sum())
  claim every cell in cells.water_count..cells.count { books.heat[cell] == old books.heat[cell] }
  claim books.water == old books.water and books.lost == old books.lost

  if bagel.wetness == :dry { return }

  // Steam swells the water above its cells, so a bagel that floats there is taken to be on them.
  depth = water.depth(books)
  middle = vec2(bagel.at.x, min(bagel.at.y, depth))
  (first, last) = (water.cell_at(middle - radius, depth), water.cell_at(middle + radius, depth))
  for row in first.1..=last.1 {
    for column in first.0..=last.0 {
      at = vec2(F32(column) + 0.5, (F32(row) + 0.5) * depth / F32(cells.rows))
      if (at - middle).length() < radius { trade(edit books, cells.water(column, row), piece) }
    }
  }
}

fn trade(edit books: Ledger, cell: Cell, piece: Piece) {
  proved require cell < cells.water_count

  // Heat only goes from the hotter to the colder.
  claim if books.dough[piece] > old books.dough[piece] { lead(old books, cell, piece) > 0 }
  claim if books.dough[piece] < old books.dough[piece] { lead(old books, cell, piece) < 0 }

  // This is what the cell would hold if it were as warm as the dough.
  even = books.dough[piece] * water.cell_mass(books) / piece_mass
  books.warm_dough(cell, piece, (books.heat[cell] - even) / pace)
}

// It's above zero if the cell is the hotter, and below if the piece is. These are the two
// temperatures, each multiplied by both masses.
spec fn lead(books: Ledger, cell: Cell, piece: Piece) -> Int {
  books.heat[cell] * 100_000_000 - books.dough[piece] * max(books.water / 1568, 100_000)
}
