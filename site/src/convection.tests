import ./helpers { ledger_at }

test "a warm patch rises, and its heat stays in the water" {
  var books = ledger_at(50), currents = Currents()
  for column in 26..30 { books.warm(cells.water(column, 8), heat.of(45)) }
  for _ in 0..180 { step(edit books, edit currents) }

  middle = List.filled_by(rows, row => (water.temperature(books, cells.water(28, row)), row))
  expect middle.max() is some((degrees, row)) and degrees > 51 and row >= 11
  expect books.heat[..cells.water_count].sum() == books.supplied
}

test "stirring water that's evenly warm leaves it so" {
  var books = ledger_at(50), currents = Currents()
  for _ in 0..120 {
    currents.push(20, 10, vec2(90, 90))
    step(edit books, edit currents)
  }

  expect water.temperatures(books).all(degrees => (degrees - 50).abs() < 0.01)
}
