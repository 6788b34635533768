fn lukewarm() -> Ledger {
  var books = Ledger()
  books.pour(water.full)
  water.preheat(edit books, 50)
  books
}

test "a warm patch rises, and its heat stays in the water" {
  var books = lukewarm(), currents = Currents()
  for column in 26..30 { books.warm(cells.water(column, 8), heat.of(45)) }
  for _ in 0..180 { step(edit books, edit currents) }

  // Seepage alone would warm these two equally.
  above = water.temperature(books, cells.water(28, 11)) - 50
  below = water.temperature(books, cells.water(28, 5)) - 50
  expect above > 1 and above > below * 10
  expect books.heat[..cells.water_count].sum() == books.supplied
}

test "stirring water that's evenly warm leaves it so" {
  var books = lukewarm(), currents = Currents()
  for _ in 0..120 {
    currents.push(20, 10, vec2(90, 90))
    step(edit books, edit currents)
  }

  expect water.temperatures(books).all(degrees => (degrees - 50).abs() < 0.01)
}
