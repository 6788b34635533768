import ./helpers { ledger_at }

test "the tap chills the water under it, and not the far side" {
  var books = ledger_at(100, grams: 1400), currents = Currents(), tap = Tap()
  tap.open()
  for _ in 0..10 { tap.step(edit books, edit currents) }
  expect books.poured == 1415 * gram
  expect water.temperature(books, cells.water(41, 25)) < 70
  expect (water.temperature(books, cells.water(5, 25)) - 100).abs() < 0.01
}

test "the tap opens by itself only when the water is low, and stops at the brim" {
  var low = ledger_at(100, grams: 1050), enough = ledger_at(100, grams: 1100)
  var currents = Currents(), tap = Tap()
  for _ in 0..600 { tap.step(edit low, edit currents) }
  for _ in 0..600 { tap.step(edit enough, edit currents) }
  expect low.water == 1680 * gram and enough.water == 1100 * gram
}
