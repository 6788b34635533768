import ./kettle { Kettle }

fn after(take kettle: Kettle, flame: metal.Flame, seconds: Int) -> Kettle {
  kettle.flame = flame
  for _ in 0..seconds * 60 { kettle.step() }
  kettle
}

fn grams_boiled_off_next(kettle: Kettle) -> Int {
  (after(kettle, kettle.flame, 5).books.vapor - kettle.books.vapor) / ledger.gram
}

test "too much heat makes a film, under which the metal is hotter and less water boils" {
  rolling = after(Kettle(water_degrees: 99), 55, 15)
  expect rolling.bottom.film.width() == 0 and metal.mean_temperature(rolling.books) < 140

  blanketed = after(rolling, 100, 15)
  expect blanketed.bottom.film.width() == columns and metal.mean_temperature(blanketed.books) > 500
  expect grams_boiled_off_next(blanketed) * 2 < grams_boiled_off_next(rolling)
}

test "a film outlasts the flame that made it, and goes when the metal has cooled" {
  turned_down = after(after(Kettle(water_degrees: 99), 100, 10), 40, 20)
  expect turned_down.bottom.film.width() == columns
  expect after(turned_down, 0, 25).bottom.film.width() == 0
}
