import ./helpers { Stove, ledger_at }
import ./kettle { Kettle }

fn dough_degrees(kettle: Kettle) -> List<F32> { kettle.books.dough.map(held => temperature(held)) }

test "a bagel that floats in a rolling boil reaches 85 degrees in 8 to 20 seconds" {
  set_time_limit(5m)
  var stove = Stove()
  if each(false, true) { stove.drag(:scratch) }
  stove.hold(each(40, 55, 70), each(30, 80))
  expect stove.latest.stage == :rolling

  stove.kettle.add_or_lift_dough()
  stove.watch(8, now => expect dough_degrees(now.kettle).all(degrees => degrees < 85))
  stove.watch(12, _ => {})
  expect dough_degrees(stove.kettle).all(degrees => degrees >= 85)
}

test "with the flame out, dough takes the heat of 300 g of water, and leaves with it" {
  var stove = Stove()
  stove.kettle.flame = 0
  stove.kettle.add_or_lift_dough()
  expect dough_degrees(stove.kettle) == [20, 20, 20]

  // 1,568 g at 75 degrees and 300 g at 20 come to 66, and the metal adds one.
  stove.hold(0, 60)
  settled = water.mean_temperature(stove.kettle.books)
  expect 65 < settled < 68 and stove.kettle.books.poured == 1568 * gram
  expect dough_degrees(stove.kettle).all(degrees => (degrees - settled).abs() < 3)

  before = copy stove.kettle.books
  stove.kettle.add_or_lift_dough()
  expect stove.kettle.books.heat == before.heat and stove.kettle.books.water == before.water
  expect stove.kettle.books.lost == before.lost + before.dough.sum()
  stove.kettle.add_or_lift_dough()
  expect dough_degrees(stove.kettle) == [20, 20, 20]
}

test "dough cools just the water around it, and twice as much of that when it's under" {
  (y, wetness, cell_count) = each(
    (F32(40), bagels.Wetness.dry, 0),
    (F32(30), bagels.Wetness.lower_side, 34),
    (F32(15), bagels.Wetness.both_sides, 68),
  )
  var books = ledger_at(80)
  step(edit books, 1, Bagel { topping: :poppy, at: vec2(20, y), wetness })

  expect books.heat.count(held => 0 < held < 60 * gram) == cell_count
  expect books.dough == [0, 60 * water.full - books.heat.sum(), 0]
  for cell in 0..cells.water_count {
    from_bagel = vec2(F32(cell % 56) + 0.5 - 20, F32(cell / 56) + 0.5 - min(y, 28))
    if from_bagel.length() > 5 { expect books.heat[cell] == 60 * gram }
  }
}

test "hot dough gives heat back to water that the tap has cooled" {
  var stove = Stove()
  stove.kettle.add_or_lift_dough()
  stove.hold(55, 50)
  expect dough_degrees(stove.kettle).all(degrees => degrees > 99)

  stove.kettle.cold_tap.open()
  stove.hold(0, 40)

  // The cold water sinks, so it's the top four rows that the dough matches.
  around = water.temperatures(stove.kettle.books)[56 * 24..].sum() / 224
  expect around < 96 and dough_degrees(stove.kettle).all(degrees => (degrees - around).abs() < 1)
}
