import ./helpers { Stove, is_lifeless }

// The stages that are named, in order, while the flame is held at one setting.
fn stages_named(edit stove: Stove, flame: metal.Flame, seconds: Int) -> List<Stage> {
  var seen = List<Stage>()
  stove.kettle.flame = flame
  stove.watch(seconds, now => if seen.last() != now.latest.stage { seen.push(now.latest.stage) })
  seen
}

test "the gauges name every kind of boiling in turn" {
  set_time_limit(5m)
  var stove = Stove()
  expect stages_named(edit stove, 25, 50) == [:shy, :simmer]
  expect stages_named(edit stove, 55, 10) == [:simmer, :rolling]
  expect stages_named(edit stove, 75, 20) == [:rolling, :patchy, :blanket]

  for column in 2..columns by 6 { stove.kettle.bottom.refinish(column, :ridged) }
  expect stages_named(edit stove, 100, 15) == [:blanket, :roaring]
  expect stages_named(edit stove, 0, 30).last() == :still
}

test "the gauges find that a steady boil takes nearly all of the flame's heat" {
  var stove = Stove.at(100)
  stove.hold(50, 10)

  // Half a flame is 40 calories a second for each of 56 cells, or 9,372 watts.
  expect 9100 < stove.latest.watts < 9600
}

test "hot water is still as soon as its bubbles end, and boils as soon as it's relit" {
  set_time_limit(5m)
  var stove = Stove(), lifeless_steps = 0
  stove.hold(50, 40)
  stove.kettle.flame = 0
  stove.watch(14, now => {
    lifeless_steps = if is_lifeless(now.kettle) { lifeless_steps + 1 } else { 0 }
    if lifeless_steps >= 90 { expect now.latest.stage == :still }
  })

  stove.kettle.flame = 50
  for _ in 0..150 { stove.step() }
  stove.watch(10, now => expect now.latest.stage is (:simmer | :rolling))
}
