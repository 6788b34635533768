import ./helpers { Stove, is_lifeless }

// The stages that are named, in order, while the flame is held at one setting.
fn stages_named(edit stove: Stove, flame: metal.Flame, seconds: Int) -> List<Stage> {
  var seen = List<Stage>()
  stove.kettle.flame = flame
  stove.watch(seconds, now => if seen.last() != now.latest.stage { seen.push(now.latest.stage) })
  seen
}

test "the gauges name every kind of boiling in turn" {
  set_time_limit(5m)
  var stove = Stove()
  expect stages_named(edit stove, 25, 50) == [:shy, :simmer]
  expect stages_named(edit stove, 55, 10) == [:simmer, :rolling]
  expect stages_named(edit stove, 75, 20) == [:rolling, :patchy, :blanket]

  for column in 2..columns by 6 { stove.kettle.bottom.refinish(column, :ridged) }
  expect stages_named(edit stove, 100, 15) == [:blanket, :tamed]
  expect stages_named(edit stove, 0, 30).last() == :still
}

test "the gauges find that a steady boil takes nearly all of the flame's heat" {
  var stove = Stove.at(100)
  stove.hold(50, 10)

  // Half a flame is 40 calories a second for each of 56 cells, or 9,372 watts.
  expect 9100 < stove.latest.watts < 9600
}

test "hot water is still as soon as its bubbles end, and boils as soon as it's relit" {
  set_time_limit(5m)
  var stove = Stove(), lifeless_steps = 0
  stove.hold(50, 40)
  stove.kettle.flame = 0
  stove.watch(14, now => {
    lifeless_steps = if is_lifeless(now.kettle) { lifeless_steps + 1 } else { 0 }
    if lifeless_steps >= 90 { expect now.latest.stage == :still }
  })

  stove.kettle.flame = 50
  for _ in 0..150 { stove.step() }
  stove.watch(10, now => expect now.latest.stage is (:simmer | :rolling))
}

// The name that's seen at 9 kW, with this many bubbles afloat and ending at these rates.
fn seen_with(water_degrees: F32, afloat: Int, collapses: F32, bursts: F32) -> Stage {
  var kettle = Kettle(water_degrees: 100)
  while kettle.swarm.bubbles.size != afloat { kettle.step() }
  var gauges = Gauges(kettle)
  (gauges.collapses.each_second, gauges.bursts.each_second) = (collapses, bursts)
  gauges.stage_of(kettle, 9000, water_degrees)
}

test "a boil rolls from just 95 degrees and 30 bubbles, and short of either it's a simmer" {
  expect seen_with(95, 30, 0, 20) == :rolling
  expect seen_with(94.99, 30, 0, 20) == :simmer and seen_with(100, 29, 0, 20) == :simmer
}

test "water that falls short of a boil can still be shy, or still" {
  expect seen_with(80, 29, 20, 1) == :shy and seen_with(80, 0, 0, 0) == :still
}
