// The name that's seen at 9 kW, with this many bubbles afloat and ending at these rates.
fn seen_with(water_degrees: F32, afloat: Int, collapses: F32, bursts: F32) -> Stage {
  var kettle = Kettle(water_degrees: 100)
  while kettle.swarm.bubbles.size != afloat { kettle.step() }
  stage_of(kettle, Measures { watts: 9000, water_degrees, collapses, bursts }, :shy)
}

test "a boil rolls from just 95 degrees and 30 bubbles, and short of either it's a simmer" {
  expect seen_with(95, 30, 0, 20) == :rolling
  expect seen_with(94.99, 30, 0, 20) == :simmer and seen_with(100, 29, 0, 20) == :simmer
}

test "water that falls short of a boil can still be shy, or still" {
  expect seen_with(80, 29, 20, 1) == :shy and seen_with(80, 0, 0, 0) == :still
}

test "a boil needs 7 kW and as many bursts as collapses, and roars from 80% over a ridge" {
  var kettle = Kettle(water_degrees: 100)
  while kettle.swarm.bubbles.size < 30 { kettle.step() }
  least = Measures { watts: 7000, water_degrees: 100, collapses: 10, bursts: 10 }
  expect stage_of(kettle, least, :shy) == :rolling
  expect stage_of(kettle, Measures { ..least, watts: 6999 }, :shy) == :simmer
  expect stage_of(kettle, Measures { ..least, collapses: 10.1 }, :shy) == :simmer

  kettle.flame = 80
  expect stage_of(kettle, least, :shy) == :rolling
  kettle.bottom.refinish(0, :ridged)
  expect stage_of(kettle, least, :shy) == :roaring
  kettle.flame = 79
  expect stage_of(kettle, least, :shy) == :rolling
}
