import ./units { Units }

// A bagel by the steps that its lower and upper sides have had.
fn bagel(topping: Topping, lower: Size, upper: Size) -> Progress {
  Progress { topping, held: 0, plain: read_side(upper, false), topped: read_side(lower, true) }
}

test "the hint is to flip each bagel that has only its upper side left, and then to lift out" {
  expect hint([bagel(:sesame, 1199, 0), bagel(:poppy, 1199, 3000)]) == :wait
  expect hint([bagel(:sesame, 1200, 1200), bagel(:poppy, 1199, 1200)]) == :wait
  expect hint([bagel(:sesame, 1200, 1199), bagel(:poppy, 0, 0), bagel(:salt, 3000, 0)])
    == :flip([:sesame, :salt])
  expect hint([bagel(:sesame, 1200, 1200), bagel(:poppy, 3000, 1200)]) == :lift_out
}

test "seconds and degrees are rounded down" {
  expect read_side(1199, true).seconds == 19 and read_side(1200, true).seconds == 20
  expect [6_499_999_999, 6_500_000_000].map(held => Units.metric.dough_degrees(held)) == [84, 85]
}
