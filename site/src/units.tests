test "a temperature is converted before it's rounded to the nearest degree" {
  expect [100.0, 100.27, 100.28, 100.49].map(celsius => Units.customary.temperature(celsius))
    == ["212 °F", "212 °F", "213 °F", "213 °F"]
  expect [99.5, 100.49].map(celsius => Units.metric.temperature(celsius)) == ["100 °C", "100 °C"]
  expect Units.customary.temperature(700) == "1292 °F"
}

test "a bagel's degrees are rounded down, from the heat that it holds" {
  expect [0, 6_499_999_999, 6_500_000_000].map(held => Units.customary.dough_degrees(held))
    == [68, 184, 185]

  // These are 89.5 and 94.5 °C.
  expect [6_950_000_000, 7_450_000_000].map(held => Units.customary.dough_degrees(held))
    == [193, 202]
  expect Units.metric.dough_degrees(6_950_000_000) == 89
}

fn weighed(units: Units, mass: Int) -> Text { units.weight(units.notches(mass)) }

test weighed {
  :customary, 0              => "0.00 oz"
  :customary, 283_495        => "0.00 oz"
  :customary, 283_496        => "0.01 oz"
  :customary, 28_349_523     => "0.99 oz"
  :customary, 28_349_524     => "1.00 oz"
  :customary, 274_800_000    => "9.69 oz"
  :customary, 1_568_000_000  => "55.30 oz"
  :customary, 28_349_523_125 => "1,000.00 oz"
  :metric, 99_999            => "0.0 g"
  :metric, 1_568_000_000     => "1,568.0 g"
}
