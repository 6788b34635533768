fn after_push(shove: Vec2) -> Currents {
  var currents = Currents()
  currents.push(28, 14, shove)
  for _ in 0..10 { currents.step() }
  currents
}

test "water goes the way that it's pushed, and comes back round the sides" {
  (up, right) = (after_push(vec2(0, 20)), after_push(vec2(20, 0)))
  expect up.velocity(vec2(28.5, 14.5)).y > 1 and up.velocity(vec2(33, 14.5)).y < 0
  expect right.velocity(vec2(28.5, 14.5)).x > 1 and right.velocity(vec2(28.5, 19)).x < 0
}

test "however hard it's pushed, water keeps to its top speed and stays inside the walls" {
  currents = after_push(vec2(90_000, -50_000))
  for row in 0..rows {
    for column in 0..columns {
      expect currents.rightward(column, row).abs() < top_speed + 0.01
      expect currents.rightward(0, row) == 0 and currents.upward(column, 0) == 0
    }
  }
}
