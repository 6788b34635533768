test "a toss makes a wave that spreads and dies down, without raising the level" {
  var surface = Surface(20)
  surface.toss(10, 2, 10)
  for _ in 0..10 { surface.step(20) }
  expect surface.height_at(10) > 20.5 and surface.height_at(22) < 20
  expect surface.waves.sum(wave => wave.height).abs() < 0.01

  for _ in 0..65 { surface.step(20) }
  expect surface.height_at(22) > 20.1

  for _ in 0..600 { surface.step(20) }
  expect surface.waves.all(wave => wave.height.abs() < 0.01)
}
