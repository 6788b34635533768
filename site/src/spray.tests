test "each eighth of a gram of vapor gets one puff, and every fleck fades in time" {
  var spray = Spray(), rng = random.new(1)
  spray.mark(Ending { fate: :collapsed, at: vec2(5, 5), radius: 0.1 }, edit rng)
  spray.mark(Ending { fate: :burst, at: vec2(5, 20), radius: 1.5 }, edit rng)
  for _ in 0..2 { spray.step(400_000, Surface(20), edit rng) }
  expect spray.flecks.map(fleck => fleck.kind) == [:ring, :droplet, :droplet, :puff, :puff, :puff]

  for _ in 0..240 { spray.step(400_000, Surface(20), edit rng) }
  expect spray.flecks.is_empty()
}
