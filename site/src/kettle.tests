pub fn run_for(edit kettle: Kettle, seconds: Int) {
  for _ in 0..seconds * 60 { kettle.step() }
}

test "a full flame gives the floor 80 calories a second for each cell" {
  var kettle = Kettle()
  before = kettle.books.supplied
  kettle.flame = 100
  run_for(edit kettle, 1)
  expect (kettle.books.supplied - before) / 1_000_000 == 80 * 56
}

test "with the flame out, the floor gives its heat to the water" {
  var kettle = Kettle()
  (floor_before, water_before) =
    (metal.mean_temperature(kettle.books), water.mean_temperature(kettle.books))
  kettle.flame = 0
  run_for(edit kettle, 1)
  expect metal.mean_temperature(kettle.books) < floor_before - 10
  expect water.mean_temperature(kettle.books) > water_before
}

fn highest_bubble(kettle: Kettle) -> F32 {
  kettle.swarm.bubbles.map(bubble => bubble.at.y).max() else 0
}

test "early bubbles die in the cool water, and later ones reach the top" {
  var kettle = Kettle()
  run_for(edit kettle, 3)
  expect 2 < highest_bubble(kettle) < 20

  run_for(edit kettle, 40)
  expect highest_bubble(kettle) > water.depth(kettle.books) - 2
  expect 99 < water.mean_temperature(kettle.books) < 103
}
