// Heats a floor that has one finish, and gives the temperature of the first cell to have steam on
// it.
fn first_bubble_at(all_over: Finish) -> F32 {
  var books = Ledger(), floor = Floor(), swarm = Swarm(), rng = random.new(1)
  books.pour(water.full)
  water.preheat(edit books, 90)
  metal.preheat(edit books, 90)
  for column in 0..columns { floor.refinish(column, all_over) }
  loop {
    metal.step(edit books, 20)
    floor.step(edit books, edit swarm, edit rng, 20)
    if books.steam.find_where(steam => steam > 0) is some(column) {
      return metal.temperature(books, column)
    }
  }
}

test "a scratched floor starts bubbling at 103 degrees, and a smooth one at 122" {
  expect (first_bubble_at(:scratched) - 103).abs() < 0.5
  expect (first_bubble_at(:smooth) - 122).abs() < 0.5
}

test "with every pocket in use, steam waits on the floor, and leaves once there's room" {
  (flame, under_film) = each((40, 0), (100, columns))
  var books = Ledger(), floor = Floor(), swarm = Swarm(), rng = random.new(1)
  books.pour(water.full)
  water.preheat(edit books, 100)
  metal.preheat(edit books, 125)
  while swarm.start_bubble(vec2(1, 1)) is not none {}
  for _ in 0..300 {
    metal.step(edit books, flame)
    floor.step(edit books, edit swarm, edit rng, flame)
  }

  expect floor.film.width() == under_film
  expect books.steam[columns..].sum() == 0 and books.vapor == 0
  waiting = books.steam.sum()
  expect waiting > steam_to_fill(56 * 3.4)

  var roomy = Swarm()
  floor.step(edit books, edit roomy, edit rng, flame)
  expect roomy.bubbles.sum(bubble => books.steam[bubble.pocket]) > waiting / 2
}
