// Heats a floor that has one finish, and gives the temperature of the first cell to have steam on
// it.
fn first_bubble_at(all_over: Finish) -> F32 {
  var books = Ledger(), floor = Floor(), swarm = Swarm(), rng = random.new(1)
  books.pour(water.full)
  water.preheat(edit books, 90)
  metal.preheat(edit books, 90)
  for column in 0..columns { floor.refinish(column, all_over) }
  loop {
    metal.step(edit books, 20)
    floor.step(edit books, edit swarm, edit rng, 20)
    if books.steam.find_where(steam => steam > 0) is some(column) {
      return metal.temperature(books, column)
    }
  }
}

test "a scratched floor starts bubbling at 103 degrees, and a smooth one at 122" {
  expect (first_bubble_at(:scratched) - 103).abs() < 0.5
  expect (first_bubble_at(:smooth) - 122).abs() < 0.5
}
