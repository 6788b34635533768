import ./helpers { Stove, ledger_at }

data Trial { books: Ledger, endings: List<Ending>, heat_taken: Int, heat_returned: Int }

// Boils a bubble at each place with the floor's heat, and follows them to their ends.
fn release(degrees: F32, places: [Vec2]) -> Trial {
  var books = ledger_at(degrees), swarm = Swarm(), currents = Currents(), rng = random.new(1)
  in_water = books.supplied
  books.warm(cells.metal(0), 100 * gram)
  for at in places {
    books.boil(cells.metal(0), swarm.start_bubble(at) else panic("no pocket"), steam_to_fill(2))
  }

  var endings = List<Ending>()
  for _ in 0..300 {
    endings.append(swarm.step(edit books, edit currents, Surface(28), edit rng))
  }

  expect swarm.bubbles.is_empty() and swarm.spare.size == pocket_count - columns
  heat_taken = 100 * gram - books.heat[cells.metal(0)]
  heat_returned = books.heat[..cells.water_count].sum() - in_water
  Trial { books, endings, heat_taken, heat_returned }
}

test "a gram of steam fills 60 cells, and a bubble is a circle of its steam's area" {
  expect area_of(1_000_000) == 60 and steam_to_fill(30) == 500_000
  expect (radius_of(1_000_000) - 4.3702).abs() < 0.0001
  expect (radius_of(250_000) - 2.1851).abs() < 0.0001
}

test "in cool water a bubble collapses, and returns exactly the heat that it took" {
  trial = release(each(30.0, 70.0, 85.0), [vec2(20, 1)])
  expect trial.endings.map(ending => ending.fate) == [:collapsed]
  expect trial.heat_returned == trial.heat_taken and trial.heat_taken > 0
  expect trial.books.water == water.full
}

test "a collapsing bubble warms the water where it is, and nowhere else" {
  trial = release(30, [vec2(20.5, 6)])
  ending = trial.endings[0].at
  untouched = trial.books.heat[0]
  for row in 0..rows {
    for column in 0..columns {
      (center, held) =
        (vec2(F32(column) + 0.5, F32(row) + 0.5), trial.books.heat[cells.water(column, row)])
      if (center - ending).length() > 3 { expect held == untouched }
      if (column, row) == water.cell_at(ending, 28) { expect held > untouched }
    }
  }
}

test "the warmer the water, the higher a bubble gets" {
  heights = [50, 70, 85].map(degrees => release(F32(degrees), [vec2(20, 1)]).endings[0].at.y)
  expect heights[0] < heights[1] < heights[2]
}

test "in boiling water a bubble bursts at the top, and escapes as vapor" {
  trial = release(100, [vec2(20, 1)])
  expect trial.endings.map(ending => ending.fate) == [:burst] and trial.endings[0].at.y > 27
  expect trial.books.vapor == steam_to_fill(2)
}

test "bubbles that overlap become one, and those that are apart don't" {
  expect release(100, [vec2(20.5, 1), vec2(20.8, 1)]).endings.size == 1
  expect release(100, [vec2(20, 1), vec2(30, 1)]).endings.size == 2
}

test "there are 968 pockets for bubbles, and each comes back when its bubble ends" {
  var books = ledger_at(20), swarm = Swarm(), currents = Currents(), rng = random.new(1)
  books.warm(cells.metal(0), 100_000 * gram)
  for _ in 0..2 {
    var given = Set<Pocket>()
    for k in 0..968 {
      pocket = swarm.start_bubble(vec2(F32(k % 56), F32(k / 56))) else panic("no pocket")
      expect pocket >= columns and not given.has(pocket) and books.steam[pocket] == 0
      given.add(pocket)
      books.boil(cells.metal(0), pocket, steam_to_fill(0.3))
    }

    expect swarm.start_bubble(vec2(1, 1)) is none and swarm.bubbles.size == 968
    for _ in 0..300 {
      _ = swarm.step(edit books, edit currents, Surface(28), edit rng)
    }

    expect swarm.bubbles.is_empty() and books.steam.sum() == 0
  }
}

test "on a polished floor at a rolling boil, no bubble collapses" {
  set_time_limit(5m)
  var stove = Stove()
  stove.drag(:polish)
  stove.hold(50, 60)
  before = copy stove.kettle.tally
  stove.watch(10, now => expect now.latest.stage == :rolling)
  expect stove.kettle.tally.collapses == before.collapses
  expect stove.kettle.tally.bursts - before.bursts > 500
}
