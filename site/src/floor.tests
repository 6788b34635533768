import ./bubbles { Fate }
import ./currents { Currents }
import ./helpers { ledger_at }
import ./surface { Surface }

// Heats a floor that has one finish, and gives the temperature of the first cell to have steam on
// it.
fn first_bubble_at(all_over: Finish) -> F32 {
  var books = ledger_at(90, metal_degrees: 90)
  var floor = Floor(), swarm = Swarm(), rng = random.new(1)
  for column in 0..columns { floor.refinish(column, all_over) }
  loop {
    metal.step(edit books, 20)
    floor.step(edit books, edit swarm, edit rng, 20)
    if books.steam.find_where(steam => steam > 0) is some(column) {
      return metal.temperature(books, column)
    }
  }
}

test "a scratched floor starts bubbling at 103 degrees, and a smooth one at 122" {
  expect (first_bubble_at(:scratched) - 103).abs() < 0.5
  expect (first_bubble_at(:smooth) - 122).abs() < 0.5
}

test "with every pocket in use, steam waits on the floor, and leaves once there's room" {
  (flame, under_film) = each((40, 0), (100, columns))
  var books = ledger_at(100, metal_degrees: 125)
  var floor = Floor(), swarm = Swarm(), rng = random.new(1)
  while swarm.start_bubble(vec2(1, 1)) is not none {}
  for _ in 0..300 {
    metal.step(edit books, flame)
    floor.step(edit books, edit swarm, edit rng, flame)
  }

  expect floor.film.width() == under_film
  expect books.steam[columns..].sum() == 0 and books.vapor == 0
  waiting = books.steam.sum()
  expect waiting > steam_to_fill(56 * 3.4)

  var roomy = Swarm()
  floor.step(edit books, edit roomy, edit rng, flame)
  expect roomy.bubbles.sum(bubble => books.steam[bubble.pocket]) > waiting / 2
}

type Cool = Int where 20 <= it <= 99
type Hot = Int where 135 <= it <= 300

// Grows a bubble until it lets go, over heat that keeps the metal as hot as it was. Returns the
// heat that the metal gave it.
fn grow_one(edit books: Ledger, edit swarm: Swarm, take site: Site, column: Column) -> Int {
  var taken = 0, rng = random.new(1)
  while not site.is_ripe(books, column) {
    before = metal.total_heat(books)
    _ = site.grow_bubble(edit books, column)
    drop = before - metal.total_heat(books)
    books.warm(cells.metal(column), drop)
    taken += drop
  }

  site.let_go(edit books, edit swarm, edit rng, column)
  taken
}

// Follows the bubbles to their ends. Returns their fates, and the heat that the water got.
fn follow(edit books: Ledger, edit swarm: Swarm) -> (List<Fate>, Int) {
  var currents = Currents(), rng = random.new(1), fates = List<Fate>()
  before = books.heat[..cells.water_count].sum()
  while not swarm.bubbles.is_empty() {
    endings = swarm.step(edit books, edit currents, Surface(28), edit rng)
    fates.append(endings.map(ending => ending.fate))
  }

  (fates, books.heat[..cells.water_count].sum() - before)
}

test "a bubble that grew on the floor returns exactly the heat that the metal gave it" (
  water_degrees: Cool,
  metal_degrees: Hot,
  made_on: Finish,
  column: Column,
) {
  var books = ledger_at(F32(water_degrees), metal_degrees: F32(metal_degrees)), swarm = Swarm()
  taken = grow_one(edit books, edit swarm, Site { finish: made_on, grip: each(0.6, 1.4) }, column)
  (fates, returned) = follow(edit books, edit swarm)
  if fates == [:collapsed] {
    expect returned == taken and taken > 0 and books.water == water.full
  } else {
    // A large bubble can outlast water that's nearly boiling, and then takes some heat away.
    expect fates == [:burst] and water_degrees > 70 and returned + books.vapor * 620 == taken
  }
}

type Bubbling = Int where 123 <= it <= 155

// Metal that's barely bubbling, with the weakest grip, lets go of the smallest bubbles.
test "boiling water lets any bubble from the floor live to the top" (
  metal_degrees: Bubbling,
  made_on: Finish,
  column: Column,
) {
  var books = ledger_at(each(100.0, 101.0), metal_degrees: F32(metal_degrees))
  var swarm = Swarm()
  _ = grow_one(edit books, edit swarm, Site { finish: made_on, grip: each(0.6, 1.4) }, column)
  expect follow(edit books, edit swarm).0 == [:burst]
}

test "two bubbles that merge return the heat of both, in one collapse" (made_on: Finish) {
  var books = ledger_at(each(40.0, 70.0), metal_degrees: 140), swarm = Swarm()
  taken = grow_one(edit books, edit swarm, Site { finish: made_on }, 20)
    + grow_one(edit books, edit swarm, Site { finish: made_on, grip: 0.8 }, 20)
  expect swarm.bubbles.size == 2

  (fates, returned) = follow(edit books, edit swarm)
  expect fates == [:collapsed] and returned == taken and books.water == water.full
}

// Gives a cell a finish, sets the flame, and waits.
data Stroke { column: Column, to: Finish, flame: Flame, steps: u8 }
type Strokes = List<Stroke> where it.size <= 12

// The steam that a wet cell is about to make, worked out apart from the code.
fn expected_steam(books: Ledger, column: Column, surface: Finish) -> F64 {
  (onset, vigor) = match surface {
    :smooth => (122.0, 80.0)
    :scratched => (103.0, 500.0)
    :ridged => (110.0, 200.0)
  }

  within = 20 + F64(books.heat[cells.metal(column)]) / 700_000
  above = 20 + F64(books.heat[column]) * 1568 / F64(books.water)
  touched = within - (min(within, 155) - above) * 0.9 / 60 / 0.7
  max(min(touched, 155) - onset, 0) * vigor
}

test "each cell of a mixed floor boils by its own finish, even as it's worked hot" (
  pattern: (Finish, Finish, Finish),
  first_degrees: u8,
  strokes: Strokes,
) {
  var books = ledger_at(95, metal_degrees: F32(first_degrees % 100) + 80)
  var floor = Floor(), swarm = Swarm(), rng = random.new(1)
  var finishes = List.filled_by(columns, column => [pattern.0, pattern.1, pattern.2][column % 3])
  for column in 0..columns { floor.refinish(column, finishes[column]) }
  for stroke in strokes {
    floor.refinish(stroke.column, stroke.to)
    finishes[stroke.column] = stroke.to
    for _ in 0..=stroke.steps % 32 {
      metal.step(edit books, stroke.flame)
      expected = List.filled_by(columns, column => {
        if floor.film.covers(column) {
          0.0
        } else {
          expected_steam(books, column, finishes[column])
        }
      })

      floor.step(edit books, edit swarm, edit rng, stroke.flame)
      for column, site in floor.sites { expect (F64(site.made) - expected[column]).abs() < 3 }
    }
  }
}

test "as a mixed floor warms, every scratch has steam on it before any smooth cell does" {
  stride = each(2, 5, 11, 28)
  var books = ledger_at(90, metal_degrees: 90)
  var floor = Floor(), swarm = Swarm(), rng = random.new(1)
  for column in 0..columns by stride { floor.refinish(column, :scratched) }

  var bubbled = Set<Int>()
  while bubbled.size < columns.ceil_div(stride) {
    metal.step(edit books, 60)
    floor.step(edit books, edit swarm, edit rng, 60)
    for column in 0..columns {
      if books.steam[column] > 0 { bubbled.add(column) }
      expect books.steam[column] == 0 or column % stride == 0
    }
  }
}
