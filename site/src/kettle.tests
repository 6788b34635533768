import ./hand { Hand, Tool }
import ./helpers { Stove }

test "a full flame gives the floor 80 calories a second for each cell" {
  var stove = Stove.at(72)
  before = stove.kettle.books.supplied
  stove.hold(100, 1)
  expect (stove.kettle.books.supplied - before) / 1_000_000 == 80 * 56
}

// A step's heat is proved to depend on the flame alone, so one kettle stands for them all.
test "every flame gives its share of that, to within a hundredth of a percent" {
  var kettle = Kettle()
  for flame in 0..=100 {
    before = kettle.books.supplied
    kettle.flame = flame
    kettle.step()
    share = 80_000_000 * 56 * flame / 100 / 60
    expect (kettle.books.supplied - before - share).abs() * 10_000 <= share
  }
}

test "with the flame out, the floor gives its heat to the water" {
  var stove = Stove.at(72)
  (floor_before, water_before) =
    (metal.mean_temperature(stove.kettle.books), water.mean_temperature(stove.kettle.books))
  stove.hold(0, 1)
  expect metal.mean_temperature(stove.kettle.books) < floor_before - 10
  expect water.mean_temperature(stove.kettle.books) > water_before
}

fn highest_bubble(kettle: Kettle) -> F32 {
  kettle.swarm.bubbles.map(bubble => bubble.at.y).max() else 0
}

test "early bubbles die in the cool water, and later ones reach the top" {
  var stove = Stove.at(72)
  stove.hold(25, 3)
  expect 2 < highest_bubble(stove.kettle) < 20

  stove.hold(25, 40)
  expect highest_bubble(stove.kettle) > water.depth(stove.kettle.books) - 2
  expect 99 < water.mean_temperature(stove.kettle.books) < 103
}

// All of the ledger's steam is somewhere that's drawn, and nothing has run away.
fn expect_sound(kettle: Kettle) {
  books = kettle.books
  afloat = kettle.swarm.bubbles.sum(bubble => books.steam[bubble.pocket])
  expect books.water + books.steam[..56].sum() + afloat + books.vapor == books.poured
  expect 18.5 < water.depth(books) < 30.5
  expect water.temperatures(books).all(degrees => degrees < 160)
  expect metal.mean_temperature(books) < 800
  expect kettle.swarm.bubbles.all(bubble => 0 <= bubble.at.x <= 56 and 0 <= bubble.at.y < 42)
  expect kettle.floating.all(bagel => 0 < bagel.at.x < 56 and 0 < bagel.at.y < 42)
}

test "the tap keeps the fiercest boil from running dry for five minutes" {
  set_time_limit(5m)
  var stove = Stove.at(72)
  for column in 0..56 {
    stove.kettle.bottom.refinish(column, if column % 6 == 1 { :ridged } else { :scratched })
  }

  for _ in 0..300 {
    stove.hold(100, 1)
    expect_sound(stove.kettle)
  }

  expect stove.kettle.books.vapor > water.full
}

test "a boil that runs out of pockets stays sound, and picks up again" {
  var stove = Stove.at(100)
  flame: Flame = each(60, 100)
  stove.hold(flame, 5)
  for _ in 0..120 {
    while stove.kettle.swarm.start_bubble(vec2(1, 1)) is not none {}
    stove.step()
    expect_sound(stove.kettle)
  }

  for _ in 0..10 {
    stove.hold(flame, 1)
    expect_sound(stove.kettle)
  }

  expect stove.kettle.swarm.bubbles.any(bubble => bubble.age < 1)
  expect stove.kettle.books.steam[..56].all(steam => bubbles.area_of(steam) < 6)
}

data Meddling { flame: Flame, tool: Tool, from: (u8, u8), to: (i8, i8) }
type Meddlings = List<Meddling> where it.size <= 5

test "no meddling upsets the kettle" (all: Meddlings) {
  set_time_limit(5m)
  var stove = Stove.at(98), cook = Hand()
  for meddling in all {
    from = vec2(F32(meddling.from.0 % 64), F32(meddling.from.1 % 64))
    to = vec2(F32(meddling.to.0), F32(meddling.to.1))
    cook.make(:press(1, from), meddling.tool, edit stove.kettle)
    cook.make(:move(1, to), meddling.tool, edit stove.kettle)
    stove.hold(meddling.flame, 1)
    expect_sound(stove.kettle)
  }
}

// These figures were read before there was any dough, in micrograms and microcalories.
test "a kettle that's given no dough boils exactly as it always has" {
  var stove = Stove()
  stove.drag(:ridge)
  stove.hold(100, 40)
  expect (stove.kettle.books.water, stove.kettle.books.vapor) == (1_307_967_857, 244_024_008)

  stove.kettle.cold_tap.open()
  stove.hold(100, 10)
  expect (stove.kettle.books.water, stove.kettle.books.vapor) == (1_669_059_129, 282_539_556)
  expect stove.kettle.books.lost == 175_821_346_737
  expect stove.kettle.tally.delivered == 230_513_352_125
}
