import ./hand { Hand, Tool }
import ./helpers { Stove }

fn run_for(edit kettle: Kettle, seconds: Int) {
  for _ in 0..seconds * 60 { kettle.step() }
}

test "a full flame gives the floor 80 calories a second for each cell" {
  var kettle = Kettle()
  before = kettle.books.supplied
  kettle.flame = 100
  run_for(edit kettle, 1)
  expect (kettle.books.supplied - before) / 1_000_000 == 80 * 56
}

// A step's heat is proved to depend on the flame alone, so one kettle stands for them all.
test "every flame gives its share of that, to within a hundredth of a percent" {
  var kettle = Kettle()
  for flame in 0..=100 {
    before = kettle.books.supplied
    kettle.flame = flame
    kettle.step()
    share = 80_000_000 * 56 * flame / 100 / 60
    expect (kettle.books.supplied - before - share).abs() * 10_000 <= share
  }
}

test "with the flame out, the floor gives its heat to the water" {
  var kettle = Kettle()
  (floor_before, water_before) =
    (metal.mean_temperature(kettle.books), water.mean_temperature(kettle.books))
  kettle.flame = 0
  run_for(edit kettle, 1)
  expect metal.mean_temperature(kettle.books) < floor_before - 10
  expect water.mean_temperature(kettle.books) > water_before
}

fn highest_bubble(kettle: Kettle) -> F32 {
  kettle.swarm.bubbles.map(bubble => bubble.at.y).max() else 0
}

test "early bubbles die in the cool water, and later ones reach the top" {
  var kettle = Kettle()
  run_for(edit kettle, 3)
  expect 2 < highest_bubble(kettle) < 20

  run_for(edit kettle, 40)
  expect highest_bubble(kettle) > water.depth(kettle.books) - 2
  expect 99 < water.mean_temperature(kettle.books) < 103
}

// All of the ledger's steam is somewhere that's drawn, and nothing has run away.
fn expect_sound(kettle: Kettle) {
  books = kettle.books
  afloat = kettle.swarm.bubbles.sum(bubble => books.steam[bubble.pocket])
  expect books.water + books.steam[..56].sum() + afloat + books.vapor == books.poured
  expect 18.5 < water.depth(books) < 30.5
  expect water.temperatures(books).all(degrees => degrees < 160)
  expect metal.mean_temperature(books) < 800
  expect kettle.swarm.bubbles.all(bubble => 0 <= bubble.at.x <= 56 and 0 <= bubble.at.y < 42)
  expect kettle.floating.all(bagel => 0 < bagel.at.x < 56 and 0 < bagel.at.y < 42)
}

test "the tap keeps the fiercest boil from running dry for five minutes" {
  set_time_limit(5m)
  var kettle = Kettle()
  kettle.flame = 100
  for column in 0..56 {
    kettle.bottom.refinish(column, if column % 6 == 1 { :ridged } else { :scratched })
  }

  for _ in 0..300 {
    run_for(edit kettle, 1)
    expect_sound(kettle)
  }

  expect kettle.books.vapor > water.full
}

test "a boil that runs out of pockets stays sound, and picks up again" {
  var kettle = Kettle(water_degrees: 100)
  kettle.flame = each(60, 100)
  run_for(edit kettle, 5)
  for _ in 0..120 {
    while kettle.swarm.start_bubble(vec2(1, 1)) is not none {}
    kettle.step()
    expect_sound(kettle)
  }

  for _ in 0..10 {
    run_for(edit kettle, 1)
    expect_sound(kettle)
  }

  expect kettle.swarm.bubbles.any(bubble => bubble.age < 1)
  expect kettle.books.steam[..56].all(steam => bubbles.area_of(steam) < 6)
}

data Meddling { flame: Flame, tool: Tool, from: (u8, u8), to: (i8, i8) }
type Session = List<Meddling> where it.size <= 5

test "no meddling upsets the kettle" (session: Session) {
  set_time_limit(5m)
  var kettle = Kettle(water_degrees: 98), cook = Hand()
  for meddling in session {
    kettle.flame = meddling.flame
    from = vec2(F32(meddling.from.0 % 64), F32(meddling.from.1 % 64))
    cook.make(:press(1, from), meddling.tool, edit kettle)
    cook.make(:move(1, vec2(F32(meddling.to.0), F32(meddling.to.1))), meddling.tool, edit kettle)
    run_for(edit kettle, 1)
    expect_sound(kettle)
  }
}

// These figures were read before there was any dough, in micrograms and microcalories.
test "a kettle that's given no dough boils exactly as it always has" {
  var stove = Stove()
  stove.drag(:ridge)
  stove.hold(100, 40)
  expect (stove.kettle.books.water, stove.kettle.books.vapor) == (1_307_967_857, 244_024_008)

  stove.kettle.cold_tap.open()
  stove.hold(100, 10)
  expect (stove.kettle.books.water, stove.kettle.books.vapor) == (1_669_059_129, 282_539_556)
  expect stove.kettle.books.lost == 175_821_346_737
  expect stove.kettle.tally.delivered == 230_513_352_125
}
