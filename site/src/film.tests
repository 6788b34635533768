import ./finish { Finish }
import ./helpers { Stove }
import ./kettle { Kettle }

fn grams_boiled_off_next(stove: Stove) -> Int {
  var later = copy stove
  later.hold(stove.kettle.flame, 5)
  (later.kettle.books.vapor - stove.kettle.books.vapor) / ledger.gram
}

fn film_width(stove: Stove) -> Int { stove.kettle.bottom.film.width() }
fn floor_degrees(stove: Stove) -> F32 { metal.mean_temperature(stove.kettle.books) }

test "too much heat makes a film, under which the metal is hotter and less water boils" {
  var stove = Stove.at(99)
  stove.hold(55, 15)
  expect film_width(stove) == 0 and floor_degrees(stove) < 140
  rolling = grams_boiled_off_next(stove)

  stove.hold(100, 15)
  expect film_width(stove) == columns and floor_degrees(stove) > 500
  expect grams_boiled_off_next(stove) * 2 < rolling
}

test "a film outlasts the flame that made it, and goes when the metal has cooled" {
  var stove = Stove.at(99)
  stove.hold(100, 10)
  stove.hold(40, 20)
  expect film_width(stove) == columns
  stove.hold(0, 25)
  expect film_width(stove) == 0
}

test "a film spreads back over metal that it has overheated, even over a gentle flame" {
  var stove = Stove.at(99)
  for column in 0..columns by 3 { stove.kettle.bottom.refinish(column, :scratched) }
  stove.hold(100, 15)
  stove.kettle.bottom.refinish(30, :ridged)
  stove.hold(50, 3)
  expect not stove.kettle.bottom.film.covers(30)
  stove.kettle.bottom.refinish(30, :smooth)
  stove.hold(50, 10)
  expect film_width(stove) == columns
}

test "a flame of 72% is enough to start a film on an untouched floor" {
  set_time_limit(5m)
  var stove = Stove.at(99)
  stove.hold(71, 30)
  expect film_width(stove) == 0
  stove.kettle.flame = 72
  while film_width(stove) == 0 {
    stove.step()
    expect stove.kettle.steps < 90 * 60
  }
}

test "a film that has drained and cooled doesn't come back over a gentle flame" {
  set_time_limit(5m)
  var stove = Stove.at(99)
  stove.hold(100, 10)
  stove.hold(0, 25)
  stove.hold(71, 10)
  stove.drag(:scratch)
  stove.watch(10, expect_no_film)
}

test "one ridge keeps water on the three columns to each side of it" {
  var stove = Stove.at(99)
  stove.hold(100, 10)
  stove.kettle.bottom.refinish(30, :ridged)
  stove.step()
  for column in 0..columns {
    expect stove.kettle.bottom.film.covers(column) == not (27 <= column <= 33)
  }

  stove.hold(100, 15)
  expect film_width(stove) > 30
}

test "a row of ridges breaks up a film, and then a full flame boils hardest of all" {
  var stove = Stove.at(99)
  stove.hold(100, 15)
  blanketed = grams_boiled_off_next(stove)

  for column in 3..columns by 7 { stove.kettle.bottom.refinish(column, :ridged) }
  stove.hold(100, 10)
  expect film_width(stove) == 0 and floor_degrees(stove) < 150
  expect grams_boiled_off_next(stove) > 3 * blanketed
}

fn expect_no_film(stove: Stove) {
  expect film_width(stove) == 0
  expect stove.latest.stage is not (:patchy | :blanket)
}

fn expect_cool_rolling_boil(stove: Stove) {
  expect_no_film(stove)
  expect stove.latest.stage == :rolling and stove.latest.floor_degrees < 115
}

test "scratching a rolling boil at half a flame makes no film, and cools the floor" {
  set_time_limit(5m)
  var stove = Stove()
  stove.hold(50, 40)
  stove.drag(:scratch)
  stove.watch(15, expect_no_film)
  stove.watch(45, expect_cool_rolling_boil)
}

test "a drag with Scratch during the boil settles to the boil that it gives when it's made first" {
  set_time_limit(5m)
  flame: metal.Flame = each(55, 60, 65)
  var first = Stove(), during = Stove()
  first.drag(:scratch)
  first.hold(flame, 55)

  during.hold(flame, 40)
  during.drag(:scratch)
  during.hold(flame, 15)
  expect (during.latest.floor_degrees - first.latest.floor_degrees).abs() < 1
  expect (during.latest.watts - first.latest.watts).abs() < 300
  during.watch(15, expect_cool_rolling_boil)
}

test "scratching a simmer makes no film" {
  set_time_limit(5m)
  var stove = Stove()
  stove.hold(25, 45)
  stove.drag(:scratch)
  stove.watch(30, expect_no_film)
}

test "a full flame blankets a scratched floor, and that film outlasts it" {
  set_time_limit(5m)
  var stove = Stove()
  stove.drag(:scratch)
  stove.hold(100, 20)
  expect stove.latest.stage == :blanket and stove.latest.floor_degrees > 500
  stove.hold(40, 20)
  expect stove.latest.stage == :blanket
}

test "a film insulates a scratched floor over three quarters of a flame too, and outlasts that" {
  set_time_limit(5m)
  var stove = Stove()
  stove.drag(:scratch)
  stove.hold(50, 30)
  before = stove.latest.watts
  stove.hold(75, 25)
  expect stove.latest.floor_degrees > 500 and stove.latest.watts * 2 < before
  stove.hold(40, 10)
  expect stove.latest.stage == :blanket
}

// Gives a stretch of the floor a finish all at once, which is harsher than any drag, and waits.
data Working {
  flame: GentleFlame,
  to: Finish,
  from: Column,
  until: Column,
  stride: Stride,
  steps: u8,
}

type GentleFlame = Int where 0 <= it < 72
type Stride = Int where 1 <= it <= 4
type Workings = List<Working> where it.size <= 5

test "no working of the floor makes a film over a gentle flame" (is_hot: Bool, all: Workings) {
  set_time_limit(5m)
  var stove = Stove.at(if is_hot { 100 } else { 72 })
  stove.hold(50, 1)
  for working in all {
    stove.kettle.flame = working.flame
    (left, right) = (min(working.from, working.until), max(working.from, working.until))
    for column in left..=right by working.stride {
      stove.kettle.bottom.refinish(column, working.to)
    }

    for _ in 0..=working.steps {
      stove.step()
      expect film_width(stove) == 0
      books = stove.kettle.books
      expect metal.temperature(books, metal.hottest_column(books)) < 155
    }
  }
}

test "a full flame blankets a floor that's scratched all over" {
  var stove = Stove()
  for column in 0..columns { stove.kettle.bottom.refinish(column, :scratched) }
  stove.hold(25, 10)
  stove.hold(100, 20)
  expect film_width(stove) == columns and floor_degrees(stove) > 500
}

// `polished` has the columns that are left smooth, and `before` is the flame until it's turned up.
test "a full flame blankets any floor that has no ridges" (
  stride: Stride,
  polished: List<Column>,
  before: metal.Flame,
) {
  set_time_limit(5m)
  var stove = Stove.at(99)
  for column in 0..columns by stride { stove.kettle.bottom.refinish(column, :scratched) }
  for column in polished { stove.kettle.bottom.refinish(column, :smooth) }
  stove.hold(before, 3)
  stove.hold(100, 15)
  expect film_width(stove) == columns and floor_degrees(stove) > 500
}

type StrongFlame = Int where 72 <= it <= 100

// A full flame starts the film, since a weaker one doesn't on every floor.
test "over any strong flame, a film on a floor with no ridges insulates it and outlasts the flame" (
  flame: StrongFlame,
  stride: Stride,
  polished: List<Column>,
) {
  set_time_limit(5m)
  var stove = Stove.at(99)
  for column in 0..columns by stride { stove.kettle.bottom.refinish(column, :scratched) }
  for column in polished { stove.kettle.bottom.refinish(column, :smooth) }
  stove.kettle.flame = 100
  while film_width(stove) == 0 {
    stove.step()
    expect stove.kettle.steps < 15 * 60
  }

  // The weakest of these flames gives 13.5 kilowatts, and a wet floor passes on nearly all of that.
  stove.hold(flame, 15)
  expect stove.latest.floor_degrees > 500 and stove.latest.watts < 5000
  stove.hold(40, 3)
  expect film_width(stove) == columns
}

test "young patches die out when the flame is turned down, with or without a far-off ridge" {
  set_time_limit(5m)
  var stove = Stove()
  stove.kettle.flame = 80
  while stove.latest.stage != :patchy {
    stove.step()
    expect stove.kettle.steps < 60 * 60
  }

  if each(false, true) { stove.kettle.bottom.refinish(0, :ridged) }
  stove.hold(40, 30)
  stove.watch(30, now => {
    expect_no_film(now)
    expect now.latest.stage == :rolling and now.latest.floor_degrees < 130
  })
}

test "a blanket is still glowing a minute after the flame is turned down" {
  set_time_limit(5m)
  var stove = Stove()
  stove.hold(100, 20)
  stove.hold(40, 60)
  expect stove.latest.stage == :blanket and stove.latest.floor_degrees > 400
}

fn dry_columns(kettle: Kettle) -> List<Int> {
  List.filled_by(columns, column => column).filter(column => kettle.bottom.film.covers(column))
}

fn is_red_under_film(kettle: Kettle) -> Bool {
  dry_columns(kettle).all(column => metal.temperature(kettle.books, column) > 230)
}

// A film that has had `head_start` steps over a strong flame.
fn young_film(scratches: [Column], flame: StrongFlame, head_start: Int) -> Stove {
  var stove = Stove.at(99)
  for column in scratches { stove.kettle.bottom.refinish(column, :scratched) }

  // Only a full flame is sure to start one on every floor.
  stove.kettle.flame = flame
  while film_width(stove) == 0 {
    stove.step()
    if stove.kettle.steps == 5 * 60 { stove.kettle.flame = 100 }
    expect stove.kettle.steps < 20 * 60
  }

  for _ in 0..head_start { stove.step() }
  stove
}

fn expect_to_settle(take stove: Stove, flame: GentleFlame) {
  for second in 1..=60 {
    before = metal.total_heat(stove.kettle.books)
    stove.hold(flame, 1)
    width = film_width(stove)

    // It's proved that no film comes back from this.
    if width == 0 and not stove.kettle.bottom.film.has_scorched { return }

    // A blanket that's still cooling may take longer, and may have begun to drain by the minute.
    if second > 50 and width == columns and metal.total_heat(stove.kettle.books) < before { return }
  }

  settled = dry_columns(stove.kettle)
  for _ in 0..10 * 60 {
    stove.step()
    expect dry_columns(stove.kettle) == settled and is_red_under_film(stove.kettle)
  }
}

test "over any gentle flame, a film goes for good or settles on red-hot metal within a minute" (
  scratches: List<Column>,
  strong: StrongFlame,
  head_start: u8,
  gentle: GentleFlame,
) {
  set_time_limit(5m)
  expect_to_settle(young_film(scratches, strong, head_start), gentle)
}

// Between a third and a half of a flame, a film gains about as fast as it drains.
test "a film settles over the flames that nearly balance it, however old it is" {
  set_time_limit(5m)
  stove = young_film([], 80, each(30, 90, 150, 210))
  expect_to_settle(stove, each(30, 35, 40, 43, 44, 45, 48, 50))
}
