// Reads what the panel says as a cook would, and looks in the kettle for each thing that it names.
import shading { vec2 }
import ./cells { Column, columns }
import ./finish { Finish }
import ./hand { Tool }
import ./helpers { Stove }
import ./kettle { Kettle }
import ./metal { Flame }
import ./tap
import ./water

// Sets the flame, may give a stretch of the floor a finish, open the tap or press the dough's
// button, and waits.
data Turn {
  flame: Flame,
  to: Finish? = none,
  from: Column = 0,
  until: Column = 55,
  stride: Stride = 1,
  pours: Bool = false,
  swaps_dough: Bool = false,
  seconds: Seconds,
}

type Stride = Int where 1 <= it <= 7
type Seconds = Int where 1 <= it <= 8

fn Turn.begin(self, edit kettle: Kettle) {
  kettle.flame = @flame
  if @pours { kettle.cold_tap.open() }
  if @swaps_dough { kettle.add_or_lift_dough() }
  if @to is some(to) {
    for column in min(@from, @until)..=max(@from, @until) by @stride {
      kettle.bottom.refinish(column, to)
    }
  }
}

type Session = List<Turn> where it.size <= 5

// A bagel that's 100 g and starts at 20 degrees is wet, and more than ten below the water.
fn has_cold_dough(kettle: Kettle) -> Bool {
  kettle.batch is not none
    and [0, 1, 2].any(
      piece => kettle.floating[piece].wetness != :dry
        and 20 + F32(kettle.books.dough[piece]) / 1e8 < water.mean_temperature(kettle.books) - 10
    )
}

fn longer_if(is_so: Bool, steps: Int) -> Int {
  if is_so { steps + 1 } else { 0 }
}

// ## The panel names only what the kettle has

fn words(reading: Reading) -> Text { "{reason(reading)} {advice(reading, :metric)}" }

fn count_columns(is_wanted: fn(Column) -> Bool) -> Int {
  List.filled_by(columns, column => is_wanted(column)).count(found => found)
}

// Whether any wet cell with this finish is above `onset`.
fn bubbles(kettle: Kettle, wanted: Finish, onset: F32) -> Bool {
  0 < count_columns(
    column => kettle.bottom.sites[column].finish == wanted
      and not kettle.bottom.film.covers(column)
      and metal.temperature(kettle.books, column) > onset
  )
}

// Each phrase that the panel might use, and whether it's true of the kettle.
fn truths(kettle: Kettle) -> List<(Str, Bool)> {
  hottest = List.filled_by(columns, column => metal.temperature(kettle.books, column)).max() else 0
  ridges = kettle.bottom.sites.count(site => site.finish == :ridged)
  scratches = kettle.bottom.sites.count(site => site.finish == :scratched)
  has_film = kettle.bottom.film.width() > 0

  // Making its first trace of steam can cool a cell to just below its onset.
  smooth = bubbles(kettle, :smooth, 121.99)
  (scratched, ridged) = (bubbles(kettle, :scratched, 102.99), bubbles(kettle, :ridged, 109.99))
  has_steam = smooth or scratched or ridged or has_film
  is_smooth_quiet = not bubbles(kettle, :smooth, 122.001)
  is_quiet = is_smooth_quiet
    and not (bubbles(kettle, :scratched, 103.001) or bubbles(kettle, :ridged, 110.001) or has_film)
  [
    ("smooth metal is bubbling", smooth),
    ("too cool for smooth metal", hottest <= 122),
    ("scratches", scratched),
    ("ridges are doing", ridged),
    ("are doing the work", is_smooth_quiet),
    ("wick", ridges > 0),
    ("Choose Scratch", ridges == 0 and scratches < 10),
    ("Polish a ridge", ridges > 0),
    ("a few ridges", ridges >= 3),
    ("stays wet and cool", not has_film and hottest < 160),
    ("film", has_film),
    ("Steam insulates", has_film),
    ("shut the water out", has_film),
    ("faster than they can leave", kettle.flame > 65),
    ("outlast the flame", kettle.flame < 75),
    (" red", hottest > 200),
    ("isn't hot enough", is_quiet),
    ("Steam forms on the floor", has_steam),
    ("starting to form", has_steam),
    ("bubbles live to reach the top", has_steam or not kettle.swarm.bubbles.is_empty()),
    ("Warm water just rises", kettle.flame > 0 or hottest > water.mean_temperature(kettle.books)),
    ("the flame out", kettle.flame == 0),
    ("Turn up the flame", kettle.flame < 100),
    ("up to about half", kettle.flame < 50),
    ("flame is high enough", kettle.flame >= 50),
    ("what a full flame does", kettle.flame < 100),
    ("pour in", kettle.books.water < tap.brim and not kettle.cold_tap.is_open),
    ("unk a bagel", not kettle.floating.is_empty()),
    ("dd dough", kettle.batch is none),
    ("cold dough", has_cold_dough(kettle)),
  ]
}

// Five readings take a second from the first to the last, which is how long a name takes to settle.
const allowed_lag = 60

fn expect_true_words(take kettle: Kettle, turns: [Turn]) {
  var stove = Stove.under(kettle), last_true = Map<Text, Int>()
  for turn in turns {
    turn.begin(edit stove.kettle)
    for _ in 0..turn.seconds * 4 {
      for _ in 0..15 { stove.step() }
      said = words(stove.latest)
      for (phrase, is_true) in truths(stove.kettle) {
        if is_true { last_true[phrase] = stove.kettle.steps }
        is_stale = stove.kettle.steps - (last_true.get(phrase) else 1) > allowed_lag
        if is_stale { expect not said.contains(phrase) }
      }
    }
  }
}

test "the panel names nothing that the kettle doesn't have" (is_hot: Bool, session: Session) {
  set_time_limit(5m)
  expect_true_words(Kettle(water_degrees: if is_hot { 100 } else { 72 }), session)
}

test "the panel's words stay true through every stage, and as the flame goes out and comes back" {
  set_time_limit(5m)
  (to, stride) =
    each((Finish.smooth, 1), (Finish.scratched, 3), (Finish.ridged, 6), (Finish.ridged, 1))
  expect_true_words(Kettle(water_degrees: 97), [
    Turn { flame: 25, to, stride, seconds: 8 },
    Turn { flame: 50, seconds: 8 },
    Turn { flame: 0, seconds: 8 },
    Turn { flame: 0, seconds: 8 },
    Turn { flame: 100, seconds: 8 },
    Turn { flame: 100, to: :ridged, stride: 6, pours: true, seconds: 8 },
    Turn { flame: 100, to: :smooth, from: 20, until: 35, seconds: 8 },
    Turn { flame: 0, seconds: 8 },
    Turn { flame: 70, to: :smooth, seconds: 8 },
    Turn { flame: 100, seconds: 8 },
    Turn { flame: 50, to: :ridged, seconds: 8 },
  ])
}

test "the panel's words stay true as a chilled floor creeps back to its first bubble" {
  expect_true_words(Kettle(), [
    Turn { flame: 58, seconds: 4 },
    Turn { flame: 74, to: :smooth, until: 11, pours: true, seconds: 3 },
    Turn { flame: 15, seconds: 8 },
  ])
}

// ## Reasons and advice

const scratch_advice = "Choose Scratch, and drag along the copper floor."

// The reason for a rolling boil on a floor that repeats a pattern of finishes.
fn reason_on(pattern: [Finish], flame: Flame) -> Text {
  var stove = Stove.at(100)
  for column in 0..columns {
    stove.kettle.bottom.refinish(column, pattern[column % pattern.size])
  }

  stove.hold(flame, 10)
  expect stove.latest.stage == :rolling
  reason(stove.latest)
}

test "a rolling boil is credited to the marks that make it, and to smooth metal if that helps" {
  set_time_limit(5m)
  too_cool = "are doing the work. They keep the floor too cool for smooth metal to start."
  expect reason_on([:ridged, :smooth], 50) == "The ridges {too_cool}"
  expect reason_on([:ridged, :smooth, :scratched, :smooth], 70)
    == "The scratches and ridges {too_cool}"
  expect reason_on([:ridged, :smooth, :smooth, :smooth, :smooth, :smooth], 50)
    == "The ridges are doing most of the work, but some smooth metal is bubbling too."
}

test "a hot floor isn't called too cool just because it has no wet smooth metal" {
  seen = Signs {
    source: :marks(:ridges),
    is_smooth_bubbling: false,
    hottest: each(signs.Warmth.hot, signs.Warmth.overheated, signs.Warmth.red),
    is_all_wicked: true,
  }

  expect reason_for_rolling(seen)
    == "The ridges are doing the work, and every bubble carries heat away from the floor."
}

// What a drag does depends on the tool, which the panel doesn't know.
test "advice to drag or press always says which tool to choose" (reading: Reading) {
  said = advice(reading, :metric)
  if ["drag", "press"].any(gesture => said.lower_ascii().contains(gesture)) {
    expect Tool.all.any(tool => said.starts_with("Choose {tool.label}, "))
  }
}

test "when the tap refills a ridged kettle, the panel says why, and doesn't advise scratching" {
  set_time_limit(5m)
  var stove = Stove(), steps_open = 0
  stove.drag(:ridge)
  stove.kettle.flame = 100
  stove.watch(100, now => {
    expect advice(now.latest, :metric) != scratch_advice
    if now.kettle.cold_tap.is_open { steps_open += 1 }
    if now.kettle.cold_tap.is_open and steps_open > 90 {
      expect reason(now.latest).contains("cold water is cooling the kettle")
      expect reason(now.latest).contains("water was low")
    }
  })

  expect steps_open > 5 * 60
}

test "a cook who has scratched the floor as advised is next told to turn up the flame" {
  var stove = Stove()
  expect advice(stove.latest, :metric) == scratch_advice
  stove.drag(:scratch)
  stove.hold(25, 3)
  expect title(stove.latest.stage) == "Shy bubbles"
  expect advice(stove.latest, :metric) == "Turn the flame up to about half."
}

type Scratches = Int where 0 <= it <= 20
type Ridges = Int where 0 <= it <= 2

test "shy bubbles call for scratches on a floor with few and no ridges, and else flame or time" (
  scratches: Scratches,
  ridges: Ridges,
  flame: Flame,
) {
  var kettle = Kettle()
  kettle.flame = flame
  for column in 0..columns { kettle.bottom.refinish(column, :smooth) }
  for k in 0..scratches { kettle.bottom.refinish(k * 2, :scratched) }
  for k in 0..ridges { kettle.bottom.refinish(columns - 1 - k, :ridged) }

  said = advice(Reading { ..Stove.under(kettle).latest, stage: :shy }, :metric)
  expect (said == scratch_advice) == (ridges == 0 and scratches < 10)
  if said != scratch_advice {
    expect said.contains(if flame < 50 { "Turn the flame up" } else { "give it time" })
  }
}

test "the advice fits the bagels that there are, and the tap" (reading: Reading) {
  said = advice(reading, :metric).lower_ascii()
  if reading.stage == :rolling {
    expect said.contains("add dough") == (reading.bagel_state != :raw)
  }

  if reading.bagel_state == :gone { expect not said.contains("dunk") }
  if reading.chill is some(:pouring | :refilling) { expect not said.contains("pour") }
}

test "a roaring boil advises a pour, but not while the tap runs" {
  var stove = Stove(), steps_open = 0
  stove.drag(:ridge)
  stove.hold(100, 40)
  expect title(stove.latest.stage) == "A roaring boil"
    and advice(stove.latest, :metric).contains("pour")

  stove.kettle.cold_tap.open()
  stove.watch(6, now => {
    if now.kettle.cold_tap.is_open { steps_open += 1 }
    if now.kettle.cold_tap.is_open and steps_open > 15 {
      expect not advice(now.latest, :metric).contains("pour")
    }
  })

  expect steps_open > 3 * 60
}

test "the units change no advice but its two temperatures" (reading: Reading) {
  in_fahrenheit = advice(reading, :metric).replace("103 °C", "217 °F").replace("122", "252")
  expect advice(reading, :customary) == in_fahrenheit and not in_fahrenheit.contains("°C")
}

// ## The stage's name

// The steps for which each of these has been so.
data Spells {
  busy: Int = 0,
  lifeless: Int = 0,
  cool_or_quiet: Int = 0,
  no_collapse: Int = 0,
  no_burst: Int = 0,
}

fn expect_timely_names(take kettle: Kettle, turns: [Turn]) {
  var stove = Stove.under(kettle), spells = Spells {}
  for turn in turns {
    turn.begin(edit stove.kettle)
    for _ in 0..turn.seconds * 60 {
      (before, was_named) = (copy stove.kettle.tally, title(stove.latest.stage))
      stove.step()
      spells = Spells {
        busy: longer_if(stove.kettle.swarm.bubbles.size >= 10, spells.busy),
        lifeless: longer_if(helpers.is_lifeless(stove.kettle), spells.lifeless),
        cool_or_quiet: longer_if(
          water.mean_temperature(stove.kettle.books) < 95 or stove.kettle.swarm.bubbles.size < 30,
          spells.cool_or_quiet,
        ),
        no_collapse: longer_if(
          stove.kettle.tally.collapses == before.collapses,
          spells.no_collapse,
        ),
        no_burst: longer_if(stove.kettle.tally.bursts == before.bursts, spells.no_burst),
      }

      named = title(stove.latest.stage)
      if spells.busy >= 90 { expect named != "Still water" }
      if spells.lifeless >= 90 { expect named == "Still water" }
      if named is ("A rolling boil" | "A roaring boil") {
        expect spells.cool_or_quiet < if named == was_named { 90 } else { 1 }
      }

      if spells.no_collapse >= 150 { expect named != "Shy bubbles" }
      if spells.no_burst >= 90 and stove.latest.water_degrees < 99 {
        expect not reason(stove.latest).contains("live to reach the top")
      }
    }
  }
}

type Warm = Int where 70 <= it <= 100

test "the stage's name keeps up with the bubbles, whatever the cook does" (
  water_degrees: Warm,
  session: Session,
) {
  set_time_limit(5m)
  expect_timely_names(Kettle(water_degrees: F32(water_degrees)), session)
}

test "the stage's name keeps up when water of any warmth is relit" {
  set_time_limit(5m)
  flame: Flame = each(10, 30, 60)
  expect_timely_names(Kettle(water_degrees: each(80.0, 90.0, 94.0, 97.0, 100.0)), [
    Turn { flame, seconds: 6 },
    Turn { flame: 0, seconds: each(2, 8) },
    Turn { flame, seconds: 6 },
  ])
}

type BoilingFlame = Int where 40 <= it <= 100

test "the stage's name keeps up when the tap cools any boil, whatever the cook does next" (
  flame: BoilingFlame,
  to: Finish,
  stride: Stride,
  swaps_dough: Bool,
  next: Turn,
) {
  set_time_limit(5m)
  expect_timely_names(Kettle(water_degrees: 100), [
    Turn { flame, to, stride, seconds: 8 },
    Turn { flame, pours: true, swaps_dough, seconds: 8 },
    next,
  ])
}

test "a steady boil keeps one name, and a steady simmer one reason" {
  set_time_limit(5m)
  flame: Flame = each(3, 10, 25, 50, 70)
  var stove = Stove.at(100)
  stove.hold(flame, 30)
  first = copy stove.latest
  expect first.stage == if flame < 50 { :simmer } else { :rolling }
  stove.watch(30, now => {
    expect now.latest.stage == first.stage
    if first.stage == :simmer { expect reason(now.latest) == reason(first) }
  })
}

test "a steady boil keeps one name on a marked floor too, where there are fewer bubbles" {
  set_time_limit(5m)
  (tool, flame) = each((Tool.ridge, 39), (Tool.scratch, 39), (Tool.ridge, 80))
  var stove = Stove.at(100)
  stove.drag(tool)
  stove.hold(flame, 10)
  stove.watch(30, now => expect now.latest.stage == if flame < 80 { :rolling } else { :roaring })
}

test "cold dough knocks a rolling boil back to a simmer, for a few seconds" {
  set_time_limit(5m)
  var stove = Stove(), simmering_steps = 0
  stove.hold(55, each(31, 35, 40))
  stove.kettle.add_or_lift_dough()
  stove.watch(20, now => {
    if title(now.latest.stage) == "A rolling boil" { return }
    expect title(now.latest.stage) == "A simmer" and 96 < now.latest.water_degrees < 100
    simmering_steps += 1
  })

  expect 60 < simmering_steps <= 10 * 60 and title(stove.latest.stage) == "A rolling boil"
}

// At this timing, bursts happen to keep ahead of collapses. So it shows that the few degrees which
// the water loses don't change the name by themselves.
test "a batch that goes in after just 30 seconds at 55% cools the boil, and cooks, with no dip" {
  set_time_limit(5m)
  var stove = Stove(), coldest: F32 = 200
  stove.hold(55, 18)
  stove.watch(12, now => expect title(now.latest.stage) == "A rolling boil")
  stove.kettle.add_or_lift_dough()
  stove.watch(70, now => {
    coldest = min(coldest, now.latest.water_degrees)
    expect title(now.latest.stage) == "A rolling boil"
  })

  stove.kettle.add_or_lift_dough()
  stove.watch(2, now => expect title(now.latest.stage) == "A rolling boil")
  listed = stove.kettle.outcomes[0]
  expect listed.verdicts == [:uneven, :uneven, :uneven] and listed.steps == 70 * 60
  expect 270_000_000 < listed.vapor < 280_000_000 and coldest < 98
}

// ## News of the tap

// What a reason tells of the tap.
type News = nothing | running | running_as_low | has_run

fn news_in(said: Str) -> News {
  if not said.contains("cold water") { return :nothing }
  expect not said.contains("hot")
  if not said.contains("is cooling the kettle") { return :has_run }
  if said.contains("water was low") { :running_as_low } else { :running }
}

// Works out the news from the water that comes in, and allows the panel a second and a half.
fn expect_news_of_tap(take stove: Stove, turns: [Turn]) {
  var due = News.nothing, last_due = List.filled(News.all.size, -1000)
  for turn in turns {
    turn.begin(edit stove.kettle)
    for _ in 0..turn.seconds * 60 {
      (poured, held) = (copy stove.kettle.books.poured, copy stove.kettle.books.water)
      stove.step()
      now = stove.kettle.steps
      last_ran = max(last_due[Int(News.running)], last_due[Int(News.running_as_low)])
      if stove.kettle.books.poured > poured {
        if last_ran < now - 1 {
          due = if held < 1_064_000_000 { :running_as_low } else { :running }
        }
      } else if due != :nothing {
        is_over = now - last_ran > 600 or water.mean_temperature(stove.kettle.books) >= 99
        due = if is_over { :nothing } else { :has_run }
      }

      last_due[Int(due)] = now
      told = news_in(reason(stove.latest))
      if stove.latest.stage is (:patchy | :blanket) {
        expect told == :nothing
      } else if now > 90 {
        expect now - last_due[Int(told)] <= 90
      }
    }
  }
}

test "the reason follows the tap, whatever the cook does" (is_hot: Bool, session: Session) {
  set_time_limit(5m)
  expect_news_of_tap(Stove.at(if is_hot { 100 } else { 72 }), session)
}

test "the cold water is spoken of for ten seconds after the tap shuts, or until it's at 99 degrees" {
  flame: Flame = each(0, 25, 70)
  expect_news_of_tap(Stove.at(100), [
    Turn { flame, pours: true, seconds: 8 },
    Turn { flame, seconds: 8 },
    Turn { flame, pours: true, seconds: 8 },
    Turn { flame: 0, seconds: 8 },
  ])
}

test "the water is called low all through a refill, and not for a pour that follows one" {
  set_time_limit(5m)
  var stove = Stove()
  stove.drag(:ridge)
  while stove.kettle.books.water > 1_085_000_000 { stove.hold(100, 1) }
  expect_news_of_tap(stove, [
    Turn { flame: 100, seconds: 5 },
    Turn { flame: 100, pours: true, seconds: 8 },
    Turn { flame: 100, seconds: 8 },
    Turn { flame: 100, seconds: 8 },
    Turn { flame: 100, seconds: 8 },
    Turn { flame: 100, pours: true, seconds: 8 },
  ])
}

test "after a pour into a simmer, the panel speaks of the cold water until the simmer is back" {
  set_time_limit(5m)
  var stove = Stove()
  stove.hold(25, 120)
  stove.kettle.cold_tap.open()
  stove.hold(25, 2)
  stove.watch(10, now => {
    said = reason(now.latest)
    expect said.contains("cold water") and not said.contains("hot") and not said.contains("low")
  })

  stove.hold(25, 48)
  expect title(stove.latest.stage) == "A simmer"
  expect reason(stove.latest) == "The water is now so hot that bubbles live to reach the top."
}

// ## Dough

const cold_dough = "The cold dough is taking the water's heat."

test "dough knocks a simmer back, and the panel says so until the dough has warmed" {
  set_time_limit(5m)
  var stove = Stove(), coldest: F32 = 200, cold_steps = 0
  stove.hold(25, 60)
  collapses = copy stove.kettle.tally.collapses
  stove.hold(25, 2)
  expect stove.kettle.tally.collapses == collapses

  stove.kettle.add_or_lift_dough()
  stove.watch(45, now => {
    coldest = min(coldest, now.latest.water_degrees)
    cold_steps = longer_if(has_cold_dough(now.kettle), cold_steps)
    if cold_steps >= 90 { expect reason(now.latest) == cold_dough }
  })

  expect coldest < 98 and stove.kettle.tally.collapses > collapses + 50
  expect stove.latest.water_degrees >= 100 and title(stove.latest.stage) == "A simmer"
  expect reason(stove.latest) == "The water is now so hot that bubbles live to reach the top."
}

test "cold dough is only blamed while some of it is in the water" {
  var stove = Stove()
  stove.hold(55, 30)
  stove.kettle.add_or_lift_dough()
  stove.kettle.hold_bagel(0, :toward(vec2(14, 60)))
  stove.hold(55, 25)
  expect stove.kettle.books.dough[0] == 0 and reason(stove.latest) != cold_dough

  stove.kettle.hold_bagel(0, :free)
  stove.hold(55, 2)
  expect reason(stove.latest) == cold_dough
}

test "only the tap, patches and a blanket come before cold dough" (reading: Reading) {
  comes_first = reading.chill is not none or reading.stage is (:patchy | :blanket)
  expect (reason(reading) == cold_dough) == (reading.is_dough_cold and not comes_first)
}
