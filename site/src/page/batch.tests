// A batch of bagels, from Add dough to its verdicts.
import shading { vec2 }
import test_tabs { BrowserTab, becomes_true, css, role, wait }
import ../bagels { Topping }
import ../kettle { Kettle }
import ./helpers {
  click_and_wait, degrees, glide, hint, numbers, open_page, plain, point, press_and_wait,
  sides_down, stays, story, topped, verdicts,
}

with test_tabs

// Returns the vapor that escaped meanwhile, by the panel's own total.
fn boil_well(tab: BrowserTab) -> F64 {
  before = numbers(tab, ".books dd")[2]
  click_and_wait(tab, "Add dough")
  while plain(tab).any(seconds => seconds < 22) {
    expect hint(tab).contains("flip") == plain(tab).any(seconds => seconds >= 20)
    wait(100ms)
  }

  press_and_wait(tab, "f")
  expect sides_down(tab) == ["topped", "topped", "topped"]
  while topped(tab).any(seconds => seconds < 22) {
    expect hint(tab).contains("lift") == topped(tab).all(seconds => seconds >= 20)
    expect not hint(tab).contains("flip")
    wait(100ms)
  }

  click_and_wait(tab, "Lift out")
  numbers(tab, ".books dd")[2] - before
}

// Holds a batch under in a rolling boil, until its sides' seconds are as wanted.
fn dunk_until(is_wanted: fn(List<F64>) -> Bool) -> BrowserTab {
  tab = open_page(flame: 55, age: 30s)
  tab.press("b")
  press_and_wait(tab, "u")
  while not is_wanted(plain(tab) + topped(tab)) { wait(100ms) }
  tab
}

fn point_at_bagel(tab: BrowserTab, kettle: Kettle, topping: Topping) {
  at = kettle.floating[Int(topping)].at.to_f64()
  point(tab, at.x, at.y)
}

test "the batch is a named table, with a heading for each column and a row for each bagel" {
  tab = open_page(age: 100ms)
  click_and_wait(tab, "Add dough")
  expect tab.name_of(role(:table)) == "The batch in the kettle"
  expect tab.texts(role(:columnheader)) == ["Bagel", "Dough", "Plain side", "Topped side"]
  expect tab.texts(role(:cell)).chunks(4).map(row => row.join(" | ")) == [
    "Sesame | 20 °C | 0 s down | 0 s",
    "Poppy | 20 °C | 0 s down | 0 s",
    "Salt | 20 °C | 0 s down | 0 s",
  ]
}

test "dough in a kettle with no flame cools the water, and comes out underdone" {
  set_time_limit(10m)
  tab = open_page(flame: 0, age: 100ms)
  expect tab.count(css(".batch")) == 0 and verdicts(tab).is_empty()
  click_and_wait(tab, "Add dough")
  expect tab.texts(css(".batch td:nth-child(1)")) == ["Sesame", "Poppy", "Salt"]
  expect degrees(tab) == [20, 20, 20] and sides_down(tab) == ["plain", "plain", "plain"]

  wait(2s)
  expect story(tab)[1] == "The cold dough is taking the water's heat."

  wait(58s)
  water_degrees = numbers(tab, ".figures dd")[0]
  expect 65 <= water_degrees <= 70 and degrees(tab).all(seen => (seen - water_degrees).abs() <= 3)
  expect plain(tab) == [0, 0, 0] and topped(tab) == [0, 0, 0]
  expect tab.texts(css(".books dd"))[3] == "1,568.0 g"

  click_and_wait(tab, "Lift out")
  expect verdicts(tab) == ["underdone", "underdone", "underdone"] and stays(tab)[0][0] == 60
  wait(1s)
  expect numbers(tab, ".figures dd")[0] == water_degrees and tab.count(css(".batch")) == 0
}

test "a simmer and a rolling boil both cook a batch just right, but the boil wastes more water" {
  set_time_limit(10m)
  tab = open_page(age: 60s)
  first_loss = boil_well(tab)
  tab.type("Flame", "55")
  wait(10s)
  second_loss = boil_well(tab)

  expect verdicts(tab) == List.filled(6, Text("just right"))
  (second, first) = (stays(tab)[0], stays(tab)[1])
  expect 52 < first[0] < 66 and (second[0] - first[0]).abs() <= 12 and second[1] >= first[1] * 2
  expect (first[1] - first_loss).abs() < 2 and (second[1] - second_loss).abs() < 2
}

test "a refill keeps a batch from cooking for longer than a rolling boil would" {
  set_time_limit(10m)
  tab = open_page(flame: 40, age: 175s)
  tab.click("Add dough")
  wait(20s)
  expect numbers(tab, ".books dd")[3] > 1568 and plain(tab) + topped(tab) == [0, 0, 0, 0, 0, 0]
  wait(16s)
  expect plain(tab).all(seconds => seconds > 0)
}

test "a batch that's never flipped comes out uneven" {
  set_time_limit(10m)
  tab = open_page(flame: 55, age: 30s)
  tab.click("Add dough")
  wait(70s)
  expect plain(tab).all(seconds => seconds > 40) and topped(tab) == [0, 0, 0]
  expect hint(tab) == "Time to flip all three. Tap each, or press F."
  click_and_wait(tab, "Lift out")
  expect verdicts(tab) == ["uneven", "uneven", "uneven"]
}

test "a batch that's held under cooks on both sides at once, and the next one floats" {
  set_time_limit(10m)
  tab = open_page(flame: 55, age: 30s)
  tab.press("b")
  tab.press("u")
  for _ in 0..70 {
    wait(1s)
    expect plain(tab) == topped(tab)
  }

  press_and_wait(tab, "b")
  expect verdicts(tab) == ["overdone", "overdone", "overdone"]
  tab.press("b")
  wait(25s)
  expect plain(tab).all(seconds => seconds > 0) and topped(tab) == [0, 0, 0]
}

test "a batch whose sides read 40 is just right" {
  set_time_limit(10m)
  tab = dunk_until(sides => sides.has(40))

  // The second of these is the last frame on which it reads 40.
  wait(each(500ms, 900ms))
  expect plain(tab).max() == 40 and tab.count(css(".side-done")) == 6
  click_and_wait(tab, "Lift out")
  expect verdicts(tab) == ["just right", "just right", "just right"]
}

test "a batch whose sides read 41 is overdone" {
  set_time_limit(10m)
  tab = dunk_until(sides => sides.all(seconds => seconds >= 41))
  expect plain(tab).min() == 41 and tab.count(css(".side-overdone")) == 6
  click_and_wait(tab, "Lift out")
  expect verdicts(tab) == ["overdone", "overdone", "overdone"]
}

test "a bagel that's held clear stands still, and a click flips just the one" {
  set_time_limit(10m)
  tab = open_page()
  tab.type("Flame", "55")
  wait(30s)
  tab.click("Add dough")
  wait(25s)

  // The bagels drift, so the same boil is run beside the page to find them.
  var twin = Kettle.already_bubbling()
  for _ in 0..6 { twin.step() }
  twin.flame = 55
  for _ in 0..30 * 60 { twin.step() }
  twin.add_or_lift_dough()
  for _ in 0..25 * 60 { twin.step() }
  point_at_bagel(tab, twin, :sesame)
  tab.pointer_down()
  point(tab, 14.0, 45.0)
  wait(500ms)
  (warmth, seconds) = (degrees(tab)[0], plain(tab))
  wait(10s)
  expect degrees(tab)[0] == warmth and seconds[0] > 0
  expect plain(tab) == [seconds[0], seconds[1] + 10, seconds[2] + 10]

  tab.pointer_up()
  wait(100ms)
  expect sides_down(tab) == ["plain", "plain", "plain"]
  expect hint(tab) == "Time to flip the poppy and the salt."

  twin.hold_bagel(0, :toward(vec2(14, 45)))
  for _ in 0..636 { twin.step() }
  point_at_bagel(tab, twin, :poppy)
  tab.pointer_down()
  tab.pointer_up()
  wait(100ms)
  expect sides_down(tab) == ["plain", "topped", "plain"] and topped(tab) == [0, 0, 0]
  wait(3s)
  expect topped(tab) == [0, 3, 0]
}

test "a bagel that's lifted clear on top of another stands still, until they fall back in" {
  set_time_limit(10m)
  tab = open_page()

  // The sesame bagel slips off in most boils. With this start, it stays on.
  wait(100ms)
  tab.type("Flame", "55")
  wait(85s)
  tab.press("b")

  // The poppy bagel pushes the sesame one to the wall, slides under it, and lifts it.
  point(tab, 28.0, 42.0)
  tab.pointer_down()
  glide(tab, (28.0, 42.0), (28.0, 25.0), 10)
  glide(tab, (28.0, 25.0), (13.0, 22.0), 20)
  glide(tab, (13.0, 22.0), (10.0, 20.0), 5)
  glide(tab, (10.0, 20.0), (10.0, 28.0), 20)
  (warmth, seconds) = (degrees(tab), plain(tab))
  wait(25s)
  expect degrees(tab)[0] == warmth[0] and plain(tab)[0] == seconds[0]
  expect topped(tab) == [0, 0, 0] and plain(tab)[2] > seconds[2] + 15

  held_up = degrees(tab)
  tab.pointer_up()
  wait(4s)
  expect degrees(tab)[0] > held_up[0] + 5 and degrees(tab)[1] > held_up[1] + 5
}

test "a batch can be lifted out in mid-drag, three are listed, and starting over clears them" {
  set_time_limit(10m)
  tab = open_page()
  tab.type("Flame", "55")
  wait(30s)
  expect story(tab)[2] == "Add dough, dunk a bagel, or see what a full flame does."
  tab.click("Add dough")
  tab.click("Pour")

  // The poppy bagel is caught as it drops, and held clear.
  point(tab, 28.0, 42.0)
  tab.pointer_down()
  point(tab, 28.0, 46.0)
  wait(1500ms)
  expect story(tab)[1] == "The tap is running, and its cold water is cooling the kettle."
  expect degrees(tab)[0] > 20 and degrees(tab)[1] == 20

  tab.press("b")
  point(tab, 30.0, 0.0)
  tab.pointer_up()
  for key in ["f", "u"] { tab.press(key) }
  wait(2s)
  expect tab.count(css(".batch")) == 0 and tab.is_visible("Add dough")
  expect becomes_true(30s, () => story(tab)[0] == "A rolling boil")
  expect story(tab)[2] == "Add dough, or see what a full flame does."

  for seconds in [2s, 3s, 4s] {
    tab.click("Add dough")
    wait(seconds)
    click_and_wait(tab, "Lift out")
  }

  expect stays(tab).map(stay => stay[0]) == [4, 3, 2] and verdicts(tab).size == 9
  tab.click("Add dough")
  wait(1s)
  tab.click("Start over")
  wait(300ms)
  expect verdicts(tab).is_empty() and tab.count(css(".batch")) == 0 and tab.is_visible("Add dough")
  tab.type("Flame", "55")
  wait(30s)
  expect story(tab)[2] == "Add dough, dunk a bagel, or see what a full flame does."
}
