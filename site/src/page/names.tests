// The name that the panel gives the boil, as the water cools or a film comes and goes.
import test_tabs { BrowserTab, becomes_true, css, wait }
import ./helpers { drag_floor, numbers, open_page, story }

with test_tabs

const rolling_boil = "A rolling boil"
const roaring_boil = "A roaring boil"

// The names that the panel shows, in order, from now until this many seconds have passed.
fn names_for(tab: BrowserTab, seconds: Int) -> List<Text> {
  var names = tab.texts(css("h2"))
  for _ in 0..seconds * 10 {
    wait(100ms)
    name = story(tab)[0]
    if names.last() != name { names.push(name) }
  }

  names
}

// The times are in seconds from now.
fn expect_lull(tab: BrowserTab, from: Int, until: Int, back_by: Int) {
  wait(1s * from)
  expect not names_for(tab, until - from).has(rolling_boil)
  wait(1s * (back_by - until))
  expect story(tab)[0] == rolling_boil
}

test "a boil that the tap's refill has killed isn't called rolling until it's back" {
  set_time_limit(10m)
  expect_lull(open_page(flame: 45, age: 0s), 160, 175, 190)
}

test "a scratched floor's boil isn't called rolling all through a refill" {
  set_time_limit(10m)
  tab = open_page()
  drag_floor(tab, "Scratch")
  tab.type("Flame", "45")
  expect_lull(tab, 158, 172, 190)
}

test "a boil that Pour has killed isn't called rolling until it's back" {
  set_time_limit(10m)
  tab = open_page(flame: 45, age: 100s)
  tab.click("Pour")
  expect_lull(tab, 4, 12, 25)
}

test "water that dough and a refill have both cooled isn't called a rolling boil" {
  set_time_limit(10m)
  tab = open_page(flame: 40, age: 175s)
  tab.click("Add dough")
  expect_lull(tab, 5, 30, 50)
}

test "a ridged floor's boil isn't called rolling just after Pour" {
  set_time_limit(10m)
  tab = open_page()
  drag_floor(tab, "Ridge")
  tab.type("Flame", "45")
  wait(70s)
  tab.click("Pour")
  expect_lull(tab, 4, 8, 16)
}

test "a roaring boil is neither roaring nor rolling just after Pour" {
  set_time_limit(10m)
  tab = open_page()
  drag_floor(tab, "Ridge")
  tab.type("Flame", "100")
  wait(11s)
  expect names_for(tab, 29) == [roaring_boil]
  tab.click("Pour")
  wait(4s)
  names = names_for(tab, 2)
  expect not names.has(roaring_boil) and not names.has(rolling_boil)
}

test "Pour knocks a roaring boil back to a simmer that only needs time" {
  set_time_limit(10m)
  tab = open_page()
  drag_floor(tab, "Ridge")
  tab.type("Flame", "100")
  wait(40s)
  tab.click("Pour")
  wait(5s)
  expect story(tab)[0] == "A simmer"
  expect story(tab)[2] == "The flame is high enough, so give it time."
  wait(10s)
  expect story(tab)[0] == roaring_boil
}

test "still water over a polished floor passes 100 degrees" {
  set_time_limit(10m)
  tab = open_page()
  drag_floor(tab, "Polish")
  wait(45s)
  tab.type("Flame", "7")
  wait(120s)
  expect story(tab)[0] == "Still water" and numbers(tab, ".figures dd")[0] == 107
}

test "a film that has had twelve seconds at 80% stays a blanket, at 43% and at 44%" {
  set_time_limit(10m)
  (flame, floor_degrees) = each((43, 510.0), (44, 516.0))
  tab = open_page(flame: 80, age: 12s)
  tab.type("Flame", "{flame}")
  wait(60s)
  expect story(tab)[0] == "A blanket of steam"
  expect (numbers(tab, ".figures dd")[1] - floor_degrees).abs() <= 1
}

test "patches that are turned down at once end in a rolling boil, at 43% and at 44%" {
  set_time_limit(10m)
  tab = open_page(flame: 80)
  expect becomes_true(12s, () => story(tab)[0] == "Patches of film")
  tab.type("Flame", each("43", "44"))
  wait(60s)
  expect story(tab)[0] == rolling_boil
}
