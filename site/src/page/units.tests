// The switch between the two kinds of units, and all that it changes.
import test_tabs { BrowserTab, css, wait }
import ./helpers {
  click_and_wait, degrees, heat_passed, hint, numbers, open_page, plain, press_and_wait, stays,
  story, topped, verdicts,
}

with test_tabs

fn chosen_units(tab: BrowserTab) -> List<Text> { tab.texts(css(".units [aria-pressed=true]")) }

// Each unit of temperature or weight that's on the page, apart from the switch.
fn units_shown(tab: BrowserTab) -> List<Text> {
  said = tab.texts(css(".toolbar, .panel > :not(header)")).join(" ").replace("\n", " ")
  found = said.replace(",", " ").replace(".", " ").split(' ').list().map(word => Text(word))
  ["°C", "g", "°F", "oz"].map(unit => Text(unit)).filter(unit => found.has(unit))
}

fn floor_labels(tab: BrowserTab) -> List<Text> { tab.texts(css(".curve [text-anchor=middle]")) }

fn expect_labels_apart(tab: BrowserTab) {
  (picture, labels) = (tab.bounding_box(css(".curve")), tab.bounding_boxes(css(".curve text")))
  for index, label in labels {
    expect not labels[..index].any(other => other.overlaps(label))
    expect picture.x <= label.x and label.x + label.width <= picture.x + picture.width
  }
}

test "M changes the whole panel at once, and just once if it's held down" {
  tab = open_page(age: 300ms)
  expect chosen_units(tab) == ["°C, g"] and units_shown(tab) == ["°C", "g"]
  expect tab.texts(css(".books dd"))[3] == "1,568.0 g"

  tab.press("m")
  expect chosen_units(tab) == ["°F, oz"] and units_shown(tab) == ["°F", "oz"]
  expect 165 <= numbers(tab, ".figures dd")[0] <= 175
  expect tab.texts(css(".books dd"))[3] == "55.30 oz"

  tab.key_down("m")
  for _ in 0..3 {
    tab.key_repeat("m")
    wait(100ms)
    expect chosen_units(tab) == ["°C, g"] and units_shown(tab) == ["°C", "g"]
  }
}

test "the advice, the dough and its hint are in Fahrenheit" {
  set_time_limit(10m)
  tab = open_page(flame: 0, age: 0s)
  tab.click("°F, oz")
  wait(20s)
  expect story(tab)[2]
    == "Turn up the flame. A scratch bubbles at 217 °F, and smooth copper at 252."

  click_and_wait(tab, "Add dough")
  expect tab.texts(css(".batch td:nth-child(2)")) == ["68 °F", "68 °F", "68 °F"]
  expect hint(tab) == "Boil each side for 20 to 40 s, at 185 °F or more."

  wait(60s)
  expect 149 <= numbers(tab, ".figures dd")[0] <= 158
  expect plain(tab) == [0, 0, 0] and topped(tab) == [0, 0, 0]
}

test "starting over keeps the units, and a fresh page is metric" {
  tab = open_page(age: 100ms)
  for label in ["°F, oz", "°F, oz", "Add dough", "Start over"] { click_and_wait(tab, label) }
  wait(300ms)
  expect chosen_units(tab) == ["°F, oz"] and units_shown(tab) == ["°F", "oz"]

  fresh = open_page(age: 300ms)
  expect chosen_units(fresh) == ["°C, g"] and units_shown(fresh) == ["°C", "g"]
}

test "the switch relabels the curve, and moves none of its lines or dots" {
  set_time_limit(10m)
  tab = open_page()
  tab.type("Flame", "55")
  wait(40s)
  expect floor_labels(tab) == ["90", "100", "125", "200", "400", "700", "Floor, °C"]
  (drawn, kilowatts) = (tab.bounding_boxes(css(".curve :is(line, circle)")), heat_passed(tab))

  tab.press("m")
  figures = numbers(tab, ".figures dd")
  expect 213 <= figures[0] <= 215 and 255 <= figures[1] <= 261
  expect figures[2] == kilowatts and 10.1 <= kilowatts <= 10.5
  expect floor_labels(tab) == ["194", "212", "257", "392", "752", "1292", "Floor, °F"]
  expect drawn.size > 12 and tab.bounding_boxes(css(".curve :is(line, circle)")) == drawn
  expect_labels_apart(tab)
}

test "the curve's labels stay apart in Fahrenheit, as a cooling floor gains every line" {
  set_time_limit(10m)
  tab = open_page()
  tab.click("°F, oz")
  tab.type("Flame", "0")

  // Each batch takes some heat away with it.
  for _ in 0..5 {
    for key in ["b", "u"] { tab.press(key) }
    wait(15s)
    tab.press("b")
    expect_labels_apart(tab)
  }

  expect floor_labels(tab)[..4] == ["68", "122", "158", "194"]
  tab.resize(390, 800)
  expect_labels_apart(tab)
}

test "a bagel passes through each degree Fahrenheit, and starts to cook at 185" {
  set_time_limit(10m)
  tab = open_page(age: 0s)
  tab.click("°F, oz")
  wait(60s)
  click_and_wait(tab, "Add dough")
  var readings = List.filled(3, List<F64>())
  while degrees(tab).any(warmth => warmth < 203) {
    for piece, warmth in degrees(tab) {
      readings[piece].push(warmth)
      if warmth <= 184 { expect plain(tab)[piece] == 0 }

      // Ten readings make a second, and the bagel got to 185 just before the first of these.
      hot = readings[piece].count(seen => seen >= 185)
      expect F64((hot - 1) / 10) <= plain(tab)[piece] <= F64(hot / 10)
    }

    wait(100ms)
  }

  expect readings.all(seen => [184.0, 185.0, 193.0, 202.0].all(warmth => seen.has(warmth)))
}

test "a batch that's already listed changes to ounces, and back to the very same grams" {
  set_time_limit(10m)
  tab = open_page(flame: 55, age: 30s)
  tab.click("Add dough")
  wait(70s)
  click_and_wait(tab, "Lift out")
  (listed, grams) = (tab.texts(css(".outcomes p")), stays(tab)[0][1])
  expect verdicts(tab) == ["uneven", "uneven", "uneven"] and stays(tab)[0][0] == 70
  expect 270 < grams < 280

  press_and_wait(tab, "m")
  ounces = stays(tab)[0][1]
  expect verdicts(tab) == ["uneven", "uneven", "uneven"] and units_shown(tab) == ["°F", "oz"]
  expect tab.texts(css(".outcomes p"))
    == ["70 s in the kettle, {ounces.to_fixed(2)} oz of vapor lost"]
  expect (ounces - grams / 28.349523125).abs() < 0.01

  // The water's figures add up in ounces too.
  for _ in 0..20 {
    wait(300ms)
    books = numbers(tab, ".books dd")
    expect books[3] == 55.3 and (books[0] + books[1] + books[2] - books[3]).abs() < 0.001
  }

  press_and_wait(tab, "m")
  expect tab.texts(css(".outcomes p")) == listed
}

test "a page on which M was pressed ten times reads the same as one on which it never was" {
  set_time_limit(10m)
  (switched, untouched) = (open_page(flame: 55, age: 0s), open_page(flame: 55, age: 0s))
  wait(30s)
  for tab in [switched, untouched] { tab.click("Add dough") }
  for presses in 1..=10 {
    wait(2s)
    switched.press("m")
    expect units_shown(switched) == if presses % 2 == 1 { ["°F", "oz"] } else { ["°C", "g"] }
  }

  wait(1s)
  expect switched.screen() == untouched.screen() and plain(switched).all(seconds => seconds > 0)
}
