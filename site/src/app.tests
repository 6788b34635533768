import test_tabs { BoundingBox, BrowserTab, css, wait }
import ./page/helpers { click_and_wait, color, degrees, heat_passed, hint, is_copper, is_water, numbers, open_page, plain, press_and_wait, skip_ahead, stays, story, topped, touch, verdicts }

with test_tabs

test "a browser with no GPU is told so" {
  expect open_page(age: 0s).is_visible("This page needs WebGPU.")
}

test "the picture comes back after the GPU is lost, and fits a phone" {
  set_time_limit(10m)
  tab = open_page(has_gpu: true)
  tab.resize(390, 800)
  touch(tab, 34.5, 1.0)
  tab.lose_gpu(missing_for: 1s)
  skip_ahead(tab, 5s)
  expect is_water(color(tab, 2.0, 20.0)) and not is_copper(color(tab, 34.5, -0.3))
  expect not tab.overflows_horizontally(css("html"))
}

test "the batch and the switch are in view with the kettle, on a laptop and on a phone" {
  set_time_limit(10m)
  (width, height) = each((1200, 720), (390, 800))
  tab = open_page()
  tab.resize(width, height)
  tab.click(each("°C, g", "°F, oz"))
  canvas = tab.bounding_box(css("canvas"))
  for _ in 0..7 { press_and_wait(tab, "b") }
  expect verdicts(tab).size == 9 and tab.bounding_box(css("canvas")) == canvas
  for part in ["canvas", ".dough", ".batch table", ".hint", ".units"] {
    box = tab.bounding_box(css(part))
    expect box.x >= 0 and box.x + box.width <= F64(width)
    expect box.y >= 0 and box.y + box.height <= F64(height)
  }

  expect not tab.overflows_horizontally(css(".panel"))
}

fn chosen_units(tab: BrowserTab) -> List<Text> { tab.texts(css(".units [aria-pressed=true]")) }

// Each unit of temperature or weight that's on the page, apart from the switch.
fn units_shown(tab: BrowserTab) -> List<Text> {
  said = tab.texts(css(".toolbar, .panel > :not(header)")).join(" ").replace("\n", " ")
  found = said.replace(",", " ").replace(".", " ").split(' ').list().map(word => Text(word))
  ["°C", "g", "°F", "oz"].map(unit => Text(unit)).filter(unit => found.has(unit))
}

test "M changes the whole panel at once, and just once if it's held down" {
  tab = open_page(age: 300ms)
  expect chosen_units(tab) == ["°C, g"] and units_shown(tab) == ["°C", "g"]
  expect tab.texts(css(".books dd"))[3] == "1,568.0 g"

  tab.press("m")
  expect chosen_units(tab) == ["°F, oz"] and units_shown(tab) == ["°F", "oz"]
  expect 165 <= numbers(tab, ".figures dd")[0] <= 175
  expect tab.texts(css(".books dd"))[3] == "55.30 oz"

  tab.key_down("m")
  for _ in 0..3 {
    tab.key_repeat("m")
    wait(100ms)
    expect chosen_units(tab) == ["°C, g"] and units_shown(tab) == ["°C", "g"]
  }
}

test "the advice, the dough and its hint are in Fahrenheit" {
  set_time_limit(10m)
  tab = open_page(flame: 0, age: 0s)
  tab.click("°F, oz")
  wait(20s)
  expect story(tab)[2]
    == "Turn up the flame. A scratch bubbles at 217 °F, and smooth copper at 252."

  click_and_wait(tab, "Add dough")
  expect tab.texts(css(".batch td:nth-child(2)")) == ["68 °F", "68 °F", "68 °F"]
  expect hint(tab) == "Boil each side for 20 to 40 s, at 185 °F or more."

  wait(60s)
  expect 149 <= numbers(tab, ".figures dd")[0] <= 158
  expect plain(tab) == [0, 0, 0] and topped(tab) == [0, 0, 0]
}

test "starting over keeps the units, and a fresh page is metric" {
  tab = open_page(age: 100ms)
  for label in ["°F, oz", "°F, oz", "Add dough", "Start over"] { click_and_wait(tab, label) }
  wait(300ms)
  expect chosen_units(tab) == ["°F, oz"] and units_shown(tab) == ["°F", "oz"]

  fresh = open_page(age: 300ms)
  expect chosen_units(fresh) == ["°C, g"] and units_shown(fresh) == ["°C", "g"]
}

fn floor_labels(tab: BrowserTab) -> List<Text> { tab.texts(css(".curve [text-anchor=middle]")) }

fn expect_labels_apart(tab: BrowserTab) {
  (picture, labels) = (tab.bounding_box(css(".curve")), tab.bounding_boxes(css(".curve text")))
  for index, label in labels {
    expect not labels[..index].any(other => other.overlaps(label))
    expect picture.x <= label.x and label.x + label.width <= picture.x + picture.width
  }
}

test "the switch relabels the curve, and moves none of its lines or dots" {
  set_time_limit(10m)
  tab = open_page()
  tab.type("Flame", "55")
  wait(40s)
  expect floor_labels(tab) == ["90", "100", "125", "200", "400", "700", "Floor, °C"]
  (drawn, kilowatts) = (tab.bounding_boxes(css(".curve :is(line, circle)")), heat_passed(tab))

  tab.press("m")
  figures = numbers(tab, ".figures dd")
  expect 213 <= figures[0] <= 215 and 255 <= figures[1] <= 261
  expect figures[2] == kilowatts and 10.1 <= kilowatts <= 10.5
  expect floor_labels(tab) == ["194", "212", "257", "392", "752", "1292", "Floor, °F"]
  expect drawn.size > 12 and tab.bounding_boxes(css(".curve :is(line, circle)")) == drawn
  expect_labels_apart(tab)
}

test "the curve's labels stay apart in Fahrenheit, as a cooling floor gains every line" {
  set_time_limit(10m)
  tab = open_page()
  tab.click("°F, oz")
  tab.type("Flame", "0")

  // Each batch takes some heat away with it.
  for _ in 0..5 {
    for key in ["b", "u"] { tab.press(key) }
    wait(15s)
    tab.press("b")
    expect_labels_apart(tab)
  }

  expect floor_labels(tab)[..4] == ["68", "122", "158", "194"]
  tab.resize(390, 800)
  expect_labels_apart(tab)
}

test "a bagel passes through each degree Fahrenheit, and starts to cook at 185" {
  set_time_limit(10m)
  tab = open_page(age: 0s)
  tab.click("°F, oz")
  wait(60s)
  click_and_wait(tab, "Add dough")
  var readings = List.filled(3, List<F64>())
  while degrees(tab).any(warmth => warmth < 203) {
    for piece, warmth in degrees(tab) {
      readings[piece].push(warmth)
      if warmth <= 184 { expect plain(tab)[piece] == 0 }

      // Ten readings make a second, and the bagel got to 185 just before the first of these.
      hot = readings[piece].count(seen => seen >= 185)
      expect F64((hot - 1) / 10) <= plain(tab)[piece] <= F64(hot / 10)
    }

    wait(100ms)
  }

  expect readings.all(seen => [184.0, 185.0, 193.0, 202.0].all(warmth => seen.has(warmth)))
}

test "a batch that's already listed changes to ounces, and back to the very same grams" {
  set_time_limit(10m)
  tab = open_page(flame: 55, age: 30s)
  tab.click("Add dough")
  wait(70s)
  click_and_wait(tab, "Lift out")
  (listed, grams) = (tab.texts(css(".outcomes p")), stays(tab)[0][1])
  expect verdicts(tab) == ["uneven", "uneven", "uneven"] and stays(tab)[0][0] == 70
  expect 270 < grams < 280

  press_and_wait(tab, "m")
  ounces = stays(tab)[0][1]
  expect verdicts(tab) == ["uneven", "uneven", "uneven"] and units_shown(tab) == ["°F", "oz"]
  expect tab.texts(css(".outcomes p"))
    == ["70 s in the kettle, {ounces.to_fixed(2)} oz of vapor lost"]
  expect (ounces - grams / 28.349523125).abs() < 0.01

  // The water's figures add up in ounces too.
  for _ in 0..20 {
    wait(300ms)
    books = numbers(tab, ".books dd")
    expect books[3] == 55.3 and (books[0] + books[1] + books[2] - books[3]).abs() < 0.001
  }

  press_and_wait(tab, "m")
  expect tab.texts(css(".outcomes p")) == listed
}

test "a page on which M was pressed ten times reads the same as one on which it never was" {
  set_time_limit(10m)
  (switched, untouched) = (open_page(flame: 55, age: 0s), open_page(flame: 55, age: 0s))
  wait(30s)
  for tab in [switched, untouched] { tab.click("Add dough") }
  for presses in 1..=10 {
    wait(2s)
    switched.press("m")
    expect units_shown(switched) == if presses % 2 == 1 { ["°F", "oz"] } else { ["°C", "g"] }
  }

  wait(1s)
  expect switched.screen() == untouched.screen() and plain(switched).all(seconds => seconds > 0)
}

// Nothing in the panel spills out or is cut short, each piece of text has a gap beside it, and each
// figure is on one line.
fn expect_legible(tab: BrowserTab) {
  expect not tab.overflows_horizontally(css("html, .panel, .panel :not(svg *, .sr-only)"))

  words = tab.bounding_boxes(css(".panel :is(h1, h2, h3, p, dt, dd, .units, .curve, table span)"))
  pieces = words + tab.bounding_boxes(css(".batch small"))
  panel = tab.bounding_box(css(".panel"))
  for index, piece in pieces {
    expect panel.x < piece.x and piece.x + piece.width + 5.0 <= panel.x + panel.width
    with_gap = BoundingBox {
      x: piece.x + 0.5,
      y: piece.y + 0.5,
      width: piece.width + 4.5,
      height: piece.height - 1.0,
    }

    for other, word in words { expect other == index or not with_gap.overlaps(word) }
  }

  expect tab.bounding_boxes(css(".figures dd")).all(figure => figure.height < 35)
  expect tab.bounding_boxes(css(".batch td span")).all(figure => figure.height < 25)
}

fn expect_legible_on_phones(tab: BrowserTab) {
  for (width, height) in [(568, 320), (667, 375), (844, 390), (320, 568)] {
    tab.resize(width, height)
    expect_legible(tab)
    expect tab.texts(css(".batch small")) == ["down", "down", "down"]
  }
}

test "the batch can be read on a small phone, as its seconds and the floor's degrees grow" {
  set_time_limit(10m)
  tab = open_page(age: 0s, has_touch_screen: true, window: (667, 375))
  tab.type("Flame", "55")
  tab.click("Add dough")
  wait(55s)
  for key in ["m", "f"] { tab.press(key) }
  wait(12s)
  expect_legible_on_phones(tab)

  wait(120s)
  expect topped(tab).all(seconds => seconds > 100)
  expect_legible_on_phones(tab)

  tab.type("Flame", "100")
  while numbers(tab, ".figures dd")[1] <= 1000 { wait(1s) }
  expect_legible_on_phones(tab)
}

test "the whole panel can be read in windows of any size, in either unit" {
  set_time_limit(10m)
  tab = open_page()
  tab.click("Keys")
  tab.type("Flame", "55")

  // This gives the widest verdicts and the hottest floor, and each side ten seconds or more.
  for _ in 0..7 { press_and_wait(tab, "b") }
  tab.press("u")
  wait(35s)
  tab.type("Flame", "100")
  while numbers(tab, ".figures dd")[1] < 600 { wait(1s) }
  expect verdicts(tab) == List.filled(9, Text("underdone")) and plain(tab).all(seen => seen >= 10)

  // Beyond these widths, the panel either stays as it is or only gains room.
  sideways = List.filled_by(48, k => (568 + k * 8, if k % 2 == 0 { 320 } else { 567 }))
  upright = List.filled_by(12, k => (320 + k * 8, 568))
  for units in ["°C, g", "°F, oz"] {
    tab.click(units)
    for (width, height) in [(1200, 720), (390, 800), (568, 568), (800, 1200)] + sideways + upright {
      tab.resize(width, height)
      expect_legible(tab)
    }
  }
}

test "on a laptop and on an upright phone, the figures are large and each row is one line" {
  set_time_limit(10m)
  (width, height, starts) =
    each((1200, 720, [889.0, 949.0, 1010.0, 1093.0]), (390, 800, [24.0, 96.0, 168.0, 267.0]))
  tab = open_page()
  tab.resize(width, height)
  click_and_wait(tab, "Add dough")
  expect tab.bounding_boxes(css(".batch th")).map(heading => heading.x.round()) == starts
  expect tab.bounding_boxes(css(".batch tr")).all(row => row.height < 28)
  expect tab.bounding_boxes(css(".figures dd")).all(figure => figure.height.round() == 30)
}

test "a page that gets one frame a second slows the kettle, and the batch's clock with it" {
  set_time_limit(10m)
  tab = open_page(age: 100ms)
  tab.press("b")
  tab.set_frame_rate(1)
  wait(60s)
  tab.set_frame_rate(10)
  wait(1s)
  press_and_wait(tab, "b")
  expect stays(tab).map(stay => stay[0]) == [7]
}
