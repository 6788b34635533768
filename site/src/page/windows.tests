// The layout, in windows from the smallest up. These tests run in Chromium.
import test_tabs { BoundingBox, BrowserTab, css, wait }
import ./helpers { click_and_wait, numbers, open_page, plain, press_and_wait, topped, verdicts }

with test_tabs

// Nothing in the panel spills out or is cut short, each piece of text has a gap beside it, and each
// figure is on one line.
fn expect_legible(tab: BrowserTab) {
  expect not tab.overflows_horizontally(css("html, .panel, .panel :not(svg *, .sr-only)"))

  words = tab.bounding_boxes(css(".panel :is(h1, h2, h3, p, dt, dd, .units, .curve, table span)"))
  pieces = words + tab.bounding_boxes(css(".batch small"))
  panel = tab.bounding_box(css(".panel"))
  for index, piece in pieces {
    expect panel.x < piece.x and piece.x + piece.width + 5.0 <= panel.x + panel.width
    with_gap = BoundingBox {
      x: piece.x + 0.5,
      y: piece.y + 0.5,
      width: piece.width + 4.5,
      height: piece.height - 1.0,
    }

    for other, word in words { expect other == index or not with_gap.overlaps(word) }
  }

  expect tab.bounding_boxes(css(".figures dd")).all(figure => figure.height < 35)
  expect tab.bounding_boxes(css(".batch td span")).all(figure => figure.height < 25)
}

fn expect_legible_on_phones(tab: BrowserTab) {
  for (width, height) in [(568, 320), (667, 375), (844, 390), (320, 568)] {
    tab.resize(width, height)
    expect_legible(tab)
    expect tab.texts(css(".batch small")) == ["down", "down", "down"]
  }
}

test "the batch and the switch are in view with the kettle, on a laptop and on a phone" {
  set_time_limit(10m)
  (width, height) = each((1200, 720), (390, 800))
  tab = open_page()
  tab.resize(width, height)
  tab.click(each("°C, g", "°F, oz"))
  canvas = tab.bounding_box(css("canvas"))
  for _ in 0..7 { press_and_wait(tab, "b") }
  expect verdicts(tab).size == 9 and tab.bounding_box(css("canvas")) == canvas
  for part in ["canvas", ".dough", ".batch table", ".hint", ".units"] {
    box = tab.bounding_box(css(part))
    expect box.x >= 0 and box.x + box.width <= F64(width)
    expect box.y >= 0 and box.y + box.height <= F64(height)
  }

  expect not tab.overflows_horizontally(css(".panel"))
}

test "the batch can be read on a small phone, as its seconds and the floor's degrees grow" {
  set_time_limit(10m)
  tab = open_page(age: 0s, has_touch_screen: true, window: (667, 375))
  tab.type("Flame", "55")
  tab.click("Add dough")
  wait(55s)
  for key in ["m", "f"] { tab.press(key) }
  wait(12s)
  expect_legible_on_phones(tab)

  wait(120s)
  expect topped(tab).all(seconds => seconds > 100)
  expect_legible_on_phones(tab)

  tab.type("Flame", "100")
  while numbers(tab, ".figures dd")[1] <= 1000 { wait(1s) }
  expect_legible_on_phones(tab)
}

test "the whole panel can be read in windows of any size, in either unit" {
  set_time_limit(10m)
  tab = open_page()
  tab.click("Keys")
  tab.type("Flame", "55")

  // This gives the widest verdicts and the hottest floor, and each side ten seconds or more.
  for _ in 0..7 { press_and_wait(tab, "b") }
  tab.press("u")
  wait(35s)
  tab.type("Flame", "100")
  while numbers(tab, ".figures dd")[1] < 600 { wait(1s) }
  expect verdicts(tab) == List.filled(9, Text("underdone")) and plain(tab).all(seen => seen >= 10)

  // Beyond these widths, the panel either stays as it is or only gains room.
  sideways = List.filled_by(48, k => (568 + k * 8, if k % 2 == 0 { 320 } else { 567 }))
  upright = List.filled_by(12, k => (320 + k * 8, 568))
  for units in ["°C, g", "°F, oz"] {
    tab.click(units)
    for (width, height) in [(1200, 720), (390, 800), (568, 568), (800, 1200)] + sideways + upright {
      tab.resize(width, height)
      expect_legible(tab)
    }
  }
}

test "on a laptop and on an upright phone, the figures are large and each row is one line" {
  set_time_limit(10m)
  (width, height, starts) =
    each((1200, 720, [889.0, 949.0, 1010.0, 1093.0]), (390, 800, [24.0, 96.0, 168.0, 267.0]))
  tab = open_page()
  tab.resize(width, height)
  click_and_wait(tab, "Add dough")
  expect tab.bounding_boxes(css(".batch th")).map(heading => heading.x.round()) == starts
  expect tab.bounding_boxes(css(".batch tr")).all(row => row.height < 28)
  expect tab.bounding_boxes(css(".figures dd")).all(figure => figure.height.round() == 30)
}
