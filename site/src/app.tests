// The page as a whole. The tests of each part of it are in page/.
import test_tabs { BrowserTab, becomes_true, css, wait }
import ./page/helpers {
  click_and_wait, color, drag_floor, hint, is_copper, is_water, open_page, press_and_wait,
  skip_ahead, stays, story, touch, verdicts,
}

with test_tabs

fn is_named_within(tab: BrowserTab, time: Duration, name: Str) -> Bool {
  becomes_true(time, () => story(tab)[0] == name)
}

// `pause` is how long the cook takes to act on what the panel says.
test "README.md's walk-through works as it's written, for a quick cook and a slower one" {
  set_time_limit(10m)
  pause = each(0s, 8s)
  tab = open_page()
  expect story(tab)[0] == "Shy bubbles"

  wait(pause)
  drag_floor(tab, "Scratch")
  tab.type("Flame", "50")
  expect is_named_within(tab, 20s, "A rolling boil")

  wait(pause)
  tab.type("Flame", "100")
  expect is_named_within(tab, 5s, "A blanket of steam")

  wait(pause)
  drag_floor(tab, "Ridge")
  expect is_named_within(tab, 5s, "A roaring boil")

  wait(pause)
  tab.type("Flame", "50")
  expect is_named_within(tab, 5s, "A rolling boil")
  tab.click("Add dough")
  expect becomes_true(45s, () => hint(tab).starts_with("Time to flip all three."))

  wait(pause)
  tab.press("f")
  expect becomes_true(25s, () => hint(tab) == "Time to lift them out.")

  wait(pause)
  click_and_wait(tab, "Lift out")
  expect verdicts(tab) == ["just right", "just right", "just right"]
}

test "a browser with no GPU is told so" {
  expect open_page(age: 0s).is_visible("This page needs WebGPU.")
}

test "the picture comes back after the GPU is lost, and fits a phone" {
  set_time_limit(10m)
  tab = open_page(has_gpu: true)
  tab.resize(390, 800)
  touch(tab, 34.5, 1.0)
  tab.lose_gpu(missing_for: 1s)
  skip_ahead(tab, 5s)
  expect is_water(color(tab, 2.0, 20.0)) and not is_copper(color(tab, 34.5, -0.3))
  expect not tab.overflows_horizontally(css("html"))
}

test "a page that gets one frame a second slows the kettle, and the batch's clock with it" {
  set_time_limit(10m)
  tab = open_page(age: 100ms)
  tab.press("b")
  tab.set_frame_rate(1)
  wait(60s)
  tab.set_frame_rate(10)
  wait(1s)
  press_and_wait(tab, "b")
  expect stays(tab).map(stay => stay[0]) == [7]
}
