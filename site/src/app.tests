// The page as a whole. The tests of each part of it are in page/.
import test_tabs { css, wait }
import ./page/helpers {
  color, is_copper, is_water, open_page, press_and_wait, skip_ahead, stays, touch,
}

with test_tabs

test "a browser with no GPU is told so" {
  expect open_page(age: 0s).is_visible("This page needs WebGPU.")
}

test "the picture comes back after the GPU is lost, and fits a phone" {
  set_time_limit(10m)
  tab = open_page(has_gpu: true)
  tab.resize(390, 800)
  touch(tab, 34.5, 1.0)
  tab.lose_gpu(missing_for: 1s)
  skip_ahead(tab, 5s)
  expect is_water(color(tab, 2.0, 20.0)) and not is_copper(color(tab, 34.5, -0.3))
  expect not tab.overflows_horizontally(css("html"))
}

test "a page that gets one frame a second slows the kettle, and the batch's clock with it" {
  set_time_limit(10m)
  tab = open_page(age: 100ms)
  tab.press("b")
  tab.set_frame_rate(1)
  wait(60s)
  tab.set_frame_rate(10)
  wait(1s)
  press_and_wait(tab, "b")
  expect stays(tab).map(stay => stay[0]) == [7]
}
