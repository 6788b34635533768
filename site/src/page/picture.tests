// What the canvas shows, read back a pixel at a time.
import test_tabs { BrowserTab, TestColor, wait }
import ../kettle { Kettle }
import ./helpers {
  color, colors_along, is_bright, is_copper, is_dark, is_dough, is_water, open_page, plain, point,
  skip_ahead, touch,
}

with test_tabs

fn is_red_hot(seen: TestColor) -> Bool { seen.r > 240 and seen.b < 70 }
fn is_glowing_steam(seen: TestColor) -> Bool { seen.r > 180 and seen.r > seen.b + 60 }

fn surface_at(tab: BrowserTab, x: F64) -> F64 {
  var height = 28.0
  for stride in [3.2, 1.6, 0.8, 0.4, 0.2, 0.1] {
    height += if is_water(color(tab, x, height)) { stride } else { -stride }
  }

  height
}

fn is_crust(seen: TestColor) -> Bool { seen.r > 100 and seen.r > seen.b + 20 }

// The colors across one half of a bagel that's held at (28, 40), from its hole outward.
fn across_half(tab: BrowserTab, up: F64) -> List<TestColor> {
  colors_along(tab, (28.0 - up * 0.8, 40.0), (28.0 - up * 0.8, 40.0 + up * 5.0))
}

fn is_pale(seen: TestColor) -> Bool { is_dough(seen) and seen.r < seen.b + 35 }
fn is_glint(seen: TestColor) -> Bool { min(seen.r, min(seen.g, seen.b)) > 245 }

// How often the color jumps, from one side of the lower half to the other.
fn creases(tab: BrowserTab) -> Int {
  colors = colors_along(tab, (25.8, 37.9), (30.2, 37.9))
  List.filled_by(39, k => (Int(colors[k].g) - Int(colors[k + 1].g)).abs()).count(jump => jump > 12)
}

// Floats the bagel that's being dragged until its plain side has had this long, and holds it up.
fn boil_and_show(tab: BrowserTab, seconds: F64) {
  tab.type("Flame", "25")
  point(tab, 28.0, 28.0)
  while plain(tab)[1] < seconds { wait(1s) }

  // The waves and the vapor die down.
  point(tab, 28.0, 40.0)
  tab.type("Flame", "0")
  skip_ahead(tab, 8s)
}

test "the first screen has a copper kettle that's full of water" {
  set_time_limit(10m)
  tab = open_page(has_gpu: true)
  expect is_copper(color(tab, -0.45, 20.0)) and is_copper(color(tab, 56.45, 20.0))
  expect is_copper(color(tab, -7.5, 20.0))  // The spout.
  expect is_water(color(tab, 2.0, 26.5)) and is_dark(color(tab, 2.0, 30.0))
  expect is_dark(color(tab, 65.0, 38.0))
  expect not tab.is_visible("This page needs WebGPU.")
}

test "blue flames stand in a row under the copper floor" {
  set_time_limit(10m)
  tab = open_page(has_gpu: true)
  expect color(tab, 28.0, -7.6).b > 220 and color(tab, 29.4, -8.2).b < 120
  expect is_copper(color(tab, 1.5, -1.8)) and is_copper(color(tab, 54.5, -1.8))
}

test "the water is paler where the floor has warmed it, and has specks in it" {
  set_time_limit(10m)
  tab = open_page(has_gpu: true)
  skip_ahead(tab, 1s)
  expect color(tab, 2.0, 0.5).g > color(tab, 2.0, 20.0).g + 60
  expect colors_along(tab, (10.0, 20.0), (46.0, 24.0)).any(seen => seen.r > 45)
}

test "bubbles rise from a scratch, which is a notch in the floor, and not from smooth metal" {
  set_time_limit(10m)
  tab = open_page(has_gpu: true)
  skip_ahead(tab, 1s)
  expect is_dark(color(tab, 25.5, -0.4)) and is_copper(color(tab, 34.5, -0.4))
  expect colors_along(tab, (25.5, 0.5), (25.5, 5.0)).count(is_bright) >= 3
  expect colors_along(tab, (2.5, 0.5), (2.5, 5.0)).count(is_bright) == 0
}

test "a full flame makes a glowing film on a red-hot floor, and ridges bring the water back" {
  set_time_limit(10m)
  tab = open_page(has_gpu: true)
  tab.type("Flame", "100")
  skip_ahead(tab, 20s)
  expect is_red_hot(color(tab, 15.5, -1.8)) and is_glowing_steam(color(tab, 15.5, 0.3))

  tab.click("Ridge")
  for x in [6.5, 12.5, 18.5, 24.5] { touch(tab, x, 0.0) }
  skip_ahead(tab, 10s)
  expect is_copper(color(tab, 12.5, 3.5)) and is_copper(color(tab, 18.5, 3.5))
  expect not is_red_hot(color(tab, 15.5, -1.8)) and not is_glowing_steam(color(tab, 15.5, 0.3))
  expect is_red_hot(color(tab, 48.5, -1.8)) and is_glowing_steam(color(tab, 48.5, 0.3))
}

test "at the boil, the water turns turquoise, its surface heaves and vapor drifts out" {
  set_time_limit(10m)
  tab = open_page(has_gpu: true)
  expect colors_along(tab, (10.0, 44.0), (46.0, 44.0)).all(is_dark)
  cool = color(tab, 2.0, 20.0)

  tab.type("Flame", "55")
  skip_ahead(tab, 22s)
  expect colors_along(tab, (10.0, 44.0), (46.0, 44.0)).count(is_dark) < 35
  expect color(tab, 2.0, 20.0).g > cool.g + 20
  heights = [2.0, 10.0, 20.0, 36.0, 46.0, 54.0].map(x => surface_at(tab, x)).sorted()
  expect heights[5] > 28.5 and heights[5] - heights[2] > 0.3
}

test "collapsing bubbles leave warm rings, and bursting ones throw droplets" {
  set_time_limit(10m)
  tab = open_page(has_gpu: true)
  tab.type("Flame", "60")
  skip_ahead(tab, 3s)

  // Rings are thin and soon fade, so one line can miss them all.
  in_water = [3.0, 5.0, 7.0, 9.0, 11.0].flat_map(y => colors_along(tab, (2.0, y), (54.0, y)))
  expect in_water.any(seen => seen.r > 110 and seen.r > seen.b)

  skip_ahead(tab, 20s)
  over_surface = [32.0, 32.4, 32.8].flat_map(y => colors_along(tab, (2.0, y), (54.0, y)))
  expect over_surface.any(seen => seen.b > 220 and seen.b > seen.r + 40)
}

test "the brass tap pours a stream and raises the water, and starting over lowers it again" {
  set_time_limit(10m)
  tab = open_page(has_gpu: true)
  expect color(tab, 48.0, 51.3).r > 150 and is_dark(color(tab, 41.0, 44.0))
  tab.click("Pour")
  skip_ahead(tab, 500ms)
  expect is_water(color(tab, 41.0, 44.0))
  skip_ahead(tab, 5s)
  expect is_dark(color(tab, 41.0, 44.0)) and is_water(color(tab, 0.3, 29.3))

  tab.click("Start over")
  skip_ahead(tab, 100ms)
  expect is_dark(color(tab, 0.3, 29.3))
}

test "a bagel floats at the surface, has a hole, and can be dragged under" {
  set_time_limit(10m)
  tab = open_page(has_gpu: true)
  afloat = Kettle.already_bubbling().floating[0].at.to_f64()
  expect is_crust(color(tab, afloat.x - 3.0, 28.8)) and is_water(color(tab, 31.0, 15.0))

  point(tab, afloat.x, afloat.y)
  tab.pointer_down()
  point(tab, 34.0, 15.0)
  skip_ahead(tab, 1s)
  expect is_crust(color(tab, 31.0, 15.0)) and is_water(color(tab, 34.0, 15.0))
}

test "dough is pale and matte, then plump and glossy, then wrinkled, and turns as it flips" {
  set_time_limit(10m)
  tab = open_page(has_gpu: true)
  tab.click("Add dough")
  point(tab, 28.0, 42.0)
  tab.pointer_down()
  point(tab, 28.0, 40.0)
  skip_ahead(tab, 1s)
  raw = across_half(tab, -1.0)
  expect raw.count(is_pale) > 12 and not raw.any(is_glint) and creases(tab) == 0

  boil_and_show(tab, 21.0)
  done = across_half(tab, -1.0)
  expect done.count(is_dough) > raw.count(is_dough) + 3 and done.any(is_glint)
  expect done.count(is_pale) < 8 and creases(tab) == 0
  expect across_half(tab, 1.0).count(is_pale) > 8 and not across_half(tab, 1.0).any(is_glint)

  boil_and_show(tab, 46.0)
  expect creases(tab) >= 4

  // It's edge on for a moment, and then has its raw side down.
  tab.press("f")
  skip_ahead(tab, 100ms)
  expect not is_dough(color(tab, 28.0, 37.0)) and is_dough(color(tab, 26.0, 40.0))
  skip_ahead(tab, 1s)
  expect across_half(tab, -1.0).count(is_pale) > 8 and across_half(tab, 1.0).count(is_pale) < 8

  tab.press("b")
  tab.pointer_up()
  skip_ahead(tab, 100ms)
  expect not colors_along(tab, (2.0, 28.5), (54.0, 28.5)).any(is_crust)
  expect not across_half(tab, -1.0).any(is_dough)
  tab.click("Start over")
  skip_ahead(tab, 200ms)
  expect colors_along(tab, (2.0, 28.5), (54.0, 28.5)).count(is_crust) > 6
}
