// What the pointer, the keys and the toolbar do.
import test_tabs { BrowserTab, css, wait }
import ./helpers {
  color, colors_along, is_bright, is_copper, is_dark, is_dough, notches, numbers, on_canvas,
  open_page, point, sides_down, skip_ahead, touch, verdicts,
}

with test_tabs

// Whether the white frame is around this column.
fn is_aimed_at(tab: BrowserTab, column: F64) -> Bool {
  skip_ahead(tab, 100ms)
  colors_along(tab, (column - 1.0, -2.0), (column + 2.0, -2.0)).any(is_bright)
}

fn chosen_tool(tab: BrowserTab) -> List<Text> { tab.texts(css(".toolbar [aria-pressed=true]")) }

test "the pointer scratches and polishes the cell that it's on, and the keys do too" {
  set_time_limit(10m)
  tab = open_page(has_gpu: true)
  touch(tab, 34.5, 1.0)
  for key in ["d", "d", "s"] { tab.press(key) }
  skip_ahead(tab, 100ms)
  tab.click("Polish")
  touch(tab, 11.5, -1.0)
  skip_ahead(tab, 100ms)
  expect is_dark(color(tab, 34.5, -0.4)) and is_dark(color(tab, 36.5, -0.4))
  expect is_copper(color(tab, 35.5, -0.4)) and is_copper(color(tab, 11.5, -0.4))

  // The cell under the pointer has a white frame.
  expect colors_along(tab, (10.0, -2.0), (13.0, -2.0)).any(is_bright)
}

test "a finger that's in the water doesn't drag the tool that another has put on the floor" {
  set_time_limit(10m)
  tab = open_page(has_gpu: true)
  (in_water, on_floor) = (on_canvas(tab, 50.0, 15.0), on_canvas(tab, 2.5, 0.0))
  tab.finger_down(css("canvas"), in_water.0, in_water.1, finger: 1)
  tab.finger_down(css("canvas"), on_floor.0, on_floor.1, finger: 2)
  tab.finger_move(css("canvas"), in_water.0 + 10.0, in_water.1, finger: 1)
  tab.finger_up(finger: 1)

  // The second finger still has the tool.
  tab.finger_move(css("canvas"), on_canvas(tab, 6.5, 0.0).0, on_floor.1, finger: 2)
  tab.finger_up(finger: 2)
  skip_ahead(tab, 100ms)
  expect notches(tab) == [2, 5, 11, 25, 43]
}

test "a stir from low in the water leaves the floor alone, and the aim hides where it can't mark" {
  set_time_limit(10m)
  tab = open_page(has_gpu: true)
  point(tab, 4.0, 5.5)
  expect not is_aimed_at(tab, 4.0)
  tab.pointer_down()
  point(tab, 16.0, 20.5)
  point(tab, 52.0, 20.5)
  tab.pointer_up()
  skip_ahead(tab, 100ms)
  expect notches(tab) == [11, 25, 43]

  point(tab, 4.5, 2.5)
  tab.pointer_down()
  point(tab, 4.5, 5.5)
  expect is_aimed_at(tab, 4.0)
  point(tab, 4.5, 6.5)
  expect not is_aimed_at(tab, 4.0)
}

test "a right click neither works the floor nor opens the tap" {
  set_time_limit(10m)
  tab = open_page(has_gpu: true)
  for (x, y) in [(34.5, 1.0), (54.0, 51.0)] {
    point(tab, x, y)
    tab.right_click(css("canvas"))
  }

  skip_ahead(tab, 500ms)
  expect notches(tab) == [11, 25, 43] and numbers(tab, ".books dd")[3] == 1568

  touch(tab, 54.0, 51.0)
  wait(500ms)
  expect numbers(tab, ".books dd")[3] > 1568
}

test "the slider and the arrow keys set the height of the flames" {
  set_time_limit(10m)
  tab = open_page(has_gpu: true)
  expect color(tab, 28.0, -3.8).b < 100
  tab.type("Flame", "100")
  tab.press("down")
  skip_ahead(tab, 100ms)
  expect color(tab, 28.0, -3.8).b > 150 and tab.texts(css("output")) == ["95%"]
  tab.type("Flame", "0")
  skip_ahead(tab, 100ms)
  expect is_dark(color(tab, 28.0, -7.6))
}

test "keys choose the tool and turn the flame to either end, and starting over resets both" {
  tab = open_page(age: 100ms)
  for (key, tool) in [("2", "Ridge"), ("3", "Polish"), ("1", "Scratch"), ("2", "Ridge")] {
    tab.press(key)
    expect chosen_tool(tab) == [tool]
  }

  for (key, flame) in [("up", "100%"), ("down", "0%")] {
    for _ in 0..30 { tab.press(key) }
    expect tab.texts(css("output")) == [flame]
  }

  tab.click("Start over")
  expect chosen_tool(tab) == ["Scratch"] and tab.texts(css("output")) == ["25%"]
}

test "Pour is disabled once the kettle is full to the brim" {
  set_time_limit(10m)
  tab = open_page(age: 0s)
  expect not tab.is_disabled("Pour")
  tab.press("p")
  wait(2s)
  expect tab.is_disabled("Pour")
}

test "a key that's held down adds dough and flips it only once" {
  tab = open_page(age: 100ms)
  for key in ["b", "f"] {
    tab.key_down(key)
    tab.key_repeat(key)
    tab.key_up(key)
  }

  wait(100ms)
  expect sides_down(tab) == ["topped", "topped", "topped"] and verdicts(tab).is_empty()
}

test "a tap flips a bagel, unless the touch is interrupted" {
  set_time_limit(10m)
  tab = open_page()
  tab.resize(390, 800)
  tab.click("Add dough")
  wait(2s)
  (sesame, salt) = (on_canvas(tab, 14.0, 28.0), on_canvas(tab, 42.0, 28.0))
  tab.finger_down(css("canvas"), sesame.0, sesame.1)
  tab.cancel_touch()
  tab.finger_down(css("canvas"), salt.0, salt.1)
  tab.finger_up()
  wait(100ms)
  expect sides_down(tab) == ["plain", "plain", "topped"]
}

test "a very quick click on the top of a bagel flips it where it floats" {
  set_time_limit(10m)
  tab = open_page(has_gpu: true)
  tab.set_frame_rate(60)
  tab.type("Flame", "0")
  tab.press("b")
  wait(5s)
  point(tab, 28.0, 31.0)
  tab.pointer_down()
  wait(20ms)
  tab.pointer_up()
  skip_ahead(tab, 400ms)
  expect sides_down(tab) == ["plain", "topped", "plain"]
  expect is_dough(color(tab, 25.0, 28.8)) and is_dough(color(tab, 31.0, 28.8))
  expect not colors_along(tab, (25.0, 33.0), (25.0, 41.0)).any(is_dough)
}
