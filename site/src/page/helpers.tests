// What the page's tests share: opening it, working its controls, and reading what it shows.
import test_tabs { BrowserTab, TestColor, css, open_blank_tab, wait }
import ../metal { Flame }

// A fresh page at ten frames a second, which has run for `age` over this flame or its own. Only a
// test that reads the picture needs a GPU.
pub fn open_page(
  flame: Flame? = none,
  age: Duration = 200ms,
  has_gpu: Bool = false,
  has_touch_screen: Bool = false,
  window: (Int, Int) = (1000, 640),
) -> BrowserTab {
  tab = open_blank_tab()
  if has_gpu { tab.add_gpu() }
  if has_touch_screen { tab.add_touch_screen() }
  tab.resize(window.0, window.1)
  tab.set_frame_rate(10)
  tab.visit("/")
  if flame is some(percent) { tab.type("Flame", "{percent}") }
  if has_gpu {
    tab.set_gpu_drawing(false)
    skip_ahead(tab, age)
  } else {
    wait(age)
  }

  tab
}

// Drawing is slow in a test, so only the last moment is drawn.
pub fn skip_ahead(tab: BrowserTab, time: Duration) {
  wait(time)
  tab.set_gpu_drawing(true)
  wait(100ms)
  tab.set_gpu_drawing(false)
}

// ## The controls

// A key or a click takes effect on the next frame.
pub fn press_and_wait(tab: BrowserTab, key: Str) {
  tab.press(key)
  wait(100ms)
}

pub fn click_and_wait(tab: BrowserTab, label: Str) {
  tab.click(label)
  wait(100ms)
}

// Where a point of the kettle is on the canvas. This is worked out apart from the page's camera.
pub fn on_canvas(tab: BrowserTab, x: F64, y: F64) -> (F64, F64) {
  box = tab.bounding_box(css("canvas"))
  scale = min(box.height / 70.0, box.width / 86.0)
  (box.width / 2.0 + (x - 27.5) * scale, box.height / 2.0 - (y - 21.0) * scale)
}

pub fn point(tab: BrowserTab, x: F64, y: F64) {
  (across, down) = on_canvas(tab, x, y)
  tab.point_at(css("canvas"), across, down)
}

pub fn touch(tab: BrowserTab, x: F64, y: F64) {
  point(tab, x, y)
  tab.pointer_down()
  tab.pointer_up()
}

pub fn no_check() {}

// Moves the pointer in a straight line, every 100 ms, and calls `check` after each move.
pub fn glide(
  tab: BrowserTab,
  from: (F64, F64),
  to: (F64, F64),
  moves: Int,
  check: fn() = no_check,
) {
  for move in 1..=moves {
    part = F64(move) / F64(moves)
    point(tab, from.0 + (to.0 - from.0) * part, from.1 + (to.1 - from.1) * part)
    wait(100ms)
    check()
  }
}

// One drag along the whole floor, from left to right, in two seconds.
pub fn drag_floor(tab: BrowserTab, tool: Str, check: fn() = no_check) {
  tab.click(tool)
  point(tab, 0.5, 0.0)
  tab.pointer_down()
  glide(tab, (0.5, 0.0), (55.5, 0.0), 20, check)
  tab.pointer_up()
}

// ## The panel

// The stage's name, its reason and the advice.
pub fn story(tab: BrowserTab) -> List<Text> { tab.texts(css(".story > *")) }

// The numbers that are shown, without their units.
pub fn numbers(tab: BrowserTab, selector: Str) -> List<F64> {
  tab.texts(css(selector))
    .map(text => text.cut(' ').0.replace(",", "").to_float() else panic("not a number"))
}

pub fn heat_passed(tab: BrowserTab) -> F64 { numbers(tab, ".figures dd")[2] }

// One column of the batch's table, from the sesame bagel to the salt one.
pub fn degrees(tab: BrowserTab) -> List<F64> { numbers(tab, ".batch td:nth-child(2)") }
pub fn plain(tab: BrowserTab) -> List<F64> { numbers(tab, ".batch td:nth-child(3)") }
pub fn topped(tab: BrowserTab) -> List<F64> { numbers(tab, ".batch td:nth-child(4)") }

pub fn sides_down(tab: BrowserTab) -> List<Text> {
  tab.texts(css(".batch td")).chunks(4).map(row => {
    expect row[2].ends_with(" down") != row[3].ends_with(" down")
    Text(if row[2].ends_with(" down") { "plain" } else { "topped" })
  })
}

pub fn hint(tab: BrowserTab) -> Text { tab.texts(css(".hint")).join("") }
pub fn verdicts(tab: BrowserTab) -> List<Text> { tab.texts(css(".outcomes dd")) }

// The seconds and the grams of vapor of each batch that's listed.
pub fn stays(tab: BrowserTab) -> List<List<F64>> {
  tab.texts(css(".outcomes p"))
    .map(line => line.split(' ').list().filter_map(word => word.to_float()))
}

// ## The picture

pub fn color(tab: BrowserTab, x: F64, y: F64) -> TestColor {
  (across, down) = on_canvas(tab, x, y)
  tab.color_at(css("canvas"), across, down)
}

// The colors at 40 points along a line.
pub fn colors_along(tab: BrowserTab, from: (F64, F64), to: (F64, F64)) -> List<TestColor> {
  (start, end) = (on_canvas(tab, from.0, from.1), on_canvas(tab, to.0, to.1))
  var colors = List<TestColor>()
  for k in 0..40 {
    part = F64(k) / 39.0
    (x, y) = (start.0 + (end.0 - start.0) * part, start.1 + (end.1 - start.1) * part)
    colors.push(tab.color_at(css("canvas"), x, y))
  }

  colors
}

pub fn is_copper(seen: TestColor) -> Bool {
  seen.r > 120 and seen.r > seen.g + 35 and seen.g > seen.b
}

pub fn is_water(seen: TestColor) -> Bool { seen.b > 70 and seen.b > seen.r + 25 }
pub fn is_dark(seen: TestColor) -> Bool { max(seen.r, max(seen.g, seen.b)) < 85 }

pub fn is_bright(seen: TestColor) -> Bool { seen.r > 100 and seen.b > 160 }

pub fn is_dough(seen: TestColor) -> Bool { seen.r > 130 and seen.r > seen.b }

// The columns that are drawn with a scratch.
pub fn notches(tab: BrowserTab) -> List<Int> {
  List
    .filled_by(56, column => column)
    .filter(column => is_dark(color(tab, F64(column) + 0.5, -0.4)))
}
