// The boiling curve, read against its own lines and labels.
import test_tabs { BrowserTab, css, wait }
import ./helpers { drag_floor, heat_passed, numbers, open_page }

with test_tabs

fn dot_on_curve(tab: BrowserTab, axis: Str) -> F64 {
  tab.attribute(css(".curve .now"), axis)?.to_float() else panic("there's no dot")
}

// The figure and the place on the screen of each of the curve's labeled lines, from the lowest up.
fn kilowatt_lines(tab: BrowserTab) -> List<(F64, F64)> {
  lines = tab.bounding_boxes(css(".curve line")).filter(line => line.width > line.height)
  labels = tab.texts(css(".curve [text-anchor=end]")).filter_map(text => text.to_float())
  expect lines.size == labels.size
  List.filled_by(lines.size, k => (labels[k], lines[k].y + lines[k].height / 2.0))
}

// What a cook would read each dot as, from the lines above and below it.
fn kilowatts_at(tab: BrowserTab, dots: Str) -> List<F64> {
  lines = kilowatt_lines(tab)
  tab.bounding_boxes(css(dots)).map(dot => {
    y = dot.y + dot.height / 2.0
    above = lines[1..].find_where(line => line.1 <= y + 0.01) else panic("a dot is off the scale")
    (low, high) = (lines[above], lines[above + 1])
    low.0 + (high.0 - low.0) * (y - low.1) / (high.1 - low.1)
  })
}

// Adds the panel's figure to those that it has `shown`. They're rounded to a tenth.
fn expect_true_dots(tab: BrowserTab, edit shown: List<F64>) {
  shown.push(heat_passed(tab))
  expect (kilowatts_at(tab, ".now")[0] - heat_passed(tab)).abs() < 0.1
  for kilowatts in kilowatts_at(tab, ".past") {
    expect shown.any(figure => (figure - kilowatts).abs() < 0.1)
  }
}

test "the curve ends up far right and low under a film, and starting over wipes it" {
  set_time_limit(10m)
  tab = open_page(flame: 100, age: 25s)

  // 700 degrees is at x = 271, and 4 kilowatts is at y = 110.
  expect tab.texts(css("h2")) == ["A blanket of steam"] and tab.count(css(".past")) > 20
  expect 268 < dot_on_curve(tab, "cx") < 278 and 106 < dot_on_curve(tab, "cy") < 114

  tab.click("Start over")
  wait(1s)
  expect tab.count(css(".past")) < 5 and tab.value("Flame") == "25"
}

test "each dot stands at the heat that it was read at, when ridges quench a glowing floor" {
  set_time_limit(10m)
  tab = open_page()
  tab.click("Start over")
  tab.type("Flame", "100")
  var shown = List<F64>()
  for _ in 0..300 {
    wait(100ms)
    shown.push(heat_passed(tab))
  }

  drag_floor(tab, "Ridge", check: () => expect_true_dots(tab, edit shown))
  for _ in 0..70 {
    wait(100ms)
    expect_true_dots(tab, edit shown)
  }

  peak = shown.max() else 0
  expect peak > 45 and 18 < heat_passed(tab) < 20
  expect kilowatts_at(tab, ".past").any(kilowatts => (kilowatts - peak).abs() < 2)

  // An ordinary boil, of up to 20 kilowatts, still has half of the scale.
  lines = kilowatt_lines(tab)
  expect lines[2].0 == 20
    and (lines[0].1 - lines[2].1) * 2.01 > lines[0].1 - lines[lines.size - 1].1
}

test "a floor that has cooled below 90 degrees is plotted between the labels on either side of it" {
  set_time_limit(10m)
  tab = open_page()
  tab.type("Flame", "0")
  wait(10s)
  degrees = numbers(tab, ".figures dd")[1]
  expect 70 < degrees < 85

  labels = tab.texts(css(".curve [text-anchor=middle]")).filter_map(text => text.to_float())
  lines = tab.bounding_boxes(css(".curve line")).filter(line => line.width < line.height)
  dot = tab.bounding_box(css(".now"))
  expect labels[0] < degrees < labels[1] and lines[0].x < dot.x + dot.width / 2.0 < lines[1].x
}
