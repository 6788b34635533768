// The panel's reason, its advice and its figures.
import test_tabs { becomes_true, css, wait }
import ./helpers { drag_floor, notches, numbers, open_page, skip_ahead, story }

with test_tabs

test "the panel names the boil, gives its temperatures, and accounts for the water" {
  set_time_limit(10m)
  tab = open_page(age: 500ms)
  expect tab.texts(css("h2")) == ["Shy bubbles"]
    and tab.is_visible("Choose Scratch, and drag along the copper floor.")
  figures = numbers(tab, ".figures dd")
  expect 74 <= figures[0] <= 77 and 105 < figures[1] < 122 and 4.2 < figures[2] < 5.2

  tab.type("Flame", "60")
  wait(25s)
  expect tab.texts(css("h2")) == ["A rolling boil"]
  expect tab.texts(css(".books dt")) == ["Water", "Steam", "Escaped vapor", "Poured"]
  books = numbers(tab, ".books dd")
  expect books[3] == 1568 and (books[0] + books[1] + books[2] - 1568).abs() < 0.001
  expect 2 < books[1] < 15 and 20 < books[2] < 80
}

test "a cook who has Polish in hand, and does as the panel says of shy bubbles, scratches the floor" {
  set_time_limit(10m)
  tab = open_page(has_gpu: true)
  tab.click("Polish")
  expect story(tab)[0] == "Shy bubbles"
  named = ["Scratch", "Ridge"].first_where(tool => story(tab)[2].contains("Choose {tool}"))
  drag_floor(tab, named else "Polish")
  skip_ahead(tab, 100ms)
  expect notches(tab).size > 15
}

test "the panel credits the scratches for a rolling boil on a scratched floor" {
  set_time_limit(10m)
  tab = open_page()
  drag_floor(tab, "Scratch")
  tab.type("Flame", "50")
  wait(45s)
  expect story(tab)[..2] == [
    "A rolling boil",
    "The scratches are doing the work. They keep the floor too cool for smooth metal to start.",
  ]
  expect numbers(tab, ".figures dd")[1] < 115
}

test "the panel credits smooth metal for a rolling boil on a polished floor" {
  set_time_limit(10m)
  tab = open_page()
  drag_floor(tab, "Polish")
  tab.type("Flame", "50")
  wait(45s)
  expect story(tab)[..2] == [
    "A rolling boil",
    "Even smooth metal is bubbling, and every bubble carries heat away from it.",
  ]
  expect numbers(tab, ".figures dd")[1] > 122
}

test "the panel speaks of red metal only once a film has made some" {
  set_time_limit(10m)
  tab = open_page()
  tab.type("Flame", "75")
  expect becomes_true(60s, () => story(tab)[0] == "Patches of film")
  expect story(tab)[2] == "Put a ridge where the film is."
  expect becomes_true(10s, () => story(tab)[2] == "Put a ridge where the metal is turning red.")
}

test "the panel counts what the tap pours, and its figures still add up" {
  set_time_limit(10m)
  tab = open_page()
  tab.click("Pour")
  wait(3s)

  // The brim is at 1,680 g, and the tap lets in 1.5 g at a time.
  books = numbers(tab, ".books dd")
  expect books[3] == 1568 + 75 * 1.5 and 1679 < books[0] < books[3]
  expect (books[0] + books[1] + books[2] - books[3]).abs() < 0.001
}

test "the panel tells of a pour as it runs and once it's over, and starting over forgets it" {
  set_time_limit(10m)
  tab = open_page()
  tab.click("Pour")
  wait(1s)
  expect story(tab)[1] == "The tap is running, and its cold water is cooling the kettle."
  wait(2s)
  expect story(tab)[1] == "The tap has shut, but its cold water has cooled the kettle."
  tab.click("Start over")
  wait(500ms)
  expect story(tab)[1].starts_with("Steam forms on the floor")
}
