import test_tabs { css, wait }
import ./helpers { open_page, painted, score }

with test_tabs

test "the largest street fits a phone, on both screens" {
  set_time_limit(2m)
  tab = open_page("/?street=Errrrrrrr-Wrrrrrrrr-Errrrrrrr-Wrrrrrrrr-Errrrrrry")
  tab.resize(360, 740)
  expect not tab.overflows_horizontally(css("html"))
  expect tab.bounding_box("Advance lane 5").height >= 32.0
  tab.click("Examine or change it")
  expect not tab.overflows_horizontally(css("html"))
}

test "a tap makes a move, and a touch that's interrupted doesn't" {
  set_time_limit(2m)
  tab = open_page("/?puzzle=2")
  tab.resize(390, 800)
  tab.finger_down("Advance lane 1", 100.0, 20.0)
  tab.cancel_touch()
  expect score(tab)[0] == "Moves 0" and tab.count(css(".aimed")) == 0
  tab.tap("Advance lane 2")
  expect painted(tab, 2, 4) == "yyr_-___b"
}

test "on a phone, choosing a puzzle or a route scrolls back up to the avenue" {
  set_time_limit(2m)
  tab = open_page("/")
  tab.resize(390, 600)
  tab.click("Puzzle 12: Rush Hour")
  wait(1s)
  expect tab.bounding_box(css("#board")).y > 0.0
  tab.click("Lay out a street")
  wait(1s)
  tab.click("Watch the route to blue")
  wait(1s)
  expect tab.bounding_box(css("#board")).y > 0.0
}

test "nothing in the side column is cut off" {
  tab = open_page(each("/?puzzle=12", "/?workshop=open"))
  expect not tab.overflows_horizontally(css("aside"))
}

test "random use never breaks the page" {
  set_time_limit(5m)
  open_page(each("/", "/?workshop=open")).run_random_steps(40)
}
