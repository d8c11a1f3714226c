import test_tabs { css }
import ./helpers { heading, open_page, play, score }

with test_tabs

test "choosing a puzzle starts it afresh, and Back returns to the one before" {
  set_time_limit(2m)
  tab = open_page("/")
  play(tab, [3])
  tab.click("Puzzle 9: The Lone Yellow")
  expect heading(tab) == "The Lone Yellow" and score(tab) == ["Moves 0", "Par 6"]
  expect tab.texts(css("li [aria-current]")) == ["9"]
  tab.back()
  expect heading(tab) == "First Drops"
}

test "a puzzle's link has a dot for each of its umbrellas" {
  set_time_limit(2m)
  tab = open_page("/")
  counts = ["red", "yellow", "blue"].map(color => tab.count(css("a[href$='puzzle=9'] .is-{color}")))
  expect counts == [6, 1, 4]
}
