import test_tabs { css }
import ./helpers { heading, open_page, play, score }

with test_tabs

test "the best result is kept, and a worse one doesn't replace it" {
  tab = open_page("/?puzzle=6")
  play(tab, [1, 3, 3, 1, 1])
  expect score(tab) == ["Moves 5", "Par 4", "Best 5"]
  expect tab.is_visible("Puzzle 6: Any Color You Like, solved")

  tab.click("Play again")
  play(tab, [1, 1, 3, 2])
  tab.click("Play again")
  play(tab, [1, 3, 3, 1, 1])
  tab.reload()
  expect score(tab) == ["Moves 5", "Par 4", "Best 4"]
  expect tab.is_visible("Puzzle 6: Any Color You Like, solved at par")
  expect tab.count(css(".solved")) == 1
}

test "the page opens at the first unsolved puzzle, but stays put when that's solved" {
  tab = open_page("/")
  play(tab, [1])
  expect heading(tab) == "First Drops"
  tab.reload()
  expect heading(tab) == "Mind the Gap"
}

test "two tabs keep each other's results" {
  (one, other) = (open_page("/?puzzle=1"), open_page("/?puzzle=2"))
  play(one, [1])
  play(other, [2, 1])
  one.reload()
  expect one.texts(css(".solved")) == ["1", "2"]
}
