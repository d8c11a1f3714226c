import test_tabs { css }
import ./helpers { heading, open_page, par_words, play, score }
import ./rules/samples { roundabout, roundabout_short_cut }

with test_tabs

test "the best result is kept, and a worse one doesn't replace it" {
  tab = open_page("/?puzzle=6")
  play(tab, [1, 3, 3, 1, 1])
  expect score(tab) == ["Moves 5", "Par 4", "Best 5"]
  expect tab.is_visible("Puzzle 6: Any Color You Like, solved")

  tab.click("Play again")
  play(tab, [1, 1, 3, 2])
  tab.click("Play again")
  play(tab, [1, 3, 3, 1, 1])
  tab.reload()
  expect score(tab) == ["Moves 5", "Par 4", "Best 4"]
  expect tab.is_visible("Puzzle 6: Any Color You Like, solved at par")
  expect tab.count(css(".solved")) == 1
}

test "a linked street keeps a best before its par is known" {
  set_time_limit(2m)
  tab = open_page("/?street={roundabout}")
  play(tab, roundabout_short_cut)
  expect score(tab) == ["Moves 11", "Best 11"]
}

test "results that an earlier page saved are kept, and a link to a puzzle's street shares them" {
  tab = open_page("/?street=Eyyr_-E__b_")
  tab.store(:local, "records", `{"fewest_moves":{"Er_y_r_-W_y_r_y-E_b__b_":1,"Eyyr_-E__b_":6}}`)
  tab.reload()
  _ = par_words(tab)
  expect score(tab) == ["Moves 0", "Par 2", "Best 6"]
  play(tab, [2, 1])
  expect tab.texts(css(".at-par")) == ["1", "2"]
}

test "the page opens at the first unsolved puzzle, but stays put when that's solved" {
  set_time_limit(2m)
  tab = open_page("/")
  play(tab, [1])
  expect heading(tab) == "First Drops"
  tab.reload()
  expect heading(tab) == "First Drops" and tab.is_visible("All blue in 1 move")
  expect heading(open_page("/")) == "Mind the Gap"

  // Coming from another address isn't a reload.
  for address in ["/?puzzle=8", "/"] { tab.visit(address) }
  expect heading(tab) == "Mind the Gap"
}

test "two tabs keep each other's results" {
  (one, other) = (open_page("/?puzzle=1"), open_page("/?puzzle=2"))
  play(one, [1])
  play(other, [2, 1])
  one.reload()
  expect one.texts(css(".solved")) == ["1", "2"]
}
