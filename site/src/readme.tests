// README.md's two examples, step by step.
import test_tabs { css, wait }
import ./helpers { ask_for_hint, card, heading, hint, open_page, play, reasons, verdicts }

with test_tabs

test "winning a puzzle goes as README.md shows" {
  set_time_limit(2m)
  tab = open_page("/")
  expect heading(tab) == "First Drops"
  tab.press("2")
  wait(1.5s)
  expect tab.texts(css(".victory h2")) == ["All blue in 1 move"]
  tab.click("Next puzzle")
  expect heading(tab) == "Mind the Gap"
  play(tab, [1])
  expect ask_for_hint(tab) == "Dead end. Undo 1 move."
  tab.click("Undo")
  expect hint(tab) == "Advance lane 2. That leads to all yellow in 2 moves."
  play(tab, [2, 1])
  expect card(tab) == "All yellow in 2 moves That's the fewest possible."
  expect tab.is_visible("Puzzle 2: Mind the Gap, solved at par")
}

test "examining a street goes as README.md shows" {
  set_time_limit(2m)
  tab = open_page("/?street=Eyyr_-E__b_")
  tab.click("Examine or change it")
  expect verdicts(tab) == ["Impossible", "2 moves", "Impossible"]
  expect reasons(tab) == [
    "Yellow's remainder is 2 and blue's is 1, so they can never both run out.",
    "Advance 2, 1. No route is shorter.",
    "Red's remainder is 1 and yellow's is 2, so they can never both run out.",
  ]
}
