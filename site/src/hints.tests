import test_tabs { css, wait }
import ./helpers { ask_for_hint, letter_at, open_page, play }
import ./rules/puzzles
import ./rules/samples { roundabout }

with test_tabs

test "following the hints wins at par, and each goes once its move is made" {
  tab = open_page("/?puzzle=4")
  expect ask_for_hint(tab) == "Advance lane 1. That leads to all yellow in 3 moves."
  play(tab, [1])
  expect not tab.is_visible(css(".hint"))
  expect ask_for_hint(tab) == "Advance lane 2. That leads to all yellow in 2 moves."
  play(tab, [2])
  expect ask_for_hint(tab) == "Advance lane 3. That leads to all yellow in 1 move."
  expect tab.name_of(css(".hinted")) == "Advance lane 3"
  play(tab, [3])
  expect tab.is_visible("That's the fewest possible.") and tab.is_disabled("Hint")
}

test "a hint aims for the nearest of several colors" {
  tab = open_page("/?puzzle=6")
  expect ask_for_hint(tab).ends_with("all red in 4 moves.")
}

test "a hint doesn't come back with Undo, or follow the player to another puzzle" {
  tab = open_page("/?puzzle=4")
  _ = ask_for_hint(tab)
  play(tab, [2])
  tab.click("Undo")
  expect not tab.is_visible(css(".hint"))

  tab.click("Puzzle 12: Rush Hour")
  tab.click("Hint")
  tab.click("Puzzle 2: Mind the Gap")
  expect not tab.is_visible(css(".hint"))
  expect ask_for_hint(tab) == "Advance lane 2. That leads to all yellow in 2 moves."
}

test "a remembered hint is for the street that it's shown on, off the route and back on it" {
  tab = open_page("/?street=Er___-E___y")
  play(tab, [1])
  expect ask_for_hint(tab).ends_with("all blue in 2 moves.")
  tab.click("Undo")
  expect ask_for_hint(tab) == "Advance lane 2. That leads to all blue in 1 move."

  // The same spots, with the lanes walking the other way.
  tab.click("Examine or change it")
  for control in ["Turn lane 1 about", "Turn lane 2 about", "Play this street"] {
    tab.click(control)
  }

  expect ask_for_hint(tab) == "Advance lane 1. That leads to all blue in 1 move."
}

test "a move drops the search for a hint, and the next hint is for the new street" {
  set_time_limit(2m)
  tab = open_page("/?puzzle=12")
  tab.click("Hint")
  expect tab.is_visible("Looking for a way…")
  play(tab, [5])
  wait(5s)
  expect not tab.is_visible(css(".hint"))
  expect ask_for_hint(tab).ends_with("all yellow in 6 moves.")
}

test "a hint says impossible only when the remainders do" {
  tab = open_page("/?street=Err_-E__b")
  expect ask_for_hint(tab) == "The remainders prove that every color is impossible here."
  tab.visit("/?street=Er__-E___-E_y_")
  expect ask_for_hint(tab) == "Dead end. This street can't be won, even from its start."
}

test "a hint owns up when the search is undecided" {
  set_time_limit(2m)
  tab = open_page("/?street=Wyrby__b-E_bby_yb-Wrybrr_r")
  expect ask_for_hint(tab)
    == "Undecided. The search gave up before it found a route, but there may be one."
}

test "a hint previews its move on the avenue" {
  tab = open_page("/?street=Er___-E___y")
  expect ask_for_hint(tab) == "Advance lane 2. That leads to all blue in 1 move."
  wait(1s)
  expect letter_at(tab, 2, 0.04, 1.04) == "b"
}

test "a hint says so when its route may not be the shortest" {
  set_time_limit(2m)
  tab = open_page("/?street={roundabout}")
  expect ask_for_hint(tab)
    == "Advance lane 1. The shortest route is undecided, but this one leads to all blue in 80 moves."
}

test "each puzzle's first hint is known to be the shortest, and agrees with its par" {
  set_time_limit(2m)
  tab = open_page("/")
  for index, puzzle in puzzles.all {
    tab.visit("/?puzzle={index + 1}")
    words = ask_for_hint(tab)
    expect words.contains(". That leads to ")
      and words.ends_with(" in {puzzle.par.with_noun("move")}.")
  }
}

test "an earlier hint's long route doesn't hide a short one that has come within reach" {
  set_time_limit(2m)
  tab = open_page("/?street={roundabout}")
  expect ask_for_hint(tab).ends_with("all blue in 80 moves.")

  // These are the first nine of the 80.
  play(tab, [1, 1, 1, 2, 1, 2, 3, 3, 2])
  expect ask_for_hint(tab).cut('.').1 == " That leads to all blue in 10 moves."
}
