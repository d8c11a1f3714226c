import test_tabs { BrowserTab, css, wait }
import ./helpers {
  ask_for_hint, card, is_working_out_par, open_page, par_words, play, score, streets_won,
}
import ./rules/samples { roundabout, roundabout_short_cut }

with test_tabs

test "par is the start's, whatever is played meanwhile, and hints learn that it's the shortest" {
  set_time_limit(5m)
  tab = open_page("/?street={roundabout}")
  play(tab, [1])
  expect score(tab) == ["Moves 1"] and is_working_out_par(tab)
  expect tab.has_text(css(".briefing"), "may have no answer")

  expect par_words(tab) == "This one is a Downpour, with a par of 11 moves."
  expect score(tab) == ["Moves 1", "Par 11"]
  expect not tab.has_text(css(".briefing"), "may have no answer")
  tab.click("Undo")
  expect ask_for_hint(tab) == "Advance lane 3. That leads to all blue in 11 moves."
}

test "a hint doesn't wait for par, and gets better when that comes" {
  set_time_limit(5m)
  tab = open_page("/?street={roundabout}")
  expect ask_for_hint(tab).ends_with("all blue in 80 moves.") and is_working_out_par(tab)
  _ = par_words(tab)
  expect tab.is_visible("Advance lane 3. That leads to all blue in 11 moves.")
}

test "a street without a par says why" {
  set_time_limit(5m)
  (code, words) = each(
    ("Erry-W___", "There's no par, since the remainders rule out every color."),
    (
      "E_yrr-E__r_",
      "There's no par, since the search found no route, and tried every arrangement (152 in all).",
    ),
    ("Err_-W_r_", "There's no par, since the street matches already."),
    (
      "Wr_y_y__-E___rb_r-W_br_yy_",
      "Par is undecided, and this one may have no answer. If there's a route, it takes at least 15 moves.",
    ),
  )

  tab = open_page("/?street={code}")
  expect par_words(tab) == words and score(tab) == ["Moves 0"] and streets_won(tab).is_empty()
}

test "leaving a street ends its search, and coming back begins it again" {
  set_time_limit(5m)
  tab = open_page("/?street={roundabout}")
  tab.click(each("Puzzle 3: Round the Block", "Lay out a street"))
  wait(10s)
  expect not score(tab).has("Par 11")
  tab.back()
  expect is_working_out_par(tab) and score(tab) == ["Moves 0"]
  expect par_words(tab).ends_with(" 11 moves.")
}

test "the card compares a win with par once that's known" {
  set_time_limit(5m)
  tab = open_page("/?street={roundabout}")
  play(tab, roundabout_short_cut)
  expect is_working_out_par(tab) and card(tab) == "All blue in 11 moves"
  _ = par_words(tab)
  expect card(tab) == "All blue in 11 moves That's the fewest possible."
}

// The search gives up here, having ruled out every win of fewer than 10 moves.
const close_code = "E__byyy-E_ryyrb-E__yry_-Wr_y_yr"
const in_ten: List<Int> = [1, 1, 4, 2, 1, 4, 3, 2, 3, 2]
const in_eleven: List<Int> = [1, 1, 1, 1, 2, 3, 1, 4, 2, 3, 1]
const at_least_ten = "Par is undecided, but is at least 10 moves."

fn expect_par_of_ten(tab: BrowserTab) {
  expect par_words(tab) == "This one is a Downpour, with a par of 10 moves."
  expect card(tab) == "All yellow in 10 moves That's the fewest possible."
  expect score(tab) == ["Moves 10", "Par 10", "Best 10"] and tab.is_visible("New Downpour")
  expect streets_won(tab) == ["{close_code} Best 10 with a star"]
}

test "a best that equals the at-least figure is the par, whichever is found first" {
  set_time_limit(5m)
  tab = open_page("/?street={close_code}")
  expect par_words(tab).ends_with("If there's a route, it takes at least 10 moves.")
  play(tab, in_ten)
  expect_par_of_ten(tab)
  tab.reload()
  expect_par_of_ten(tab)

  other = open_page("/?street={close_code}", browser: "other")
  play(other, in_ten)
  expect is_working_out_par(other)
  expect_par_of_ten(other)
}

test "removing that best leaves par undecided, and the doubt returns once a reload finds no win" {
  set_time_limit(5m)
  tab = open_page("/?street={close_code}")
  play(tab, in_ten)
  expect_par_of_ten(tab)
  tab.click("Remove street 1")
  expect par_words(tab) == at_least_ten and score(tab) == ["Moves 10"]
  expect card(tab) == "All yellow in 10 moves" and tab.is_visible("New Shower")
  tab.click("Restart")
  expect par_words(tab) == at_least_ten
  tab.reload()
  expect par_words(tab)
    == "Par is undecided, and this one may have no answer. If there's a route, it takes at least 10 moves."
}

test "a longer win ends the doubt, even across a reload, and leaves par undecided" {
  set_time_limit(5m)
  tab = open_page("/?street={close_code}")
  play(tab, in_eleven)
  expect par_words(tab) == at_least_ten and card(tab) == "All yellow in 11 moves"
  expect score(tab) == ["Moves 11", "Best 11"] and streets_won(tab) == ["{close_code} Best 11"]

  tab.click("Restart")
  tab.reload()
  expect tab.texts(css(".par")) == ["Working out par…"] and par_words(tab) == at_least_ten
  play(tab, in_ten)
  expect_par_of_ten(tab)
}

test "a hint's route ends the doubt about its own street, and no other" {
  set_time_limit(5m)
  tab = open_page("/?street={close_code}")
  expect par_words(tab).contains("may have no answer")
  expect ask_for_hint(tab).starts_with("Advance lane ") and par_words(tab) == at_least_ten
  expect score(tab) == ["Moves 0"]

  tab.visit("/?street=Wr_y_y__-E___rb_r-W_br_yy_")
  expect ask_for_hint(tab)
    == "Undecided. The search gave up before it found a route, but there may be one."
  expect par_words(tab)
    == "Par is undecided, and this one may have no answer. If there's a route, it takes at least 15 moves."
}

test "a route from later in the game ends the doubt, which Restart and leaving don't bring back" {
  set_time_limit(5m)
  tab = open_page("/?street={close_code}")
  play(tab, in_ten[..8])
  expect tab.texts(css(".par")) == ["Working out par… This one may have no answer."]
  expect ask_for_hint(tab).ends_with("all yellow in 2 moves.")
  for control in ["Restart", "Puzzle 1: First Drops"] { tab.click(control) }
  tab.back()
  expect tab.texts(css(".par")) == ["Working out par…"] and par_words(tab) == at_least_ten
}

test "a win of Watch's ends the doubt, but settles no par" {
  set_time_limit(5m)
  tab = open_page("/?street={close_code}")
  lanes = in_ten.map(lane => "{lane - 1}").join(",")
  kept = "\{\"start\":\"{close_code}\",\"moves\":[{lanes}],\"watched\":10}"
  tab.store(:session, "game", kept, is_heard: false)
  tab.reload()
  expect par_words(tab) == at_least_ten and score(tab) == ["Moves 10"]
  tab.click("Undo")
  expect par_words(tab) == at_least_ten and streets_won(tab).is_empty()
}
