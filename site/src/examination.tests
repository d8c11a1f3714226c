import test_tabs { BrowserTab, becomes_true, css, open_blank_tab, wait }
import ./helpers { ask_for_hint, last_verdicts, reasons, score, verdicts }
import ./rules/samples { roundabout, roundabout_short_cut }

with test_tabs

fn open_draft(code: Str) -> BrowserTab {
  tab = open_blank_tab()
  tab.store(:local, "draft", "\"{code}\"")
  tab.visit("/?workshop=open")
  tab.set_frame_rate(2)
  tab
}

test "each color gets its own shortest route" {
  expect verdicts(open_draft("Wyy___-E_brr_-E_b___")) == ["4 moves", "7 moves", "5 moves"]
}

test "a verdict gives its grounds, and follows each edit" {
  tab = open_draft("Eyyr_-E__b_")
  expect verdicts(tab) == ["Impossible", "2 moves", "Impossible"]
  expect reasons(tab) == [
    "Yellow's remainder is 2 and blue's is 1, so they can never both run out.",
    "Advance 2, 1. No route is shorter.",
    "Red's remainder is 1 and yellow's is 2, so they can never both run out.",
  ]

  // That makes two red, one yellow and one blue.
  tab.click("Lane 1, spot 1")
  expect verdicts(tab) == ["1 move", "Impossible", "Impossible"]
  expect reasons(tab)[0] == "Advance 1. No route is shorter."
}

test "a search that runs out doesn't call the color impossible" {
  tab = open_draft("Er__-E___-E_y_")
  expect verdicts(tab) == ["Impossible", "Impossible", "No route found"]
  expect reasons(tab)[2]
    == "The remainders allow it, but the search tried every arrangement that follows from this one (9 in all)."
}

test "a search that gives up says that it's undecided" {
  set_time_limit(2m)
  tab = open_draft("Wyrby__b-E_bby_yb-Wrybrr_r")
  expect tab.texts(css(".verdict")) == ["Impossible", "Impossible", "Searching…"]
  expect verdicts(tab) == ["Impossible", "Impossible", "Undecided"]
  expect reasons(tab)[2]
    == "The remainders allow it, but the search gave up. If there's a route, it takes at least 10 moves."
}

test "a route that may not be the shortest isn't called that" {
  set_time_limit(2m)
  tab = open_draft("Wb__bb_r-W___rrr_-E_yyyby_")
  _ = verdicts(tab)
  expect reasons(tab)
    .any(it => it.ends_with("The shortest route is undecided, but takes at least 10 moves."))
}

test "an edit drops the search that was under way" {
  tab = open_draft("Wyrby__b-E_bby_yb-Wrybrr_r")
  expect tab.is_visible("Searching…")
  tab.click("Clear")
  expect verdicts(tab)[0] == "No route found" and reasons(tab)[0] == "There are no umbrellas yet."
  tab.click("Lane 1, spot 1")
  expect verdicts(tab) == ["0 moves", "Impossible", "Impossible"]
  expect reasons(tab)[0] == "The street is all red already."
}

test "a saved draft that isn't a street gives way to the sample" {
  expect verdicts(open_draft("Eryb")) == ["5 moves", "5 moves", "7 moves"]
}

test "Watch plays the route to the color that it stands beside" {
  tab = open_draft("Wyy___-E_brr_-E_b___")
  _ = verdicts(tab)
  tab.click("Watch the route to blue")
  expect tab.is_visible("Playing the route. Press a lane to take over.")
  wait(8s)
  expect tab.is_visible("All blue in 5 moves") and not tab.is_visible(css(".hint"))
}

test "anything that the player does stops a route that's being watched" {
  set_time_limit(2m)
  tab = open_draft("Wyy___-E_brr_-E_b___")
  _ = verdicts(tab)
  tab.click("Watch the route to yellow")
  wait(3s)
  (controls, moves): (List<Text>, Int) = match each(0..5) {
    0 => (["Advance lane 3"], 3)
    1 => (["Undo"], 1)
    2 => (["Restart"], 0)
    3 => (["Puzzle 7: Sunshower"], 0)
    else => (["Lay out a street", "Play"], 2)
  }

  for control in controls { tab.click(control) }
  wait(3s)
  expect score(tab)[0] == "Moves {moves}"
}

test "a hint that's asked for during a route stays, and is about the street that's shown" {
  set_time_limit(2m)
  tab = open_draft("Wyy___-E_brr_-E_b___")
  _ = verdicts(tab)
  tab.click("Watch the route to yellow")
  hint = ask_for_hint(tab)
  expect hint == "Advance lane 3. That leads to all red in 4 moves."
  wait(3s)
  expect score(tab)[0] == "Moves 0" and tab.is_visible(hint)
}

test "opening the help stops a route that's being watched" {
  set_time_limit(5m)
  tab = open_draft(roundabout)
  expect last_verdicts(tab)[2] == "11 moves"
  tab.click("Watch the route to blue")
  wait(3s)
  expect score(tab)[0] == "Moves 2"
  tab.click("How to play")
  wait(5s)
  tab.click("Close")
  wait(5s)
  expect score(tab)[0] == "Moves 2"
}

test "no button of the game, and no key, leaves the page making moves of its own" {
  set_time_limit(5m)
  tab = open_draft("Wyy___-E_brr_-E_b___")
  _ = verdicts(tab)
  tab.click("Watch the route to yellow")

  // These are read from the page, so that a new one is tried too.
  buttons = tab.texts(css(".toolbar button")) + ["Advance lane 1", "How to play"]
  tab.click("How to play")
  keys = tab.texts(css("dialog kbd"))
  tab.press("escape")
  expect buttons.size >= 5 and keys.size >= 7

  for control in buttons + keys {
    tab.click("Lay out a street")
    tab.click("Watch the route to yellow")
    wait(1.5s)
    if keys.has(control) { tab.press(control.lower_ascii()) } else { tab.click(control) }
    before = score(tab)
    wait(3s)
    expect (control, score(tab)) == (control, before)
    tab.press("escape")
  }
}

test "a hint knows the route that was being watched, where a fresh search would give up" {
  set_time_limit(2m)
  tab = open_draft(roundabout)
  expect verdicts(tab)[2] == "80 moves"
  tab.click("Watch the route to blue")
  wait(8.2s)
  expect score(tab)[0] == "Moves 6"
  expect ask_for_hint(tab).ends_with("all blue in 74 moves.")
}

test "a route of 80 moves gives way to the shortest, which a hint then knows" {
  set_time_limit(5m)
  tab = open_draft(roundabout)
  expect last_verdicts(tab) == ["Impossible", "Impossible", "11 moves"]
  lanes = roundabout_short_cut.map(lane => "{lane}").join(", ")
  expect reasons(tab)[2] == "Advance {lanes}. No route is shorter."
  tab.click("Play this street")
  expect ask_for_hint(tab).ends_with("leads to all blue in 11 moves.")
}

test "an undecided color gets its route, and the page says meanwhile that it's still looking" {
  set_time_limit(5m)
  tab = open_draft("W__ry_by_-Eb_b_bbrb-Wyrb_y_yr")
  expect verdicts(tab) == ["Impossible", "Undecided", "Impossible"]
  expect tab.texts(css(".entry")).map(it => it.contains("Still looking…")) == [false, true, false]
  expect last_verdicts(tab)[1] == "10 moves"
  expect reasons(tab)[1] == "Advance 2, 2, 2, 3, 3, 2, 2, 3, 3, 3. No route is shorter."
}

test "looking further can try every arrangement" {
  set_time_limit(5m)
  tab = open_draft("Wbyy_rr-E_y____-W_r__r_")
  expect last_verdicts(tab)[1] == "No route found"
  expect reasons(tab)[1].ends_with("(131,112 in all).")
}

test "when nothing is settled, the verdict stays with a better figure, and the page stops looking" {
  set_time_limit(5m)
  tab = open_draft("Wr_y_y__-E___rb_r-W_br_yy_")
  expect verdicts(tab)[2] == "Undecided" and reasons(tab)[2].ends_with(" at least 12 moves.")
  expect last_verdicts(tab)[2] == "Undecided" and reasons(tab)[2].ends_with(" at least 15 moves.")

  // It has had its turn.
  for control in ["Play this street", "Lay out a street"] { tab.click(control) }
  expect not tab.is_visible("Still looking…") and reasons(tab)[2].ends_with(" at least 15 moves.")
}

test "Watch works while the page looks further, and that search ends with the workshop" {
  set_time_limit(5m)
  tab = open_draft(roundabout)
  expect verdicts(tab)[2] == "80 moves" and tab.is_visible("Still looking…")
  tab.click("Watch the route to blue")
  wait(3s)
  expect score(tab)[0] == "Moves 2"
  tab.click("Lay out a street")
  expect tab.texts(css(".verdict"))[2] == "80 moves" and tab.is_visible("Still looking…")
  expect last_verdicts(tab)[2] == "11 moves"
}

test "an edit drops the further search, and nothing of it reaches the new street" {
  set_time_limit(5m)
  tab = open_draft(roundabout)
  expect verdicts(tab)[2] == "80 moves" and tab.is_visible("Still looking…")
  tab.click("Clear")
  expect not tab.is_visible("Still looking…")
  wait(3s)
  expect verdicts(tab) == ["No route found", "No route found", "No route found"]

  // Hints would have heard of the short route, had the search gone on.
  for control in ["Undo", "Play this street"] { tab.click(control) }
  expect ask_for_hint(tab).ends_with("all blue in 80 moves.")
}

test "every color has its first verdict before the page looks further for any" {
  set_time_limit(5m)
  tab = open_draft("Eryb_ryb_-Wybr_rby_-Ebry_yrb_-Wr_ybb_yr-E_rrbby_y")
  expect verdicts(tab) == ["Undecided", "Undecided", "Undecided"]
  expect tab.count(css(".looking")) == 3
  expect becomes_true(60s, () => tab.count(css(".looking")) == 2)
}
