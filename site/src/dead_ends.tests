// What Hint shows when it finds no route from where the game stands.
import random
import test_tabs { BrowserTab, becomes_true, css, wait }
import ./helpers {
  ask_for_hint, card, hint, is_working_out_par, lit, open_page, par_words, play, score,
  street_in_play, streets_won, win_by_hints,
}
import ./rules/model

with test_tabs

const unwinnable = "Dead end. This street can't be won, even from its start."

fn shows_no_hint(tab: BrowserTab) -> Bool { hint(tab) == "" and lit(tab).is_empty() }

test "a dead end lights Undo, which leads to the ordinary hint" {
  tab = open_page("/?puzzle=2")
  play(tab, [1])
  expect ask_for_hint(tab) == "Dead end. Undo 1 move."
  expect lit(tab) == ["Undo"] and score(tab)[0] == "Moves 1"
  tab.click("Undo")
  expect hint(tab) == "Advance lane 2. That leads to all yellow in 2 moves." and lit(tab) == ["2"]
}

test "each Undo counts the figure down, and one too many puts the ordinary hint away" {
  tab = open_page("/?puzzle=2")
  play(tab, [2, 2, 1, 2])
  tab.press("h")
  expect becomes_true(3s, () => hint(tab) == "Dead end. Undo 3 moves.")
  for left in ["2 moves", "1 move"] {
    tab.press("z")
    expect hint(tab) == "Dead end. Undo {left}." and lit(tab) == ["Undo"]
  }

  tab.press("z")
  expect score(tab)[0] == "Moves 1"
  expect hint(tab) == "Advance lane 1. That leads to all yellow in 1 move."
  tab.press("z")
  expect shows_no_hint(tab)
}

test "a move, a reload and Restart put the advice away" {
  tab = open_page("/?puzzle=2")
  play(tab, [1])
  _ = ask_for_hint(tab)
  play(tab, [2])
  expect shows_no_hint(tab)
  expect ask_for_hint(tab) == "Dead end. Undo 2 moves."
  tab.reload()
  expect score(tab)[0] == "Moves 2" and shows_no_hint(tab)
  expect ask_for_hint(tab) == "Dead end. Undo 2 moves."
  tab.click("Restart")
  expect shows_no_hint(tab)
}

test "the advice goes even if the umbrellas stand as they did, and Undo doesn't bring it back" {
  // The middle lane is empty, so advancing it changes nothing.
  tab = open_page("/?street=Er__-E___-E_y_")
  play(tab, [2])
  expect ask_for_hint(tab) == unwinnable
  tab.click(each("Advance lane 2", "Restart", "Puzzle 2: Mind the Gap"))
  expect shows_no_hint(tab)
  tab.press("z")
  expect shows_no_hint(tab)
}

test "a win by the way out earns its best and star" {
  tab = open_page("/?street=Ebb__-W__y_-E___r")
  expect par_words(tab).ends_with("a par of 3 moves.")
  play(tab, [3, 3, 1, 3])
  expect ask_for_hint(tab) == "Dead end. Undo 2 moves."
  for _ in 0..2 { tab.click("Undo") }
  expect hint(tab) == "Advance lane 3. That leads to all blue in 1 move."
  play(tab, [3])
  expect card(tab).starts_with("All blue in 3 moves")
  expect streets_won(tab) == ["Ebb__-W__y_-E___r Best 3 with a star"]
}

test "a street that can't be won says so wherever the game stands, and lights nothing" {
  tab = open_page("/?street=E_yrr-E__r_")
  expect ask_for_hint(tab) == unwinnable and lit(tab).is_empty()
  play(tab, [1, 2])
  expect ask_for_hint(tab) == unwinnable and lit(tab).is_empty()
  tab.click("Undo")
  expect hint(tab) == unwinnable
}

test "the way out of sixty moves comes within three seconds" {
  set_time_limit(2m)
  tab = open_page("/?puzzle=2")
  play(tab, List.filled(60, 1))
  tab.click("Hint")
  expect becomes_true(3s, () => hint(tab) == "Dead end. Undo 60 moves.")
}

test "a hint with a route, or with every color ruled out, doesn't look back" {
  tab = open_page("/?puzzle=3")
  play(tab, [1])
  expect ask_for_hint(tab) == "Advance lane 1. That leads to all red in 4 moves."
  expect lit(tab) == ["1"]

  tab.visit("/?street=Erry-W___")
  play(tab, [1])
  expect ask_for_hint(tab) == "The remainders prove that every color is impossible here."
  expect lit(tab).is_empty()
  tab.click("Undo")
  expect shows_no_hint(tab)
}

test "a large street that can't be won is called so, though par is still being worked out" {
  set_time_limit(5m)
  tab = open_page("/?street=W_r_yb__r-Wyb_bbyyb")
  play(tab, [1, 1, 2, 1, 2, 2])
  expect ask_for_hint(tab) == unwinnable and lit(tab).is_empty() and is_working_out_par(tab)
  expect par_words(tab).ends_with("(62,147 in all).") and hint(tab) == unwinnable
}

test "a dead end of 247,439 arrangements, just within the limit, is settled" {
  set_time_limit(10m)
  tab = open_page("/?street=Wyr___b-Er_yr__-Wr___br")
  expect ask_for_hint(tab) == unwinnable and is_working_out_par(tab)
}

test "a route that the first search misses is given in place of advice to undo, and wins" {
  set_time_limit(5m)
  tab = open_page("/?puzzle=11")
  play(tab, [3, 1, 4, 4, 2, 2])
  taken = win_by_hints(tab)
  expect taken.size == 12 and taken[0] == "Advance lane 3. That leads to all blue in 12 moves."
  for done, words in taken {
    expect words.ends_with(". That leads to all blue in {(12 - done).with_noun("move")}.")
  }

  expect card(tab) == "All blue in 18 moves It can be done in 7." and score(tab)[2] == "Best 18"
}

// After lane 4, both searches give up.
const foggy = "/?puzzle=12"
const gave_up = "Undecided. The search gave up here, but there's a route further back."

test "where the search gave up, the way back is given without calling it a dead end" {
  set_time_limit(5m)
  tab = open_page(foggy)
  play(tab, [4])
  expect ask_for_hint(tab) == "{gave_up} Undo 1 move." and lit(tab) == ["Undo"]
  tab.click("Undo")
  expect hint(tab).ends_with("That leads to all yellow in 7 moves.")
}

test "the look back goes on after an Undo, and waits while the workshop is open" {
  set_time_limit(10m)
  tab = open_page(foggy)
  play(tab, [4, 2, 3, 4, 3])
  tab.click("Hint")

  // On the test's clock, that's time for the first search, but not for the sweep that follows it.
  wait(250ms)
  tab.press("z")
  expect hint(tab) == "Looking for a way…" and lit(tab).is_empty() and score(tab)[0] == "Moves 4"
  wait(250ms)
  tab.click("Lay out a street")
  wait(5s)
  tab.click("Play")
  expect hint(tab) == "Looking for a way…"
  expect becomes_true(30s, () => hint(tab) == "{gave_up} Undo 4 moves.")
  tab.press("z")
  expect hint(tab) == "{gave_up} Undo 3 moves."
}

// The game and the bests, as they show and as they're stored.
fn state_of(tab: BrowserTab) -> (Text, List<Text>, Text?, Text?) {
  (street_in_play(tab), score(tab), tab.stored(:session, "game"), tab.stored(:local, "records"))
}

test "after any moves, asking changes nothing, and taking the advice wins" {
  set_time_limit(5m)
  code = each("Eyyr_-E__b_", "Ebb__-W__y_-E___r", "Wbb_r-Wybbb")
  tab = open_page("/?street={code}")
  var dice = random.new(7), dead_ends = 0
  for _ in 0..5 {
    tab.press("r")
    var moves = List<Int>()
    for _ in 0..1 + dice.below(7) {
      lane = dice.below(tab.count(css("button.lane")))
      if "ryb".bytes.any(color => model.wins(code, moves + [lane], color)) { continue }
      moves.push(lane)
      tab.press("{lane + 1}")
    }

    before = state_of(tab)
    _ = ask_for_hint(tab)
    expect state_of(tab) == before

    undos = model.fewest_undos(code, moves) else panic("{code} can't be won")
    dead_ends += Int(undos > 0)
    for left in reverse 1..=undos {
      expect hint(tab) == "Dead end. Undo {left.with_noun("move")}." and lit(tab) == ["Undo"]
      tab.press("z")
    }

    // The ordinary hint shows by now, without being asked for again.
    (words, lanes) = (hint(tab), lit(tab))
    expect win_by_hints(tab)[0] == words and words.starts_with("Advance lane {lanes[0]}. ")
    expect card(tab).starts_with("All ") and state_of(tab).3 is not none
  }

  expect dead_ends > 0
}

// Its par is 2, but none of the 80,431 arrangements that follow lane 2 wins.
const trap = "/?street=W_byy_-Ey___b-W_byy_"

test "a dead end that's too large for the first search is settled, and so is all the way out" {
  set_time_limit(10m)
  tab = open_page(trap)
  for key in ("2" + "123".repeat(20)).chars { tab.press("{key}") }
  tab.click("Hint")

  // On the test's clock, a search that gives up takes a quarter of a second.
  expect becomes_true(1.5s, () => hint(tab) == "Dead end. Undo 61 moves.")
  for left in reverse 1..=61 {
    expect hint(tab) == "Dead end. Undo {left.with_noun("move")}."
    tab.press("z")
  }

  expect hint(tab) == "Advance lane 3. That leads to all yellow in 2 moves."
}

test "a move after an Undo puts the advice away, and a visit to the workshop doesn't" {
  set_time_limit(5m)
  tab = open_page(trap)
  play(tab, [2, 1, 2, 3])
  expect ask_for_hint(tab) == "Dead end. Undo 4 moves."
  tab.click("Undo")
  play(tab, [1])
  expect shows_no_hint(tab)
  expect ask_for_hint(tab) == "Dead end. Undo 4 moves."
  for link in ["Lay out a street", "Play"] { tab.click(link) }
  expect hint(tab) == "Dead end. Undo 4 moves." and lit(tab) == ["Undo"]
}
