import test_tabs { css, wait }
import ./helpers { card, dealt_par, heading, open_page, painted, par_words, play, score }
import ./rules/samples { roundabout, roundabout_short_cut }

with test_tabs

test "a win at par is called the fewest, and leads to the next puzzle" {
  set_time_limit(2m)
  tab = open_page("/")
  play(tab, [1])
  expect card(tab) == "All blue in 1 move That's the fewest possible."
  expect tab.texts(css(".verdict")) == ["Impossible", "Impossible", "Matched"]
  tab.click("Next puzzle")
  expect tab.address() == "/?puzzle=2" and heading(tab) == "Mind the Gap"
  expect score(tab) == ["Moves 0", "Par 2"] and not tab.is_visible(css(".victory"))
  expect painted(tab, 2, 4) == "yyr_-__b_"
}

test "a longer win is told the par, and a won street takes no more moves" {
  set_time_limit(2m)
  tab = open_page("/?puzzle=6")
  play(tab, [1, 3, 3, 1, 1])
  tab.press_in("Advance lane 2", "enter")
  expect card(tab) == "All blue in 5 moves It can be done in 4."
  tab.click("Play again")
  expect score(tab)[0] == "Moves 0" and not tab.is_visible(css(".victory"))
}

test "the last puzzle has no next one" {
  set_time_limit(2m)
  tab = open_page("/?puzzle=12")
  play(tab, [5, 3, 3, 1, 2, 2, 3])
  expect tab.is_visible("All yellow in 7 moves") and not tab.is_visible("Next puzzle")
}

test "a second Enter doesn't skip the win, and one after the card has shown opens the next puzzle" {
  set_time_limit(2m)
  tab = open_page("/?puzzle=1")
  tab.set_reduced_motion(each(false, true))
  tab.focus("Advance lane 2")
  for _ in 0..2 { tab.press("enter") }
  wait(1.5s)
  expect heading(tab) == "First Drops" and tab.texts(css(".victory h2")) == ["All blue in 1 move"]
  tab.press("enter")
  expect heading(tab) == "Mind the Gap"
}

test "however a game is won, no key reaches the card until it shows, and then they all can" {
  set_time_limit(2m)
  tab = open_page(each("/?puzzle=1", "/?street=Er_y_r_-W_y_r_y-E_b__b_"))
  for way in ["click", "enter", "space", "2"] {
    if way == "click" { tab.click("Advance lane 2") } else { tab.press_in("Advance lane 2", way) }

    // A key goes where the focus is. The card lies between the lanes and the toolbar.
    for _ in 0..3 {
      for key in ["tab", "tab", "tab", "shift+tab", "shift+tab", "shift+tab"] {
        expect (way, tab.count(css(".victory :focus"))) == (way, 0)
        tab.press(key)
      }

      wait(440ms)
    }

    tab.press_in("Advance lane 3", "tab")
    expect tab.is_focused("Play again")
    tab.press("enter")
    expect tab.count(css(".victory")) == 0
  }
}

test "the last puzzle's card offers a Downpour, which Enter deals only once the card has shown" {
  set_time_limit(2m)
  tab = open_page("/?puzzle=12")
  play(tab, [5, 3, 3, 1, 2, 2, 3])
  tab.press("enter")
  wait(5s)
  expect tab.address() == "/?puzzle=12" and tab.is_visible("All yellow in 7 moves")
  expect tab.is_focused("New Downpour")
  tab.press("enter")
  expect tab.has_text(css(".victory"), "Dealing a Downpour…")
  expect 7 <= dealt_par(tab) <= 9
  tab.back()
  expect heading(tab) == "Rush Hour"
}

test "a linked street's card offers its own grade, or a Shower while no par is known" {
  set_time_limit(5m)
  tab = open_page("/?street={roundabout}")
  play(tab, roundabout_short_cut)
  expect tab.texts(css(".victory button")) == ["Play again", "New Shower"]
  _ = par_words(tab)
  expect tab.texts(css(".victory button")) == ["Play again", "New Downpour"]

  tab.visit("/?street=Err_-W_r_")
  expect tab.is_visible("New Shower")

  tab.visit("/?street=Er__-W_b_")
  play(tab, [2])
  wait(1.5s)
  tab.click("New Drizzle")
  expect 3 <= dealt_par(tab) <= 4
}
