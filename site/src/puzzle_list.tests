import test_tabs { css, role }
import ./helpers { heading, open_page, painted, par_words, play, score }

with test_tabs

test "a win at par is called the fewest, and leads to the next puzzle" {
  set_time_limit(2m)
  tab = open_page("/")
  play(tab, [1])
  expect tab.texts(css(".victory [role=status]"))
    == ["All blue in 1 move That's the fewest possible."]
  expect tab.texts(css(".verdict")) == ["Impossible", "Impossible", "Matched"]
  tab.click("Next puzzle")
  expect tab.address() == "/?puzzle=2" and heading(tab) == "Mind the Gap"
  expect score(tab) == ["Moves 0", "Par 2"] and not tab.is_visible(css(".victory"))
  expect painted(tab, 2, 4) == "yyr_-__b_"
}

test "a longer win is told the par, and a won street takes no more moves" {
  set_time_limit(2m)
  tab = open_page("/?puzzle=6")
  play(tab, [1, 3, 3, 1, 1])
  tab.press_in("Advance lane 2", "enter")
  expect tab.texts(css(".victory [role=status]")) == ["All blue in 5 moves It can be done in 4."]
  tab.click("Play again")
  expect score(tab)[0] == "Moves 0" and not tab.is_visible(css(".victory"))
}

test "the last puzzle has no next one" {
  set_time_limit(2m)
  tab = open_page("/?puzzle=12")
  play(tab, [5, 3, 3, 1, 2, 2, 3])
  expect tab.is_visible("All yellow in 7 moves") and not tab.is_visible("Next puzzle")
}

test "choosing a puzzle starts it afresh, and Back returns to the one before" {
  set_time_limit(2m)
  tab = open_page("/")
  play(tab, [3])
  tab.click("Puzzle 9: The Lone Yellow")
  expect heading(tab) == "The Lone Yellow" and score(tab) == ["Moves 0", "Par 6"]
  expect tab.texts(css("li [aria-current]")) == ["9"]
  tab.back()
  expect heading(tab) == "First Drops"
}

test "a link can name a street of its own, which gets a par" {
  set_time_limit(2m)
  tab = open_page("/?street=Er__-W_b_")
  _ = par_words(tab)
  expect score(tab) == ["Moves 0", "Par 1"]
  play(tab, [2])
  expect tab.texts(css(".victory [role=status]"))
    == ["All yellow in 1 move That's the fewest possible."]
}

test "a link that names nothing says so, and shows a puzzle" {
  set_time_limit(2m)
  tab = open_page(each("/?puzzle=0", "/?puzzle=13", "/?street=Eryb-Er"))
  expect tab.has_text(role(:alert), "That link doesn't lead to a street")
  expect heading(tab) == "First Drops"
}

test "a puzzle's link has a dot for each of its umbrellas" {
  set_time_limit(2m)
  tab = open_page("/")
  counts = ["red", "yellow", "blue"].map(color => tab.count(css("a[href$='puzzle=9'] .is-{color}")))
  expect counts == [6, 1, 4]
}
