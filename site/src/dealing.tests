import test_tabs { css, wait }
import ./helpers {
  card, dealt_par, heading, open_page, par_words, play, score, street_in_play, win_by_hints,
}
import ./rules/model
import ./rules/notation
import ./rules/puzzles

with test_tabs

test "each deal is fair, hints win it at par, and its link is the same in another browser" {
  set_time_limit(5m)
  (grade, least, most) = each(("Drizzle", 3, 4), ("Shower", 5, 6), ("Downpour", 7, 9))
  tab = open_page("/?workshop=open")
  tab.click("Lane 1, spot 1")
  draft = tab.stored(:local, "draft")
  tab.click("Play")
  other = open_page("/", browser: "other")
  var taken = Set.of(puzzles.all.map(it => notation.write(it.street)))
  for _ in 0..10 {
    tab.click("Deal a {grade}")
    par = dealt_par(tab)
    code = street_in_play(tab)
    expect least <= par <= most and model.is_fair_deal(code, par) and not taken.has(code)
    taken.add(code)

    other.visit(tab.address())
    expect par_words(other) == "This one is a {grade}, with a par of {par} moves."
    expect street_in_play(other) == code

    expect win_by_hints(tab).size == par
    expect card(tab).ends_with(" in {par} moves That's the fewest possible.")
  }

  expect tab.count(css(".streets-won .best svg")) == 10
  expect draft is not none and tab.stored(:local, "draft") == draft
  expect tab.stored(:local, "set_aside") is none
}

test "a dealt street is an ordinary link, which can be reloaded, examined and left by Back" {
  set_time_limit(2m)
  tab = open_page("/?puzzle=8")
  tab.click("Deal a Shower")
  (par, address) = (dealt_par(tab), tab.address())
  play(tab, [1])
  tab.reload()
  _ = par_words(tab)
  expect score(tab) == ["Moves 1", "Par {par}"]
  tab.click("Examine or change it")
  expect tab.stored(:local, "draft") == "\"{address.replace("/?street=", "")}\""
  for _ in 0..2 { tab.back() }
  expect heading(tab) == "Market Day"
}

test "the game goes on during a deal, which another street or the workshop cancels" {
  set_time_limit(2m)
  (link, address) =
    each(("Puzzle 3: Round the Block", "/?puzzle=3"), ("Lay out a street", "/?workshop=open"))

  tab = open_page("/?puzzle=8")
  play(tab, [1, 2, 3])
  tab.click("Deal a Downpour")
  play(tab, [1])
  expect tab.is_visible("Dealing a Downpour…") and score(tab)[0] == "Moves 4"
  tab.click(link)
  wait(10s)
  expect tab.address() == address
  tab.click("Play")
  expect not tab.has_text(css(".new-street"), "Dealing")
}

test "a second request replaces the first, and just one street opens" {
  set_time_limit(2m)
  tab = open_page("/?puzzle=3")
  tab.click("Deal a {each("Downpour", "Drizzle")}")
  wait(0.3s)
  tab.click("Deal a Drizzle")
  expect tab.is_visible("Dealing a Drizzle…")
  expect 3 <= dealt_par(tab) <= 4
  address = tab.address()
  wait(10s)
  expect tab.address() == address
  tab.back()
  expect tab.address() == "/?puzzle=3"
}
