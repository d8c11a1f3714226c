import test_tabs { role }
import ./helpers { card, heading, open_page, par_words, play, score }

with test_tabs

test "a link can name a street of its own, which gets a par" {
  set_time_limit(2m)
  tab = open_page("/?street=Er__-W_b_")
  _ = par_words(tab)
  expect score(tab) == ["Moves 0", "Par 1"]
  play(tab, [2])
  expect card(tab) == "All yellow in 1 move That's the fewest possible."
}

test "a link that names nothing says so, and shows a puzzle" {
  set_time_limit(2m)
  tab = open_page(each("/?puzzle=0", "/?puzzle=13", "/?street=Eryb-Er"))
  expect tab.has_text(role(:alert), "That link doesn't lead to a street")
  expect heading(tab) == "First Drops"
}
