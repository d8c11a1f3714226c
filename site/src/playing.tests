import test_tabs { css }
import ./helpers { open_page, play, score, street_in_play }

with test_tabs

test "a game goes on after a reload, with its Undo, until another street is opened" {
  set_time_limit(2m)
  tab = open_page("/?puzzle=8")
  play(tab, [1, 2, 3])
  tab.reload()
  expect score(tab)[0] == "Moves 3" and street_in_play(tab) == "E_yy__-Wy_yby-E__yb_-W_r_b_"
  tab.click("Undo")
  expect score(tab)[0] == "Moves 2" and street_in_play(tab) == "E_yy__-Wy_yry-E_yy__-W_r_b_"
  tab.reload()
  expect score(tab)[0] == "Moves 2" and street_in_play(tab) == "E_yy__-Wy_yry-E_yy__-W_r_b_"

  if each(true, false) {
    for link in ["Puzzle 7: Sunshower", "Puzzle 8: Market Day"] { tab.click(link) }
  } else {
    for address in ["/?puzzle=7", "/?puzzle=8"] { tab.visit(address) }
  }

  expect score(tab)[0] == "Moves 0"
}
