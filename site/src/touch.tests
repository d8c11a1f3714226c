// Which presses on a lane make its move, and which only look at it.
import test_tabs { css, wait }
import ./helpers { letter_at, open_page, score, street_in_play }

with test_tabs

test "a held finger only previews a move, and a tap or a held mouse button makes it" {
  set_time_limit(2m)
  tab = open_page("/?puzzle=2")
  tab.finger_down("Advance lane 1", 100.0, 20.0)
  wait(1s)

  // The second yellow would step above the blue.
  expect letter_at(tab, 2, 2.04, 1.04) == "r"
  tab.finger_up()
  wait(1s)
  expect score(tab)[0] == "Moves 0" and street_in_play(tab) == "Eyyr_-E__b_"
  expect letter_at(tab, 2, 2.04, 1.04) == "_" and tab.count(css(".aimed")) == 0

  tab.tap("Advance lane 1")
  expect score(tab)[0] == "Moves 1" and street_in_play(tab) == "E_yrr-E__r_"

  tab.click("Restart")
  tab.hover("Advance lane 1")
  tab.pointer_down()
  wait(1s)
  tab.pointer_up()
  expect score(tab)[0] == "Moves 1"
}
