import test_tabs { css, wait }
import ./helpers { heading, open_page }

with test_tabs

test "a second Enter doesn't skip the win, and one after the card has shown opens the next puzzle" {
  set_time_limit(2m)
  tab = open_page("/?puzzle=1")
  tab.set_reduced_motion(each(false, true))
  tab.focus("Advance lane 2")
  for _ in 0..2 { tab.press("enter") }
  wait(1.5s)
  expect heading(tab) == "First Drops" and tab.texts(css(".victory h2")) == ["All blue in 1 move"]
  tab.press("enter")
  expect heading(tab) == "Mind the Gap"
}
