import test_tabs
import ./helpers { open_page, play }

with test_tabs

test "sound is off at first, is remembered, and doesn't get in a game's way" {
  tab = open_page("/?puzzle=2")
  expect tab.attribute("Sound", "aria-pressed") == "false"
  tab.click("Sound")
  tab.reload()
  expect tab.attribute("Sound", "aria-pressed") == "true"
  play(tab, [2, 1])
  expect tab.is_visible("All yellow in 2 moves")
}
