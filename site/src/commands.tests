import test_tabs { role, wait }
import ./helpers { open_page, score }

with test_tabs

test "a puzzle can be played by keys alone" {
  tab = open_page("/?puzzle=3")
  for key in ["1", "3", "2", "z"] { tab.press(key) }
  expect score(tab)[0] == "Moves 1"
  tab.press("r")
  tab.press("h")
  wait(1s)
  expect tab.is_visible("Advance lane 2. That leads to all red in 3 moves.")
  for key in ["2", "1", "1"] { tab.press(key) }
  expect tab.is_visible("All red in 3 moves")
  wait(1.5s)
  tab.press("enter")
  expect tab.address() == "/?puzzle=4"
}

test "the workshop has keys of its own, and they leave the game alone" {
  tab = open_page("/")
  tab.press("3")
  tab.click("Lay out a street")
  for key in ["r", "1", "y"] { tab.press(key) }
  tab.click("Lane 1, spot 1")
  expect tab.attribute("Lane 1, spot 1", "aria-description") == "yellow"
  tab.press("z")
  expect tab.attribute("Lane 1, spot 1", "aria-description") == "gap"
  tab.click("Play")
  expect score(tab)[0] == "Moves 1"
}

test "no move is made behind the help" {
  tab = open_page("/")
  tab.click("How to play")
  expect tab.is_visible(role(:dialog))
  tab.press("3")
  tab.press("escape")
  expect not tab.is_visible(role(:dialog)) and score(tab)[0] == "Moves 0"
}
