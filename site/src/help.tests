import test_tabs { role }
import ./helpers { open_page }

with test_tabs

test "the help explains moves, a held finger, dead ends, deals, par and bests" {
  tab = open_page("/")
  tab.click("How to play")
  for words in [
    "tries the lane above first",
    "for half a second or more, and lifting it makes no move.",
    "In a dead end it lights Undo",
    "a Shower (5 or 6)",
    "250,000 arrangements",
    "if Watch made any",
    "Streets won",
  ] {
    expect (words, tab.has_text(role(:dialog), words)) == (words, true)
  }
}
