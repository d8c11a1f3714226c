// Where a hint's words go, on screens of every shape.
import test_tabs { BrowserTab, css, wait }
import ./helpers { ask_for_hint, open_page, play }

with test_tabs

fn expect_hint_in_sight(tab: BrowserTab, width: Int, height: Int) {
  words = tab.bounding_box(css(".hint"))
  is_on_screen = words.x >= 0.0
    and words.y >= 0.0
    and words.x + words.width <= F64(width)
    and words.y + words.height <= F64(height)
  covered = tab.bounding_boxes(css("button, a")).count(control => control.overlaps(words))
  expect (width, height, is_on_screen, covered) == (width, height, true, 0)
}

fn scroll_just_to_hint(tab: BrowserTab, height: Int) {
  button = tab.bounding_box("Hint")
  tab.scroll_by(css("h1"), 0.0, max(0.0, (button.y + button.height - F64(height)).ceil()))
  wait(1s)
}

test "on a phone on its side, a hint covers none of five lanes" {
  set_time_limit(5m)
  tab = open_page("/?puzzle=12")
  tab.resize(915, 412)
  play(tab, [4])
  expect ask_for_hint(tab).ends_with("Undo 1 move.")
  expect_hint_in_sight(tab, 915, 412)
}

test "a hint shows when its button is at the screen's lower edge" {
  set_time_limit(2m)
  (width, height) = each((375, 553), (844, 390))
  tab = open_page("/?street=E_yrr-E__r_-E____-E____")
  tab.resize(width, height)
  scroll_just_to_hint(tab, height)
  tab.tap("Hint")
  wait(1s)
  expect tab.is_visible("Dead end. This street can't be won, even from its start.")
  expect_hint_in_sight(tab, width, height)
}
