import test_tabs { css, wait }
import ./helpers { heading, open_page }

with test_tabs

test "a second Enter doesn't skip the win, and one after the card has shown opens the next puzzle" {
  set_time_limit(2m)
  tab = open_page("/?puzzle=1")
  tab.set_reduced_motion(each(false, true))
  tab.focus("Advance lane 2")
  for _ in 0..2 { tab.press("enter") }
  wait(1.5s)
  expect heading(tab) == "First Drops" and tab.texts(css(".victory h2")) == ["All blue in 1 move"]
  tab.press("enter")
  expect heading(tab) == "Mind the Gap"
}

test "however a game is won, no key reaches the card until it shows, and then they all can" {
  set_time_limit(2m)
  tab = open_page(each("/?puzzle=1", "/?street=Er_y_r_-W_y_r_y-E_b__b_"))
  for way in ["click", "enter", "space", "2"] {
    if way == "click" { tab.click("Advance lane 2") } else { tab.press_in("Advance lane 2", way) }

    // A key goes where the focus is. The card lies between the lanes and the toolbar.
    for _ in 0..3 {
      for key in ["tab", "tab", "tab", "shift+tab", "shift+tab", "shift+tab"] {
        expect (way, tab.count(css(".victory :focus"))) == (way, 0)
        tab.press(key)
      }

      wait(440ms)
    }

    tab.press_in("Advance lane 3", "tab")
    expect tab.is_focused("Play again")
    tab.press("enter")
    expect tab.count(css(".victory")) == 0
  }
}
