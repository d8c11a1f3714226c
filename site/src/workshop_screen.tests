import test_tabs { BrowserTab, css }
import ./helpers { heading, open_page, painted, par_words, play, score, verdicts }

with test_tabs

const workshop = "/?workshop=open"

// The draft's code, as Play puts it in the address.
fn draft(tab: BrowserTab) -> Text {
  tab.click("Play this street")
  code = tab.address().replace("/?street=", "")
  tab.back()
  code
}

test "a street can be laid out, and then played" {
  set_time_limit(2m)
  tab = open_page("/")
  tab.click("Lay out a street")
  for control in ["Clear", "Fewer lanes", "Fewer spots"] { tab.click(control) }
  expect tab.texts(css("output")) == ["2 lanes", "4 spots"] and tab.is_disabled("Fewer lanes")
  tab.click("Lane 1, spot 1")
  expect tab.is_disabled("Play this street")
  for control in ["Blue", "Lane 2, spot 4", "Turn lane 2 about"] { tab.click(control) }
  expect painted(tab, 2, 4) == "r___-___b"

  tab.click("Play this street")
  expect tab.address() == "/?street=Er___-E___b" and heading(tab) == "A Side Street"
  play(tab, [2])
  expect tab.is_visible("All yellow in 1 move")

  // Playing it again starts afresh, and playing hasn't changed the draft.
  tab.click("Lay out a street")
  tab.click("Play this street")
  _ = par_words(tab)
  expect tab.address() == "/?street=Er___-E___b" and score(tab) == ["Moves 0", "Par 1", "Best 1"]
}

test "the largest street can be laid out, and needs two colors to be played or shared" {
  set_time_limit(2m)
  tab = open_page(workshop)
  for _ in 0..2 { tab.click("More lanes") }
  for _ in 0..3 { tab.click("More spots") }
  expect tab.is_disabled("More lanes") and tab.is_disabled("More spots")
  tab.click("Clear")
  tab.press("b")
  tab.click("Lane 5, spot 8")
  expect tab.is_visible("A street needs two colors before it can be played.")
  expect tab.is_disabled("Copy link")
  tab.press("y")
  tab.click("Lane 4, spot 1")
  expect verdicts(tab) == ["1 move", "Impossible", "Impossible"]
  expect draft(tab) == "E________-W________-E________-Wy_______-E_______b"
}

test "a spot is repainted by another color, and cleared by its own or by Gap" {
  set_time_limit(2m)
  tab = open_page(workshop)
  for control in ["Lane 1, spot 2", "Lane 1, spot 4", "Gap", "Lane 3, spot 2"] {
    tab.click(control)
  }

  expect draft(tab) == "E_r___-Wr_y__-E___b_"
}

test "Undo brings back what Clear, Shuffle and a smaller size took" {
  set_time_limit(2m)
  tab = open_page(workshop)
  for control in ["Fewer spots", "Fewer spots", "Shuffle", "Clear", "Clear"] { tab.click(control) }
  for _ in 0..4 { tab.click("Undo") }
  expect tab.is_disabled("Undo")
  expect draft(tab) == "E_b_r_-Wr_y__-E_y_b_"
}

test "the draft outlasts a reload, and Undo leaves another tab's work alone" {
  set_time_limit(2m)
  tab = open_page(workshop)
  tab.click("More lanes")
  tab.reload()
  tab.click("More spots")
  open_page(workshop).click("Lane 4, spot 6")
  expect tab.is_disabled("Undo")
  expect draft(tab) == "E_b_r__-Wr_y___-E_y_b__-W_____r"
}

test "a game in progress waits while a street is laid out" {
  set_time_limit(2m)
  tab = open_page("/?puzzle=5")
  play(tab, [2, 3])
  tab.click("Lay out a street")
  tab.click("Play")
  expect heading(tab) == "Caught Between" and score(tab)[0] == "Moves 2"
}

test "a friend can play a copied link, and take the street to their own workshop" {
  set_time_limit(2m)
  tab = open_page(workshop)
  tab.click("Turn lane 1 about")
  tab.click("Copy link")
  expect tab.is_visible("Copied a link to your street.")
  link = tab.copied() else ""
  expect link.starts_with("http") and link.ends_with("/?street=W_b_r_-Wr_y__-E_y_b_")

  tab.visit("/?street=Er__-W_b_")
  play(tab, [1])
  tab.click("Examine or change it")
  expect draft(tab) == "Er__-W_b_"
  tab.click("Undo")
  expect draft(tab) == "W_b_r_-Wr_y__-E_y_b_"
}

test "a street can still be laid out when the browser won't save it" {
  set_time_limit(2m)
  tab = open_page(workshop)
  tab.set_storage_full(true)
  tab.click("Lane 1, spot 1")
  tab.click("Lane 1, spot 3")
  expect tab.texts(css(".count"))[0] == "4 red, remainder 1"

  // Nothing is saved, so nothing saved is at stake, and another street can still be examined.
  for control in ["Play this street", "Lay out a street", "Clear", "Play", "Examine or change it"] {
    tab.click(control)
  }

  expect tab.address() == workshop and tab.texts(css(".count"))[0] == "4 red, remainder 1"
  tab.click("Bring back street 1")
  expect tab.texts(css(".count"))[0] == "0 red, remainder 0"
}

test "someone's own street outlasts a look at a friend's, in a tab that's then closed" {
  set_time_limit(2m)
  tab = open_page(workshop)
  tab.click("Lane 1, spot 1")
  friends = open_page("/?street=Er__-W_b_")
  friends.click("Examine or change it")
  friends.close()

  tab.reload()
  expect draft(tab) == "Er__-W_b_"
  tab.click("Bring back street 1")
  expect draft(tab) == "Erb_r_-Wr_y__-E_y_b_"
}
