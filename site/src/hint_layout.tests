// Where a hint's words go, on screens of every shape.
import test_tabs { BoundingBox, BrowserTab, becomes_true, css, wait }
import ./helpers { ask_for_hint, open_page, play }
import ./rules/samples { roundabout }

with test_tabs

fn expect_hint_in_sight(tab: BrowserTab, width: Int, height: Int) {
  words = tab.bounding_box(css(".hint"))
  is_on_screen = words.x >= 0.0
    and words.y >= 0.0
    and words.x + words.width <= F64(width)
    and words.y + words.height <= F64(height)

  // The notes count as a whole, since their buttons still have boxes when scrolled out of sight.
  covered = tab.bounding_boxes(css(".page > header, .lane, .toolbar, aside"))
    .count(it => it.overlaps(words))
  expect (width, height, is_on_screen, covered) == (width, height, true, 0)
}

fn scroll_just_to_hint(tab: BrowserTab, height: Int) {
  button = tab.bounding_box("Hint")
  tab.scroll_by(css("h1"), 0.0, max(0.0, (button.y + button.height - F64(height)).ceil()))
}

fn bottom(box: BoundingBox) -> F64 { box.y + box.height }

test "a hint lies below the lanes, above the notes or below the buttons, to suit the window" {
  set_time_limit(2m)
  tab = open_page("/?puzzle=2")
  tab.resize(1280, 800)
  play(tab, [1])
  _ = ask_for_hint(tab)
  (words, picture) = (css(".hint"), css("a[href$='puzzle=2'] > svg:has(circle)"))
  expect bottom(tab.bounding_box("Advance lane 2")) <= tab.bounding_box(words).y
  expect bottom(tab.bounding_box(words)) <= tab.bounding_box("Hint").y and tab.is_visible(picture)

  tab.resize(1280, 720)
  expect bottom(tab.bounding_box(words)) <= tab.bounding_box(css(".briefing h2")).y
  expect not tab.is_visible(picture)

  tab.resize(390, 800)
  expect bottom(tab.bounding_box("Hint")) <= tab.bounding_box(words).y
}

test "on a phone on its side, a hint covers none of five lanes" {
  set_time_limit(5m)
  tab = open_page("/?puzzle=12")
  tab.resize(915, 412)
  play(tab, [4])
  expect ask_for_hint(tab).ends_with("Undo 1 move.")
  expect_hint_in_sight(tab, 915, 412)
}

test "a hint shows when its button is at the screen's lower edge" {
  set_time_limit(2m)
  (width, height) = each((375, 553), (844, 390))
  tab = open_page("/?street=E_yrr-E__r_-E____-E____")
  tab.resize(width, height)
  scroll_just_to_hint(tab, height)
  tab.tap("Hint")
  wait(1s)
  expect tab.is_visible("Dead end. This street can't be won, even from its start.")
  expect_hint_in_sight(tab, width, height)
}

// The smallest, some phones and windows, and both sides of each size at which the styles change.
const screens: List<(Int, Int)> = [
  (320, 480), (480, 320), (400, 480), (401, 480), (560, 320), (561, 320), (667, 375), (860, 320),
  (860, 1100), (861, 320), (861, 759), (861, 760), (1024, 600), (1280, 760), (2560, 400),
]

test "on any screen, wherever it's scrolled to, the longest hints are in sight and cover nothing" {
  set_time_limit(10m)
  (address, lanes, wording): (Text, List<Int>, Text) = each(
    ("/?puzzle=12", [4], "there's a route further back"),
    ("/?street={roundabout}-W________-W________", [], "route is undecided"),
  )

  tab = open_page(address)
  play(tab, lanes)
  expect ask_for_hint(tab).contains(wording)
  for index, (width, height) in screens {
    tab.resize(width, height)
    tab.press_in(if index % 2 == lanes.size { "Sound" } else { "Puzzle 1: First Drops" }, "h")
    expect_hint_in_sight(tab, width, height)
  }
}

test "an answer that's longer than the wait for it comes into sight, and moves no button" {
  set_time_limit(5m)
  (width, height) = each((320, 480), (480, 320), (861, 320))
  tab = open_page("/?street={roundabout}")
  tab.resize(width, height)
  scroll_just_to_hint(tab, height)
  tab.tap("Hint")
  before = tab.bounding_boxes(css(".lane, .toolbar .row"))
  expect tab.is_visible("Looking for a way…")
  expect becomes_true(30s, () => tab.has_text(css(".hint"), "80 moves"))
  expect_hint_in_sight(tab, width, height)
  expect tab.bounding_boxes(css(".lane, .toolbar .row")) == before
}

test "Undo stays in one place while its figure counts down" {
  set_time_limit(5m)
  (width, height) = each((320, 480), (844, 390), (915, 412))
  tab = open_page("/?puzzle=2")
  tab.resize(width, height)
  for _ in 0..10 { tab.press("1") }
  scroll_just_to_hint(tab, height)
  tab.tap("Hint")
  expect becomes_true(3s, () => tab.is_visible("Dead end. Undo 10 moves."))
  place = tab.bounding_box("Undo")
  for _ in 0..10 {
    tab.press("z")
    expect tab.bounding_box("Undo") == place
  }

  expect_hint_in_sight(tab, width, height)
}

// The widths are those where the toolbar is tight, and are less than a digit apart.
fn places_of_undo(tab: BrowserTab) -> List<BoundingBox> {
  var places = List<BoundingBox>()
  for narrowest in [561, 861] {
    for width in narrowest..narrowest + 150 by 14 {
      tab.resize(width, 1100)
      places.push(tab.bounding_box("Undo"))
    }
  }

  places
}

test "at no width does Undo move when the count of moves loses a digit" {
  set_time_limit(5m)
  tab = open_page("/?puzzle=2")
  for key in "21r1111111111h".chars { tab.press("{key}") }
  expect becomes_true(3s, () => tab.is_visible("Dead end. Undo 10 moves."))
  before = places_of_undo(tab)
  tab.press("z")
  expect places_of_undo(tab) == before
}
