import test_tabs { css, wait }
import ./helpers { letter_at, opacity_at, open_page, painted, score }

with test_tabs

test "the first street is painted spot for spot" {
  set_time_limit(2m)
  tab = open_page("/")
  expect painted(tab, 3, 6) == "r_y_r_-_y_r_y-_b__b_"
  expect score(tab) == ["Moves 0", "Par 1"]
  expect tab.is_disabled("Undo") and tab.is_disabled("Restart")
}

test "a move is painted and counted, and Undo and Restart take moves back" {
  set_time_limit(2m)
  tab = open_page("/")
  tab.click("Advance lane 3")
  expect painted(tab, 3, 6) == "r_y_r_-_y_r_r-__b__r"
  expect tab.attribute("Advance lane 2", "aria-description")
    == "Walks left: gap, yellow, gap, red, gap, red"
  tab.click("Advance lane 1")
  expect painted(tab, 3, 6) == "_b_b_r-_b_b_r-__b__r"
  expect score(tab)[0] == "Moves 2"

  tab.click("Undo")
  expect painted(tab, 3, 6) == "r_y_r_-_y_r_r-__b__r"
  expect score(tab)[0] == "Moves 1"
  tab.click("Advance lane 3")
  tab.click("Restart")
  expect painted(tab, 3, 6) == "r_y_r_-_y_r_y-_b__b_"
  expect score(tab)[0] == "Moves 0"
}

test "presses that come faster than the animation all count" {
  set_time_limit(2m)
  tab = open_page("/")
  for lane in [3, 1, 3] { tab.click("Advance lane {lane}") }
  tab.click("Undo")
  expect score(tab)[0] == "Moves 2"
  expect painted(tab, 3, 6) == "_b_b_r-_b_b_r-__b__r"
}

test "pointing at a lane shows the color of each pair that it would make, and makes no move" {
  set_time_limit(2m)
  tab = open_page("/")
  tab.hover("Advance lane 3")
  wait(1s)

  // The blue in the fifth spot would step under the last yellow. The other blue would meet nobody.
  expect letter_at(tab, 3, 5.04, 2.04) == "r" and letter_at(tab, 3, 2.04, 2.04) == "_"

  tab.hover("Advance lane 2")
  wait(1s)
  expect [1.04, 3.04, 5.04].map(x => letter_at(tab, 3, x, 1.04)).join("") == "bbb"
  expect letter_at(tab, 3, 5.04, 2.04) == "_"

  tab.hover(css("h1"))
  expect painted(tab, 3, 6) == "r_y_r_-_y_r_y-_b__b_"
  expect letter_at(tab, 3, 1.04, 1.04) == "_"
}

test "with reduced motion, a move is painted at once" {
  set_time_limit(2m)
  tab = open_page("/")
  tab.set_reduced_motion(true)
  tab.set_frame_rate(30)
  wait(1s)
  tab.click("Advance lane 3")
  wait(100ms)
  expect letter_at(tab, 3, 5.6, 2.6) == "r"
}

test "a preview rings the walker who goes round the loop, and the neighbor at the other end" {
  set_time_limit(2m)
  tab = open_page("/?street=E__r-Ey__")
  tab.hover("Advance lane 1")
  wait(1s)
  expect [0.5, 1.5, 2.5].map(x => letter_at(tab, 2, x, 0.03)).join("") == "__b"
  expect [0.5, 1.5, 2.5].map(x => letter_at(tab, 2, x, 1.97)).join("") == "b__"
}

test "the signs and the arrows in the road give each lane's number and its way" {
  set_time_limit(2m)
  tab = open_page("/?street=E__r-W__y")
  expect tab.texts(css(".sign:first-child")) == ["1", "2"]

  // These are the heads of the icons that point right and left.
  expect tab.count(css(".lane:first-child [d*='12 5l7 7-7 7']")) == 1
  expect tab.count(css(".lane:last-child [d*='12 19l-7-7 7-7']")) == 1

  // The rain hangs still for this, so that no ripple happens to cross the pixels.
  tab.set_reduced_motion(true)
  wait(1s)
  expect [0.445, 0.555].map(x => opacity_at(tab, 2, x, 0.5) > 50) == [false, true]
  expect [0.445, 0.555].map(x => opacity_at(tab, 2, x, 1.5) > 50) == [true, false]
}
