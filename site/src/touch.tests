// Which presses on a lane make its move, and which only look at it.
import random
import test_tabs { css, wait }
import ./helpers { letter_at, open_page, score, street_in_play }
import ./rules/model

with test_tabs

test "a held finger only previews a move, and a tap or a held mouse button makes it" {
  set_time_limit(2m)
  tab = open_page("/?puzzle=2")
  tab.finger_down("Advance lane 1", 100.0, 20.0)
  wait(1s)

  // The second yellow would step above the blue.
  expect letter_at(tab, 2, 2.04, 1.04) == "r"
  tab.finger_up()
  wait(1s)
  expect score(tab)[0] == "Moves 0" and street_in_play(tab) == "Eyyr_-E__b_"
  expect letter_at(tab, 2, 2.04, 1.04) == "_" and tab.count(css(".aimed")) == 0

  tab.tap("Advance lane 1")
  expect score(tab)[0] == "Moves 1" and street_in_play(tab) == "E_yrr-E__r_"

  tab.click("Restart")
  tab.hover("Advance lane 1")
  tab.pointer_down()
  wait(1s)
  tab.pointer_up()
  expect score(tab)[0] == "Moves 1"
}

type Gesture = finger | interrupted_finger | mouse | enter | hover | focus

test "in any run of gestures, each press makes its move, and no look does" {
  set_time_limit(5m)

  // No color can win here, so every press counts.
  var code = "Err_b-Wr_r_-E__r_", moves = 0
  tab = open_page("/?street={code}")
  var dice = random.new(each(u32(1), u32(2)))
  for _ in 0..40 {
    lane = dice.below(3)
    target = "Advance lane {lane + 1}"
    held = [0ms, 490ms, 500ms, 2s][dice.below(4)]

    // A finger has half the turns, so that each other gesture often follows one.
    gesture = Gesture.all.get(dice.below(10)) else :finger
    match gesture {
      :finger | :interrupted_finger => {
        tab.finger_down(target, 100.0, 20.0)
        wait(held)
        if gesture is :finger { tab.finger_up() } else { tab.cancel_touch() }
      }
      :mouse => {
        tab.hover(target)
        tab.pointer_down()
        wait(held)
        tab.pointer_up()
      }
      :enter => tab.press_in(target, "enter")
      :hover => tab.hover(target)
      :focus => tab.focus(target)
    }

    is_press = gesture is :mouse | :enter or (gesture is :finger and held < 500ms)
    if is_press {
      code = model.plain_move(code, lane)
      moves += 1
    }

    expect (gesture, held, score(tab)[0]) == (gesture, held, "Moves {moves}")
    expect street_in_play(tab) == code
    if not is_press and gesture is :finger | :interrupted_finger {
      expect tab.count(css(".aimed")) == 0
    }
  }
}

test "a second finger doesn't turn a look into a move, and Enter still moves afterward" {
  set_time_limit(2m)
  tab = open_page("/?puzzle=2")
  tab.finger_down("Advance lane 1", 100.0, 20.0)
  wait(1s)
  tab.finger_down("Advance lane {each(1, 2)}", 200.0, 20.0, finger: 2)
  for finger in each([1, 2], [2, 1]) { tab.finger_up(finger: finger) }
  expect score(tab)[0] == "Moves 0"
  tab.press_in("Advance lane 2", "enter")
  expect score(tab)[0] == "Moves 1"
}
