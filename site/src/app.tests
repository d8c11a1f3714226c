import test_tabs { open_tab, wait }
import ./pixels { painted }

with test_tabs

test "the first street is painted spot for spot" {
  tab = open_tab("/")
  wait(100ms)
  expect painted(tab, 3, 6) == "r_y_r_-_y_r_y-_b__b_"
}
