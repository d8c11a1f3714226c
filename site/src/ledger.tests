import test_tabs { css }
import ./helpers { open_page }

with test_tabs

test "the ledger's counts follow the moves, and its verdicts stay" {
  tab = open_page("/")
  expect tab.texts(css(".count"))
    == ["3 red, remainder 0", "3 yellow, remainder 0", "2 blue, remainder 2"]
  expect tab.texts(css(".verdict")) == ["Impossible", "Impossible", "Not ruled out"]

  tab.click("Advance lane 3")
  expect tab.texts(css(".count"))
    == ["5 red, remainder 2", "2 yellow, remainder 2", "1 blue, remainder 1"]
  expect tab.texts(css(".verdict")) == ["Impossible", "Impossible", "Not ruled out"]
  expect tab.count(css(".is-red .three")) == 1 and tab.count(css(".is-red .over")) == 2
  expect tab.count(css(".is-blue .three")) == 0 and tab.count(css(".is-blue .over")) == 1
}

test "the ledger can rule out every color, or none, and marks those that are left" {
  tab = open_page("/?street=Err_-E__b")
  expect tab.texts(css(".verdict")) == ["Impossible", "Impossible", "Impossible"]
  expect tab.count(css(".possible")) == 0

  // No route reaches any color here, but it isn't the remainders that say so.
  tab.visit("/?street=Ery_-E___-E__b")
  expect tab.texts(css(".verdict")) == ["Not ruled out", "Not ruled out", "Not ruled out"]

  tab.visit("/?street=Errr_-Ey___")
  expect tab.texts(css(".verdict")) == ["Impossible", "Not ruled out", "Impossible"]
  expect tab.texts(css(".possible .count")) == ["1 yellow, remainder 1"]
}

test "the key gives the third color for each two" {
  tab = open_page("/")
  expect tab.texts(css(".recipes .sr-only")) == [
    "Red and yellow both turn blue.",
    "Red and blue both turn yellow.",
    "Yellow and blue both turn red.",
  ]
  for index, third in ["blue", "yellow", "red"] {
    expect tab.count(css(".recipes li:nth-child({index + 1}) .arrow ~ .is-{third}")) == 2
    expect tab.count(css(".recipes li:nth-child({index + 1}) .is-{third}")) == 2
  }
}
