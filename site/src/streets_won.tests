import test_tabs { BrowserTab, css, wait }
import ./helpers { card, open_page, par_words, play, score, street_in_play, streets_won }
import ./rules/notation
import ./rules/samples { roundabout, roundabout_short_cut, sample_street }

with test_tabs

fn win(tab: BrowserTab, code: Str, lanes: [Int]) {
  tab.visit("/?street={code}")
  _ = par_words(tab)
  play(tab, lanes)
}

test "a street is listed once, with its best, and a star when that equals par" {
  set_time_limit(2m)
  code = "Wr__ry_-Er_____-W__b_yy-E_r__y_"
  long_way = [3, 3, 3, 2, 2, 3, 2, 2, 2, 1, 3, 4, 3]
  tab = open_page("/")
  win(tab, code, long_way)
  expect card(tab) == "All yellow in 13 moves It can be done in 8."
    and tab.is_visible("New Downpour")
  expect streets_won(tab) == ["{code} Best 13"]

  tab.click("Play again")
  play(tab, [3, 2, 4, 3, 2, 2, 4, 1])
  expect card(tab) == "All red in 8 moves That's the fewest possible."
  expect streets_won(tab) == ["{code} Best 8 with a star"]

  tab.click("Play again")
  play(tab, long_way)
  expect score(tab) == ["Moves 13", "Par 8", "Best 8"]
  expect streets_won(tab) == ["{code} Best 8 with a star"]
}

const earlier = "Er__r-Er_y_-Er_br"
const later = "Wbrr_-Wyrry-E__b_"

fn starred(codes: [Str]) -> List<Text> { codes.map(code => "{code} Best 3 with a star") }

test "tabs agree on the list, and a street that's removed stays so when its won game is reloaded" {
  set_time_limit(2m)
  tab = open_page("/")
  win(tab, earlier, [1, 3, 2])
  expect par_words(tab) == "This one is a Drizzle, with a par of 3 moves."
  win(tab, later, [2, 1, 2])
  expect par_words(tab) == "This one is a Drizzle, with a par of 3 moves."
  other = open_page("/")
  expect streets_won(other) == starred([later, earlier])

  tab.click("Remove street 1")
  tab.reload()
  _ = par_words(tab)
  expect streets_won(tab) == starred([earlier]) and streets_won(other) == starred([earlier])
  expect score(tab) == ["Moves 3", "Par 3"] and tab.is_visible(css(".victory"))
}

test "a press opens a street, and any win there puts it first in every tab" {
  set_time_limit(2m)
  (tab, other) = (open_page("/"), open_page("/"))
  win(tab, earlier, [1, 3, 2])
  win(other, later, [2, 1, 2])
  other.click("Street 2, best 3, at par")
  expect street_in_play(other) == earlier and streets_won(other) == starred([later, earlier])
  play(other, [1, 3, 2])
  expect streets_won(other) == starred([earlier, later])
  expect streets_won(tab) == starred([earlier, later])
  tab.reload()
  expect streets_won(tab) == starred([earlier, later])
}

test "the star comes when par is settled, even on a later visit, and brings back nothing removed" {
  set_time_limit(5m)
  tab = open_page("/?street={roundabout}")
  play(tab, roundabout_short_cut)
  expect streets_won(tab) == ["{roundabout} Best 11"]
  meanwhile = each("stay", "leave", "remove")
  if meanwhile == "remove" { tab.click("Remove street 1") }
  if meanwhile == "leave" {
    tab.click("Puzzle 1: First Drops")
    wait(5s)
    tab.click("Street 1, best 11")
  }

  _ = par_words(tab)
  tab.visit("/")
  expect streets_won(tab).join("")
    == if meanwhile == "remove" { "" } else { "{roundabout} Best 11 with a star" }
}

test "200 streets take little room, and the last can be opened and removed, also on a phone" {
  set_time_limit(5m)
  codes = List.filled_by(200, seed => notation.write(sample_street(u32(seed))))
  tab = open_page("/")
  bests = codes.map(code => "\"{code}\":12").join(",")
  tab.store(:local, "records", `{"fewest_moves":{BESTS}}`.replace("BESTS", bests))
  (width, height) = each((1280, 800), (360, 740))
  tab.resize(width, height)
  expect tab.count(css(".streets-won li")) == 200
  expect tab.bounding_box(css(".streets-won")).height < F64(height) / 2.0
  expect not tab.overflows_horizontally(css("html"))
    and not tab.overflows_horizontally(css("aside"))
  expect tab.bounding_box("Remove street 200").width >= 32.0

  tab.click("Street 200, best 12")
  wait(1s)
  expect street_in_play(tab) == codes[0] and tab.bounding_box(css("#board")).y > 0.0
  tab.click("Remove street 200")
  expect tab.count(css(".streets-won li")) == 199
    and score(tab).all(it => not it.starts_with("Best"))
}
