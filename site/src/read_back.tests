// Reads what the page says of a street as a player would, and holds it against the plain model.
import test_tabs { BrowserTab, css }
import ./helpers { ask_for_hint, moves_in, open_page, play, reasons, verdicts, win_by_hints }
import ./rules/model
import ./rules/notation
import ./rules/samples { roundabout, sample_street }

with test_tabs

const colors: List<Text> = ["red", "yellow", "blue"]

// The lanes in a sentence such as "Advance 2, 1.", counted from 0 as the model counts them.
fn lanes_in(sentence: Str) -> List<Int> {
  numbers = sentence.cut('.').0.replace("Advance ", "").replace(",", "")
  numbers.words().list().map(number => (number.to_int() else panic("{number} isn't a lane")) - 1)
}

// This covers the whole screen, so it would notice the word in a place that no claim covers.
fn times_said(tab: BrowserTab, word: Str) -> Int {
  tab.screen().lower_ascii().split_text(word).list().size - 1
}

// The hints have to count down from `moves`, and win in the color that the last one names.
fn expect_hints_to_win_in(tab: BrowserTab, moves: Int) {
  taken = win_by_hints(tab)
  expect taken.size == moves
  var color = ""
  for done, hint in taken {
    expect hint.ends_with(" in {(moves - done).with_noun("move")}.")
    color = colors.first_where(it => hint.contains(" all {it} ")) else panic("{hint} has no color")
  }

  expect tab.is_visible("All {color} in {moves.with_noun("move")}")
}

test "the ledger, the hints and the workshop all agree with the model" {
  set_time_limit(5m)
  tab = open_page("/")
  var kinds = Set<Text>()
  for seed in 0..24 {
    code = notation.write(sample_street(u32(seed), max_lanes: 3, max_length: 3))
    moves_to = model.arrangements(code)
    ruled_out = colors.map(it => model.is_ruled_out(code, it[0]))
    fewest = colors.map(it => model.fewest_moves(moves_to, it[0]))

    tab.visit("/?street={code}")
    expect tab.texts(css(".verdict")).map(it => it == "Impossible") == ruled_out
    expect times_said(tab, "impossible") == ruled_out.count(it => it)
    if fewest.filter_map(it => it).min() is some(moves) {
      if moves > 0 { expect_hints_to_win_in(tab, moves) }
      kinds.add("won")
    } else if ruled_out.all(it => it) {
      expect ask_for_hint(tab) == "The remainders prove that every color is impossible here."
      kinds.add("ruled out")
    } else {
      expect ask_for_hint(tab) == "Dead end. This street can't be won, even from its start."
      kinds.add("run out")
    }

    tab.click("Examine or change it")
    (words, grounds) = (verdicts(tab), reasons(tab))
    expect times_said(tab, "impossible") == ruled_out.count(it => it)
    for index, color in colors {
      if fewest[index] is some(moves) {
        expect words[index] == moves.with_noun("move")
        if moves == 0 { continue }
        route = lanes_in(grounds[index])
        expect route.size == moves and model.wins(code, route, color[0])
        expect grounds[index].ends_with(" No route is shorter.")
      } else if ruled_out[index] {
        expect words[index] == "Impossible"
      } else {
        expect words[index] == "No route found"
        expect grounds[index].ends_with("({moves_to.size.with_commas()} in all).")
      }
    }
  }

  expect kinds.size == 3
}

test "a route of 80 moves is spelled out, and can be followed" {
  set_time_limit(5m)
  tab = open_page("/?street={roundabout}")
  tab.click("Examine or change it")
  expect verdicts(tab) == ["Impossible", "Impossible", "80 moves"]
  grounds = reasons(tab)[2]
  expect lanes_in(grounds).size == 80 and model.wins(roundabout, lanes_in(grounds), 'b')
  expect grounds.ends_with(" The shortest route is undecided, but takes at least 11 moves.")
}

test "hints that begin at 80 moves always count down, take a short cut, and win" {
  set_time_limit(5m)
  tab = open_page("/?street={roundabout}")
  promises = win_by_hints(tab).map(hint => moves_in(hint))
  expect promises[0] == 80 and promises.last() == 1 and promises.size < 20
  expect tab.is_visible("All blue in {promises.size} moves")
}

test "anywhere along the workshop's route, a hint does at least as well as the rest of it" {
  set_time_limit(5m)
  tab = open_page("/?street={each(roundabout, "Wb__bb_r-W___rrr_-E_yyyby_")}")
  tab.click("Examine or change it")
  _ = verdicts(tab)
  grounds = reasons(tab).first_where(it => it.contains("is undecided")) else panic("all is decided")
  route = lanes_in(grounds)
  tab.click("Play this street")
  for done, lane in route {
    if done % 12 == 6 { expect moves_in(ask_for_hint(tab)) <= route.size - done }

    play(tab, [lane + 1])
  }

  expect tab.is_visible(css(".victory"))
}
