import random
import test_tabs { BrowserTab, css, role, wait }
import ./helpers {
  card, heading, open_page, par_words, play, score, street_in_play, streets_won, verdicts,
  win_by_hints,
}
import ./rules/model

with test_tabs

test "a game goes on after a reload, with its Undo, until another street is opened" {
  set_time_limit(2m)
  tab = open_page("/?puzzle=8")
  play(tab, [1, 2, 3])
  tab.reload()
  expect score(tab)[0] == "Moves 3" and street_in_play(tab) == "E_yy__-Wy_yby-E__yb_-W_r_b_"
  tab.click("Undo")
  expect score(tab)[0] == "Moves 2" and street_in_play(tab) == "E_yy__-Wy_yry-E_yy__-W_r_b_"
  tab.reload()
  expect score(tab)[0] == "Moves 2" and street_in_play(tab) == "E_yy__-Wy_yry-E_yy__-W_r_b_"

  if each(true, false) {
    for link in ["Puzzle 7: Sunshower", "Puzzle 8: Market Day"] { tab.click(link) }
  } else {
    for address in ["/?puzzle=7", "/?puzzle=8"] { tab.visit(address) }
  }

  expect score(tab)[0] == "Moves 0"
}

test "at the bare address, a reload keeps a second try, and a new tab moves on" {
  set_time_limit(2m)
  tab = open_page("/")
  play(tab, [2])
  wait(1.5s)
  tab.click("Play again")
  play(tab, [3])
  tab.reload()
  expect heading(tab) == "First Drops" and score(tab) == ["Moves 1", "Par 1", "Best 1"]
  tab.click("Undo")
  expect score(tab)[0] == "Moves 0" and street_in_play(tab) == "Er_y_r_-W_y_r_y-E_b__b_"
  expect heading(open_page("/")) == "Mind the Gap"
}

test "the next puzzle's game outlasts a reload, and a visit to the bare address" {
  set_time_limit(2m)
  tab = open_page("/")
  play(tab, [2])
  wait(1.5s)
  tab.click("Next puzzle")
  play(tab, [2])
  tab.reload()
  expect heading(tab) == "Mind the Gap" and score(tab)[0] == "Moves 1"
  tab.visit("/")
  expect heading(tab) == "Mind the Gap" and score(tab)[0] == "Moves 1"
}

// Two of these are the same street, as a puzzle and as a link, and two are won in a move or two.
const links: List<(Text, Text)> = [
  ("/?puzzle=2", "Eyyr_-E__b_"),
  ("/?street=Eyyr_-E__b_", "Eyyr_-E__b_"),
  ("/?puzzle=8", "Erb___-Wyb_rr-E_yy__-W_r_b_"),
  ("/?street=Er__-W_b_", "Er__-W_b_"),
]

// `streets` has the start, and then the street after each move.
data Player { tab: BrowserTab, address: Text, streets: List<Text> }

test "each tab's street is the one that its moves lead to, whenever it's reloaded" {
  set_time_limit(5m)
  var dice = random.new(each(u32(1), u32(2)))
  var players = List.filled_by(2, _ => {
    Player { tab: open_page(links[2].0), address: links[2].0, streets: [links[2].1] }
  })

  for _ in 0..60 {
    edit player = players[dice.below(2)]
    last = copy player.streets[player.streets.size - 1]
    match dice.below(12) {
      0..=4 => {
        lane = dice.below(2)
        player.tab.press("{lane + 1}")
        if not "ryb".bytes.any(color => model.is_won(last, color)) {
          player.streets.push(model.plain_move(last, lane))
        }
      }
      5 => {
        player.tab.press("z")
        player.streets.truncate(max(1, player.streets.size - 1))
      }
      6 => {
        player.tab.press("r")
        player.streets.truncate(1)
      }
      7 => {
        (address, code) = links[dice.below(links.size)]
        player.tab.visit(address)
        if address != player.address {
          player = Player { tab: player.tab, address, streets: [code] }
        }
      }
      8 => {
        player.tab.click("Lay out a street")
        player.tab.reload()
        player.tab.click("Play")
      }
      else => player.tab.reload()
    }

    expect player.tab.address() == player.address
    expect score(player.tab)[0] == "Moves {player.streets.size - 1}"
    expect street_in_play(player.tab) == player.streets.last()
  }
}

fn game_in(tab: BrowserTab) -> (Text, Text, Text, Text) {
  (tab.address(), heading(tab), score(tab)[0], street_in_play(tab))
}

test "whatever the address, and whatever has been solved, a reload changes no street or game" {
  set_time_limit(10m)
  address = each("/", "/?from=a-friend", "/?street=broken", "/?puzzle=13")
  tab = open_page(address)
  var dice = random.new(u32(address.size))
  for _ in 0..8 {
    match dice.below(4) {
      0 => tab.press("{1 + dice.below(2)}")
      1 => {
        tab.press("r")
        _ = win_by_hints(tab)
      }
      2 => {
        other = open_page("/")
        _ = win_by_hints(other)
        other.close()
      }
      else => tab.press("r")
    }

    before = game_in(tab)
    if dice.below(3) == 0 {
      tab.click("Lay out a street")
      tab.reload()
      tab.back()
    } else {
      tab.reload()
    }

    expect game_in(tab) == before
  }
}

test "a watched route stays where a reload stopped it, and the workshop's buttons begin afresh" {
  set_time_limit(2m)
  tab = open_page("/?street=Wyy___-E_brr_-E_b___")
  for control in ["Advance lane 1", "Examine or change it"] { tab.click(control) }
  _ = verdicts(tab)
  tab.click("Watch the route to yellow")
  _ = par_words(tab)
  expect score(tab) == ["Moves 0", "Par 4"]

  // A phone reloads the tabs that are out of sight.
  tab.hide()
  wait(3s)
  tab.reload()
  tab.show()
  tab.set_frame_rate(2)
  wait(3s)
  expect score(tab) == ["Moves 2", "Par 4"] and not tab.is_visible(css(".hint"))

  for control in ["Lay out a street", "Play this street"] { tab.click(control) }
  tab.reload()
  _ = par_words(tab)
  expect score(tab) == ["Moves 0", "Par 4"]
}

test "a win earns nothing while any of Watch's moves count, even across a reload" {
  set_time_limit(2m)
  tab = open_page("/?street=Eyyr_-E__b_")
  tab.click("Examine or change it")
  _ = verdicts(tab)
  tab.click("Watch the route to yellow")
  wait(3s)
  expect card(tab).ends_with("This win doesn't count, since Watch made moves in it.")
  expect score(tab) == ["Moves 2", "Par 2"]

  tab.click("Undo")
  tab.reload()
  play(tab, [1])
  expect card(tab).starts_with("All yellow in 2 moves") and card(tab).contains("doesn't count")
  expect street_in_play(tab) == "E_yyy-E___y" and not tab.is_visible("Best")

  for _ in 0..2 { tab.click("Undo") }
  play(tab, [2, 1])
  _ = par_words(tab)
  expect card(tab) == "All yellow in 2 moves That's the fewest possible."
  expect score(tab) == ["Moves 2", "Par 2", "Best 2"]
  expect tab.is_visible("Puzzle 2: Mind the Gap, solved at par") and streets_won(tab).is_empty()
}

test "a game that an earlier page kept goes on, and counts if Watch can't have played in it" {
  set_time_limit(2m)
  (address, puzzle) = each(("/?puzzle=2", "1"), ("/?street=Eyyr_-E__b_", "null"))
  tab = open_page(address)
  kept = `{"puzzle":PUZZLE,"start":"Eyyr_-E__b_","moves":[1]}`.replace("PUZZLE", puzzle)
  tab.store(:session, "game", kept, is_heard: false)
  tab.reload()
  play(tab, [1])
  expect card(tab).starts_with("All yellow in 2 moves")
  expect card(tab).contains("doesn't count") == (puzzle == "null")
}

test "a second try that an earlier page kept goes on at the bare address" {
  set_time_limit(2m)
  tab = open_page("/")
  play(tab, [2])
  kept = `{"puzzle":0,"start":"Er_y_r_-W_y_r_y-E_b__b_","moves":[2],"watched":0}`
  tab.store(:session, "game", kept, is_heard: false)
  tab.reload()
  expect heading(tab) == "First Drops" and score(tab) == ["Moves 1", "Par 1", "Best 1"]
}

test "results with pars, and a game with its address, open as they were saved" {
  set_time_limit(2m)
  tab = open_page("/")
  records = `{"fewest_moves":{"Er_y_r_-W_y_r_y-E_b__b_":1,"Er__r-Er_y_-Er_br":3,"Wbrr_-Wyrry-E__b_":5},"pars":{"Er__r-Er_y_-Er_br":3,"Wbrr_-Wyrry-E__b_":3}}`
  kept = `{"puzzle":0,"start":"Er_y_r_-W_y_r_y-E_b__b_","moves":[2],"watched":0,"address":"/","first_puzzle":0}`
  tab.store(:local, "records", records)
  tab.store(:session, "game", kept, is_heard: false)
  tab.reload()
  expect heading(tab) == "First Drops" and score(tab) == ["Moves 1", "Par 1", "Best 1"]
  expect streets_won(tab) == ["Wbrr_-Wyrry-E__b_ Best 5", "Er__r-Er_y_-Er_br Best 3 with a star"]
  expect tab.stored(:local, "records") == records and tab.stored(:session, "game") == kept
}

test "a damaged game at the bare address gives way to the start of the same puzzle" {
  set_time_limit(2m)
  tab = open_page("/")
  play(tab, [2])
  kept = tab.stored(:session, "game") else panic("no game is kept")
  tab.store(:session, "game", kept.replace("[1]", "[9]"), is_heard: false)
  tab.reload()
  expect heading(tab) == "First Drops" and score(tab) == ["Moves 0", "Par 1", "Best 1"]
}

test "a kept game that's damaged gives way to the start, which plays as usual" {
  set_time_limit(2m)
  intact = `{"puzzle":1,"start":"Eyyr_-E__b_","moves":[1]}`
  tab = open_page("/?puzzle=2")
  for kept in [
    intact,
    "",
    intact.replace("]}", ""),
    intact.replace("[1]", "[1,2]"),
    intact.replace("[1]", "[1,-1]"),
    intact.replace("[1]", "[1,0.5]"),
    // The second of these moves wins.
    intact.replace("[1]", "[1,0,0]"),
    intact.replace("]}", `],"watched":2}`),
    intact.replace(":1,", ":12,"),
    intact.replace("Eyyr_", "Eyr__"),
    intact.replace("Eyyr_", "yyr"),
  ] {
    tab.store(:session, "game", kept, is_heard: false)
    tab.reload()
    if kept == intact {
      expect score(tab)[0] == "Moves 1" and street_in_play(tab) == "Eyyr_-E___b"
      continue
    }

    expect (kept, score(tab)[0], street_in_play(tab)) == (kept, "Moves 0", "Eyyr_-E__b_")
    play(tab, [1])
    expect street_in_play(tab) == "E_yrr-E__r_" and tab.count(role(:alert)) == 0
  }
}

test "when nothing can be kept, the game plays as usual, and a reload opens it at its start" {
  set_time_limit(2m)
  tab = open_page("/?puzzle=8")
  play(tab, [1])
  tab.set_storage_full(true)
  play(tab, [2, 3])
  expect score(tab)[0] == "Moves 3" and tab.count(role(:alert)) == 0
  tab.reload()
  expect score(tab)[0] == "Moves 0"
  play(tab, [1])
  expect score(tab)[0] == "Moves 1"
}
