import random
import test_tabs { BrowserTab }
import ./helpers { open_page, play, score, street_in_play }
import ./rules/model

with test_tabs

test "a game goes on after a reload, with its Undo, until another street is opened" {
  set_time_limit(2m)
  tab = open_page("/?puzzle=8")
  play(tab, [1, 2, 3])
  tab.reload()
  expect score(tab)[0] == "Moves 3" and street_in_play(tab) == "E_yy__-Wy_yby-E__yb_-W_r_b_"
  tab.click("Undo")
  expect score(tab)[0] == "Moves 2" and street_in_play(tab) == "E_yy__-Wy_yry-E_yy__-W_r_b_"
  tab.reload()
  expect score(tab)[0] == "Moves 2" and street_in_play(tab) == "E_yy__-Wy_yry-E_yy__-W_r_b_"

  if each(true, false) {
    for link in ["Puzzle 7: Sunshower", "Puzzle 8: Market Day"] { tab.click(link) }
  } else {
    for address in ["/?puzzle=7", "/?puzzle=8"] { tab.visit(address) }
  }

  expect score(tab)[0] == "Moves 0"
}

// Two of these are the same street, as a puzzle and as a link, and two are won in a move or two.
const links: List<(Text, Text)> = [
  ("/?puzzle=2", "Eyyr_-E__b_"),
  ("/?street=Eyyr_-E__b_", "Eyyr_-E__b_"),
  ("/?puzzle=8", "Erb___-Wyb_rr-E_yy__-W_r_b_"),
  ("/?street=Er__-W_b_", "Er__-W_b_"),
]

// `streets` has the start, and then the street after each move.
data Player { tab: BrowserTab, address: Text, streets: List<Text> }

test "each tab's street is the one that its moves lead to, whenever it's reloaded" {
  set_time_limit(5m)
  var dice = random.new(each(u32(1), u32(2)))
  var players = List.filled_by(2, _ => {
    Player { tab: open_page(links[2].0), address: links[2].0, streets: [links[2].1] }
  })

  for _ in 0..60 {
    edit player = players[dice.below(2)]
    last = copy player.streets[player.streets.size - 1]
    match dice.below(12) {
      0..=4 => {
        lane = dice.below(2)
        player.tab.press("{lane + 1}")
        if not "ryb".bytes.any(color => model.is_won(last, color)) {
          player.streets.push(model.plain_move(last, lane))
        }
      }
      5 => {
        player.tab.press("z")
        player.streets.truncate(max(1, player.streets.size - 1))
      }
      6 => {
        player.tab.press("r")
        player.streets.truncate(1)
      }
      7 => {
        (address, code) = links[dice.below(links.size)]
        player.tab.visit(address)
        if address != player.address {
          player = Player { tab: player.tab, address, streets: [code] }
        }
      }
      8 => {
        player.tab.click("Lay out a street")
        player.tab.reload()
        player.tab.click("Play")
      }
      else => player.tab.reload()
    }

    expect player.tab.address() == player.address
    expect score(player.tab)[0] == "Moves {player.streets.size - 1}"
    expect street_in_play(player.tab) == player.streets.last()
  }
}
