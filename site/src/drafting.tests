import json
import random
import test_tabs { BrowserTab, css }
import ./helpers { open_page }
import ./rules/samples { sample_street }

with test_tabs

fn saved_draft(tab: BrowserTab) -> Text? { json.try_decode<Text>(try tab.stored(:local, "draft")) }

fn offered_count(tab: BrowserTab) -> Int { tab.count(css("[aria-label^='Bring back']")) }

test "whatever happens next, a street that another took the place of can be brought back" {
  set_time_limit(5m)
  var dice = random.new(each(u32(1), u32(2))), displaced = Set<Text>()
  var tab = open_page("/?workshop=open")
  tab.click("Lane 1, spot 1")
  for _ in 0..24 {
    before = saved_draft(tab) else panic("no draft is saved")
    match dice.below(6) {
      0 | 1 => {
        other = open_page(
          "/?street={notation.write(sample_street(u32(dice.below(50)), max_lanes: 2, max_length: 3))}"
        )
        other.click("Examine or change it")
        if saved_draft(other) != before { displaced.add(before) }
        if dice.below(2) == 0 { other.close() } else { replace(edit tab, other).close() }
      }
      2 => if offered_count(tab) > 0 {
        tab.click("Bring back street {1 + dice.below(offered_count(tab))}")
        if saved_draft(tab) != before { displaced.add(before) }
      }
      3 => tab.click("Lane 2, spot {1 + dice.below(3)}")
      4 => tab.press("z")
      else => tab.reload()
    }
  }

  tab.reload()
  expect displaced.size >= 4 and offered_count(tab) == displaced.size
  var brought_back = Set<Text>()
  for number in 1..=displaced.size {
    tab.click("Bring back street {number}")
    brought_back.add(saved_draft(tab) else panic("no draft is saved"))
  }

  for code in displaced { expect brought_back.has(code) }
}

test "nothing is set aside for the untouched sample, or for a street that's the draft already" {
  set_time_limit(2m)
  tab = open_page("/?street=Er__-W_b_")
  for control in ["Examine or change it", "Play this street", "Examine or change it"] {
    tab.click(control)
  }

  expect offered_count(tab) == 0 and saved_draft(tab) == "Er__-W_b_"
}

const no_room = "There's no room to set your street aside, so it was kept."

// Takes all but about 2,000 characters of the browser's 5 MB, so that the rest is quick to fill.
fn open_nearly_full() -> BrowserTab {
  tab = open_page("/?workshop=open")
  tab.store(:local, "ballast", "x".repeat(5 * 1024 * 1024 - 2000))
  tab
}

// Adds a filler, so that what's stored beside the ballast comes to so many characters.
fn fill_to(tab: BrowserTab, characters: Int) {
  tab.store(:local, "filler", "")
  keys = tab.stored_keys(:local).filter(key => key != "ballast")
  used = keys.sum(key => key.size + (tab.stored(:local, key)?.size else 0))
  tab.store(:local, "filler", "x".repeat(characters - used))
}

// How many characters fit beside the ballast, to within eight. Stet takes some for itself, and
// storing too much fails a test, so this goes up until the page can't save its sound setting.
fn capacity(tab: BrowserTab) -> Int {
  var characters = 1800
  loop {
    fill_to(tab, characters)
    tab.click("Sound")
    if tab.stored(:local, "sound") is none { break }
    tab.store(:local, "sound", none)
    characters += 9
  }

  tab.reload()
  characters
}

test "a street that there's no room to set aside is kept, until there is room" {
  set_time_limit(5m)
  (mine, link) = ("Erb_r_-Wr_y__-E_y_b_", "Ebb__-W__y_-E___r")
  tab = open_nearly_full()
  tab.click("Lane 1, spot 1")
  fill_to(tab, capacity(tab))
  tab.visit("/?street={link}")
  tab.click("Examine or change it")
  expect saved_draft(tab) == mine and tab.is_visible(no_room)

  tab.click("Lay out a street")
  expect offered_count(tab) == 0 and tab.texts(css(".count"))[0] == "3 red, remainder 0"
  tab.reload()
  tab.click("Play this street")
  expect tab.address() == "/?street={mine}"

  tab.store(:local, "filler", none)
  tab.visit("/?street={link}")
  tab.click("Examine or change it")
  expect saved_draft(tab) == link and offered_count(tab) == 1 and not tab.is_visible(no_room)
  tab.click("Bring back street 1")
  expect saved_draft(tab) == mine
}

fn saved_shelf(tab: BrowserTab) -> List<Text> {
  json.try_decode<Shelf>(tab.stored(:local, "set_aside") else "")?.codes else []
}

test "however little room there is, another street replaces a saved one only if that's set aside" {
  set_time_limit(10m)
  var dice = random.new(3), outcomes = Set<(Bool, Bool)>()
  tab = open_nearly_full()
  tab.click("Lane 1, spot 1")
  full = capacity(tab)
  for step in 0..16 {
    room = [200, 0, 15, 30][step % 4]
    fill_to(tab, full - room)

    // An edit that makes the street longer may not be saved. Another tab's may not have been heard.
    match dice.below(4) {
      0 => tab.click("Shuffle")
      1 => tab.click("More spots")
      2 => {
        theirs = saved_draft(tab)?.replace("E", "W") else panic("no draft is saved")
        tab.store(:local, "draft", json.encode(theirs), is_heard: false)
      }
      else => tab.click("Lane 2, spot 1")
    }

    mine = saved_draft(tab) else panic("no draft is saved")
    is_bringing_back = step / 4 % 2 == 1
    if is_bringing_back {
      tab.click("Bring back street {1 + dice.below(offered_count(tab))}")
    } else {
      link = sample_street(u32(dice.below(50)), max_lanes: 3, max_length: 4)
      tab.visit("/?street={notation.write(link)}")
      tab.click("Examine or change it")
    }

    expect saved_draft(tab) == mine or saved_shelf(tab).has(mine)
    is_refused = tab.is_visible(no_room)
    if is_refused { expect saved_draft(tab) == mine and room < 200 }
    outcomes.add((is_bringing_back, is_refused))
    tab.visit("/?workshop=open")
    expect offered_count(tab) == saved_shelf(tab).size
  }

  expect outcomes.size == 4
}
