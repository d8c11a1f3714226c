// What the page tests share.
import test_tabs { BoundingBox, BrowserTab, TestColor, becomes_true, css, open_blank_tab, wait }

// A few frames a second are enough for a test, and far quicker to paint.
pub fn open_page(address: Str, browser: Str = "tab") -> BrowserTab {
  tab = open_blank_tab(browser: browser)
  tab.visit(address)
  tab.set_frame_rate(2)
  tab
}

// Lanes are numbered from 1 here, as they are on the page.
pub fn play(tab: BrowserTab, lanes: [Int]) {
  for lane in lanes { tab.click("Advance lane {lane}") }
}

pub fn score(tab: BrowserTab) -> List<Text> { tab.texts(css(".score div")) }

// The code of the street in play, read from what its lanes tell a screen reader.
pub fn street_in_play(tab: BrowserTab) -> Text {
  var lanes = List<Text>()
  for number in 1..=tab.count(css("button.lane")) {
    words = tab.attribute("Advance lane {number}", "aria-description") else panic("it has none")
    (way, some(spots)) = words.cut_text(": ") else panic("{words} has no spots")
    letters =
      spots.split_text(", ").list().map(it => if it == "gap" { "_" } else { "{Char(it[0])}" })
    lanes.push((if way == "Walks right" { "E" } else { "W" }) + letters.join(""))
  }

  lanes.join("-")
}

pub fn heading(tab: BrowserTab) -> Text { tab.texts(css(".briefing h2")).join("") }

pub fn is_working_out_par(tab: BrowserTab) -> Bool {
  tab.has_text(css(".briefing"), "Working out par…")
}

// What the briefing says of par, once the search is over.
pub fn par_words(tab: BrowserTab) -> Text {
  expect becomes_true(60s, () => not is_working_out_par(tab))
  tab.texts(css(".par")).join("")
}

// The par of the street that's being dealt, once that has opened.
pub fn dealt_par(tab: BrowserTab) -> Int {
  expect becomes_true(30s, () => not tab.has_text(css(".new-street"), "Dealing"))
  expect tab.address() == "/?street={street_in_play(tab)}" and score(tab)[0] == "Moves 0"
  score(tab).get(1)?.replace("Par ", "").to_int() else panic("no par shows")
}

pub fn card(tab: BrowserTab) -> Text { tab.texts(css(".victory [role=status]")).join("") }

// Each street in the list of those won, as in "Er__-W_b_ Best 1 with a star".
pub fn streets_won(tab: BrowserTab) -> List<Text> {
  var listed = List<Text>()
  for index, best in tab.texts(css(".streets-won a")) {
    link = ".streets-won li:nth-child({index + 1}) a"
    address = tab.attribute(css(link), "href") else panic("it leads nowhere")
    star = if tab.count(css("{link} .best svg")) > 0 { " with a star" } else { "" }
    listed.push("{address.replace("?street=", "")} {best}{star}")
  }

  listed
}

pub fn hint(tab: BrowserTab) -> Text { tab.texts(css(".hint")).join("") }

// The lanes and buttons that are lit. A lane is given by its number.
pub fn lit(tab: BrowserTab) -> List<Text> { tab.texts(css(".hinted")) }

pub fn ask_for_hint(tab: BrowserTab) -> Text {
  tab.click("Hint")
  expect becomes_true(30s, () => not tab.is_visible("Looking for a way…"))
  hint(tab)
}

// The moves that a hint promises.
pub fn moves_in(words: Str) -> Int {
  words.words().list().filter_map(word => word.to_int()).last() else panic("{words} has no route")
}

// Takes hints until the game is won, and returns their words. Each has to light the lane that it
// names, and promise fewer moves than the one before.
pub fn win_by_hints(tab: BrowserTab) -> List<Text> {
  var taken = List<Text>()
  while not tab.is_disabled("Hint") {
    words = ask_for_hint(tab)
    [lane] = lit(tab) else panic("{words} doesn't light one lane")
    expect words.starts_with("Advance lane {lane}. ")
    if taken.last() is some(earlier) { expect moves_in(words) < moves_in(earlier) }
    tab.press(lane)
    taken.push(words)
  }

  taken
}

pub fn verdicts(tab: BrowserTab) -> List<Text> {
  expect becomes_true(30s, () => not tab.is_visible("Searching…"))
  tab.texts(css(".verdict"))
}

// The verdicts once the workshop has stopped looking further.
pub fn last_verdicts(tab: BrowserTab) -> List<Text> {
  _ = verdicts(tab)
  expect becomes_true(60s, () => not tab.is_visible("Still looking…"))
  tab.texts(css(".verdict"))
}

pub fn reasons(tab: BrowserTab) -> List<Text> { tab.texts(css(".reason")) }

// The letters of the spots as they're painted once any move has played out, as in "r_y-_b_".
pub fn painted(tab: BrowserTab, lanes: Int, length: Int) -> Text {
  wait(1.5s)
  board = board_on_canvas(tab)
  var rows = List<Text>()
  for row in 0..lanes {
    // This is near the tip, and inside each umbrella's pattern.
    y = F64(row) + 0.6
    rows.push(
      List
        .filled_by(length, column => letter(pixel(tab, board, lanes, F64(column) + 0.6, y)))
        .join("")
    )
  }

  rows.join("-")
}

// The color at a point that's given in cells.
pub fn letter_at(tab: BrowserTab, lanes: Int, x: F64, y: F64) -> Text {
  letter(pixel(tab, board_on_canvas(tab), lanes, x, y))
}

pub fn opacity_at(tab: BrowserTab, lanes: Int, x: F64, y: F64) -> Int {
  pixel(tab, board_on_canvas(tab), lanes, x, y).a
}

fn board_on_canvas(tab: BrowserTab) -> BoundingBox {
  (canvas, board) = (tab.bounding_box(css("#picture")), tab.bounding_box(css("#board")))
  BoundingBox { ..board, x: board.x - canvas.x, y: board.y - canvas.y }
}

fn pixel(tab: BrowserTab, board: BoundingBox, lanes: Int, x: F64, y: F64) -> TestColor {
  cell = board.height / F64(lanes)
  tab.color_at(css("#picture"), board.x + cell * (x + 1.0), board.y + cell * y)
}

fn letter(color: TestColor) -> Str {
  if color.a < 250 { return "_" }
  if color.b > color.r + 60 { return "b" }
  if color.r > color.g + 80 { return "r" }
  if color.r > 170 and color.g > color.b + 20 { "y" } else { "_" }
}
