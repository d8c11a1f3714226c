// What the page tests share.
import test_tabs { BrowserTab, TestColor, css, open_blank_tab, wait }

// A few frames a second are enough for a test, and far quicker to paint.
pub fn open_page(address: Str) -> BrowserTab {
  tab = open_blank_tab()
  tab.visit(address)
  tab.set_frame_rate(4)
  tab
}

pub fn score(tab: BrowserTab) -> List<Text> { tab.texts(css(".score div")) }

// The letters of the spots as they're painted once any move has played out, as in "r_y-_b_".
pub fn painted(tab: BrowserTab, lanes: Int, length: Int) -> Text {
  wait(1.5s)
  rows = List.filled_by(lanes, row => {
    // This is near the tip, and inside each umbrella's pattern.
    List
      .filled_by(length, column => letter_at(tab, lanes, F64(column) + 0.6, F64(row) + 0.6))
      .join("")
  })

  rows.join("-")
}

// The color at a point that's given in cells.
pub fn letter_at(tab: BrowserTab, lanes: Int, x: F64, y: F64) -> Text {
  (canvas, board) = (tab.bounding_box(css("#picture")), tab.bounding_box(css("#board")))
  cell = board.height / F64(lanes)
  letter(
    tab.color_at(
      css("#picture"),
      board.x - canvas.x + cell * (x + 1.0),
      board.y - canvas.y + cell * y,
    )
  )
}

fn letter(pixel: TestColor) -> Str {
  if pixel.a < 250 { return "_" }
  if pixel.b > pixel.r + 60 { return "b" }
  if pixel.r > pixel.g + 80 { return "r" }
  if pixel.r > 170 and pixel.g > pixel.b + 20 { "y" } else { "_" }
}
