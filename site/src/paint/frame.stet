// Where the street lies on a canvas.
//
// Everything is painted in cells. The top left spot's corner is at 0, 0, and a spot is 1 by 1.
import browser
import page

pub data Frame {
  // The canvas's size, the size of a cell and the place of the origin, all in the screen's pixels.
  width: F64,
  height: F64,
  cell: F64,
  origin_x: F64,
  origin_y: F64,
  lanes: Int,
  length: Int,
}

// The style sheet lays out the lanes' buttons, and the picture follows them. They reach one cell
// past each end of the street.
pub fn measure(lanes: Int, length: Int) -> Frame? {
  (canvas, board) = (try page.rect("#picture"), try page.rect("#board"))
  if board.height <= 0.0 { return none }
  density = min(window.device_pixel_ratio, 2.0)
  cell = board.height / F64(lanes)
  Frame {
    width: (canvas.width * density).round(),
    height: (canvas.height * density).round(),
    cell: cell * density,
    origin_x: (board.x - canvas.x + cell) * density,
    origin_y: (board.y - canvas.y) * density,
    lanes,
    length,
  }
}

// The canvas's edges, in cells.
pub data Bounds { left: F64, top: F64, width: F64, height: F64 }

pub fn Frame.bounds(self) -> Bounds {
  Bounds {
    left: -@origin_x / @cell,
    top: -@origin_y / @cell,
    width: @width / @cell,
    height: @height / @cell,
  }
}

// Gives a canvas this frame's size, and makes its pen draw in cells.
pub fn Frame.fit(self, pen: CanvasRenderingContext2D) {
  pen.canvas.width = @width.to_int_clamped(1, 8192)
  pen.canvas.height = @height.to_int_clamped(1, 8192)
  pen.set_transform(@cell, 0, 0, @cell, @origin_x, @origin_y)
}
