// The arrows in the gaps, and the arcades under which the lanes loop round.
import browser
import ../rules/street { Street }
import ./choreography { direction }
import ./shapes { Pen, line }

// Every spot has an arrow, which shows wherever there's no umbrella over it.
pub fn paint_arrows(pen: Pen, street: Street) {
  pen.stroke_style = "rgb(215 228 250 / 0.26)"
  pen.line_width = 0.045
  pen.line_cap = :round
  pen.line_join = :round
  for row, lane in street.lanes {
    (y, tip) = (F64(row) + 0.5, 0.055 * direction(lane.heading))
    for column in 0..street.length {
      x = F64(column) + 0.5
      pen.begin_path()
      pen.move_to(x - tip, y - 0.11)
      pen.line_to(x + tip, y)
      pen.line_to(x - tip, y + 0.11)
      pen.stroke()
    }
  }
}

// Each is a cell wide, so that it hides a walker who has just left the street or is about to enter.
pub fn paint_arcades(pen: Pen, street: Street) {
  for left in [-0.97, F64(street.length) + 0.03] {
    paint_arcade(pen, left, -0.42, 0.94, F64(street.lanes.size) + 0.84)
  }
}

fn paint_arcade(pen: Pen, left: F64, top: F64, width: F64, height: F64) {
  pen.fill_style = "rgb(3 6 12 / 0.16)"
  for blur in [0.03, 0.07, 0.12] {
    pen.begin_path()
    pen.round_rect(
      left - blur + 0.03,
      top - blur + 0.05,
      width + 2.0 * blur,
      height + 2.0 * blur,
      0.16,
    )
    pen.fill()
  }

  copper = pen.create_linear_gradient(left, 0, left + width, 0)
  copper.add_color_stop(0, "#24504f")
  copper.add_color_stop(0.35, "#3c7770")
  copper.add_color_stop(1, "#1a3a3e")
  pen.fill_style = copper
  pen.begin_path()
  pen.round_rect(left, top, width, height, 0.08)
  pen.fill()

  pen.stroke_style = "rgb(8 24 28 / 0.4)"
  pen.line_width = 0.016
  for seam in 1..(height * 5.0).to_int_clamped(1, 40) + 1 {
    y = top + F64(seam) * 0.2 - 0.08
    line(pen, left + 0.02, y, left + width - 0.02, y)
  }
}
