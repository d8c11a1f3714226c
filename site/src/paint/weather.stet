// The rain, and the sunshine that follows it when the street matches.
import browser
import ./frame { Bounds }
import ./shapes { Pen, cover, line, ring, scatter }

// A drop lands again and again, each time in a new place. `age` goes from 0 to 1 in between.
data Drop { x: F64, y: F64, age: F64 }

fn drop(index: Int, bounds: Bounds, cycles: F64) -> Drop {
  time = cycles + scatter(index, 0)
  round = time.floor().to_int_clamped() % 997
  Drop {
    x: bounds.left + bounds.width * scatter(index, 2 * round + 1),
    y: bounds.top + bounds.height * scatter(index, 2 * round + 2),
    age: time - time.floor(),
  }
}

fn drop_count(bounds: Bounds, per_cell: F64) -> Int {
  (bounds.width * bounds.height * per_cell).to_int_clamped(0, 160)
}

// In all of these, `strength` is from 0 to 1.
pub fn paint_ripples(pen: Pen, bounds: Bounds, seconds: F64, strength: F64) {
  pen.stroke_style = "#bcd4ff"
  pen.line_width = 0.012
  for index in 0..drop_count(bounds, 0.9) {
    ripple = drop(index, bounds, seconds / 1.3)
    pen.global_alpha = 0.4 * strength * (1.0 - ripple.age).powi(2)
    ring(pen, ripple.x, ripple.y, 0.02 + 0.17 * ripple.age.sqrt())
  }

  pen.global_alpha = 1
}

// Seen from above, rain falls away toward a point, which the wind has pushed off center.
pub fn paint_rain(pen: Pen, bounds: Bounds, seconds: F64, strength: F64) {
  (aim_x, aim_y) = (bounds.left + bounds.width * 0.35, bounds.top + bounds.height * 1.5)
  pen.stroke_style = "#d5e4ff"
  pen.line_width = 0.011
  for index in 0..drop_count(bounds, 1.5) {
    streak = drop(index + 500, bounds, seconds / 0.5)
    (dx, dy) = (streak.x - aim_x, streak.y - aim_y)
    head = 0.16 * (1.0 - streak.age).powi(2)
    tail = head + 0.045 * (1.0 - streak.age)
    pen.global_alpha = 0.45 * strength * streak.age.sqrt()
    line(
      pen,
      streak.x + dx * head,
      streak.y + dy * head,
      streak.x + dx * tail,
      streak.y + dy * tail,
    )
  }

  pen.global_alpha = 1
}

const rainbow: List<Text> = [
  "150 90 255 / 0",
  "90 120 255 / 0.2",
  "70 225 160 / 0.24",
  "255 230 90 / 0.28",
  "255 100 90 / 0.24",
  "255 80 110 / 0",
]

pub fn paint_sunshine(pen: Pen, bounds: Bounds, strength: F64) {
  pen.global_alpha = strength
  sun = pen.create_linear_gradient(
    bounds.left,
    bounds.top,
    bounds.left + bounds.width,
    bounds.top + bounds.height,
  )
  sun.add_color_stop(0, "rgb(255 220 160 / 0.24)")
  sun.add_color_stop(1, "rgb(255 200 150 / 0.02)")
  pen.fill_style = sun
  cover(pen, bounds)

  (x, y) = (bounds.left + bounds.width * 0.6, bounds.top + bounds.height * 1.25)
  bow = pen.create_radial_gradient(x, y, bounds.height * 0.98, x, y, bounds.height * 1.18)
  for index, band in rainbow {
    bow.add_color_stop(F64(index) / F64(rainbow.size - 1), "rgb({band})")
  }

  pen.fill_style = bow
  cover(pen, bounds)
  pen.global_alpha = 1
}
