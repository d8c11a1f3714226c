// The parts of the avenue that never move: the road, the sidewalks and the shops.
import browser
import math { tau }
import ./frame { Bounds, Frame }
import ./shapes { Pen, cover, disc, glow, line, scatter }

// The distance from the outer lanes to the curb, and from the curb to the shops.
const gutter = 0.16
const sidewalk = 1.25

// None of these is near an umbrella's color.
const awning_colors: List<Text> = ["#2f6b62", "#5b4470", "#55663a", "#6b5647", "#3d5566"]

pub fn paint(pen: Pen, frame: Frame) {
  bounds = frame.bounds()
  paint_road(pen, frame)
  paint_markings(pen, frame)

  // The lower side of the street is the upper one, turned about.
  for side in 0..2 {
    pen.save()
    if side == 1 {
      pen.transform(-1, 0, 0, -1, F64(frame.length), F64(frame.lanes))
    }

    pen.translate(F64(frame.length) / 2.0, -gutter)
    paint_side(pen, frame, side)
    pen.restore()
  }

  paint_dusk(pen, bounds)
}

fn paint_road(pen: Pen, frame: Frame) {
  bounds = frame.bounds()
  pen.fill_style = "#1b2433"
  cover(pen, bounds)

  // Wet cobbles, each of which catches the light a little differently.
  columns = (bounds.width / 0.25).to_int_clamped(0, 400) + 2
  for row in -1..=frame.lanes * 6 {
    for column in 0..columns {
      x = bounds.left + (F64(column) - F64(row.floor_mod(2)) / 2.0) * 0.25
      pen.fill_style = "rgb(150 180 225 / {0.025 + 0.06 * scatter(column, row)})"
      pen.begin_path()
      pen.round_rect(x, F64(row) / 6.0, 0.228, 0.145, 0.035)
      pen.fill()
    }
  }
}

fn paint_markings(pen: Pen, frame: Frame) {
  length = F64(frame.length)
  pen.stroke_style = "rgb(215 228 250 / 0.2)"
  pen.line_width = 0.022
  pen.set_line_dash([0.3, 0.2])
  for lane in 1..frame.lanes { line(pen, 0.1, F64(lane), length, F64(lane)) }
  pen.set_line_dash(List<F64>())

  // A crosswalk beyond each arcade.
  pen.fill_style = "rgb(215 228 250 / 0.13)"
  for stripe in 0..frame.lanes * 3 {
    y = F64(stripe) / 3.0 + 0.075
    pen.fill_rect(-2.35, y, 1.05, 0.18)
    pen.fill_rect(length + 1.3, y, 1.05, 0.18)
  }
}

// Paints one side, with the origin at the middle of its curb.
fn paint_side(pen: Pen, frame: Frame, side: Int) {
  reach = (frame.bounds().width / 2.0).to_int_clamped(0, 60) + 2
  arcade = F64(frame.length + 1) / 2.0
  paint_paving(pen, reach, side)
  for shop in -reach / 2 - 1..=reach / 2 { paint_shop(pen, shop, side) }
  for place in -reach / 2..=reach / 2 {
    x = F64(place) * 2.0
    if (x.abs() - arcade).abs() < 0.9 { continue }
    if (place + side) % 2 == 0 { paint_lamp(pen, x) } else { paint_tree(pen, x, place + 50 * side) }
  }
}

fn paint_paving(pen: Pen, reach: Int, side: Int) {
  (left, width) = (-F64(reach), 2.0 * F64(reach))
  pen.fill_style = "#283245"
  pen.fill_rect(left, -sidewalk, width, sidewalk)
  for row in 0..3 {
    for slab in -2 * reach..2 * reach {
      pen.fill_style = "rgb(170 190 225 / {0.04 + 0.07 * scatter(slab, row + 3 * side)})"
      pen.fill_rect(F64(slab) * 0.5 + F64(row % 2) * 0.25, -0.47 - F64(row) * 0.39, 0.48, 0.37)
    }
  }

  pen.fill_style = "#4d5a73"
  pen.fill_rect(left, -0.08, width, 0.08)
  pen.fill_style = "rgb(5 8 16 / 0.4)"
  pen.fill_rect(left, 0, width, 0.05)
}

fn paint_shop(pen: Pen, shop: Int, side: Int) {
  left = F64(shop) * 2.0
  glow(pen, left + 1.0, -sidewalk + 0.2, 0.95, "255 205 140", 0.22)

  // The roof, with a line for each row of slates.
  pen.fill_style = if shop % 2 == 0 { "#171d2b" } else { "#1c2232" }
  pen.fill_rect(left, -sidewalk - 20.0, 2.0, 20.0)
  pen.fill_style = "rgb(150 180 225 / 0.07)"
  for row in 0..24 {
    pen.fill_rect(left + 0.04, -sidewalk - 0.06 - F64(row) * 0.16, 1.92, 0.025)
  }

  cloth = awning_colors[(shop * 2 + side).floor_mod(awning_colors.size)]
  for stripe in 0..9 {
    x = left + 0.28 + F64(stripe) * 0.16
    pen.fill_style = if stripe % 2 == 0 { cloth } else { "#9b9a96" }
    pen.fill_rect(x, -sidewalk, 0.16, 0.3)
    disc(pen, x + 0.08, -sidewalk + 0.3, 0.08)
  }

  pen.fill_style = "rgb(5 8 16 / 0.3)"
  pen.fill_rect(left + 0.28, -sidewalk, 1.44, 0.09)
}

fn paint_lamp(pen: Pen, x: F64) {
  glow(pen, x, 0.0, 1.7, "255 196 120", 0.3)
  pen.stroke_style = "#0e131e"
  pen.fill_style = "#0e131e"
  pen.line_width = 0.045
  line(pen, x, -0.5, x, -0.2)
  disc(pen, x, -0.5, 0.06)
  glow(pen, x, -0.2, 0.34, "255 226 170", 0.9)
  pen.fill_style = "#fff3d6"
  disc(pen, x, -0.2, 0.065)
}

// Each layer of leaves is smaller and lighter than the one below it.
fn paint_tree(pen: Pen, x: F64, seed: Int) {
  glow(pen, x + 0.08, -0.45, 0.72, "3 6 12", 0.8)
  for layer, green in ["#15332f", "#1c463d", "#27594a", "#367059"] {
    pen.fill_style = green
    spread = 0.33 - 0.07 * F64(layer)
    for leaf in 0..16 - 3 * layer {
      angle = tau * (F64(leaf) * 0.382 + scatter(seed, layer))
      distance = spread * (0.45 + 0.55 * scatter(leaf, seed + layer))
      lean = 0.025 * F64(layer)
      radius = 0.16 - 0.03 * F64(layer)
      disc(pen, x + distance * angle.cos() - lean, -0.58 + distance * angle.sin() - lean, radius)
    }
  }
}

// Darkens the corners, which keeps the eye on the lanes.
fn paint_dusk(pen: Pen, bounds: Bounds) {
  (x, y) = (bounds.left + bounds.width / 2.0, bounds.top + bounds.height / 2.0)
  radius = bounds.width.hypot(bounds.height) / 2.0
  dusk = pen.create_radial_gradient(x, y, radius * 0.45, x, y, radius)
  dusk.add_color_stop(0, "rgb(6 9 18 / 0)")
  dusk.add_color_stop(1, "rgb(6 9 18 / 0.6)")
  pen.fill_style = dusk
  cover(pen, bounds)
}
