// Small things that all the painting uses.
import browser
import math { tau }
import ./frame { Bounds }

pub type Pen = CanvasRenderingContext2D

pub fn disc(pen: Pen, x: F64, y: F64, radius: F64) {
  pen.begin_path()
  pen.arc(x, y, radius, 0, tau)
  pen.fill()
}

pub fn ring(pen: Pen, x: F64, y: F64, radius: F64) {
  pen.begin_path()
  pen.arc(x, y, radius, 0, tau)
  pen.stroke()
}

pub fn line(pen: Pen, from_x: F64, from_y: F64, to_x: F64, to_y: F64) {
  pen.begin_path()
  pen.move_to(from_x, from_y)
  pen.line_to(to_x, to_y)
  pen.stroke()
}

// A pool of light or shade that fades to its edge. `rgb` is three numbers, such as "255 200 120".
pub fn glow(pen: Pen, x: F64, y: F64, radius: F64, rgb: Str, strength: F64) {
  light = pen.create_radial_gradient(x, y, 0, x, y, radius)
  light.add_color_stop(0, "rgb({rgb} / {strength})")
  light.add_color_stop(0.45, "rgb({rgb} / {strength * 0.4})")
  light.add_color_stop(1, "rgb({rgb} / 0)")
  pen.fill_style = light
  disc(pen, x, y, radius)
}

pub fn cover(pen: Pen, bounds: Bounds) {
  pen.fill_rect(bounds.left, bounds.top, bounds.width, bounds.height)
}

// A number from 0 to 1 that looks random, but is always the same for the same arguments. It lets
// each frame be painted from the time alone.
pub fn scatter(index: Int, salt: Int) -> F64 {
  ((F64(index) * 12.9898 + F64(salt) * 78.233).sin_full_range() * 43758.5453).floor_mod(1.0)
}
