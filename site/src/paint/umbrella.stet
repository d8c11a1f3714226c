// An umbrella, seen from above. Each color has its own pattern too, for people who can't tell the
// colors apart: red has dots, yellow has stripes and blue has a ring.
import browser
import math { tau }
import ../rules/color { Color }
import ./shapes { Pen, disc, line, ring }

pub const radius = 0.43
const panels = 8

pub table cloth(color: Color) -> Str {
  :red    => "#ee4b4f"
  :yellow => "#fcc733"
  :blue   => "#3d8ef5"
}

fn rib_angle(rib: Int) -> F64 { tau * F64(rib) / F64(panels) }

// Adds the hem from one rib to the next, where the cloth pulls in a little.
fn trace_hem(pen: Pen, rib: Int) {
  (middle, end) = (rib_angle(rib) + rib_angle(1) / 2.0, rib_angle(rib + 1))
  slack = radius * 0.86
  pen.quadratic_curve_to(
    slack * middle.cos(),
    slack * middle.sin(),
    radius * end.cos(),
    radius * end.sin(),
  )
}

pub fn trace_outline(pen: Pen) {
  pen.begin_path()
  pen.move_to(radius, 0)
  for rib in 0..panels { trace_hem(pen, rib) }
}

// Paints the canopy around the origin. The light comes from the top left, however far it has spun.
pub fn paint(pen: Pen, color: Color, spin: F64) {
  pen.save()
  pen.rotate(spin)
  pen.fill_style = cloth(color)
  trace_outline(pen)
  pen.fill()
  paint_pattern(pen, color)
  paint_ribs(pen)

  // The outline keeps its place on the canvas when the pen turns back.
  trace_outline(pen)
  pen.restore()
  shine = pen.create_radial_gradient(-0.14, -0.16, 0.02, -0.04, -0.05, radius * 1.2)
  shine.add_color_stop(0, "rgb(255 255 255 / 0.32)")
  shine.add_color_stop(0.5, "rgb(255 255 255 / 0)")
  shine.add_color_stop(0.55, "rgb(20 10 40 / 0)")
  shine.add_color_stop(1, "rgb(20 10 40 / 0.42)")
  pen.fill_style = shine
  pen.fill()

  pen.fill_style = "#2a2233"
  disc(pen, 0, 0, 0.036)
  pen.fill_style = "#f4efe6"
  disc(pen, -0.005, -0.005, 0.019)
}

fn paint_pattern(pen: Pen, color: Color) {
  pen.fill_style = "rgb(255 250 240 / 0.88)"
  pen.stroke_style = "rgb(255 250 240 / 0.88)"
  match color {
    :red => for rib in 0..panels {
      angle = rib_angle(rib) + rib_angle(1) / 2.0
      disc(pen, 0.29 * angle.cos(), 0.29 * angle.sin(), 0.036)
    }
    :yellow => paint_stripes(pen, "rgb(255 248 220 / 0.55)")
    :blue => {
      pen.line_width = 0.04
      ring(pen, 0, 0, 0.28)
    }
  }

  if color is not :yellow { paint_stripes(pen, "rgb(20 10 40 / 0.08)") }
}

fn paint_stripes(pen: Pen, tint: Str) {
  pen.fill_style = tint
  pen.begin_path()
  for rib in 0..panels by 2 {
    pen.move_to(0, 0)
    pen.line_to(radius * rib_angle(rib).cos(), radius * rib_angle(rib).sin())
    trace_hem(pen, rib)
  }

  pen.fill()
}

fn paint_ribs(pen: Pen) {
  pen.stroke_style = "rgb(30 15 45 / 0.25)"
  pen.line_width = 0.01
  for rib in 0..panels / 2 {
    (x, y) = (radius * rib_angle(rib).cos(), radius * rib_angle(rib).sin())
    line(pen, x, y, -x, -y)
  }
}
