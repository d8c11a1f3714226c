// A pedestrian: a shadow, two feet and an umbrella that may be changing its color.
import browser
import math { pi, tau }
import ../rules/color { Color }
import ./choreography { Figure, direction, ease }
import ./shapes { Pen, disc, glow, ring, scatter }
import ./umbrella

// These all go down before any umbrella, so that none falls across a neighbor's.
pub fn paint_underneath(pen: Pen, figure: Figure) {
  glow(pen, figure.x + 0.06, figure.y + 0.1, 0.6, "3 6 12", 0.9)
  way = direction(figure.heading)
  swing = (figure.stepping * tau).sin() * 0.09
  pen.fill_style = "#aab4c6"
  for side in [-1.0, 1.0] {
    pen.begin_path()
    pen.ellipse(
      figure.x + way * (0.37 + side * swing),
      figure.y + side * 0.07,
      0.09,
      0.048,
      0,
      0,
      tau,
    )
    pen.fill()
  }
}

pub fn paint(pen: Pen, figure: Figure, seconds: F64, twirl: F64) {
  // Everyone sways a little, and out of step with their neighbors.
  phase = figure.x * 1.7 + figure.y * 2.3
  spin = 0.25 * phase
    + 0.1 * (seconds * 0.7 + phase).sin_full_range()
    + twirl * direction(figure.heading)
  pen.save()
  pen.translate(figure.x, figure.y)
  if figure.next_color is some(next_color) and figure.turning > 0.0 {
    paint_turning(pen, figure.color, next_color, figure.turning, spin)
  } else {
    umbrella.paint(pen, figure.color, spin)
  }

  pen.restore()
}

// The umbrella spins and flings off its rain, while the new color spreads out from its tip.
fn paint_turning(pen: Pen, color: Color, next_color: Color, turning: F64, spin: F64) {
  paint_spray(pen, next_color, turning)
  swell = 1.0 + 0.14 * (turning * pi).sin()
  spun = spin + pi * ease(turning)
  pen.scale(swell, swell)
  if turning < 0.7 { umbrella.paint(pen, color, spun) }
  pen.begin_path()
  pen.arc(0, 0, (umbrella.radius + 0.02) * ease(turning / 0.7), 0, tau)
  pen.clip()
  umbrella.paint(pen, next_color, spun)
}

fn paint_spray(pen: Pen, color: Color, turning: F64) {
  pen.global_alpha = 1.0 - turning
  pen.fill_style = umbrella.cloth(color)
  pen.stroke_style = umbrella.cloth(color)
  pen.line_width = 0.02
  ring(pen, 0, 0, 0.4 + 0.3 * turning)
  for drop in 0..14 {
    angle = tau * F64(drop) / 14.0 + turning
    distance = 0.4 + turning * (0.25 + 0.35 * scatter(drop, 1))
    disc(pen, distance * angle.cos(), distance * angle.sin(), 0.026)
  }

  pen.global_alpha = 1
}
