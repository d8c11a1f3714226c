// Shows what a lane's next step would do, before it's taken.
import browser
import ../rules/street { Pair, Street }
import ./choreography { direction }
import ./shapes { Pen, disc, line, ring }
import ./umbrella

// Lights the lane, and ties together the two umbrellas of each pair.
pub fn paint_underneath(pen: Pen, street: Street, lane: Int) {
  pen.fill_style = "rgb(200 235 255 / 0.12)"
  pen.fill_rect(-0.1, F64(lane) + 0.02, F64(street.length) + 0.2, 0.96)
  for pair in street.pairs(lane) {
    (walker_y, neighbor_y) = (F64(lane) + 0.5, F64(pair.neighbor) + 0.5)
    meeting_x = F64(pair.column) + 0.5
    pen.stroke_style = umbrella.cloth(pair.color)
    pen.line_width = 0.07
    line(pen, meeting_x - direction(street.lanes[lane].heading), walker_y, meeting_x, neighbor_y)
    pen.line_width = 0.035
    ring(pen, F64(street.column_behind(lane, pair.column)) + 0.5, walker_y, 0.47)
    ring(pen, meeting_x, neighbor_y, 0.47)
  }
}

// A small umbrella in the middle of each tie has the color that the pair would turn.
pub fn paint_badges(pen: Pen, street: Street, lane: Int) {
  for pair in street.pairs(lane) {
    paint_badge(pen, pair, lane, direction(street.lanes[lane].heading))
  }
}

fn paint_badge(pen: Pen, pair: Pair, lane: Int, way: F64) {
  pen.save()
  pen.translate(F64(pair.column) + 0.5 - way / 2.0, F64(max(lane, pair.neighbor)))
  pen.fill_style = "#0d121d"
  disc(pen, 0, 0, 0.19)
  pen.scale(0.38, 0.38)
  umbrella.paint(pen, pair.color, 0.0)
  pen.restore()
}
