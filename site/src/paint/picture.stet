// Paints one frame of the avenue, over its scenery.
import browser
import ../rules/street { Street }
import ./frame { Frame }
import ./lanes
import ./shapes { Pen, glow }
import ./umbrella

pub fn paint(pen: Pen, frame: Frame, street: Street) {
  bounds = frame.bounds()
  pen.clear_rect(bounds.left, bounds.top, bounds.width, bounds.height)
  lanes.paint_arrows(pen, street)
  for row, lane in street.lanes {
    for column, spot in lane.spots {
      color = spot else continue
      pen.save()
      pen.translate(F64(column) + 0.5, F64(row) + 0.5)
      glow(pen, 0.06, 0.1, 0.6, "3 6 12", 0.9)
      umbrella.paint(pen, color, F64(column + row))
      pen.restore()
    }
  }

  lanes.paint_arcades(pen, street)
}
