// Paints one frame of the avenue, over its scenery.
import browser
import ./frame { Frame }
import ./lanes
import ./scene { Scene }
import ./shapes { Pen }
import ./walker

pub fn paint(pen: Pen, frame: Frame, scene: Scene, now: MonotonicTime, seconds: F64) {
  bounds = frame.bounds()
  pen.clear_rect(bounds.left, bounds.top, bounds.width, bounds.height)
  lanes.paint_arrows(pen, scene.street)
  figures = scene.figures(now)
  for figure in figures { walker.paint_underneath(pen, figure) }
  for figure in figures { walker.paint(pen, figure, seconds, 0.0) }
  lanes.paint_arcades(pen, scene.street)
}
