// Paints one frame of the avenue, over its scenery.
import browser
import math { tau }
import ./frame { Frame }
import ./lanes
import ./preview
import ./scene { Scene, Time }
import ./shapes { Pen }
import ./walker
import ./weather

pub fn paint(pen: Pen, frame: Frame, scene: Scene, time: Time) {
  bounds = frame.bounds()
  sunshine = scene.sunshine(time)
  pen.clear_rect(bounds.left, bounds.top, bounds.width, bounds.height)
  if sunshine > 0.0 { weather.paint_sunshine(pen, bounds, sunshine) }
  weather.paint_ripples(pen, bounds, time.seconds(), 1.0 - sunshine)
  lanes.paint_arrows(pen, scene.street)

  figures = scene.figures(time)
  previewed = scene.previewed_lane(time)
  for figure in figures { walker.paint_underneath(pen, figure) }
  if previewed is some(lane) { preview.paint_underneath(pen, scene.street, lane) }
  for figure in figures { walker.paint(pen, figure, time.seconds(), tau * sunshine) }

  lanes.paint_arcades(pen, scene.street)
  if previewed is some(lane) { preview.paint_badges(pen, scene.street, lane) }
  weather.paint_rain(pen, bounds, time.seconds(), 1.0 - sunshine)
}
