// The picture of a street. Its children are the controls that lie over the lanes.
import browser
import ./paint/frame { Frame }
import ./paint/picture
import ./paint/scene { Scene, Time }
import ./paint/scenery

fn time_of_frame(milliseconds: F64) -> Time {
  if Window.matches_media("(prefers-reduced-motion: reduce)") { return :still }
  :running(Clock.monotonic(), milliseconds / 1000.0)
}

pub view Avenue(scene: Scene, children: view()) {
  // The scenery has a canvas of its own, which is only painted when the frame changes.
  fn animate(canvas: HTMLCanvasElement) {
    pen = canvas.get_context("2d") else return
    backdrop = document.element("canvas#scenery").get_context("2d") else return
    var fitted: Frame? = none
    loop {
      time = time_of_frame(await Window.next_frame())
      current = frame.measure(scene.street.lanes.size, scene.street.length) else continue
      if fitted != current {
        current.fit(pen)
        current.fit(backdrop)
        scenery.paint(backdrop, current)
        fitted = current
      }

      picture.paint(pen, current, scene, time)
    }
  }

  <div class="avenue" style.--lanes={scene.street.lanes.size} style.--length={scene.street.length}>
    <canvas id="scenery" class.sunny={scene.is_clearing()} aria-hidden="true"></canvas>
    <canvas
      id="picture"
      role="img"
      aria-label="A rainy avenue, seen from above"
      on.mount={await animate(element)}
    ></canvas>
    <div id="board">children()</div>
  </div>
}
