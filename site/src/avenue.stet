// The picture of a street. Its children are the controls that lie over the lanes.
import browser
import ./paint/frame { Frame }
import ./paint/picture
import ./paint/scene { Scene }
import ./paint/scenery

pub view Avenue(scene: Scene, children: view()) {
  fn animate(canvas: HTMLCanvasElement) {
    pen = canvas.get_context("2d") else return
    backdrop = document.element("canvas#scenery").get_context("2d") else return
    var fitted: Frame? = none
    loop {
      seconds = (await Window.next_frame()) / 1000.0
      current = frame.measure(scene.street.lanes.size, scene.street.length) else continue
      if fitted != current {
        current.fit(pen)
        current.fit(backdrop)
        scenery.paint(backdrop, current)
        fitted = current
      }

      picture.paint(pen, current, scene, Clock.monotonic(), seconds)
    }
  }

  <div class="avenue" style.--lanes={scene.street.lanes.size} style.--length={scene.street.length}>
    <canvas id="scenery" aria-hidden="true"></canvas>
    <canvas
      id="picture"
      role="img"
      aria-label="A rainy avenue, seen from above"
      on.mount={await animate(element)}
    ></canvas>
    <div id="board">children()</div>
  </div>
}
