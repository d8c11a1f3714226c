// The picture of a street. Its children are the controls that lie over the lanes.
import browser
import ./paint/frame { Frame }
import ./paint/picture
import ./paint/scenery
import ./rules/street { Street }

pub view Avenue(street: Street, children: view()) {
  fn animate(canvas: HTMLCanvasElement) {
    pen = canvas.get_context("2d") else return
    backdrop = document.element("canvas#scenery").get_context("2d") else return
    var fitted: Frame? = none
    loop {
      _ = await Window.next_frame()
      current = frame.measure(street.lanes.size, street.length) else continue
      if fitted != current {
        current.fit(pen)
        current.fit(backdrop)
        scenery.paint(backdrop, current)
        fitted = current
      }

      picture.paint(pen, current, street)
    }
  }

  <div class="avenue" style.--lanes={street.lanes.size} style.--length={street.length}>
    <canvas id="scenery" aria-hidden="true"></canvas>
    <canvas
      id="picture"
      role="img"
      aria-label="A rainy avenue, seen from above"
      on.mount={await animate(element)}
    ></canvas>
    <div id="board">children()</div>
  </div>
}
