import browser

import ./picture/backdrop { draw_backdrop }
import ./rules/showpieces

fn paint(canvas: HTMLCanvasElement) {
  pen = canvas.get_context("2d") else return
  draw_backdrop(pen, showpieces.loom)
}

view Page() {
  <main>
    <canvas
      width="1080"
      height="730"
      role="img"
      aria-label="The pegboard"
      on.mount={paint(element)}
    ></canvas>
  </main>
}
