// The canvas.
import browser

import ../picture/painter { Painter }
import ../picture/scene { Scene }
import ../player
import ../workbench

live scene = Scene {
  board: workbench.design.board,
  marble_count: workbench.design.marble_count,
  snapshot: player.playback.map(shown => shown.snapshot()),
  flashes: player.playback.map(shown => shown.flashes()) else [],
  gaps: player.gaps,
}

fn keep_painting(canvas: HTMLCanvasElement) {
  var painter = Painter(canvas)
  loop {
    painter.paint(@scene)
    _ = await Window.next_frame()
  }
}

pub view Pegboard() {
  <div class="pegboard">
    <canvas role="img" aria-label="The pegboard" on.mount={await keep_painting(element)}></canvas>
  </div>
}
