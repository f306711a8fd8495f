import browser

import ./picture/scene { Painter, draw_running }
import ./rules/machine { Machine }
import ./rules/run { Run }
import ./rules/showpieces
import ./rules/track { Track }

fn animate(canvas: HTMLCanvasElement) {
  var painter = Painter(canvas)
  track = Track.of(showpieces.loom) else return
  var run = Run(Machine { track, beat: 3, marble_count: 36 })
  var fraction = 0.0, last_frame = await Window.next_frame()
  loop {
    now = await Window.next_frame()
    fraction += min(now - last_frame, 100.0) / 125.0
    last_frame = now
    if fraction >= 1.0 {
      fraction -= 1.0
      _ = run.advance()
    }

    pen = painter.begin(showpieces.loom) else return
    draw_running(pen, run.machine, run.state, fraction)
  }
}

view Page() {
  <main>
    <canvas
      style.width="1080px"
      role="img"
      aria-label="The pegboard"
      on.mount={await animate(element)}
    ></canvas>
  </main>
}
