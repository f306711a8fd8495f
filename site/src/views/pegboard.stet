// The canvas.
import browser

import ../picture/painter { Painter }
import ../picture/scene { Scene }
import ../player
import ../replay
import ../workbench
import ./verdict { WaxSeal }

fn scene_to_show() -> Scene {
  design = workbench.design
  var scene = Scene { board: design.board, marble_count: design.marble_count, gaps: player.gaps }
  shown = player.playback else return scene
  if shown.run.verdict is :crashed(crash) {
    shot = replay.shot_at(player.seconds_since_crash, crash)
    scene.snapshot = shown.snapshot_before(shot.ticks_back)
    scene.wreck = shot.wreck
    if not player.wants_less_motion { scene.camera = shot.camera }
  } else {
    scene.snapshot = shown.snapshot()
    scene.flashes = shown.flashes()
  }

  scene
}

fn keep_painting(canvas: HTMLCanvasElement) {
  var painter = Painter(canvas)
  loop {
    painter.paint(scene_to_show())
    _ = await Window.next_frame()
  }
}

pub view Pegboard() {
  <div class="pegboard">
    <canvas role="img" aria-label="The pegboard" on.mount={await keep_painting(element)}></canvas>
    if player.is_replaying { <p class="replay-tag">"Slow replay"</p> }
    if player.verdict is some(:endless(_)) { <div class="stamp"><WaxSeal/></div> }
  </div>
}
