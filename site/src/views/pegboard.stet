// The canvas.
import browser
import extra/zoomable { Zoom, Zoomable }

import ../hand
import ../picture/layout
import ../picture/painter { Painter }
import ../picture/point { Point }
import ../picture/scene { Scene }
import ../player
import ../replay
import ../rules/track { faults }
import ../workbench
import ./verdict { WaxSeal }

live faults_on_board = faults(hand.board)

// A crash may come in the middle of a drag, and then the cells have to stay under the pointer.
live follows_film = player.is_filming and not hand.is_pressing

fn scene_to_show() -> Scene {
  var scene = Scene {
    board: hand.board,
    marble_count: workbench.design.marble_count,
    gaps: player.gaps,
    faults: @faults_on_board,
    cursor: if player.is_replaying and @follows_film { none } else { hand.cursor },
  }

  shown = player.stage.playback else return scene
  if shown.run.machine.track.board != hand.board { return scene }
  if shown.run.verdict is :crashed(crash) {
    shot = replay.shot_at(player.seconds_since_crash, crash)
    scene.snapshot = shown.snapshot_before(shot.ticks_back)
    scene.wreck = shot.wreck
    if @follows_film and not player.wants_less_motion { scene.camera = shot.camera }
  } else {
    scene.snapshot = shown.snapshot()
    scene.flashes = shown.flashes()
  }

  scene
}

fn keep_painting(canvas: HTMLCanvasElement) {
  var painter = Painter(canvas)
  loop {
    painter.paint(scene_to_show())
    _ = await Window.next_frame()
  }
}

// The event gives pixels on the screen, and the picture may be drawn at any size.
fn point_of(event: PointerEvent) -> Point {
  Point { x: event.x, y: event.y }.times(layout.width / event.width)
}

// With the Look tool, a drag or a pinch moves the picture. With any other, it builds.
fn keep_from_zoom(event: PointerEvent) {
  if hand.tool != :look { event.stop_propagation() }
}

fn press(event: PointerEvent) {
  keep_from_zoom(event)
  if event.button == 0 { hand.press(:pointer(event.id), point_of(event)) }
}

fn press_key(event: KeyEvent) {
  if event.ctrl or event.alt or event.meta { return }
  match event.key {
    "ArrowLeft" => hand.nudge(-1, 0, event.shift)
    "ArrowRight" => hand.nudge(1, 0, event.shift)
    "ArrowUp" => hand.nudge(0, -1, event.shift)
    "ArrowDown" => hand.nudge(0, 1, event.shift)
    "Enter" => hand.tap_cursor()
    " " => if not event.repeat { player.play_or_pause() }

    // The page's own shortcut doesn't hear Escape while Shift is down.
    "Escape" if hand.is_pressing => hand.cancel()
    else => return
  }

  event.prevent_default()
  event.stop_propagation()
}

view Canvas() {
  <canvas
    role="application"
    tabindex="0"
    aria-label="The pegboard"
    class.building={hand.tool != :look}
    on.mount={await keep_painting(element)}
    on.pointerdown={press(event)}
    on.pointermove={hand.move_to(:pointer(event.id), point_of(event))}
    on.pointerup={hand.release(:pointer(event.id))}
    on.pointercancel={hand.interrupt(:pointer(event.id))}
    on.pointerleave={if not event.touch { hand.leave(:pointer(event.id)) }}
    on.dblclick={keep_from_zoom(event)}
    on.keydown={press_key(event)}
    on.keyup={if event.key == "Shift" { hand.release(:keyboard) }}
    on.blur={hand.cancel()}
  ></canvas>
}

pub view Pegboard() {
  var zoom = Zoom.new()

  task show_whole_bench {
    restart on workbench.bench.id

    @zoom = Zoom.new()
  }

  task show_whole_crash {
    run while @follows_film

    @zoom = Zoom.new()
  }

  <div class="pegboard">
    <Zoomable label="Zoom" zoom={edit @zoom} most={3.0}><Canvas/></Zoomable>
    if player.is_replaying { <p class="replay-tag">"Slow replay"</p> }
    if player.seal is not none { <div class="stamp"><WaxSeal/></div> }
  </div>
}
