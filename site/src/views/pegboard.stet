// The canvas, which shows the scene and tells the hand of every pointer and key.
import browser

import ../film
import ../hand
import ../picture/layout
import ../picture/painter { Painter }
import ../picture/point { Point }
import ../picture/scene { Scene }
import ../player
import ../rules/track { faults }
import ../workbench
import ./verdict { WaxSeal }
import ./viewport { Viewport }

live faults_on_board = faults(hand.board)

fn scene_to_show() -> Scene {
  var scene = Scene {
    board: hand.board,
    marble_count: workbench.design.marble_count,
    junctions: hand.junctions_on_board,
    leads: player.leads,
    faults: @faults_on_board,
    cursor: if player.is_replaying and viewport.follows_film { none } else { hand.cursor },
  }

  shown = player.stage.playback else return scene
  if shown.run.machine.track.board != hand.board { return scene }
  scene.trace = player.trace
  if shown.wreck() is some(crash) {
    shot = film.shot_of(crash)
    scene.snapshot = shown.snapshot_before(shot.ticks_back)
    scene.wreck = shot.wreck
    if viewport.follows_film and not player.wants_less_motion { scene.camera = shot.camera }
  } else {
    scene.snapshot = shown.snapshot()
    scene.flashes = shown.flashes()
  }

  scene
}

fn keep_painting(canvas: HTMLCanvasElement) {
  var painter = Painter(canvas)
  loop {
    painter.paint(scene_to_show())
    _ = await Window.next_frame()
  }
}

// The event gives pixels on the screen, and the picture may be drawn at any size.
fn point_of(event: PointerEvent) -> Point {
  Point { x: event.x, y: event.y }.times(layout.width / event.width)
}

// With the Look tool, the zoom follows every drag and pinch by itself. With any other, a drag
// builds, so the zoom is told only of a pinch.
fn keep_from_zoom(event: PointerEvent) {
  if hand.has_building_tool { event.stop_propagation() }
}

fn press(event: PointerEvent) {
  keep_from_zoom(event)
  if event.button == 0 { hand.land(viewport.in_frame(event), point_of(event)) }
}

fn move(event: PointerEvent) {
  pinch = hand.move(viewport.in_frame(event), point_of(event)) else return
  viewport.follow_pinch(pinch)
}

fn nudge(across: Int, down: Int, is_dragging: Bool) {
  if hand.cell_toward(across, down) is some(to) and viewport.can_show(to) {
    hand.nudge(to, is_dragging)
  }

  viewport.show_cursor()
}

fn tap_cursor() {
  if viewport.can_show(hand.cell_to_tap()) { hand.tap_cursor() }
  viewport.show_cursor()
}

fn release_shift() {
  if not hand.is_dragging_by_keys { return }
  hand.finish_drag_by_keys()
  viewport.show_cursor()
}

fn press_key(event: KeyEvent) {
  if event.ctrl or event.alt or event.meta { return }
  match event.key {
    "ArrowLeft" => nudge(-1, 0, event.shift)
    "ArrowRight" => nudge(1, 0, event.shift)
    "ArrowUp" => nudge(0, -1, event.shift)
    "ArrowDown" => nudge(0, 1, event.shift)
    "Enter" => tap_cursor()
    " " => if not event.repeat { player.operate(:play_or_pause) }

    // The page's own shortcut doesn't hear Escape while Shift is down.
    "Escape" if hand.is_building => hand.cancel()
    else => return
  }

  event.prevent_default()
  event.stop_propagation()
}

view Canvas() {
  <canvas
    role="application"
    tabindex="0"
    aria-label="The pegboard"
    class.building={hand.has_building_tool}
    on.mount={await keep_painting(element)}
    on.pointerdown={press(event)}
    on.pointermove={move(event)}
    on.pointerup={hand.finish(event)}
    on.pointercancel={hand.interrupt(event)}
    on.pointerleave={hand.leave(event)}
    on.dblclick={keep_from_zoom(event)}
    on.keydown={press_key(event)}
    on.keyup={if event.key == "Shift" { release_shift() }}
    on.blur={hand.cancel()}
  ></canvas>
}

pub view Pegboard() {
  <div class="pegboard">
    // The zoom takes a pointer over as it pans, so the canvas may not hear it lift.
    <Viewport on.pointerup={hand.lift(event)} on.pointerleave={hand.lift(event)}>
      <Canvas/>
    </Viewport>
    if player.is_replaying { <p class="replay-tag">"Slow replay"</p> }
    if player.seal is not none { <div class="stamp"><WaxSeal/></div> }
  </div>
}
