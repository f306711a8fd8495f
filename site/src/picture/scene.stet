// All that the picture shows at one moment.
import browser

import ../rules/board { Board }
import ../rules/grid { Cell }
import ../rules/junction { Junction }
import ../rules/machine { Machine, State }
import ../rules/stopwatch { Lead }
import ../rules/trace { Trace }
import ../rules/track { Fault }
import ./badges { draw_badge }
import ./camera { Camera }
import ./effects { Flash, draw_flash }
import ./marbles { draw_marbles }
import ./marks { draw_cursor, draw_fault }
import ./motion { positions, resting_positions, turn }
import ./pen { Pen }
import ./trails { draw_trails, mark_marbles }
import ./works { draw_rockers, draw_screw }
import ./wreck { Wreck, draw_wreck }

// A running machine, `fraction` of the way through a tick.
pub data Snapshot { machine: Machine, tick: Int, state: State, fraction: F64 }

// With no snapshot, the marbles are at rest in the tray.
pub data Scene {
  board: Board,
  marble_count: Int,
  junctions: List<Junction>,
  leads: List<Lead>,
  faults: List<Fault>,
  cursor: Cell?,
  snapshot: Snapshot? = none,
  flashes: List<Flash> = [],
  trace: Trace? = none,
  wreck: Wreck? = none,
  camera: Camera = Camera {},
}

// Draws all that goes over the backdrop.
pub fn draw_foreground(pen: Pen, scene: Scene) {
  if scene.trace is some(trace) { draw_trails(pen, scene.board, trace) }

  // Leads that are left over from the last run are faded, since the timing may have changed.
  pen.global_alpha = if scene.snapshot is none { 0.7 } else { 1.0 }
  for junction in scene.junctions {
    draw_badge(pen, junction, scene.leads.filter(lead => lead.cell == junction.cell))
  }

  pen.global_alpha = 1
  for flash in scene.flashes { draw_flash(pen, flash) }
  if scene.cursor is some(cell) { draw_cursor(pen, cell) }
  draw_moving_parts(pen, scene)
  for fault in scene.faults { draw_fault(pen, fault) }
}

fn draw_moving_parts(pen: Pen, scene: Scene) {
  if scene.snapshot is some(now) {
    draw_screw(pen, turn(now.machine, now.state, now.fraction))
    draw_rockers(pen, scene.board, now.state, now.fraction)
    marbles = positions(now.machine, now.state, now.fraction)
    draw_marbles(pen, marbles)
    if scene.wreck is some(wreck) {
      draw_wreck(pen, wreck, marbles)
    } else if scene.trace is some(trace) {
      mark_marbles(pen, trace, now.tick, marbles)
    }
  } else {
    draw_screw(pen, 0.0)
    draw_rockers(pen, scene.board, none, 0.0)
    draw_marbles(pen, resting_positions(scene.marble_count))
  }
}
