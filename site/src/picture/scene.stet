// All that the picture shows at one moment.
import ../rules/board { Board }
import ../rules/machine { Machine, State }
import ./marbles { draw_marbles }
import ./motion { positions, resting_positions, turn }
import ./pen { Pen }
import ./works { draw_rockers, draw_screw }

// A running machine, `fraction` of the way through a tick.
pub data Snapshot { machine: Machine, state: State, fraction: F64 }

// With no snapshot, the marbles are at rest in the tray.
pub data Scene { board: Board, marble_count: Int, snapshot: Snapshot? }

// Draws all that goes over the backdrop.
pub fn draw_foreground(pen: Pen, scene: Scene) {
  if scene.snapshot is some(now) {
    draw_screw(pen, turn(now.machine, now.state, now.fraction))
    draw_rockers(pen, scene.board, now.state, now.fraction)
    draw_marbles(pen, positions(now.machine, now.state, now.fraction))
  } else {
    draw_screw(pen, 0.0)
    draw_rockers(pen, scene.board, none, 0.0)
    draw_marbles(pen, resting_positions(scene.marble_count))
  }
}
