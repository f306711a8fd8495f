// Where the marbles are between ticks. `fraction` is how much of the state's tick has gone by.
import ../rules/grid { Cell }
import ../rules/machine {
  Machine, Spot, State, are_on_one_piece, most_marbles, pocket_count, tray_ticks,
}
import ./layout { center_of, marble_radius, screw_line, tray_line }
import ./point { Point, along, length_of }
import ./way { Way }

pub const screw_pitch = length_of(screw_line) / F64(pocket_count)

// The distance from one waiting marble to the next, at which the tray has room for them all.
const line_spacing = length_of(tray_line) / (F64(most_marbles) + 0.5)
const tray_speed = (length_of(tray_line) - line_spacing) / F64(tray_ticks)

// How far into the tick of a crash the marbles meet.
pub const moment_of_impact = 0.25

// Each marble's center, in order.
pub fn positions(machine: Machine, state: State, fraction: F64) -> List<Point> {
  claim result.size == state.marbles.size

  boarded = if machine.boarding(state) is none { 0.0 } else { fraction }
  state.marbles.map(spot => match spot {
    :tray(place, ticks_to_roll) => in_tray(F64(place) - boarded, F64(ticks_to_roll) - fraction)
    :screw(pocket) =>
      along(screw_line, (F64(pocket) + turn(machine, state, fraction)) * screw_pitch)
    :track(lane, _) if state.marbles.count(other => are_on_one_piece(spot, other)) > 1 =>
      crashing(machine, state, spot, lane.cell, fraction)
    :track(_, _) => on_track(machine, state, spot, fraction)
  })
}

// Where the marbles wait before a run.
pub fn resting_positions(marble_count: Int) -> List<Point> {
  claim result.size == marble_count

  List.filled_by(marble_count, place => in_tray(F64(place), 0.0))
}

// How far the screw is through its turn, from 0 to 1.
pub fn turn(machine: Machine, state: State, fraction: F64) -> F64 {
  (F64(state.phase) + fraction) / F64(machine.beat)
}

// A marble rolls until it comes to its place in line.
fn in_tray(place: F64, ticks_to_roll: F64) -> Point {
  waiting = (place + 1.0) * line_spacing
  rolling = if ticks_to_roll > 0.0 { line_spacing + ticks_to_roll * tray_speed } else { 0.0 }
  along(tray_line, max(waiting, rolling))
}

fn on_track(machine: Machine, state: State, spot: Spot, fraction: F64) -> Point {
  :track(lane, ticks_spent) = spot else panic("the marble isn't on the track")
  piece = machine.piece_at(lane.cell)
  exit = piece.exit(lane.heading, state.tipped[lane.cell.index()])
  way = Way { cell: lane.cell, piece, heading: lane.heading, exit }
  way.point((F64(ticks_spent) + fraction) / F64(piece.ticks()))
}

// Marbles that share a piece all head for its center, and stop as the nearest two touch.
fn crashing(machine: Machine, state: State, spot: Spot, cell: Cell, fraction: F64) -> Point {
  starts = state.marbles
    .filter(other => are_on_one_piece(spot, other))
    .map(other => on_track(machine, state, other, 0.0))
  closing = 1.0 - 2.0 * marble_radius / max(least_distance(starts), 2.0 * marble_radius)
  share = closing * min(fraction / moment_of_impact, 1.0)
  on_track(machine, state, spot, 0.0).toward(center_of(cell), share)
}

// The distance between the two points that are nearest to each other.
fn least_distance(points: [Point]) -> F64 {
  var least = F64.max_value()
  for index, point in points {
    for other in points[..index] { least = min(least, point.distance_to(other)) }
  }

  least
}
