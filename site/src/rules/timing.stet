// How long a marble takes over each part of its lap, and which way it goes. The numbers are
// README.md's, and are written out so that a change to one of the code's constants can't pass.
import ./grid { Cell, Direction }
import ./loops { state_at }
import ./machine { Machine, Spot }
import ./piece { Piece }
import ./track { Lane }

pub spec fn spot_at(machine: Machine, marble: Int, tick: Int) -> Spot {
  require 0 <= marble < machine.marble_count

  state_at(machine, tick).marbles[marble]
}

// Whether the marble comes into the screw on this tick.
spec fn boards_on(machine: Machine, marble: Int, tick: Int) -> Bool {
  0 <= marble < machine.marble_count
    and tick > 0
    and spot_at(machine, marble, tick - 1) is not :screw(_)
    and spot_at(machine, marble, tick) is :screw(_)
}

// A marble rides the screw for 10 whole turns, and then rolls out into A1.
pub proof fn the_screw_takes_10_turns(machine: Machine, marble: Int, tick: Int, later: Int) {
  require boards_on(machine, marble, tick) and 0 <= later <= 10 * machine.beat

  spec spot = spot_at(machine, marble, tick + later)
  claim state_at(machine, tick + later).phase == later % machine.beat
  claim if later < 10 * machine.beat { spot is :screw(pocket) and pocket == later / machine.beat }
  claim if later == 10 * machine.beat {
    spot == :track(Lane { cell: Cell { column: 0, row: 0 }, heading: :right }, 0)
  }

  decreases later

  if later > 0 { the_screw_takes_10_turns(machine, marble, tick, later - 1) }
}

// Whether the marble drops into the tray on this tick.
spec fn drops_on(machine: Machine, marble: Int, tick: Int) -> Bool {
  0 <= marble < machine.marble_count
    and tick > 0
    and spot_at(machine, marble, tick - 1) is not :tray(_, _)
    and spot_at(machine, marble, tick) is :tray(_, _)
}

// A marble rolls down the tray for 14 ticks, and the screw can't take it until it has stopped.
pub proof fn the_tray_takes_14_ticks(machine: Machine, marble: Int, tick: Int, later: Int) {
  require drops_on(machine, marble, tick) and 0 <= later <= 14
  claim spot_at(machine, marble, tick + later) is :tray(_, to_roll) and to_roll == 14 - later
  decreases later

  if later > 0 { the_tray_takes_14_ticks(machine, marble, tick, later - 1) }
}

spec fn ticks_on(piece: Piece) -> Int {
  match piece {
    :chute(:zigzag, _) => 2
    :chute(:spiral, _) => 3
    :chute(:bowl, _) => 5
    else => 1
  }
}

spec fn way_out(piece: Piece, heading: Direction, is_tipped: Bool) -> Direction {
  match piece {
    :chute(_, exit) => exit
    :crossing => heading
    :rocker(fork) => if is_tipped { fork.second } else { fork.first }
  }
}

// Whether the spot is the start of whatever lies next to the cell. Under P10, that's the tray.
spec fn is_just_past(spot: Spot, cell: Cell, way: Direction) -> Bool {
  column = cell.column + Int(way is :right) - Int(way is :left)
  row = cell.row + Int(way is :down)
  match spot {
    :track(lane, spent) =>
      lane.cell.column == column and lane.cell.row == row and lane.heading == way and spent == 0
    :tray(_, _) => column == 15 and row == 10
    :screw(_) => false
  }
}

// A marble stays on a piece for the piece's own time, and then leaves it the way that it points.
pub proof fn a_piece_takes_its_ticks(
  machine: Machine,
  marble: Int,
  tick: Int,
  lane: Lane,
  piece: Piece,
  later: Int,
) {
  require 0 <= marble < machine.marble_count and tick >= 0
  require spot_at(machine, marble, tick) == :track(lane, 0)
  require machine.track.board.at(lane.cell) == piece and 0 <= later <= ticks_on(piece)

  spec spot = spot_at(machine, marble, tick + later)
  spec is_tipped = state_at(machine, tick).tipped[lane.cell.index()]
  claim if later < ticks_on(piece) { spot == :track(lane, later) }
  claim if later == ticks_on(piece) {
    is_just_past(spot, lane.cell, way_out(piece, lane.heading, is_tipped))
  }

  decreases later

  if later > 0 {
    a_piece_takes_its_ticks(machine, marble, tick, lane, piece, later - 1)
  }
}

// A rocker tips each time that a marble goes through it, and at no other time.
pub proof fn a_rocker_takes_turns(machine: Machine, cell: Cell, tick: Int) {
  require machine.track.board.at(cell) is some(:rocker(_)) and tick >= 0

  spec now = state_at(machine, tick)
  spec is_passed = any spot in now.marbles { spot is :track(lane, _) and lane.cell == cell }
  claim not state_at(machine, 0).tipped[cell.index()]
  claim (state_at(machine, tick + 1).tipped[cell.index()] != now.tipped[cell.index()]) == is_passed
}
