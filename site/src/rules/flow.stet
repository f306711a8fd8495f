// No marble is ever stranded. A machine whose marbles had all stuck would repeat, and earn a seal.
import ./laws { are_all_apart, has_room_in_line }
import ./machine { Machine, Spot, State, is_in_tray }
import ./run { Run }

// An upper limit on the pieces between a marble's own and the tray.
spec fn pieces_to_go(spot: Spot) -> Int {
  claim result >= 0

  :track(lane, _) = spot else return 0
  along_row = match lane.heading {
    :left => lane.cell.column
    :right => 15 - lane.cell.column
    :down => 16
  }

  17 * (9 - lane.cell.row) + along_row
}

// Each move to another piece brings a marble nearer to the tray, so no track goes in a circle.
pub proof fn every_way_leads_home(machine: Machine, state: State, marble: Int) {
  require machine.holds(state) and 0 <= marble < machine.marble_count

  spec before = state.marbles[marble]
  spec after = machine.next(state).marbles[marble]
  claim if before is :track(one, _) and after is :track(other, _) and one != other {
    pieces_to_go(after) < pieces_to_go(before)
  }
}

// An upper limit on the ticks for which a marble can stay on the track after this one.
pub spec fn ticks_to_go(spot: Spot) -> Int {
  claim 0 <= result < 850

  :track(_, spent) = spot else return 0
  5 * pieces_to_go(spot) + min(max(4 - spent, 0), 4)
}

// So no trip takes more than 850 ticks.
pub proof fn every_tick_leads_home(machine: Machine, state: State, marble: Int) {
  require machine.holds(state) and 0 <= marble < machine.marble_count

  spec before = state.marbles[marble]
  spec after = machine.next(state).marbles[marble]
  claim if before is :track(_, _) and after is :track(_, _) {
    ticks_to_go(after) < ticks_to_go(before)
  }
}

// Nobody jumps the line: a marble that's in the tray stays ahead of those behind it, and of any
// that drops in.
pub proof fn the_tray_keeps_its_order(run: Run, ahead: Int, behind: Int) {
  require run.verdict is not :crashed(_)
  require 0 <= ahead < run.machine.marble_count and 0 <= behind < run.machine.marble_count
  require run.state.marbles[ahead] is :tray(place, _)
    and (run.state.marbles[behind] is not :tray(other, _) or place < other)

  spec next = run.machine.next(run.state)
  claim next.marbles[behind] is not :screw(_) or run.state.marbles[behind] is :screw(_)
  claim if next.marbles[ahead] is :tray(one, _) and next.marbles[behind] is :tray(other, _) {
    one < other
  }
}

// The line has no gaps, so whenever there are marbles in the tray, one of them is at the front.
pub proof fn the_line_has_a_front(run: Run) {
  require run.verdict is not :crashed(_) and any spot in run.state.marbles { spot is :tray(_, _) }
  claim any spot in run.state.marbles { spot is :tray(0, _) }

  spec line = run.state.marbles.filter(is_in_tray)
  pigeonhole_in_range(line, place_in_line, 0, line.size)
}

spec fn place_in_line(spot: Spot) -> Int {
  if spot is :tray(place, _) { place } else { -1 }
}
