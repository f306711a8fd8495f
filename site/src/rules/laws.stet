// What's true of every tick on every machine, in the words of the specification.
import ./grid { Cell }
import ./machine { Machine, Spot, State, is_in_tray }

// Whether the marble isn't in the screw in one state, and is in the next.
spec fn is_accepted(before: State, after: State, marble: Int) -> Bool {
  before.marbles[marble] is not :screw(_) and after.marbles[marble] is :screw(_)
}

// The screw accepts a marble only as a turn ends, and never two. A turn takes exactly one beat.
pub proof fn a_turn_accepts_one_marble_at_most(machine: Machine, state: State) {
  require machine.holds(state)

  spec next = machine.next(state)
  claim next.phase == (state.phase + 1) % machine.beat
  claim every marble in 0..state.marbles.size {
    if is_accepted(state, next, marble) {
      next.phase == 0 and every other in 0..state.marbles.size {
        other == marble or not is_accepted(state, next, other)
      }
    }
  }
}

// The screw never passes over a marble that's waiting for it.
pub proof fn a_turn_accepts_a_waiting_marble(machine: Machine, state: State) {
  require machine.holds(state) and state.phase == machine.beat - 1
  require state.marbles.has(:tray(0, 0))
  claim machine.boarding(state) is some(front) and is_accepted(state, machine.next(state), front)
}

pub proof fn two_in_a_crossing_crash(machine: Machine, state: State, cell: Cell, a: Int, b: Int) {
  require machine.track.board.at(cell) is some(:crossing)
  require 0 <= a < state.marbles.size and 0 <= b < state.marbles.size and a != b
  require state.marbles[a].cell() == cell and state.marbles[b].cell() == cell
  claim state.crash() is not none
}

// Whether two marbles want the same room anywhere in the machine. This is wider than a crash, which
// is only looked for on the track.
pub spec fn touch(a: Spot, b: Spot) -> Bool {
  match (a, b) {
    (:tray(one, _), :tray(other, _)) => one == other
    (:screw(one), :screw(other)) => one == other
    (:track(one, _), :track(other, _)) => one.cell == other.cell
    else => false
  }
}

pub spec fn are_all_apart(state: State) -> Bool {
  every a in 0..state.marbles.size {
    every b in 0..state.marbles.size { a == b or not touch(state.marbles[a], state.marbles[b]) }
  }
}

// Whether the place that the next marble to reach the tray will take is behind all the others.
pub spec fn has_room_in_line(state: State) -> Bool {
  every spot in state.marbles {
    if spot is :tray(place, _) { place < state.marbles.count(is_in_tray) }
  }
}

// No touch goes unnoticed: marbles that are apart stay apart, unless a crash is found.
pub proof fn marbles_touch_only_in_a_crash(machine: Machine, state: State) {
  require machine.holds(state) and are_all_apart(state) and has_room_in_line(state)

  spec next = machine.next(state)
  claim next.has_crash() or are_all_apart(next)
  claim has_room_in_line(next)

  the_line_changes(state.marbles, next.marbles, machine.boarding(state) else -1, -1)
  prove every marble in 0..state.marbles.size {
    if is_in_tray(next.marbles[marble]) and not is_in_tray(state.marbles[marble]) {
      next.marbles.count(is_in_tray)
        > state.marbles.count(is_in_tray) - Int(machine.boarding(state) is not none)
    }
  } by {
    the_line_changes(state.marbles, next.marbles, machine.boarding(state) else -1, marble)
  }
}

// How long the line is after the marble `leaver` has left it, and `joiner` may have joined it.
// Either is -1 for no marble.
proof fn the_line_changes(before: [Spot], after: [Spot], leaver: Int, joiner: Int) {
  require before.size == after.size
  require every marble, spot in before {
    marble == leaver or not is_in_tray(spot) or is_in_tray(after[marble])
  }

  spec has_left = 0 <= leaver < before.size
  spec has_joined =
    0 <= joiner < before.size and is_in_tray(after[joiner]) and not is_in_tray(before[joiner])
  claim after.count(is_in_tray) >= before.count(is_in_tray) - Int(has_left) + Int(has_joined)

  if before.size > 0 {
    the_line_changes(before[..before.size - 1], after[..after.size - 1], leaver, joiner)
  }
}
