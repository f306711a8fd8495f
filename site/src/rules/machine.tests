import ./grid { Direction, all_cells }
import ./piece { Chute }
import ./samples { cell, crossed_board, machine_for, plain_board }

fn state_after(machine: Machine, ticks: Int) -> State {
  var state = machine.start()
  for _ in 0..ticks { state = machine.next(state) }
  state
}

test "the screw accepts the front marble at the end of each turn" {
  machine = machine_for(plain_board(), beat: 3)
  expect state_after(machine, 2).marbles[..3] == [:tray(0, 0), :tray(1, 0), :tray(2, 0)]
  expect state_after(machine, 3).marbles[..3] == [:screw(0), :tray(0, 0), :tray(1, 0)]
  expect state_after(machine, 6).marbles[..3] == [:screw(1), :screw(0), :tray(0, 0)]
}

test "a marble rides ten turns, rolls 25 ramps and joins the back of the line" {
  machine = machine_for(plain_board(), beat: 3, marble_count: 36)
  expect state_after(machine, 32).marbles[0] == :screw(9)
  expect state_after(machine, 33).marbles[0].cell() == cell("A1")
  expect state_after(machine, 57).marbles[0].cell() == cell("P10")

  // By tick 58 the screw has accepted 19 marbles, which leaves 17 ahead of this one.
  expect state_after(machine, 58).marbles[0] == :tray(17, 14)
}

test "the screw turns empty while the front marble is still rolling" {
  machine = machine_for(plain_board(), beat: 3, marble_count: 12)
  expect not state_after(machine, 72).marbles.has(:screw(0))
  expect state_after(machine, 75).marbles[0] == :screw(0)
}

test "each piece takes its own number of ticks" {
  for (kind, ticks) in [(Chute.ramp, 1), (Chute.zigzag, 2), (Chute.spiral, 3), (Chute.bowl, 5)] {
    machine = machine_for(crossed_board(kind), beat: 3)
    states = List.filled_by(50, tick => state_after(machine, tick))
    first_marble = states.filter_map(state => state.marbles[0].cell())
    second_marble = states.filter_map(state => state.marbles[1].cell())
    expect first_marble.count(it => it == cell("B2")) == ticks
    expect second_marble.count(it => it == cell("B2")) == 0 and second_marble.has(cell("C2"))
  }
}

test "two marbles in a crossing on one tick crash" {
  // At a beat of 2, the second marble reaches the crossing 2 + 4 ticks after the first one reached
  // the rocker, and so does the third, after 4 + 2.
  machine = machine_for(crossed_board(:ramp), beat: 2)
  expect state_after(machine, 28).crash() is none
  expect state_after(machine, 29).crash() == Crash { cell: cell("B3"), first: 1, second: 2 }
}

test "a marble that catches up with one on a slow piece crashes" {
  var board = plain_board()
  board.put(cell("A2"), :chute(:spiral, :down))
  expect state_after(machine_for(board, beat: 2), 25).crash()?.cell == cell("A2")
  for tick in 0..99 {
    expect state_after(machine_for(board, beat: 3), tick).crash() is none
  }
}

// A seal rests on `==`, which the proofs take on trust. So this matters most as JavaScript, which
// is how site/test/javascript.sh runs it.
test "two states are equal only if every part of them is" {
  state = state_after(machine_for(crossed_board(:ramp)), 70)
  expect state == state_after(machine_for(crossed_board(:ramp)), 70)
  expect state != State { ..state, phase: state.phase + 1 }
  for index in 0..all_cells.size {
    var other = copy state
    other.tipped[index] = not other.tipped[index]
    expect other != state
  }

  for marble in 0..36 {
    var swapped = copy state
    swapped.marbles.swap(marble, (marble + 1) % 36)
    expect swapped != state
    for index, spot in similar_spots() {
      for other_index, other_spot in similar_spots() {
        var one = copy state, other = copy state
        one.marbles[marble] = spot
        other.marbles[marble] = other_spot
        expect (one == other) == (index == other_index)
      }
    }
  }
}

// Each of these differs from some other in just one part.
fn similar_spots() -> List<Spot> {
  lanes = [("A1", Direction.left), ("A1", :right), ("A1", :down), ("B1", :left), ("A2", :left)].map(
    ((name, heading)) => Lane { cell: cell(name), heading }
  )
  [Spot.tray(0, 0), :tray(0, 1), :tray(1, 0), :screw(0), :screw(1), :track(lanes[0], 1)]
    + lanes.map(lane => Spot.track(lane, 0))
}
