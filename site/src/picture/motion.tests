import ../benches/showpieces
import ../rules/machine { Beat, MarbleCount }
import ../rules/run { Run }
import ../rules/samples { Tile, crossed_board, machine_for, run_until, tiled_board }

// Checks that what's drawn agrees with the rules: marbles don't overlap unless they're about to
// crash, and each one starts a tick where it ended the last.
fn expect_smooth_and_apart(machine: Machine, ticks: Int) {
  var run = Run(machine)
  while run.tick < ticks {
    frames = List.filled_by(9, eighth => positions(machine, run.state, F64(eighth) / 8.0))
    _ = run.advance()
    for marble, point in positions(machine, run.state, 0.0) {
      expect point.distance_to(frames[8][marble]) < 0.01
    }

    if run.verdict is :crashed(_) { return }
    for frame in frames { expect least_distance(frame) > 2.0 * marble_radius }
  }
}

test "the showpiece's marbles move smoothly, and are never drawn touching" {
  expect_smooth_and_apart(machine_for(showpieces.loom.start.board), 200)
}

test "so do any machine's" (tiles: [Tile; 16], beat: Beat, marbles: MarbleCount) {
  set_time_limit(2m)
  expect_smooth_and_apart(machine_for(tiled_board(tiles), beat: beat, marble_count: marbles), 110)
}

test "marbles that crash in a crossing are drawn just touching" {
  run = run_until(machine_for(crossed_board(:ramp), beat: 2), 99)
  points = positions(run.machine, run.state, moment_of_impact)
  expect (points[1].distance_to(points[2]) - 2.0 * marble_radius).abs() < 0.01
}

test "a run starts with the marbles where they were resting" {
  machine = machine_for(showpieces.loom.start.board)
  expect positions(machine, machine.start(), 0.0) == resting_positions(36)
}
