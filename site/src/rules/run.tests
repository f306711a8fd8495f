import ./machine { Beat, MarbleCount }
import ./model
import ./samples {
  Tile, cell, crossed_board, machine_for, plain_board, run_until, start_of, tiled_board,
}

test "a plain loop is sealed when every marble is back in its own place" {
  // The tray never runs dry, so the same places are filled every 3 ticks. But it takes 36 turns for
  // the same marbles to fill them.
  run = run_until(machine_for(plain_board(), beat: 3, marble_count: 36), 999)
  expect run.verdict is :endless(Seal { period: 108, near_misses: 0, .. })
  expect run.near_misses == 0
}

test "a short line of marbles repeats once a lap" {
  // A lap is 30 ticks in the screw, 25 on the track, 14 in the tray and 3 to wait for a turn.
  run = run_until(machine_for(plain_board(), beat: 3, marble_count: 12), 999)
  expect run.verdict is :endless(Seal { period: 72, .. })
}

test "a crash ends the run, and scores nothing" {
  var run = run_until(machine_for(crossed_board(:ramp), beat: 2), 999)
  expect run.verdict == :crashed(Crash { cell: cell("B3"), first: 1, second: 2 })
  expect run.advance().is_empty() and run.tick == 29 and run.near_misses == 0
}

test "a marble that enters a crossing one tick after another has a near miss" {
  // The first marble is in the crossing on tick 36, the second on 41 and the third on 42.
  var run = run_until(machine_for(crossed_board(:ramp), beat: 3), 41)
  expect run.near_misses == 0
  expect run.advance() == [cell("B3")] and run.near_misses == 1
}

test "thrill is the points in 100 ticks of the loop" {
  // One near miss in every 6 ticks is 166.7 points in 100.
  run = run_until(machine_for(crossed_board(:ramp), beat: 3), 9999)
  expect run.verdict is :endless(seal) and seal.thrill() == 166
}

test "following another marble along the same lane isn't a near miss" {
  // The two ways join one tick apart, and then go through a crossing that nothing else uses.
  var board = crossed_board(:ramp)
  board.put(cell("B3"), :chute(:ramp, :left))
  board.put(cell("A6"), :crossing)
  run = run_until(machine_for(board, beat: 3), 9999)
  expect run.verdict is :endless(_) and run.near_misses == 0
}

test "a sealed machine runs on, and keeps its seal" {
  var run = run_until(machine_for(crossed_board(:ramp), beat: 3), 9999)
  (verdict, so_far) = (run.verdict, run.near_misses)
  for _ in 0..600 { _ = run.advance() }
  expect run.verdict == verdict and run.near_misses == so_far + 100
}

test "Borrowed Time crashes because its screw turns empty, which two more marbles would prevent" {
  for (marble_count, is_short) in [(34, true), (36, false)] {
    var run = Run(machine_for(start_of("borrowed-time").board, marble_count: marble_count))
    var has_turned_empty = false
    while run.verdict is :undecided {
      _ = run.advance()
      if run.tick % 3 == 0 and not run.state.marbles.has(:screw(0)) { has_turned_empty = true }
    }

    expect has_turned_empty == is_short and (run.verdict is :crashed(_)) == is_short
  }
}

test "a run agrees with the plain model" (tiles: [Tile; 16], beat: Beat, marbles: MarbleCount) {
  set_time_limit(2m)
  board = tiled_board(tiles)
  story = model.tell(board, beat, marbles, 700)
  run = run_until(machine_for(board, beat: beat, marble_count: marbles), story.totals.size - 1)
  expect run.near_misses == story.totals[run.tick] and run.tick == story.totals.size - 1
  match story.ending {
    :crash(_) => expect run.verdict is :crashed(_)
    :unknown => expect run.verdict == :undecided
    :repeat(from, period) => {
      :endless(seal) = run_until(run.machine, 9999).verdict else panic("the run has no seal")
      expect seal.period == period and from <= seal.from <= from + max(8, from / 4)
      expect seal.near_misses == story.totals[from + period] - story.totals[from]
    }
  }
}
