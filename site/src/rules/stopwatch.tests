import ./machine { Beat }
import ./piece { Chute }
import ./samples { cell, crossed_board, machine_for }

fn gaps_after(ticks: Int, at_b2: Chute, beat: Beat) -> List<Gap> {
  var run = Run(machine_for(crossed_board(at_b2), beat: beat)), stopwatch = Stopwatch()
  while run.tick < ticks and run.verdict is not :crashed(_) {
    _ = run.advance()
    stopwatch.observe(run)
  }

  stopwatch.gaps()
}

test "a crossing's gap is the closest that marbles have come, whichever went first" {
  // Marbles go through on ticks 36, 41, 42, 47 and so on.
  expect gaps_after(40, :ramp, 3).is_empty()
  expect gaps_after(41, :ramp, 3) == [Gap { cell: cell("B3"), ticks: 5 }]
  expect gaps_after(47, :ramp, 3) == [Gap { cell: cell("B3"), ticks: 1 }]
}

test "a slower piece changes the gap" {
  expect gaps_after(60, :zigzag, 3).map(gap => gap.ticks) == [2]
  expect gaps_after(60, :spiral, 3).map(gap => gap.ticks) == [3]
}

test "a crash is a gap of 0" { expect gaps_after(60, :ramp, 2).map(gap => gap.ticks) == [0] }
