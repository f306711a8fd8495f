import ./board { Board }
import ./grid { Direction, all_cells, columns, last_cell }
import ./machine { Beat, Machine, MarbleCount }
import ./model
import ./piece { Chute }
import ./samples { Tile, cell, crossed_board, machine_for, plain_board, tiled_board }

fn trace_after(tick_limit: Int, machine: Machine) -> Trace? {
  var run = Run(machine), tape = Tape(run)
  while run.verdict is :undecided and run.tick < tick_limit {
    cells = run.advance()
    tape.record(run, cells)
  }

  Trace.of(run, tape)
}

fn trace_for(machine: Machine) -> Trace { trace_after(9999, machine) else panic("it didn't crash") }

fn stops(trip: Trip) -> List<(Text, Int)> { trip.entries.map(it => (it.lane.cell.name(), it.tick)) }

test "a trace has each marble's pieces and ticks, and the rocker where they parted" {
  trace = trace_for(machine_for(crossed_board(:ramp), beat: 2))
  expect stops(trace.leader)
    == [("A1", 24), ("B1", 25), ("C1", 26), ("C2", 27), ("C3", 28), ("B3", 29)]
  expect stops(trace.follower) == [("A1", 26), ("B1", 27), ("B2", 28), ("B3", 29)]
  expect (trace.leader.ticks(), trace.follower.ticks()) == (5, 3) and trace.parting() == cell("B1")
  expect trace.leader.tick_at(cell("C2")) == 27 and trace.follower.tick_at(cell("C2")) is none
}

test "a run has no trace until it crashes" {
  expect trace_after(28, machine_for(crossed_board(:ramp), beat: 2)) is none
  expect trace_after(999, machine_for(plain_board())) is none
}

test "marbles that crash in A1 took no ticks, and came the same way" {
  var board = plain_board()
  board.put(cell("A1"), :chute(:bowl, :down))
  trace = trace_for(machine_for(board))
  expect stops(trace.leader) == [("A1", 33)] and stops(trace.follower) == [("A1", 36)]
  expect trace.leader.ticks() == 0 and trace.parting() is none
}

// It winds down the board's first nine rows in spirals, and ends in a bowl.
fn winding_board() -> Board {
  var board = Board()
  for place in all_cells[..9 * columns] {
    (way, end) = if place.row % 2 == 0 { (Direction.right, 15) } else { (Direction.left, 0) }
    board.put(place, :chute(Chute.spiral, if place.column == end { :down } else { way }))
  }

  board.put(last_cell, :chute(:bowl, :down))
  board
}

test "a very long way is traced from its start" {
  trace = trace_for(machine_for(winding_board()))
  expect trace.leader.entries.size == 145 and trace.leader.ticks() == 432
  expect (trace.leader.start(), trace.follower.start()) == (33, 36)
}

test "a trace agrees with the plain model" (tiles: [Tile; 16], beat: Beat, marbles: MarbleCount) {
  set_time_limit(2m)
  board = tiled_board(tiles)
  trace = trace_after(300, machine_for(board, beat: beat, marble_count: marbles)) else return
  entries = model.entries(board, beat, marbles, 300)
  for trip in [trace.leader, trace.follower] {
    own = entries.filter(it => it.marble == trip.marble).map(it => (it.cell, it.tick))
    expect stops(trip) == own[own.find_last_where(it => it.0 == "A1") else 0..]
  }

  (one, other) = (stops(trace.leader).map(it => it.0), stops(trace.follower).map(it => it.0))
  expect trace.leader.start() < trace.follower.start() and one.last() == other.last()
  if trace.parting() is some(rocker) {
    at = one.find(rocker.name()) else panic("the rocker isn't on the way")
    expect board.at(rocker) is some(:rocker(_))
    expect one[..=at] == other[..=at] and one[at + 1] != other[at + 1]
  } else {
    expect one == other
  }
}
