import ./board { Board }
import ./machine { Beat, MarbleCount }
import ./model
import ./samples { Tile, cell, crossed_board, machine_for, tiled_board, with_way_home }

fn leads_after(ticks: Int, machine: Machine) -> List<Lead> {
  var run = Run(machine), stopwatch = Stopwatch(machine)
  while run.tick < ticks and run.verdict is not :crashed(_) {
    _ = run.advance()
    stopwatch.observe(run)
  }

  stopwatch.leads()
}

// The leads from above, from the left and from the right.
fn leads_at(name: Str, ticks: Int, board: Board, beat: Beat = 3) -> List<Int?> {
  leads = leads_after(ticks, machine_for(board, beat: beat))
  Side.all.map(side => leads.first_where(it => it.cell == cell(name) and it.side == side)?.ticks)
}

test "each side of a crossing leads by the closest that another marble has followed it" {
  // Marbles go through from above on ticks 36, 42 and so on, and from the right on 41, 47 and so
  // on.
  expect leads_at("B3", 40, crossed_board(:ramp)) == [none, none, none]
  expect leads_at("B3", 41, crossed_board(:ramp)) == [5, none, none]
  expect leads_at("B3", 47, crossed_board(:ramp)) == [5, none, 1]
}

test "a slower piece changes the leads" {
  expect leads_at("B3", 60, crossed_board(:zigzag)) == [4, none, 2]
  expect leads_at("B3", 60, crossed_board(:spiral)) == [3, none, 3]
}

test "marbles that enter together give both their sides 0" {
  expect leads_at("B3", 60, crossed_board(:ramp), beat: 2) == [0, none, 0]
}

test "a join's leads run from a marble's last tick there, and are 0 if it hadn't left" {
  // Marbles enter A4 from the right on ticks 38, 44 and so on, and from above on 43, 49 and so on.
  var board = crossed_board(:ramp)
  expect leads_at("A4", 60, board) == [1, none, 5]
  board.put(cell("A4"), :chute(:spiral, :down))
  expect leads_at("A4", 60, board) == [0, none, 3]
}

test "a track that no marble can reach doesn't make a join" {
  board = with_way_home("""
    v .
    v <
    """)
  expect junctions(board).is_empty()
  expect junctions(crossed_board(:ramp)).map(it => (it.cell.name(), it.is_join))
    == [("B3", false), ("A4", true)]
}

test "the leads agree with the plain model" (tiles: [Tile; 16], beat: Beat, marbles: MarbleCount) {
  set_time_limit(2m)
  board = tiled_board(tiles)
  leads = leads_after(200, machine_for(board, beat: beat, marble_count: marbles))
  expect leads.map(lead => (lead.cell.name(), "{lead.side.name}", lead.ticks)).sorted()
    == model.leads(model.entries(board, beat, marbles, 200)).sorted()
}
