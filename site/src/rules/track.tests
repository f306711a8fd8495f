import ./piece { Piece }
import ./samples { Tile, cell, crossed_board, plain_board, tiled_board }
import ./sketch

test "a line from the screw to the tray is closed" {
  track = Track.of(plain_board()) else panic("the track is open")
  expect track.lanes.size == 25
}

test "an empty board has nothing under the screw's spout" {
  expect faults(Board()) == [:no_first_piece] and Track.of(Board()) is none
}

test "a gap is a loose end of the piece before it" {
  var board = plain_board()
  board.put(cell("A5"), none)
  expect faults(board) == [:loose_end(cell("A4"), :down)]
}

test "the tray takes marbles only from below the last cell" {
  var board = plain_board()
  board.put(cell("P10"), :chute(:ramp, :right))
  expect faults(board) == [:loose_end(cell("P10"), :right)]
  board.put(cell("O10"), :chute(:ramp, :down))
  expect faults(board) == [:loose_end(cell("O10"), :down)]
}

test "both of a rocker's ways have to lead home" {
  var board = plain_board()
  board.put(cell("A3"), :rocker(:down_right))
  expect faults(board) == [:loose_end(cell("A3"), :right)] and Track.of(board) is none
}

test "a piece can't send a marble back the way that it came, even through a crossing" {
  expect faults(sketch.read("> <")) == [:head_on(cell("B1"))]
  expect faults(sketch.read("> + <")) == [:head_on(cell("C1"))]
  expect faults(sketch.read("<")) == [:head_on(cell("A1"))]
}

test "a crossing has a lane for each way through it" {
  lanes = reachable_lanes(crossed_board(:ramp)).filter(lane => lane.cell == cell("B3"))
  expect lanes.map(lane => lane.heading) == [:down, :left]
}

test "spare pieces that no marble reaches do no harm" {
  var board = plain_board()
  board.put(cell("H3"), :chute(:bowl, :left))
  expect Track.of(board) is not none
}

test "a track is refused just when there's a fault to show" (
  tiles: List<Tile>,
  changes: List<(Cell, Piece?)>,
) {
  var board = tiled_board(tiles)
  expect Track.of(board) is not none
  for (place, piece) in changes {
    board.put(Cell { column: place.column % 5, row: place.row % 5 }, piece)
    expect (Track.of(board) is none) == not faults(board).is_empty()
  }
}

test "a cell is fed by the pieces that point at it, and through crossings" {
  board = crossed_board(:ramp)
  expect headings_into(board, cell("A1")) == [:right]
  expect headings_into(board, cell("A3")) == [:left]
  expect headings_into(board, cell("A4")) == [:left, :down]
  expect headings_into(board, cell("C3")) == [:down]
  expect headings_into(board, cell("A2")).is_empty()
}
