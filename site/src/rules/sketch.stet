// A notation for writing boards in the source. Each line is a row, and each word is a cell.
//
//     .         nothing
//     < > v     a ramp, and the way that it sends marbles
//     2> 3v 5<  a zigzag, a spiral or a bowl, by the ticks that it takes
//     +         a crossing
//     >v        a rocker, which sends marbles right and then down
import ./board { Board }
import ./grid { Direction, all_cells, cell_at, columns }
import ./piece { Piece, all_pieces }

table arrow(direction: Direction) -> Str {
  :left  => "<"
  :right => ">"
  :down  => "v"
}

fn word_for(piece: Piece) -> Text {
  match piece {
    :chute(:ramp, exit) => arrow(exit)
    :chute(kind, exit) => "{kind.ticks}{arrow(exit)}"
    :crossing => "+"
    :rocker(fork) => "{arrow(fork.first)}{arrow(fork.second)}"
  }
}

// Sketches are only ever written in the source, so a mistake in one is a bug.
pub fn read(sketch: Str) -> Board {
  var board = Board()
  for row, line in sketch.lines() {
    for column, word in line.words().list() {
      if word == "." { continue }
      cell = cell_at(column, row) else panic("a sketch is larger than the board")
      piece = all_pieces.first_where(it => word_for(it) == word) else panic("a piece is unknown")
      board.put(cell, piece)
    }
  }

  board
}

test "a sketch puts each piece in its cell" {
  board = read("""
    >  .  3v
    +  v< 5<
    """)
  pieces = all_cells.map(cell => board.at(cell))
  expect pieces[..4] == [:chute(:ramp, :right), none, :chute(:spiral, :down), none]
  expect pieces[columns..columns + 3] == [:crossing, :rocker(:down_left), :chute(:bowl, :left)]
  expect pieces.count(piece => piece is not none) == 5
}
