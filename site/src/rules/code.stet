// A design as one line of text, for a link or for saving: "3-36-" for the beat and the marbles, and
// then a letter for each cell.
import ./board { Board, alike_boards_are_equal }
import ./design { Design }
import ./grid { Cell, all_cells, cell_count }
import ./machine { Beat, MarbleCount }
import ./piece { Piece, all_pieces }

// A piece's letter is the one at its place in `all_pieces`. Links outlive any version of this page,
// so neither order may change.
const letters = "xabcdefghijklmnopqr"
const empty = '_'

pub fn encode(design: Design) -> Text {
  claim decode(result) == design

  "{design.beat}-{design.marble_count}-{encode_board(design.board)}"
}

spec fn stands_for(letter: u8, content: Piece?) -> Bool {
  if letter == empty { return content is none }
  letters.bytes.find(letter) is some(place) and content == all_pieces[place]
}

// Whether each cell's letter stands for what the board has there.
spec fn spells(cells: [u8], board: Board) -> Bool {
  cells.size == cell_count and every cell: Cell { stands_for(cells[cell.index()], board.at(cell)) }
}

fn encode_board(board: Board) -> Text {
  claim spells(result, board) and not result.has('-')

  var cells = ""
  for index, cell in all_cells {
    invariant cells.size == index and not cells.has('-')
    invariant every done: Cell {
      if done.index() < index { stands_for(cells[done.index()], board.at(done)) }
    }

    prove cell.index() == index

    cells.push(letter_for(board.at(cell)))
  }

  cells
}

fn letter_for(content: Piece?) -> u8 {
  claim stands_for(result, content) and result != '-'

  piece = content else return empty
  letters[all_pieces.find(piece) else panic("every piece is listed")]
}

// Returns none for any text that isn't a whole design.
pub fn decode(code: Str) -> Design? {
  [beat, marble_count, cells] = code.split('-').list() else return none
  Design {
    board: try decode_board(cells),
    beat: try Beat.of(try beat.to_int()),
    marble_count: try MarbleCount.of(try marble_count.to_int()),
  }
}

fn decode_board(cells: Str) -> Board? {
  claim every wanted: Board {
    if spells(cells, wanted) { result == wanted }
  }

  if cells.size != cell_count { return none }
  var board = Board()
  for index, cell in all_cells {
    invariant every other: Cell {
      if other.index() < index {
        stands_for(cells[other.index()], board.at(other))
      } else {
        board.at(other) is none
      }
    }

    prove cell.index() == index
    if cells[index] != empty {
      board.put(cell, all_pieces[try letters.bytes.find(cells[index])])
    }
  }

  prove every wanted: Board {
    if spells(cells, wanted) { board == wanted }
  } by {
    alike_boards_are_equal(board, wanted)
  }

  board
}
