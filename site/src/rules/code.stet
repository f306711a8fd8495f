// A design as one line of text, for a link or for saving: "3-36-" for the beat and the marbles, and
// then a letter for each cell.
import ./board { Board }
import ./design { Design }
import ./grid { all_cells, cell_count }
import ./machine { Beat, MarbleCount }
import ./piece { Piece, all_pieces }

// A piece's letter is the one at its place in `all_pieces`. Links outlive any version of this page,
// so neither order may change.
const letters = "xabcdefghijklmnopqr"
const empty = '_'

pub fn encode(design: Design) -> Text {
  var code = "{design.beat}-{design.marble_count}-"
  for cell in all_cells { code.push(letter_for(design.board.at(cell))) }
  code
}

fn letter_for(content: Piece?) -> u8 {
  piece = content else return empty
  letters[all_pieces.find(piece) else panic("every piece is listed")]
}

// Returns none for any text that isn't a whole design.
pub fn decode(code: Str) -> Design? {
  [beat, marble_count, cells] = code.split('-').list() else return none
  Design {
    board: try decode_board(cells),
    beat: try Beat.of(try beat.to_int()),
    marble_count: try MarbleCount.of(try marble_count.to_int()),
  }
}

fn decode_board(cells: Str) -> Board? {
  if cells.size != cell_count { return none }
  var board = Board()
  for index, cell in all_cells {
    if cells[index] != empty {
      board.put(cell, all_pieces[try letters.bytes.find(cells[index])])
    }
  }

  board
}
