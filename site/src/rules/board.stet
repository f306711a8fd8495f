// A pegboard with pieces on it, which may or may not make a closed track.
import ./grid { Cell, all_cells, cell_count }
import ./piece { Piece }

pub type Board { pieces: List<Piece?> } where pieces.size == cell_count

pub fn Board.new() -> Board { Board { pieces: List.filled(cell_count, none) } }

pub fn Board.at(self, cell: Cell) -> Piece? { @pieces[cell.index()] }

// Puts a piece in a cell, or empties the cell if `piece` is none.
pub fn Board.put(edit self, cell: Cell, piece: Piece?) {
  claim @at(cell) == piece
  claim every other: Cell { other == cell or @at(other) == (old self).at(other) }

  @pieces[cell.index()] = piece
}

pub proof fn alike_boards_are_equal(a: Board, b: Board) {
  claim if every cell: Cell { a.at(cell) == b.at(cell) } { a == b }

  if every cell: Cell { a.at(cell) == b.at(cell) } {
    prove every index in 0..cell_count { a.pieces[index] == b.pieces[index] } by {
      prove all_cells[index].index() == index
      prove a.at(all_cells[index]) == b.at(all_cells[index])
    }

    prove a.pieces == b.pieces
  }
}
