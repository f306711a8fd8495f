// Guesses which way a builder wants a new piece to point.
import ../rules/board { Board }
import ../rules/grid { Cell, Direction, last_cell }
import ../rules/track { headings_into }

// The ways out of a cell that wouldn't send a marble back where it came from. Down is always one.
pub fn open_exits(board: Board, cell: Cell) -> List<Direction> {
  fed = headings_into(board, cell)
  Direction.all.filter(exit => not fed.any(heading => heading.is_opposite(exit)))
}

// Whether a marble that leaves a cell this way finds the tray, or a piece that will take it.
pub fn leads_somewhere(board: Board, cell: Cell, exit: Direction) -> Bool {
  next = cell.neighbor(exit) else return cell == last_cell and exit == :down
  piece = board.at(next) else return false
  not piece.exits(exit).any(onward => onward.is_opposite(exit))
}

// The best way out is one that mends a gap. Failing that, it's straight on.
pub fn best_exit(board: Board, cell: Cell) -> Direction {
  var without = board
  without.put(cell, none)
  fed = headings_into(without, cell)
  best = open_exits(without, cell).max_by(exit => {
    (mends_gap(without, cell, exit), cell.neighbor(exit) is not none, fed.has(exit), exit == :right)
  })

  best else panic("down is always open")
}

fn mends_gap(board: Board, cell: Cell, exit: Direction) -> Bool {
  if not leads_somewhere(board, cell, exit) { return false }
  next = cell.neighbor(exit) else return true
  board.at(next) is some(:crossing) or headings_into(board, next).is_empty()
}
