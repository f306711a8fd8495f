// Laying track by dragging. A stroke makes its own crossings and rockers where it meets other
// track.
import ../rules/board { Board }
import ../rules/grid { Cell, Direction }
import ../rules/piece { Fork, Piece }
import ../rules/track { headings_into, reachable_lanes }
import ./aiming { best_exit, leads_somewhere, open_exits }

// One move of a stroke, out of a cell.
data Move { from: Cell, exit: Direction }

pub type Stroke { moves: List<Move> = [], pub readonly end: Cell }

pub fn Stroke.new(start: Cell) -> Stroke { Stroke { end: start } }

// Brings the stroke's end to `target`, or as near as it can get without going uphill. Going back
// along the stroke takes that part away again.
pub fn Stroke.reach(edit self, target: Cell) {
  if @moves.find_where(move => move.from == target) is some(index) {
    @moves.truncate(index)
    @end = target
  }

  while @next_exit(target) is some(exit) {
    is_turning_back = @moves.last() is some(last) and last.exit.is_opposite(exit)
    if is_turning_back { _ = @moves.pop() } else { @moves.push(Move { from: @end, exit }) }
    @end = @end.neighbor(exit) else panic("a step toward a cell stays on the board")
  }
}

// A quick drag skips cells. The stroke then goes on as it was going, for as long as that helps.
fn Stroke.next_exit(self, target: Cell) -> Direction? {
  helpful = Direction.all.filter(exit => match exit {
    :left => target.column < @end.column
    :right => target.column > @end.column
    :down => target.row > @end.row
  })

  heading = @moves.last()?.exit
  helpful.max_by(exit => (heading == exit, not (heading else exit).is_opposite(exit)))
}

// The board with the stroke's track laid on it. Track that marbles can reach is split and crossed
// as if it were alone on the board, since a stray piece that points at it sends no marbles in.
pub fn Stroke.laid_on(self, before: Board) -> Board {
  reached = reachable_lanes(before).map(lane => lane.cell)
  var alone = Board()
  for cell in reached { alone.put(cell, before.at(cell)) }
  laid_alone = @moves_made_on(alone)
  var board = @moves_made_on(before)
  for cell in reached { board.put(cell, laid_alone.at(cell)) }
  if not @moves.is_empty() and board.at(@end) is none {
    board.put(@end, :chute(:ramp, best_exit(board, @end)))
  }

  board
}

fn Stroke.moves_made_on(self, before: Board) -> Board {
  var board = before, heading: Direction? = none
  for move in @moves {
    is_new_track = heading is some(way) and not headings_into(before, move.from).has(way)
    crosses = is_new_track and heading == move.exit and can_cross(before, move)
    board.put(move.from, if crosses { :crossing } else { piece_for(board, move, heading) })
    heading = move.exit
  }

  board
}

// Whether the move cuts across a straight stretch of track.
fn can_cross(board: Board, move: Move) -> Bool {
  board.at(move.from) is some(:chute(_, exit))
    and exit.cuts_across(move.exit)
    and headings_into(board, move.from).all(heading => heading == exit)
}

// The piece that sends marbles the move's way, and keeps what it can of the piece that was there.
fn piece_for(board: Board, move: Move, heading: Direction?) -> Piece {
  match board.at(move.from) {
    none => :chute(:ramp, move.exit)
    some(:crossing) if (heading else move.exit) == move.exit => :crossing
    some(:crossing) => :chute(:ramp, move.exit)
    some(:chute(kind, exit)) => branch(board, move, exit) else :chute(kind, move.exit)
    some(:rocker(fork)) if move.exit == fork.first or move.exit == fork.second => :rocker(fork)
    some(:rocker(fork)) => branch(board, move, fork.first) else :chute(:ramp, move.exit)
  }
}

// A rocker that shares marbles between the way that they went and the move's, if both can work.
fn branch(board: Board, move: Move, old_exit: Direction) -> Piece? {
  open = open_exits(board, move.from)
  if not (open.has(old_exit) and open.has(move.exit)) { return none }
  if not leads_somewhere(board, move.from, old_exit) { return none }
  :rocker(try Fork.all.first_where(fork => fork.first == old_exit and fork.second == move.exit))
}
