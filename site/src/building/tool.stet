// The tools on the bench, and what a tap with each one does.
import ../rules/board { Board }
import ../rules/grid { Cell }
import ../rules/piece { Chute, Fork, Piece }
import ./aiming { best_exit, leads_somewhere, open_exits }

pub table Tool | title: Str | hint: Str {
  look         | "Look"     | "Point at a piece to read about it, or double-click to zoom. Pick another tool to build."
  ramp         | "Ramp"     | "Drag sideways or down to lay track. Drag out of a track to split it, over one to cross, or into one to join."
  zigzag       | "Zigzag"   | "Tap a ramp to hold marbles there for 2 ticks. Tap again for the ramp."
  spiral       | "Spiral"   | "Tap a ramp to hold marbles there for 3 ticks. Tap again for the ramp."
  bowl         | "Bowl"     | "Tap a ramp to hold marbles there for 5 ticks. Tap again for the ramp."
  crossing     | "Crossing" | "Tap to place a level crossing. Marbles go straight through it, in 1 tick."
  rocker       | "Rocker"   | "Tap to place a rocker, which sends marbles two ways in turn. Tap again to turn it."
  eraser       | "Eraser"   | "Tap or drag to take pieces off the board."
}

// Whether the tool is of use on a track that's bolted down.
pub fn Tool.keeps_the_route(self) -> Bool { self is :look | :zigzag | :spiral | :bowl }

// The board after a tap on one of its cells.
pub fn Tool.used_on(self, before: Board, cell: Cell) -> Board {
  var board = before
  board.put(cell, match self {
    :look => before.at(cell)
    :ramp => tap_chute(before, cell, :ramp)
    :zigzag => tap_chute(before, cell, :zigzag)
    :spiral => tap_chute(before, cell, :spiral)
    :bowl => tap_chute(before, cell, :bowl)
    :crossing => :crossing
    :rocker => tap_rocker(before, cell)
    :eraser => none
  })

  board
}

fn tap_chute(board: Board, cell: Cell, kind: Chute) -> Piece {
  match board.at(cell) {
    some(:chute(:ramp, exit)) if kind == :ramp =>
      :chute(:ramp, after(exit, open_exits(board, cell)))
    some(:chute(was, exit)) => :chute(if was == kind { :ramp } else { kind }, exit)
    else => :chute(kind, best_exit(board, cell))
  }
}

fn tap_rocker(board: Board, cell: Cell) -> Piece {
  open = open_exits(board, cell)
  fitting = Fork.all.filter(fork => open.has(fork.first) and open.has(fork.second))
  forks = if fitting.is_empty() { Fork.all.map(fork => fork) } else { fitting }
  if board.at(cell) is some(:rocker(fork)) { return :rocker(after(fork, forks)) }
  first = if board.at(cell) is some(:chute(_, exit)) { exit } else { best_exit(board, cell) }
  best = forks.max_by(fork => (fork.first == first, leads_somewhere(board, cell, fork.second)))
  :rocker(best else panic("there's always a fork to choose"))
}

// The next of some choices, going round.
fn after<T: Equal + Copy>(current: T, choices: [T]) -> T {
  index = choices.find(current) else return choices[0]
  choices[(index + 1) % choices.size]
}
