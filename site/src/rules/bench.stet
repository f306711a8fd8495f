// A machine that the page offers, and what a builder may do to it.
import ./board { Board }
import ./design { Design }
import ./grid { Cell, all_cells }
import ./piece { Piece }

pub data Bench {
  // This is what follows the # in the bench's address.
  key id: Text,
  title: Text,
  blurb: Text,
  start: Design,

  // A showpiece is already running when it's opened.
  is_showpiece: Bool = false,

  // A shared machine came in a link, and no menu leads to it.
  is_shared: Bool = false,

  // A challenge is met by a seal with at least this thrill.
  goal: Int? = none,

  // If this is set, the track and the settings are bolted down. All that a builder can do is to put
  // slow pieces in place of ramps, and no more than this many.
  slow_piece_limit: Int? = none,
}

pub type Objection = bolted_down | out_of_slow_pieces

pub fn Bench.is_bolted(self) -> Bool { @slow_piece_limit is not none }

// Whether two cells are alike, apart from how long they hold a marble.
spec fn is_same_route(a: Piece?, b: Piece?) -> Bool {
  a == b or (a is some(:chute(_, one)) and b is some(:chute(_, other)) and one == other)
}

// Why the bench won't take a design, or none if it will.
pub fn Bench.objection_to(self, design: Design) -> Objection? {
  claim if @slow_piece_limit is none { result is none }
  claim if @slow_piece_limit is some(limit) and result is none {
    design.beat == @start.beat
      and design.marble_count == @start.marble_count
      and every cell: Cell { is_same_route(design.board.at(cell), @start.board.at(cell)) }
      and all_cells.count(
        cell => design.board.at(cell) is some(:chute(:zigzag | :spiral | :bowl, _))
      ) <= limit
  }

  limit = @slow_piece_limit else return none
  if with_only_ramps(design) != with_only_ramps(@start) { return :bolted_down }
  if count_slow_pieces(design.board) > limit { :out_of_slow_pieces } else { none }
}

pub fn count_slow_pieces(board: Board) -> Int {
  all_cells.count(cell => board.at(cell) is some(piece) and piece.ticks() > 1)
}

pub fn with_only_ramps(design: Design) -> Design {
  claim result.beat == design.beat and result.marble_count == design.marble_count
  claim every cell: Cell { is_same_route(result.board.at(cell), design.board.at(cell)) }

  var plain = design
  for cell in all_cells {
    if design.board.at(cell) is some(:chute(_, exit)) { plain.board.put(cell, :chute(:ramp, exit)) }
  }

  plain
}
