// The pieces where streams of marbles meet: crossings and joins.
import ./board { Board }
import ./grid { Cell, Direction, all_cells }
import ./track { reachable_lanes }

pub type Side = above | left | right

// The side by which a marble comes in, if it's going `heading`.
pub table side_for(heading: Direction) -> Side {
  :down  => :above
  :right => :left
  :left  => :right
}

// `sides` are those that marbles can enter from.
pub data Junction { cell: Cell, is_join: Bool, sides: List<Side> }

// Every crossing, and every other piece that marbles can enter from two or three sides.
pub fn junctions(board: Board) -> List<Junction> {
  lanes = reachable_lanes(board)
  all_cells.filter_map(cell => {
    is_join = (try board.at(cell)) is not :crossing
    sides = lanes.filter(lane => lane.cell == cell).map(lane => side_for(lane.heading))
    if is_join and sides.size < 2 { none } else { Junction { cell, is_join, sides } }
  })
}
