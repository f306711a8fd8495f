// Follows a board's pieces from the top of the screw, and decides whether the track is closed.
import ./board { Board }
import ./grid { Cell, Direction, first_cell, last_cell }

// One way through a cell: that of a marble which comes in going `heading`.
pub data Lane { cell: Cell, heading: Direction }

pub const first_lane = Lane { cell: first_cell, heading: :right }

// What a marble finds when it leaves a piece.
pub type Onward = lane(Lane) | tray | loose_end | head_on

pub fn onward(board: Board, lane: Lane, exit: Direction) -> Onward {
  if exit.is_opposite(lane.heading) { return :head_on }
  if lane.cell == last_cell and exit == :down { return :tray }
  cell = lane.cell.neighbor(exit) else return :loose_end
  if board.at(cell) is none { :loose_end } else { :lane(Lane { cell, heading: exit }) }
}

// The ways out of a lane. An empty cell has none.
pub fn exits(board: Board, lane: Lane) -> List<Direction> {
  piece = board.at(lane.cell) else return []
  piece.exits(lane.heading)
}

// Every lane that a marble could reach, whether or not the track is closed.
pub fn reachable_lanes(board: Board) -> List<Lane> {
  if board.at(first_cell) is none { return [] }
  var lanes: List<Lane> = [first_lane], visited = 0
  while visited < lanes.size {
    lane = lanes[visited]
    for exit in exits(board, lane) {
      if onward(board, lane, exit) is :lane(next) and not lanes.has(next) { lanes.push(next) }
    }

    visited += 1
  }

  lanes
}

// Something that keeps a track from being closed.
pub type Fault = no_first_piece | loose_end(cell: Cell, exit: Direction) | head_on(cell: Cell)

pub fn faults(board: Board) -> List<Fault> {
  if board.at(first_cell) is none { return [:no_first_piece] }
  var found = Set<Fault>()
  for lane in reachable_lanes(board) {
    for exit in exits(board, lane) {
      match onward(board, lane, exit) {
        :loose_end => found.add(:loose_end(lane.cell, exit))
        :head_on => found.add(:head_on(lane.cell))
        :lane(_) | :tray => {}
      }
    }
  }

  found.keys()
}

// A board on which every way leads from the screw to the tray.
pub type Track { pub readonly board: Board, pub readonly lanes: List<Lane> }
  claim @lanes.has(first_lane)
  claim every lane in @lanes { leads_on(@board, @lanes, lane) }

// Returns none unless the track is closed.
pub fn Track.of(board: Board) -> Track? {
  claim if result is some(track) { track.board == board }

  lanes = reachable_lanes(board)
  is_closed = lanes.has(first_lane) and lanes.all(lane => leads_on(board, lanes, lane))
  if is_closed { Track { board, lanes } } else { none }
}

// Whether the lane has a piece that can only send a marble to the tray or to one of `lanes`.
pub fn leads_on(board: Board, lanes: [Lane], lane: Lane) -> Bool {
  piece = board.at(lane.cell) else return false
  is_among(onward(board, lane, piece.exit(lane.heading, false)), lanes)
    and is_among(onward(board, lane, piece.exit(lane.heading, true)), lanes)
}

fn is_among(next: Onward, lanes: [Lane]) -> Bool {
  match next {
    :lane(lane) => lanes.has(lane)
    :tray => true
    :loose_end | :head_on => false
  }
}

// The headings on which the pieces next to a cell send marbles into it, whether or not any marble
// reaches those pieces.
pub fn headings_into(board: Board, cell: Cell) -> List<Direction> {
  Direction.all.filter(heading => is_fed(board, Lane { cell, heading }))
}

fn is_fed(board: Board, lane: Lane) -> Bool {
  if lane == first_lane { return true }
  cell = lane.cell.behind(lane.heading) else return false
  feeder = board.at(cell) else return false
  if feeder is :crossing { return is_fed(board, Lane { cell, heading: lane.heading }) }
  feeder.exits(lane.heading).has(lane.heading)
}
