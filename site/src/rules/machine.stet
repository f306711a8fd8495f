// A closed track with its screw and its marbles, and what one tick does to them.
import ./grid { Cell, cell_count }
import ./piece { Piece }
import ./track { Lane, Track, first_lane, onward }

// The screw has this many pockets, and each turn moves every marble in it up by one.
pub const pocket_count = 10

// How long a marble takes to roll the length of the tray, if nothing is in its way.
pub const tray_ticks = 14

pub const fewest_marbles = 12
pub const most_marbles = 36
pub const fastest_beat = 2
pub const slowest_beat = 6

pub type MarbleCount = Int where fewest_marbles <= it <= most_marbles

// The number of ticks in one turn of the screw.
pub type Beat = Int where fastest_beat <= it <= slowest_beat

// Where a marble is. Marbles wait in line in the tray, where the front one has place 0.
pub type Spot =
  | tray(place: Int, ticks_to_roll: Int)
  | screw(pocket: Int)
  | track(lane: Lane, ticks_spent: Int)

// Everything that changes as a machine runs.
pub data State {
  // Each marble keeps its own index for good, so two that have traded spots make a different state.
  marbles: List<Spot>,

  // How many ticks the screw is into its turn.
  phase: Int,

  // For each cell in reading order, whether it has a rocker that's tipped to its second way.
  tipped: List<Bool>,
}

pub data Machine { track: Track, beat: Beat, marble_count: MarbleCount }

// Whether the state is one of this machine's: every marble is there, and none is off the track.
pub spec fn Machine.holds(self, state: State) -> Bool {
  state.marbles.size == @marble_count
    and state.tipped.size == cell_count
    and 0 <= state.phase < @beat
    and every spot in state.marbles { @has_spot(spot) }
}

pub spec fn Machine.has_spot(self, spot: Spot) -> Bool {
  match spot {
    :tray(place, ticks_to_roll) => 0 <= place <= @marble_count and 0 <= ticks_to_roll <= tray_ticks
    :screw(pocket) => 0 <= pocket < pocket_count
    :track(lane, ticks_spent) => @track.lanes.has(lane) and ticks_spent >= 0
  }
}

// All the marbles start in the tray, in order.
pub fn Machine.start(self) -> State {
  claim @holds(result) and result.phase == 0
  claim every marble, spot in result.marbles { spot == :tray(marble, 0) }

  State {
    marbles: List.filled_by(@marble_count, place => Spot.tray(place, 0)),
    phase: 0,
    tipped: List.filled(cell_count, false),
  }
}

pub fn Machine.piece_at(self, cell: Cell) -> Piece {
  @track.board.at(cell) else panic("a closed track has a piece in every lane")
}

// Whether the screw finishes a turn as this tick ends.
pub fn Machine.is_turning(self, state: State) -> Bool { state.phase == @beat - 1 }

// The marble that the screw accepts as this tick ends, if any.
pub fn Machine.boarding(self, state: State) -> Int? {
  if @is_turning(state) { state.marbles.find_where(spot => spot is :tray(0, 0)) } else { none }
}

// The state one tick later.
pub fn Machine.next(self, state: State) -> State {
  proved require @holds(state)
  claim result.marbles.size == state.marbles.size
  claim @holds(result)
  claim result.phase == (state.phase + 1) % @beat
  claim every marble, spot in result.marbles {
    spot == @next_spot(state, marble, @boarding(state), state.marbles.count(is_in_tray))
  }

  // So no marble ever runs off a loose end, or into an empty cell.
  claim never panics

  boarding = @boarding(state)
  line_end = state.marbles.count(is_in_tray)
  State {
    marbles: List.filled_by(@marble_count, marble => @next_spot(state, marble, boarding, line_end)),
    phase: if @is_turning(state) { 0 } else { state.phase + 1 },
    tipped: @tip_rockers(state),
  }
}

fn Machine.next_spot(self, state: State, marble: Int, boarding: Int?, line_end: Int) -> Spot {
  proved require @holds(state) and 0 <= marble < @marble_count

  if boarding == marble { return :screw(0) }
  moved = @move(state, state.marbles[marble], line_end)
  if boarding is none { moved } else { step_up(moved) }
}

// Where a marble goes in one tick, if the screw accepts none.
fn Machine.move(self, state: State, spot: Spot, line_end: Int) -> Spot {
  proved require @holds(state) and @has_spot(spot)

  match spot {
    :tray(place, ticks_to_roll) => :tray(place, max(ticks_to_roll - 1, 0))
    :screw(_) if not @is_turning(state) => spot
    :screw(pocket) if pocket + 1 < pocket_count => :screw(pocket + 1)
    :screw(_) => :track(first_lane, 0)
    :track(lane, spent) if spent < @piece_at(lane.cell).ticks() - 1 => :track(lane, spent + 1)
    :track(lane, _) => @leave(state, lane, line_end)
  }
}

fn Machine.leave(self, state: State, lane: Lane, line_end: Int) -> Spot {
  proved require @holds(state) and @track.lanes.has(lane)

  exit = @piece_at(lane.cell).exit(lane.heading, state.tipped[lane.cell.index()])
  match onward(@track.board, lane, exit) {
    :lane(next) => :track(next, 0)
    :tray => :tray(line_end, tray_ticks)
    :loose_end | :head_on => panic("every way on a closed track leads on")
  }
}

// When the screw accepts the tray's front marble, the others move up by one place.
fn step_up(spot: Spot) -> Spot {
  match spot {
    :tray(place, ticks_to_roll) if place > 0 => :tray(place - 1, ticks_to_roll)
    else => spot
  }
}

pub fn is_in_tray(spot: Spot) -> Bool { spot is :tray(_, _) }

spec fn Machine.is_tipping(self, cell: Cell, marbles: [Spot]) -> Bool {
  @track.board.at(cell) is some(:rocker(_))
    and any spot in marbles { spot is :track(lane, _) and lane.cell == cell }
}

// A marble tips a rocker the other way as it leaves.
fn Machine.tip_rockers(self, state: State) -> List<Bool> {
  proved require @holds(state)
  claim result.size == cell_count
  claim every cell: Cell {
    (result[cell.index()] != state.tipped[cell.index()]) == @is_tipping(cell, state.marbles)
  }

  var tipped = state.tipped
  for spot in state.marbles {
    if spot is :track(lane, _) and @piece_at(lane.cell) is :rocker(_) {
      tipped[lane.cell.index()] = not state.tipped[lane.cell.index()]
    }
  }

  tipped
}

// The cell that a marble is in, if it's on the track.
pub fn Spot.cell(self) -> Cell? {
  if self is :track(lane, _) { lane.cell } else { none }
}

pub fn are_on_one_piece(a: Spot, b: Spot) -> Bool {
  a is :track(one, _) and b is :track(other, _) and one.cell == other.cell
}

// A piece has room for one marble, so two on the same piece have crashed.
pub spec fn State.has_crash(self) -> Bool {
  any second in 0..@marbles.size {
    any first in 0..second {
      @marbles[first] is :track(one, _)
        and @marbles[second] is :track(other, _)
        and one.cell == other.cell
    }
  }
}

pub data Crash { cell: Cell, first: Int, second: Int }

// Whether the crash names two different marbles, and the cell that both are in.
pub spec fn Crash.is_in(self, state: State) -> Bool {
  0 <= @first < @second < state.marbles.size
    and state.marbles[@first] is :track(one, _)
    and state.marbles[@second] is :track(other, _)
    and one.cell == @cell
    and other.cell == @cell
}

// Finds two marbles that have crashed, if any have.
pub fn State.crash(self) -> Crash? {
  claim (result is not none) == @has_crash()
  claim if result is some(crash) { crash.is_in(self) }

  for second, spot in @marbles {
    cell = spot.cell() else continue
    first = @marbles[..second].find_where(other => are_on_one_piece(other, spot)) else continue
    return Crash { cell, first, second }
  }

  none
}
