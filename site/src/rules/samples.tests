// Benches and boards for the tests to share.
import ../benches/catalog
import ./bench { Bench }
import ./board { Board }
import ./design { Design }
import ./grid { Cell, Direction, cell_at, columns, rows }
import ./machine { Beat, Machine, MarbleCount }
import ./piece { Chute, Fork, Piece }
import ./run { Run }
import ./sketch
import ./track { Track }

// The bench that has this after the # in its address, such as "one-tick-apart".
pub fn bench_named(id: Str) -> Bench { catalog.find(id) else panic("there's no such bench") }

pub fn start_of(id: Str) -> Design { bench_named(id).start }

// The cell with a name such as "C4".
pub fn cell(name: Str) -> Cell {
  row = name[1..].to_int() else panic("a cell's name ends in a number")
  cell_at(Int(name[0]) - 65, row - 1) else panic("the cell is off the board")
}

// Closes a sketch whose tracks all end at the left edge, by way of the bottom row.
pub fn with_way_home(top: Str) -> Board {
  var board = sketch.read(top)
  for row in top.lines().size..rows - 1 { board.put(Cell { column: 0, row }, :chute(:ramp, :down)) }

  for column in 0..columns {
    exit = if column == columns - 1 { Direction.down } else { Direction.right }
    board.put(Cell { column, row: rows - 1 }, :chute(:ramp, exit))
  }

  board
}

// One line of 25 ramps, down the left edge and along the bottom.
pub fn plain_board() -> Board { with_way_home("v") }

// Two ways that part at B1, cross at B3 and join at A4. With a ramp at B2, the way down reaches the
// crossing 2 ticks after the rocker, and the way round takes 4. They take 2 more each to join.
pub fn crossed_board(at_b2: Chute) -> Board {
  var board = with_way_home("""
    > v> v
    . v  v
    v +  <
    v <
    """)
  board.put(cell("B2"), :chute(at_b2, :down))
  board
}

pub type Tile = chute(Chute, is_down: Bool) | crossing | rocker(is_down_first: Bool)

// A closed board whose top left corner is tiled, four to a row. Every tile sends marbles right or
// down, into gutters along the corner's edges, so any tiles will do.
pub fn tiled_board(tiles: [Tile]) -> Board {
  var board = with_way_home("""
    > > > > v
    > > > > v
    > > > > v
    > > > > v
    v < < < <
    """)
  for index, tile in tiles[..min(tiles.size, 16)] {
    board.put(Cell { column: index % 4, row: index / 4 }, piece_for(tile))
  }

  board
}

fn piece_for(tile: Tile) -> Piece {
  match tile {
    :chute(kind, is_down) => :chute(kind, if is_down { :down } else { :right })
    :crossing => :crossing
    :rocker(is_down_first) => :rocker(if is_down_first { Fork.down_right } else { Fork.right_down })
  }
}

pub fn machine_for(board: Board, beat: Beat = 3, marble_count: MarbleCount = 36) -> Machine {
  Machine { track: Track.of(board) else panic("the track is open"), beat, marble_count }
}

// Runs the machine until it has a verdict, or for `tick_limit` ticks.
pub fn run_until(machine: Machine, tick_limit: Int) -> Run {
  var run = Run(machine)
  while run.verdict is :undecided and run.tick < tick_limit { _ = run.advance() }
  run
}
