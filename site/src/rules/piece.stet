// The pieces that snap onto the pegboard.
import ./grid { Direction }

// A chute takes marbles from any side and sends them all one way, so it also joins two tracks.
pub table Chute | ticks: Int | title: Str {
  ramp          | 1          | "Ramp"
  zigzag        | 2          | "Zigzag"
  spiral        | 3          | "Spiral"
  bowl          | 5          | "Bowl"
}

// The two ways that a rocker sends marbles, in turn.
pub table Fork | first: Direction | second: Direction {
  right_down   | :right           | :down
  down_right   | :down            | :right
  left_down    | :left            | :down
  down_left    | :down            | :left
  left_right   | :left            | :right
  right_left   | :right           | :left
}

pub type Piece = chute(kind: Chute, exit: Direction) | crossing | rocker(fork: Fork)

pub const all_pieces: List<Piece> = [Piece.crossing]
  + Chute.all.flat_map(kind => Direction.all.map(exit => Piece.chute(kind, exit)))
  + Fork.all.map(fork => Piece.rocker(fork))

// How many ticks a marble spends on the piece.
pub fn Piece.ticks(self) -> Int {
  match self {
    :chute(kind, _) => kind.ticks
    :crossing | :rocker(_) => 1
  }
}

// The way out for a marble that came in going `heading`. Only a rocker cares whether it's tipped.
pub fn Piece.exit(self, heading: Direction, is_tipped: Bool) -> Direction {
  match self {
    :chute(_, exit) => exit
    :crossing => heading
    :rocker(fork) => if is_tipped { fork.second } else { fork.first }
  }
}

// Every way out for a marble that came in going `heading`.
pub fn Piece.exits(self, heading: Direction) -> List<Direction> {
  if self is :rocker(fork) { [fork.first, fork.second] } else { [@exit(heading, false)] }
}

pub fn Piece.title(self) -> Str {
  match self {
    :chute(kind, _) => kind.title
    :crossing => "Crossing"
    :rocker(_) => "Rocker"
  }
}

claim every fork: Fork { fork.first != fork.second }

// Undo, saving and the bolted benches all compare boards, which are lists of these.
test "a cell's content equals only itself" {
  var contents: List<Piece?> = [none]
  for piece in all_pieces { contents.push(piece) }
  for index, content in contents {
    for other_index, other in contents { expect (content == other) == (index == other_index) }
  }
}

test "every piece is listed once" (piece: Piece) {
  expect all_pieces.count(other => other == piece) == 1
}
