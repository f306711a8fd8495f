import ./grid { Cell }
import ./sketch

test "a design reads back as it was" (
  pieces: List<(Cell, Piece)>,
  beat: Beat,
  marbles: MarbleCount,
) {
  var design = Design { board: Board(), beat, marble_count: marbles }
  for (cell, piece) in pieces { design.board.put(cell, piece) }
  expect decode(encode(design)) == design
}

test "the letters in old links keep their meanings" {
  board = sketch.read("""
    +  <  >  v  2< 2> 2v 3< 3> 3v 5< 5> 5v >v v> <v
    v< <> ><
    """)
  expect decode("4-20-xabcdefghijklmnopqr" + "_".repeat(141))
    == Design { board, beat: 4, marble_count: 20 }
}

test "a damaged code is refused" {
  cells = "_".repeat(159)
  expect decode("3-36-{cells}_") is not none
  for code in [
    "",
    "3-36-{cells}",
    "3-36-{cells}__",
    "3-36-{cells}z",
    "1-36-{cells}_",
    "3-37-{cells}_",
  ] {
    expect decode(code) is none
  }
}

test "no text makes the reader panic" (text: Text) {
  _ = decode(text)
  _ = decode("3-36-" + text.pad_end(160, '_'))
}
