import ../rules/board { Board }
import ../rules/grid { Cell }
import ../rules/machine { Beat, MarbleCount }
import ../rules/piece { Piece }

data Spelling { has_sign: Bool, zeros: u8 }

fn Spelling.of(self, number: Int) -> Text {
  (if @has_sign { "+" } else { "" }) + "0".repeat(@zeros) + "{number}"
}

// What's saved for a bench goes under its id, so a link mustn't be able to choose that.
test "a shared machine has one bench, however its link is spelled" (
  pieces: List<(Cell, Piece)>,
  beat: Beat,
  marble_count: MarbleCount,
  spellings: (Spelling, Spelling),
  moment: Text,
) {
  var design = Design { board: Board(), beat, marble_count }
  for (cell, piece) in pieces { design.board.put(cell, piece) }
  link = code.encode(design)
  cells = link.cut_last('-').1 else panic("a code has dashes")
  expect find(link) is some(bench) and bench.start == design and bench.id == link
  expect find("{spellings.0.of(beat)}-{spellings.1.of(marble_count)}-{cells}") == find(link)
  expect find("{link}/{moment}") == find(link)
}
