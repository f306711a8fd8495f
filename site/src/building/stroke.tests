import ../rules/grid { all_cells, first_cell, last_cell }
import ../rules/samples { cell }
import ../rules/sketch
import ../rules/track { Track }

// The board after a drag through the cells that are named.
fn dragged(before: Str, names: [Str]) -> Board {
  var stroke = Stroke(cell(names[0]))
  for name in names[1..] { stroke.reach(cell(name)) }
  stroke.laid_on(sketch.read(before))
}

test "a drag lays ramps, even through cells that the pointer skipped" {
  expect dragged("", ["A1", "C1", "C2", "B2"]) == sketch.read("> > v\n. < <")
  expect dragged("", ["A1", "A2", "C3"]) == sketch.read("v\nv\n> > >")
}

test "going back along a stroke takes it away" {
  expect dragged("", ["A1", "D1", "D3", "B1"]) == sketch.read("> >")
  expect dragged("", ["B1", "D1", "A1"]) == sketch.read("v <")
  expect dragged("", ["A1", "D1", "A1"]) == Board()
}

test "a stroke can't go uphill" { expect dragged("", ["A2", "C1"]) == sketch.read(".\n> > >") }

test "a stroke across straight track makes a crossing" {
  expect dragged(". v\n. v\n. v", ["A2", "C2"]) == sketch.read(". v\n> + >\n. v")
  expect dragged(".\n< < <", ["B1", "B3"]) == sketch.read(". v\n< + <\n. v")
}

test "a stroke away from a track makes a rocker, and keeps the pieces that it followed" {
  expect dragged("> > >", ["B1", "B2"]) == sketch.read("> >v >\n. v")
  expect dragged("3> > >", ["A1", "B1", "B2"]) == sketch.read("3> >v >\n. v")
}

test "a stroke from a loose end turns it" {
  expect dragged("> 2>", ["B1", "B2"]) == sketch.read("> 2v\n. v")
}

test "a stroke that ends on a track joins it" {
  expect dragged(".\n> > >", ["B1", "B2"]) == sketch.read(". v\n> > >")
}

test "a stroke that stops just short of the far side of a gap turns to meet it" {
  expect dragged("> . .\n. . v", ["A1", "C1"]) == sketch.read("> > v\n. . v")
}

test "any drag from the first cell to the last closes an empty board" (wanderings: List<Cell>) {
  var stroke = Stroke(first_cell)
  for place in wanderings { stroke.reach(place) }
  stroke.reach(last_cell)
  board = stroke.laid_on(Board())
  expect Track.of(board) is some(track)
    and track.lanes.size == all_cells.count(place => board.at(place) is not none)
}
