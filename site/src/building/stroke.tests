import random

import ../benches/catalog
import ../rules/grid { all_cells, cell_at, first_cell, last_cell }
import ../rules/piece { all_pieces }
import ../rules/samples { cell }
import ../rules/sketch
import ../rules/track { Track, reachable_lanes }

// The board after a drag through the cells that are named.
fn dragged(before: Str, names: [Str]) -> Board {
  var stroke = Stroke(cell(names[0]))
  for name in names[1..] { stroke.reach(cell(name)) }
  stroke.laid_on(sketch.read(before))
}

test "a drag lays ramps, even through cells that the pointer skipped" {
  expect dragged("", ["A1", "C1", "C2", "B2"]) == sketch.read("> > v\n. < <")
  expect dragged("", ["A1", "A2", "C3"]) == sketch.read("v\nv\n> > >")
}

test "going back along a stroke takes it away" {
  expect dragged("", ["A1", "D1", "D3", "B1"]) == sketch.read("> >")
  expect dragged("", ["B1", "D1", "A1"]) == sketch.read("v <")
  expect dragged("", ["A1", "D1", "A1"]) == Board()
}

test "a stroke can't go uphill" { expect dragged("", ["A2", "C1"]) == sketch.read(".\n> > >") }

test "a stroke across straight track makes a crossing" {
  expect dragged(". v\n. v\n. v", ["A2", "C2"]) == sketch.read(". v\n> + >\n. v")
  expect dragged(".\n< < <", ["B1", "B3"]) == sketch.read(". v\n< + <\n. v")
}

test "a stroke away from a track makes a rocker, and keeps the pieces that it followed" {
  expect dragged("> > >", ["B1", "B2"]) == sketch.read("> >v >\n. v")
  expect dragged("3> > >", ["A1", "B1", "B2"]) == sketch.read("3> >v >\n. v")
}

test "a stroke from a loose end turns it" {
  expect dragged("> 2>", ["B1", "B2"]) == sketch.read("> 2v\n. v")
}

test "a stroke that ends on a track joins it" {
  expect dragged(".\n> > >", ["B1", "B2"]) == sketch.read(". v\n> > >")
}

test "a stroke that stops just short of the far side of a gap turns to meet it" {
  expect dragged("> . .\n. . v", ["A1", "C1"]) == sketch.read("> > v\n. . v")
}

test "any drag from the first cell to the last closes an empty board" (wanderings: List<Cell>) {
  var stroke = Stroke(first_cell)
  for place in wanderings { stroke.reach(place) }
  stroke.reach(last_cell)
  board = stroke.laid_on(Board())
  expect Track.of(board) is some(track)
    and track.lanes.size == all_cells.count(place => board.at(place) is not none)
}

// It wanders a few cells at a time, so that it meets the track from every side.
fn random_stroke(edit rng: random.Rng) -> Stroke {
  var stroke = Stroke(all_cells[rng.below(all_cells.size)])
  for _ in 0..=rng.below(6) {
    target = cell_at(stroke.end.column + rng.below(9) - 4, stroke.end.row + rng.below(3))
    stroke.reach(target else continue)
  }

  stroke
}

test "on track that marbles can reach, strays make no difference to a drag" (seed: u32) {
  var rng = random.new(seed)
  var littered = copy [catalog.workshop, catalog.first][rng.below(2)].start.board
  for _ in 0..rng.below(120) {
    place = all_cells[rng.below(all_cells.size)]
    if littered.at(place) is none { littered.put(place, all_pieces[rng.below(all_pieces.size)]) }
  }

  // A gap leaves whole stretches out of reach.
  if rng.below(3) == 0 { littered.put(all_cells[rng.below(all_cells.size)], none) }
  reached = reachable_lanes(littered).map(lane => lane.cell)
  var tidy = copy littered
  for place in all_cells {
    if not reached.has(place) { tidy.put(place, none) }
  }

  stroke = random_stroke(edit rng)
  (with_strays, without) = (stroke.laid_on(littered), stroke.laid_on(tidy))
  for place in reached { expect with_strays.at(place) == without.at(place) }
}

test "a drag does the same to a track whether or not marbles can reach it" (seed: u32) {
  var rng = random.new(seed)
  whole = [catalog.workshop, catalog.first][rng.below(2)].start.board
  var cut_off = copy whole
  cut_off.put(first_cell, none)
  stroke = random_stroke(edit rng)

  // Beside the gap, the two boards really do differ.
  if stroke.moves.any(move => move.from.row == 0 and move.from.column <= 1) { return }
  (reached, unreached) = (stroke.laid_on(whole), stroke.laid_on(cut_off))
  for move in stroke.moves { expect unreached.at(move.from) == reached.at(move.from) }
}
