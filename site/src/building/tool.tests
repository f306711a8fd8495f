import ../rules/samples { Tile, cell, tiled_board }
import ../rules/sketch

fn tapped(before: Str, tool: Tool, name: Str) -> Board {
  tool.used_on(sketch.read(before), cell(name))
}

test "a new piece mends a gap if it can, and otherwise goes straight on" {
  expect tapped("> .\n. v", :spiral, "B1") == sketch.read("> 3v\n. v")
  expect tapped(">", :ramp, "B1") == sketch.read("> >")
  expect tapped("v", :ramp, "A2") == sketch.read("v\nv")
  expect Tool.ramp.used_on(Board(), cell("P10")).at(cell("P10")) == some(:chute(:ramp, :down))
}

test "a slow piece takes a ramp's place, and a second tap gives it back" {
  expect tapped("> v", :bowl, "B1") == sketch.read("> 5v")
  expect tapped("> 5v", :zigzag, "B1") == sketch.read("> 2v")
  expect tapped("> 2v", :zigzag, "B1") == sketch.read("> v")
  expect tapped("> 2v", :ramp, "B1") == sketch.read("> v")
}

test "a ramp turns, but never to face the marbles that come in" {
  expect tapped("> >", :ramp, "B1") == sketch.read("> v")
  expect tapped("> v", :ramp, "B1") == sketch.read("> >")
}

test "a rocker keeps the ramp's way as its first, and then turns" {
  expect tapped("> v", :rocker, "B1") == sketch.read("> v>")
  expect tapped("> v>", :rocker, "B1") == sketch.read("> >v")
  expect tapped(". v\n< v", :rocker, "B2") == sketch.read(". v\n< v<")
}

test "a tap changes no cell but its own" (tiles: List<Tile>, tool: Tool, place: Cell, other: Cell) {
  board = tiled_board(tiles)
  expect other == place or tool.used_on(board, place).at(other) == board.at(other)
  expect Tool.eraser.used_on(board, place).at(place) is none
  expect Tool.look.used_on(board, place) == board
}
