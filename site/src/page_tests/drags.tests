// What a drag builds, what drops it, and what can't disturb it.
import random
import test_tabs { BrowserTab, css, open_tab, wait }

import ../benches/catalog
import ../building/gesture { Gesture }
import ../building/tool { Tool }
import ../picture/layout { center_of }
import ../rules/board { Board }
import ../rules/design { Design }
import ../rules/grid { Cell, all_cells, cell_at }
import ../rules/samples { cell, crossed_board, start_of }
import ./helpers/pages {
  color_near, design_on, is_bright, pegboard, skip_to_verdict, step_to, tick, verdict, zoom_in,
}
import ./helpers/pointers { Spot, finger, mouse, readout, spot_of, tap_with }
import ./helpers/tabs { link_to, open_page, touch_desktop }

with test_tabs

// README.md gives this as an example.
test "one drag splits the track, crosses it and joins it again" {
  tab = open_tab("/#workshop")
  mouse.drag_through(tab, ["H2", "J2", "J7", "G7", "G10", "H10"])
  expect readout(tab, "H2") == "H2: Rocker, 1 tick, down then right"
  expect readout(tab, "H7") == "H7: Crossing, 1 tick, not timed yet"
  expect readout(tab, "G10") == "G10: Ramp, 1 tick, right"

  // From the rocker, the crossing is 6 ticks away by the old track and 9 by the new. The next
  // marble is 3 ticks behind, so they meet.
  skip_to_verdict(tab)
  expect verdict(tab)[1] == "Two marbles met in the crossing at H7, on tick 55."
  tap_with(tab, "Zigzag", "J4")
  expect readout(tab, "H7")
    == "H7: Crossing, 1 tick, above leads by 0, right by 0, from before the change"
  skip_to_verdict(tab)
  expect verdict(tab)[0] == "Endless · thrill 166"
  expect readout(tab, "H7") == "H7: Crossing, 1 tick, above leads by 1, right by 5"
}

test "stray ramps beside the track don't keep a drag from splitting or crossing it" {
  set_time_limit(2m)
  tab = open_tab("/#workshop")
  mouse.drag_through(tab, ["F3", "G3"])
  mouse.drag_through(tab, ["H3", "D3", "D10", "H10"])
  expect readout(tab, "H3") == "H3: Rocker, 1 tick, down then left"
  skip_to_verdict(tab)
  expect verdict(tab)[1] == "Two marbles met in the spiral at L10, on tick 68."
  expect tab.has_text(css(".ways"), "They parted at the rocker at H3.")

  tab.click("Start over")
  mouse.drag_through(tab, ["J3", "I3"])
  mouse.drag_through(tab, ["C1", "C3", "K3", "K10"])
  expect readout(tab, "H3").starts_with("H3: Crossing")
  skip_to_verdict(tab)
  expect verdict(tab)[1] == "Two marbles met in the ramp at K10, on tick 55."
}

test "a drag still crosses and splits track that no marble can reach" {
  tab = open_tab("/#workshop")
  tap_with(tab, "Eraser", "H2")
  tab.click("Ramp")
  mouse.drag_through(tab, ["F6", "J6"])
  mouse.drag_through(tab, ["H8", "J8"])
  expect readout(tab, "H6").starts_with("H6: Crossing")
  expect readout(tab, "H8") == "H8: Rocker, 1 tick, down then right"
}

test "a drag that goes back to where it began changes nothing" {
  tab = open_tab("/#workshop")
  mouse.drag_through(tab, ["B1", "B3", "B1"])
  expect tab.is_disabled("Undo")
}

test "a drag is dropped if another bench opens under it" {
  tab = open_tab("/")
  tab.click("Workshop")
  mouse.press_through(tab, ["A3", "D3"])
  tab.back()
  mouse.lift(tab)
  expect design_on(tab) == catalog.first.start
}

test "a touch that's interrupted lays nothing, and the next one builds" {
  tab = open_page("/#workshop", screen: touch_desktop)
  finger.press_through(tab, ["A3", "C3"])
  tab.cancel_touch()
  expect tab.is_disabled("Undo")
  finger.drag_through(tab, ["A3", "C3"])
  expect readout(tab, "B3") == "B3: Ramp, 1 tick, right"
}

test "Escape drops a drag" {
  tab = open_tab("/#workshop")
  mouse.press_through(tab, ["A3", "D3"])
  expect tab.texts(css(".readout")) == ["D3: Ramp, 1 tick, right"]
  tab.press("escape")
  mouse.lift(tab)
  expect readout(tab, "B3") == "B3: empty" and tab.is_disabled("Undo")
}

test "Escape drops a drag from the keyboard too, though Shift is down" {
  tab = open_tab("/#workshop")
  tab.focus(pegboard)
  for key in ["8", "right"] { tab.press(key) }
  tab.key_down("shift")
  for key in ["right", "escape"] { tab.press(key) }
  tab.key_up("shift")
  expect readout(tab, "B1") == "B1: Ramp, 1 tick, right" and tab.is_disabled("Undo")
}

test "a drag from the keyboard ends with Shift, even after a click with the Look tool" {
  tab = open_tab("/#workshop")
  tap_with(tab, "Look", "A3")
  tab.press("2")
  tab.focus(pegboard)
  for _ in 0..3 { tab.press("down") }
  tab.key_down("shift")
  tab.press("right")
  tab.key_up("shift")
  expect tab.is_enabled("Undo")
}

test "a drag from the keyboard goes on from its own cell when the mouse leaves the board" {
  tab = open_tab("/#workshop")
  tab.click("Eraser")
  mouse.move_to(tab, "H1")
  tab.focus(pegboard)
  tab.key_down("shift")
  tab.press("down")
  tab.hover("Share")
  tab.press("down")
  tab.key_up("shift")
  expect readout(tab, "A1") == "A1: Ramp, 1 tick, right" and readout(tab, "H3") == "H3: empty"
}

test "a drag from the keyboard against the board's edge doesn't turn the ramp that's there" {
  tab = open_tab("/#workshop")
  tab.focus(pegboard)
  tab.press("right")
  tab.key_down("shift")
  tab.press("up")
  tab.key_up("shift")
  expect verdict(tab)[0] == "Ready to run" and tab.is_disabled("Undo")
}

test "a drag hides the run until it's dropped, since the marbles aren't on the track that it shows" {
  tab = open_tab(link_to(Design { board: crossed_board(:ramp) }))
  tab.click("Pause")
  step_to(tab, 95)
  tab.click("Eraser")
  mouse.press(tab, "C1")
  wait(50ms)
  expect not is_bright(color_near(tab, "B2", 0.0, 0.0))
  tab.press("escape")
  wait(50ms)
  expect is_bright(color_near(tab, "B2", 0.0, 0.0)) and tick(tab) == 95
}

test "a crash during a drag on a zoomed board doesn't send the eraser across it" {
  tab = open_page("/#borrowed-time", frame_rate: 10)
  tab.double_click(pegboard)
  wait(1s)
  tab.click("Eraser")
  mouse.press(tab, "E7")
  pressed = spot_of(tab, "E7")
  tab.press("s")
  wait(500ms)

  // The mouse moves by one pixel on the screen.
  mouse.move_to_spot(tab, Spot { ..pressed, x: pressed.x + 1.0 })
  mouse.lift(tab)
  var expected = start_of("borrowed-time")
  expected.board.put(cell("E7"), none)
  expect design_on(tab) == expected
}

test "the cell that's held stays under the pointer, all through a crash and its replay" {
  set_time_limit(2m)
  is_zoomed = each(false, true)
  tab = open_page("/#borrowed-time", frame_rate: 4)
  if is_zoomed { tab.double_click(pegboard) }
  wait(1s)
  tab.click("Bowl")
  mouse.press(tab, "I6")
  pressed = tab.bounding_box(pegboard)
  tab.press("s")
  var has_replayed = false
  for _ in 0..21 {
    wait(1s)
    if tab.is_visible("Slow replay") { has_replayed = true }
    expect tab.bounding_box(pegboard) == pressed

    // This is the cursor's outline, which shows even where the film has dimmed the board.
    expect color_near(tab, "I6", 0.0, 29.0).b > 110
  }

  expect has_replayed and not tab.is_visible("Slow replay")
}

test "a crash doesn't move the picture under a press with the Look tool, until it's let go" {
  tab = open_page("/#one-tick-apart", frame_rate: 10)
  tab.click("Look")
  whole = tab.bounding_box(pegboard)
  zoom_in(tab)
  mouse.press(tab, "F4")
  pressed = tab.bounding_box(pegboard)
  tab.press("s")
  wait(1s)
  expect tab.is_visible("Crash!") and tab.bounding_box(pegboard) == pressed
  mouse.lift(tab)
  expect tab.bounding_box(pegboard) == whole
}

table Arrow | across: Int | downward: Int {
  left      | -1          | 0
  right     | 1           | 0
  up        | 0           | -1
  down      | 0           | 1
}

// A drag that `is_dropped` has Escape pressed before it's let go.
data Drag { tool: Tool, start: Cell, arrows: List<Arrow>, is_dropped: Bool }

fn random_drag(edit rng: random.Rng) -> Drag {
  corners = ["A1", "P1", "A10", "P10"].map(name => cell(name))
  starts = if rng.below(2) == 0 { corners } else { all_cells }
  Drag {
    tool: if rng.below(2) == 0 { :ramp } else { :eraser },
    start: starts[rng.below(starts.size)],
    arrows: List.filled_by(1 + rng.below(4), _ => Arrow.all[rng.below(4)]),
    is_dropped: rng.below(4) == 0,
  }
}

// The cells that the drag goes to, after its first.
fn Drag.path(self) -> List<Cell> {
  var path = List<Cell>()
  for arrow in @arrows {
    from = path.last() else @start
    if cell_at(from.column + arrow.across, from.row + arrow.downward) is some(to) { path.push(to) }
  }

  path
}

fn Drag.outcome(self, board: Board) -> Board {
  if @is_dropped or @path().is_empty() { return board }
  var gesture = Gesture(@tool, board, @start)
  for place in @path() { gesture.move_to(center_of(place)) }
  gesture.outcome()
}

// The mouse wanders on and off the board meanwhile, and clicks on it.
fn Drag.make_with_keys(self, tab: BrowserTab, edit rng: random.Rng) {
  tab.key_down("shift")
  for index, arrow in @arrows {
    tab.press(arrow.name)

    // Until an arrow has gone somewhere there's no drag, and the mouse is free to take the cursor.
    if Drag { ..self, arrows: @arrows[..=index] }.path().is_empty() { continue }
    mouse.move_to(tab, all_cells[rng.below(all_cells.size)].name())
    if rng.below(2) == 0 {
      tab.hover("Share")
    } else {
      tab.pointer_down()
      tab.pointer_up()
    }
  }

  if @is_dropped { tab.press("escape") }
  tab.key_up("shift")
}

// The board's keys are pressed meanwhile.
fn Drag.make_with_mouse(self, tab: BrowserTab, edit rng: random.Rng) {
  keys = ["left", "right", "up", "down", "shift+left", "shift+down", "enter"]
  tab.pointer_down()
  for place in @path() {
    tab.press(keys[rng.below(keys.size)])
    mouse.move_to(tab, place.name())
  }

  if @is_dropped { tab.press(["escape", "shift+escape"][rng.below(2)]) }
  tab.pointer_up()
}

// Makes random drags with the mouse and with the keys, and checks what each leaves on the board.
test "a drag does just what its own path asks, whatever another device does meanwhile" {
  set_time_limit(4m)
  var rng = random.new(1), board = catalog.first.start.board
  tab = open_tab("/")
  tab.click("Stop")
  for round in 0..24 {
    drag = random_drag(edit rng)
    tab.click(drag.tool.title)
    mouse.move_to(tab, drag.start.name())
    tab.focus(pegboard)

    // A mouse that goes nowhere makes a tap, and not a drag.
    if round % 2 == 0 or drag.path().is_empty() {
      drag.make_with_keys(tab, edit rng)
    } else {
      drag.make_with_mouse(tab, edit rng)
    }

    board = drag.outcome(board)
    expect design_on(tab).board == board
  }
}
