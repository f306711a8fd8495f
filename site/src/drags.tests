// Makes random drags with the mouse and with the keys, and checks what each leaves on the board.
import random
import test_tabs { BrowserTab, open_tab }

import ./benches/catalog
import ./building/gesture { Gesture }
import ./building/tool { Tool }
import ./page_tests/helpers/pages { design_on, pegboard }
import ./page_tests/helpers/pointers { mouse }
import ./picture/layout { center_of }
import ./rules/board { Board }
import ./rules/grid { Cell, all_cells, cell_at }
import ./rules/samples { cell }

with test_tabs

table Arrow | across: Int | downward: Int {
  left      | -1          | 0
  right     | 1           | 0
  up        | 0           | -1
  down      | 0           | 1
}

// A drag that `is_dropped` has Escape pressed before it's let go.
data Drag { tool: Tool, start: Cell, arrows: List<Arrow>, is_dropped: Bool }

fn random_drag(edit rng: random.Rng) -> Drag {
  corners = ["A1", "P1", "A10", "P10"].map(name => cell(name))
  starts = if rng.below(2) == 0 { corners } else { all_cells }
  Drag {
    tool: if rng.below(2) == 0 { :ramp } else { :eraser },
    start: starts[rng.below(starts.size)],
    arrows: List.filled_by(1 + rng.below(4), _ => Arrow.all[rng.below(4)]),
    is_dropped: rng.below(4) == 0,
  }
}

// The cells that the drag goes to, after its first.
fn Drag.path(self) -> List<Cell> {
  var path = List<Cell>()
  for arrow in @arrows {
    from = path.last() else @start
    if cell_at(from.column + arrow.across, from.row + arrow.downward) is some(to) { path.push(to) }
  }

  path
}

fn Drag.outcome(self, board: Board) -> Board {
  if @is_dropped or @path().is_empty() { return board }
  var gesture = Gesture(@tool, board, @start)
  for place in @path() { gesture.move_to(center_of(place)) }
  gesture.outcome()
}

// The mouse wanders on and off the board meanwhile, and clicks on it.
fn Drag.make_with_keys(self, tab: BrowserTab, edit rng: random.Rng) {
  tab.key_down("shift")
  for index, arrow in @arrows {
    tab.press(arrow.name)

    // Until an arrow has gone somewhere there's no drag, and the mouse is free to take the cursor.
    if Drag { ..self, arrows: @arrows[..=index] }.path().is_empty() { continue }
    mouse.move_to(tab, all_cells[rng.below(all_cells.size)].name())
    if rng.below(2) == 0 {
      tab.hover("Share")
    } else {
      tab.pointer_down()
      tab.pointer_up()
    }
  }

  if @is_dropped { tab.press("escape") }
  tab.key_up("shift")
}

// The board's keys are pressed meanwhile.
fn Drag.make_with_mouse(self, tab: BrowserTab, edit rng: random.Rng) {
  keys = ["left", "right", "up", "down", "shift+left", "shift+down", "enter"]
  tab.pointer_down()
  for place in @path() {
    tab.press(keys[rng.below(keys.size)])
    mouse.move_to(tab, place.name())
  }

  if @is_dropped { tab.press(["escape", "shift+escape"][rng.below(2)]) }
  tab.pointer_up()
}

test "a drag does just what its own path asks, whatever another device does meanwhile" {
  set_time_limit(4m)
  var rng = random.new(1), board = catalog.first.start.board
  tab = open_tab("/")
  tab.click("Stop")
  for round in 0..24 {
    drag = random_drag(edit rng)
    tab.click(drag.tool.title)
    mouse.move_to(tab, drag.start.name())
    tab.focus(pegboard)

    // A mouse that goes nowhere makes a tap, and not a drag.
    if round % 2 == 0 or drag.path().is_empty() {
      drag.make_with_keys(tab, edit rng)
    } else {
      drag.make_with_mouse(tab, edit rng)
    }

    board = drag.outcome(board)
    expect design_on(tab).board == board
  }
}
