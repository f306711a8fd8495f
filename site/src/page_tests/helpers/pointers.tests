// Works the board with the mouse or with fingers. A cell goes by its name, such as "C4".
import test_tabs { BrowserTab, css }

import ./pages { board_frame, on_canvas, pegboard }

pub type Pointer = mouse | finger(number: Int)

pub const mouse = Pointer.mouse
pub const finger = Pointer.finger(1)
pub const second_finger = Pointer.finger(2)

pub fn Pointer.press(self, tab: BrowserTab, name: Str) {
  @press_on_canvas(tab, on_canvas(tab, name, 0.0, 0.0))
}

pub fn Pointer.move_to(self, tab: BrowserTab, name: Str) {
  @move_on_canvas(tab, on_canvas(tab, name, 0.0, 0.0))
}

pub fn Pointer.lift(self, tab: BrowserTab) {
  match self {
    :mouse => tab.pointer_up()
    :finger(number) => tab.finger_up(finger: number)
  }
}

// Presses on the first cell and moves through the others, but doesn't let go.
pub fn Pointer.press_through(self, tab: BrowserTab, names: [Str]) {
  @press(tab, names[0])
  for name in names[1..] { @move_to(tab, name) }
}

pub fn Pointer.drag_through(self, tab: BrowserTab, names: [Str]) {
  @press_through(tab, names)
  @lift(tab)
}

pub fn Pointer.tap(self, tab: BrowserTab, name: Str) { @drag_through(tab, [name]) }

// Picks a tool, and clicks a cell with it.
pub fn tap_with(tab: BrowserTab, tool: Str, name: Str) {
  tab.click(tool)
  mouse.tap(tab, name)
}

// What the page says about a cell when it's pointed at.
pub fn readout(tab: BrowserTab, name: Str) -> Text {
  mouse.move_to(tab, name)
  tab.texts(css(".readout")).join("")
}

// A place in the window, which stays where it is if the board moves or is zoomed.
pub data Spot { x: F64, y: F64 }

// `right` and `down` are in the picture's units, from the cell's center.
pub fn spot_of(tab: BrowserTab, name: Str, right: F64 = 0.0, down: F64 = 0.0) -> Spot {
  (board, (x, y)) = (tab.bounding_box(pegboard), on_canvas(tab, name, right, down))
  Spot { x: board.x + x, y: board.y + y }
}

pub fn Pointer.press_spot(self, tab: BrowserTab, spot: Spot) {
  @press_on_canvas(tab, spot.on_canvas(tab))
}

pub fn Pointer.move_to_spot(self, tab: BrowserTab, spot: Spot) {
  @move_on_canvas(tab, spot.on_canvas(tab))
}

// Puts two fingers on cells in one row, spreads them to some times as far apart, and lifts them.
pub fn spread(tab: BrowserTab, left: Str, right: Str, times: F64) {
  (from, to) = (spot_of(tab, left), spot_of(tab, right))
  further = (to.x - from.x) * (times - 1.0) / 2.0
  finger.press_spot(tab, from)
  second_finger.press_spot(tab, to)

  // The canvas grows in the middle of each move, so these are measured from its frame.
  box = tab.bounding_box(board_frame)
  tab.finger_move(board_frame, from.x - further - box.x, from.y - box.y)
  tab.finger_move(board_frame, to.x + further - box.x, to.y - box.y, finger: 2)
  for pointer in [finger, second_finger] { pointer.lift(tab) }
}

fn Spot.on_canvas(self, tab: BrowserTab) -> (F64, F64) {
  board = tab.bounding_box(pegboard)
  (@x - board.x, @y - board.y)
}

fn Pointer.press_on_canvas(self, tab: BrowserTab, place: (F64, F64)) {
  match self {
    :mouse => {
      @move_on_canvas(tab, place)
      tab.pointer_down()
    }
    :finger(number) => tab.finger_down(pegboard, place.0, place.1, finger: number)
  }
}

fn Pointer.move_on_canvas(self, tab: BrowserTab, place: (F64, F64)) {
  match self {
    :mouse => tab.point_at(pegboard, place.0, place.1)
    :finger(number) => tab.finger_move(pegboard, place.0, place.1, finger: number)
  }
}
