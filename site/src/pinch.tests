// Two fingers on the board, with a tool that builds.
import test_tabs { BrowserTab, css, wait }

import ./benches/catalog
import ./pages { design_on, on_canvas, open_window, pegboard, readout, tick }
import ./rules/samples { cell }

with test_tabs

fn open_phone() -> BrowserTab { open_window("/#workshop", 390, 844, true) }

fn touch(tab: BrowserTab, name: Str, finger: Int = 1) {
  (x, y) = on_canvas(tab, name, 0.0, 0.0)
  tab.finger_down(pegboard, x, y, finger: finger)
}

fn slide(tab: BrowserTab, name: Str, finger: Int = 1) {
  (x, y) = on_canvas(tab, name, 0.0, 0.0)
  tab.finger_move(pegboard, x, y, finger: finger)
}

// Unlike the canvas, this stays where it is as the picture is zoomed.
const frame = css(".zoomable-frame")

test "a pinch zooms, and leaves the tool, the run and the steps of Undo as they were" {
  set_time_limit(2m)
  tab = open_phone()
  whole = tab.bounding_box(pegboard).width
  (g4, k4) = (on_canvas(tab, "G4", 0.0, 0.0), on_canvas(tab, "K4", 0.0, 0.0))
  tab.click("Run")
  for tool in ["Ramp", "Eraser"] {
    if tab.is_enabled("Show all") { tab.click("Show all") }
    tab.click(tool)
    touch(tab, "H4")
    touch(tab, "J4", finger: 2)
    tab.finger_move(frame, g4.0, g4.1)
    tab.finger_move(frame, k4.0, k4.1, finger: 2)
    for finger in [1, 2] { tab.finger_up(finger: finger) }
    expect 1.9 < tab.bounding_box(pegboard).width / whole < 2.1
    expect tab.texts(css(".tool[aria-pressed=true]")) == [tool] and tab.is_disabled("Undo")
    pinched_on = tick(tab)
    wait(1s)
    expect tick(tab) > pinched_on
  }

  touch(tab, "H4")
  tab.finger_up()
  var expected = catalog.workshop.start
  expected.board.put(cell("H4"), none)
  expect design_on(tab) == expected
}

test "a second finger drops the first one's drag, and nothing is built until both have lifted" {
  tab = open_phone()
  touch(tab, "A3")
  slide(tab, "C3")
  touch(tab, "C8", finger: 2)
  tab.finger_up(finger: 2)
  slide(tab, "E3")
  tab.finger_up()
  expect design_on(tab) == catalog.workshop.start and tab.is_disabled("Undo")
  touch(tab, "A3")
  slide(tab, "C3")
  tab.finger_up()
  expect readout(tab, "B3") == "B3: Ramp, 1 tick, right"
}
