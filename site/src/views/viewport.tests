import test_tabs { BoundingBox, BrowserTab, css, open_tab, wait }

import ../benches/catalog
import ../pages { design_on, is_inside, on_canvas, pegboard }
import ../rules/samples

with test_tabs

const desktop = BoundingBox { x: 0.0, y: 0.0, width: 1280.0, height: 800.0 }

// It leaves the focus on the board.
fn zoom_in(tab: BrowserTab) {
  tab.press_in(pegboard, "shift+tab")
  for key in ["+", "tab"] { tab.press(key) }
}

fn cursor(tab: BrowserTab) -> Text { tab.texts(css(".readout")).join("").cut(':').0 }

// Whether all of a cell is in the board's frame and on the screen, and clear of the zoom's buttons.
fn can_see(tab: BrowserTab, name: Str, screen: BoundingBox = desktop) -> Bool {
  canvas = tab.bounding_box(pegboard)
  (x, y) = on_canvas(tab, name, -30.0, -30.0)
  side = canvas.width * 60.0 / 1080.0
  box = BoundingBox { x: canvas.x + x, y: canvas.y + y, width: side, height: side }
  is_inside(box, tab.bounding_box(css(".zoomable-frame")))
    and is_inside(box, screen)
    and not tab.bounding_boxes(css(".zoomable-buttons")).any(buttons => buttons.overlaps(box))
}

test "on a zoomed board, the keys erase only what can be seen" {
  tab = open_tab("/#workshop")
  tab.click("Eraser")
  zoom_in(tab)
  width = tab.bounding_box(pegboard).width.round()
  for key in ["right", "right", "enter"] { tab.press(key) }
  expect tab.texts(css(".readout")) == ["B1: empty"] and can_see(tab, "B1")
  for key in ["right", "right", "right", "right", "right", "right", "down"] {
    tab.press(key)
    expect can_see(tab, cursor(tab))
  }

  tab.key_down("shift")
  for row in 3..=9 {
    tab.press("down")
    expect cursor(tab) == "H{row}" and can_see(tab, "H{row}")
  }

  tab.key_up("shift")
  expect tab.bounding_box(pegboard).width.round() == width
  var expected = catalog.workshop.start
  expected.board.put(samples.cell("B1"), none)
  for row in 2..=9 { expected.board.put(samples.cell("H{row}"), none) }
  expect design_on(tab) == expected
}

test "an arrow ends a crash's replay, which would hide the cursor" {
  tab = open_tab("/#one-tick-apart")
  tab.set_frame_rate(10)
  tab.press_in(pegboard, "s")
  wait(2s)
  expect tab.is_visible("Slow replay")
  tab.press("right")
  expect cursor(tab) == "A1" and not tab.is_visible("Slow replay") and tab.is_visible("Crash!")
}
