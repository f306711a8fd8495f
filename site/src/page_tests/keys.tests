// The shortcuts, and keeping the cursor in view. Drags by the keys are in drags.tests.
import random
import test_tabs { BoundingBox, BrowserTab, css, open_tab, role, wait }

import ../benches/catalog
import ../rules/samples { cell }
import ./helpers/pages {
  board_frame, design_on, is_inside, pegboard, skip_to_verdict, tick, verdict, zoom_in,
}
import ./helpers/pointers { finger, mouse, spot_of }
import ./helpers/tabs { Screen, desktop, open_page, touch_desktop }

with test_tabs

test "the first challenge can be met from the keyboard alone" {
  tab = open_tab("/#close-the-loop")
  tab.focus(pegboard)
  for _ in 0..8 { tab.press("right") }
  for _ in 0..2 { tab.press("down") }
  expect tab.texts(css(".readout")) == ["H3: Ramp, 1 tick, left"]
  tab.key_down("shift")
  for _ in 0..4 { tab.press("left") }
  for _ in 0..4 { tab.press("down") }
  tab.key_up("shift")
  tab.press("4")
  tab.press("enter")
  expect tab.texts(css(".readout")) == ["D7: Spiral, 3 ticks, down"]
  tab.press("t")
  expect tick(tab) == 1
  tab.press("space")
  expect verdict(tab)[0] == "No crash yet"
  tab.press("r")
  expect verdict(tab)[0] == "Paused"
  tab.press("escape")
  expect verdict(tab)[0] == "Ready to run"
  tab.press("ctrl+z")
  tab.press("ctrl+z")
  expect verdict(tab)[0] == "The track is open" and tab.is_disabled("Undo")
}

test "the keys can't run an open track, or pick a tool that the bench lacks" {
  tab = open_tab("/#close-the-loop")
  for key in ["r", "t", "s"] { tab.press(key) }
  expect verdict(tab)[0] == "The track is open" and tick(tab) == 0
  tab.visit("/#plait")
  tab.press("8")
  expect tab.texts(css(".tool[aria-pressed=true]")) == ["Zigzag"]
}

test "the help opens and closes, and leaves the run as it was" {
  tab = open_tab("/")
  skip_to_verdict(tab)
  tab.press("?")
  expect tab.is_visible(role(:dialog, "How it works"))
  expect tab.has_text(css(".topics"), "The tray takes 14 ticks, and the screw 10 turns.")
  expect tab.texts(css(".topics h3"))[4..]
    == ["Trace a crash", "Time each side", "Look back", "Share a moment"]
  expect tab.has_text(css(".help dl"), "One tick back")
  tab.press("escape")
  expect not tab.is_visible(role(:dialog, "How it works"))
  expect verdict(tab)[0] == "Endless · thrill 833"
}

fn cursor(tab: BrowserTab) -> Text { tab.texts(css(".readout")).join("").cut(':').0 }

data Layout { canvas: BoundingBox, frame: BoundingBox, buttons: List<BoundingBox> }

fn Layout.of(tab: BrowserTab) -> Layout {
  buttons = css(".zoomable-buttons")
  Layout {
    canvas: tab.bounding_box(pegboard),
    frame: tab.bounding_box(board_frame),
    buttons: if tab.is_visible(buttons) { tab.bounding_boxes(buttons) } else { [] },
  }
}

// Whether all of a cell is in the board's frame and on the screen, and clear of the zoom's buttons.
fn Layout.shows(self, name: Str, screen: Screen) -> Bool {
  (place, scale) = (cell(name), @canvas.width / 1080.0)
  box = BoundingBox {
    x: @canvas.x + (96.0 + 60.0 * F64(place.column)) * scale,
    y: @canvas.y + (24.0 + 60.0 * F64(place.row)) * scale,
    width: 60.0 * scale,
    height: 60.0 * scale,
  }

  is_inside(box, @frame)
    and is_inside(box, screen.box())
    and not @buttons.any(it => it.overlaps(box))
}

fn can_see(tab: BrowserTab, name: Str) -> Bool { Layout.of(tab).shows(name, desktop) }

test "on a zoomed board, the keys erase only what can be seen" {
  tab = open_tab("/#workshop")
  tab.click("Eraser")
  zoom_in(tab)
  width = tab.bounding_box(pegboard).width.round()
  for key in ["right", "right", "enter"] { tab.press(key) }
  expect tab.texts(css(".readout")) == ["B1: empty"] and can_see(tab, "B1")
  for key in ["right", "right", "right", "right", "right", "right", "down"] {
    tab.press(key)
    expect can_see(tab, cursor(tab))
  }

  tab.key_down("shift")
  for row in 3..=9 {
    tab.press("down")
    expect cursor(tab) == "H{row}" and can_see(tab, "H{row}")
  }

  tab.key_up("shift")
  expect tab.bounding_box(pegboard).width.round() == width
  var expected = catalog.workshop.start
  expected.board.put(cell("B1"), none)
  for row in 2..=9 { expected.board.put(cell("H{row}"), none) }
  expect design_on(tab) == expected
}

test "an arrow ends a crash's replay, which would hide the cursor" {
  tab = open_page("/#one-tick-apart", frame_rate: 10)
  tab.press_in(pegboard, "s")
  wait(2s)
  expect tab.is_visible("Slow replay")
  tab.press("right")
  expect cursor(tab) == "A1" and not tab.is_visible("Slow replay") and tab.is_visible("Crash!")
}

test "after any key the cursor's cell can be seen, and the picture has moved only if it had to" {
  set_time_limit(4m)

  // The second window is shorter than the board, so there the page has to scroll too.
  (width, height) = each((1280, 800), (1000, 300), (390, 800))
  screen = Screen { width, height }
  var rng = random.new(1), moves = 0
  tab = open_page("/#workshop", screen: screen)

  // The mouse hovers over the board all the while.
  tab.focus(pegboard)
  mouse.move_to(tab, "H1")
  for heading in [["down", "right"], ["up", "left"], ["right", "down"]] {
    for _ in 0..45 {
      arrow = if rng.below(5) == 0 {
        ["left", "right", "up", "down"][rng.below(4)]
      } else {
        heading[rng.below(2)]
      }

      key = ["{arrow}", "{arrow}", "{arrow}", "shift+{arrow}", "enter"][rng.below(5)]
      before = Layout.of(tab)
      tab.press(key)
      (after, name) = (Layout.of(tab), cursor(tab))
      expect not name.is_empty() and after.shows(name, screen)
      expect after.canvas.width.round() == before.canvas.width.round()
      if before.shows(name, screen) { expect after.canvas == before.canvas } else { moves += 1 }
    }

    zoom_in(tab)
  }

  expect moves >= 10
}

test "the zoom's buttons never cover the cursor" {
  tab = open_tab("/#workshop")
  zoom_in(tab)
  for (key, count) in [("down", 10), ("right", 15)] {
    for _ in 0..count {
      tab.press(key)
      expect can_see(tab, cursor(tab))
    }
  }

  expect cursor(tab) == "P10"
}

type Hold = building | looking | dropped_drag | finger

test "the keys never move the picture under a pressed mouse or finger, or go out of sight" {
  set_time_limit(2m)
  hold = each(Hold.building, Hold.looking, Hold.dropped_drag, Hold.finger)
  tab = open_page("/#workshop", screen: touch_desktop)
  if hold is :looking | :finger { tab.click("Look") }
  zoom_in(tab)
  pointer = if hold is :finger { finger } else { mouse }
  pointer.press(tab, "F4")
  tab.focus(pegboard)
  if hold is :dropped_drag { tab.press("escape") }
  pressed = tab.bounding_box(pegboard)
  for key in ["up", "up", "shift+up", "left", "left", "shift+left", "enter"] {
    tab.press(key)
    expect tab.bounding_box(pegboard) == pressed and can_see(tab, cursor(tab))
  }

  pointer.lift(tab)
  for _ in 0..5 { tab.press_in(pegboard, "left") }
  expect cursor(tab).starts_with("A") and can_see(tab, cursor(tab))
}

test "the picture doesn't follow a hovering mouse, until a key uses its cell" {
  tab = open_tab("/#workshop")
  zoom_in(tab)
  zoomed = tab.bounding_box(pegboard)
  mouse.move_to_spot(tab, spot_of(tab, "H3", down: 20.0))
  tab.key_down("shift")
  tab.key_up("shift")
  expect cursor(tab) == "H3" and not can_see(tab, "H3") and tab.bounding_box(pegboard) == zoomed
  tab.press("enter")
  expect cursor(tab) == "H3" and can_see(tab, "H3")
}

test "a resting mouse doesn't take the cursor as the keys scroll the board under it" {
  set_time_limit(2m)
  tab = open_page("/#workshop", screen: Screen { width: 1000, height: 300 })
  tab.focus(pegboard)

  // The board slides out from under a mouse that's near its top edge.
  tab.scroll_by(css("html"), 0.0, -1000.0)
  tab.scroll_by(css("html"), 0.0, 55.0)
  mouse.move_to(tab, "H1")
  for (key, rows) in [("down", [2, 3, 4, 5, 6, 7, 8, 9, 10]), ("up", [9, 8, 7, 6, 5, 4, 3, 2, 1])] {
    for row in rows {
      tab.press(key)
      wait(200ms)
      expect cursor(tab) == "H{row}"
    }
  }
}
