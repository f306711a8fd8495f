import test_tabs { css, open_tab, role, wait }

import ./page_tests/helpers/pages { pegboard, skip_to_verdict, tick, verdict }
import ./page_tests/helpers/pointers { mouse, readout, tap_with }
import ./page_tests/helpers/tabs { link_to, open_page }
import ./rules/design { Design }
import ./rules/samples { crossed_board }

with test_tabs

test "the first challenge can be met from the keyboard alone" {
  tab = open_tab("/#close-the-loop")
  tab.focus(pegboard)
  for _ in 0..8 { tab.press("right") }
  for _ in 0..2 { tab.press("down") }
  expect tab.texts(css(".readout")) == ["H3: Ramp, 1 tick, left"]
  tab.key_down("shift")
  for _ in 0..4 { tab.press("left") }
  for _ in 0..4 { tab.press("down") }
  tab.key_up("shift")
  tab.press("4")
  tab.press("enter")
  expect tab.texts(css(".readout")) == ["D7: Spiral, 3 ticks, down"]
  tab.press("t")
  expect tick(tab) == 1
  tab.press("space")
  expect verdict(tab)[0] == "No crash yet"
  tab.press("r")
  expect verdict(tab)[0] == "Paused"
  tab.press("escape")
  expect verdict(tab)[0] == "Ready to run"
  tab.press("ctrl+z")
  tab.press("ctrl+z")
  expect verdict(tab)[0] == "The track is open" and tab.is_disabled("Undo")
}

test "Escape drops a drag" {
  tab = open_tab("/#workshop")
  mouse.press_through(tab, ["A3", "D3"])
  expect tab.texts(css(".readout")) == ["D3: Ramp, 1 tick, right"]
  tab.press("escape")
  mouse.lift(tab)
  expect readout(tab, "B3") == "B3: empty" and tab.is_disabled("Undo")
}

test "Escape drops a drag from the keyboard too, though Shift is down" {
  tab = open_tab("/#workshop")
  tab.focus(pegboard)
  for key in ["8", "right"] { tab.press(key) }
  tab.key_down("shift")
  for key in ["right", "escape"] { tab.press(key) }
  tab.key_up("shift")
  expect readout(tab, "B1") == "B1: Ramp, 1 tick, right" and tab.is_disabled("Undo")
}

test "the keys can't run an open track, or pick a tool that the bench lacks" {
  tab = open_tab("/#close-the-loop")
  for key in ["r", "t", "s"] { tab.press(key) }
  expect verdict(tab)[0] == "The track is open" and tick(tab) == 0
  tab.visit("/#plait")
  tab.press("8")
  expect tab.texts(css(".tool[aria-pressed=true]")) == ["Zigzag"]
}

test "the help opens and closes, and leaves the run as it was" {
  tab = open_tab("/")
  skip_to_verdict(tab)
  tab.press("?")
  expect tab.is_visible(role(:dialog, "How it works"))
  expect tab.has_text(css(".topics"), "The tray takes 14 ticks, and the screw 10 turns.")
  expect tab.texts(css(".topics h3"))[4..]
    == ["Trace a crash", "Time each side", "Look back", "Share a moment"]
  expect tab.has_text(css(".help dl"), "One tick back")
  tab.press("escape")
  expect not tab.is_visible(role(:dialog, "How it works"))
  expect verdict(tab)[0] == "Endless · thrill 833"
}

test "a drag from the keyboard ends with Shift, even after a click with the Look tool" {
  tab = open_tab("/#workshop")
  tap_with(tab, "Look", "A3")
  tab.press("2")
  tab.focus(pegboard)
  for _ in 0..3 { tab.press("down") }
  tab.key_down("shift")
  tab.press("right")
  tab.key_up("shift")
  expect tab.is_enabled("Undo")
}

test "holding T steps as far as a crash, and no further" {
  // This machine crashes on tick 29.
  tab = open_tab(link_to(Design { board: crossed_board(:ramp), beat: 2 }))
  tab.click("Stop")
  tab.key_down("t")
  for _ in 0..31 { tab.key_repeat("t") }
  tab.key_up("t")
  expect verdict(tab)[0] == "Crash!" and tick(tab) == 29
  wait(1s)
  expect tab.is_visible("Slow replay")
}

// This tries every letter and digit, and every button by the run, so that it covers new ones too.
test "a crash or a seal stays until someone asks to stop or to run again" {
  set_time_limit(2m)
  for (bench, headline) in [("borrowed-time", "Crash!"), ("loom", "Endless · thrill 833")] {
    tab = open_page("/#{bench}", frame_rate: 10)
    skip_to_verdict(tab)
    for key in "abcdefghijklmnopqrstuvwxyz0123456789".chars {
      if key == 'r' and headline == "Crash!" { continue }
      tab.press("{key}")
      expect (key, verdict(tab)[0]) == (key, headline)
    }

    for place in 1..=tab.count(css(".controls > button")) {
      button = css(".controls > button:nth-child({place})")
      name = tab.name_of(button)
      if name == "Stop" or name == "Run again" or tab.is_disabled(button) { continue }
      tab.click(button)
      expect (name, verdict(tab)[0]) == (name, headline)
    }

    tab.close()
  }
}

test "a drag from the keyboard goes on from its own cell when the mouse leaves the board" {
  tab = open_tab("/#workshop")
  tab.click("Eraser")
  mouse.move_to(tab, "H1")
  tab.focus(pegboard)
  tab.key_down("shift")
  tab.press("down")
  tab.hover("Share")
  tab.press("down")
  tab.key_up("shift")
  expect readout(tab, "A1") == "A1: Ramp, 1 tick, right" and readout(tab, "H3") == "H3: empty"
}

test "a drag from the keyboard against the board's edge doesn't turn the ramp that's there" {
  tab = open_tab("/#workshop")
  tab.focus(pegboard)
  tab.press("right")
  tab.key_down("shift")
  tab.press("up")
  tab.key_up("shift")
  expect verdict(tab)[0] == "Ready to run" and tab.is_disabled("Undo")
}

test "the board can be zoomed from the keyboard, as the help says" {
  tab = open_tab("/#workshop")
  whole = tab.bounding_box(pegboard)
  tab.press_in(pegboard, "shift+tab")
  tab.press("+")
  wait(1s)
  expect tab.bounding_box(pegboard).width > whole.width
  tab.press("0")
  wait(1s)
  expect tab.bounding_box(pegboard) == whole
}
