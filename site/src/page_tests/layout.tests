// The board holds still, whatever the page comes to say.
import test_tabs { BrowserTab, becomes_true, css, open_tab }

import ../rules/code
import ../rules/design { Design }
import ../rules/samples { cell, start_of }
import ./helpers/pages { design_on, pegboard, skip_to_verdict }
import ./helpers/pointers { finger, mouse, readout, spot_of, tap_with }
import ./helpers/saves { store_text, warns_of_unsaved_work }
import ./helpers/tabs { Screen, desktop, open_page, phone }

with test_tabs

fn erased(take design: Design, names: [Str]) -> Design {
  for name in names { design.board.put(cell(name), none) }
  design
}

fn scroll_to_bottom(tab: BrowserTab) { tab.scroll_by(css("html"), 0.0, 5000.0) }

test "two taps of the Zigzag on one spot leave the machine as it was" {
  set_time_limit(2m)
  plait = code.encode(start_of("plait"))
  (id, name, width, height, pointer) = each(
    ("loom", "C4", 390, 844, finger),
    (plait, "D5", 375, 667, finger),
    (plait, "D5", 900, 900, mouse),
  )
  tab = open_page(
    "/#{id}",
    screen: Screen { width, height, has_touch: pointer is :finger(_) },
    frame_rate: 10,
  )
  tab.click("Zigzag")
  spot = spot_of(tab, name)
  for _ in 0..2 {
    pointer.press_spot(tab, spot)
    pointer.lift(tab)
  }

  expect tab.is_enabled("Undo") and design_on(tab) == start_of(id)
}

test "a first seal doesn't move the board under a finger" {
  set_time_limit(2m)
  tab = open_page("/#loom", screen: phone, frame_rate: 10)
  tab.click("Eraser")
  (from, to) = (spot_of(tab, "B4"), spot_of(tab, "E4"))
  finger.press_spot(tab, from)
  tab.press("s")
  expect becomes_true(10s, () => tab.is_visible("Best thrill: 833"))
  finger.move_to_spot(tab, to)
  finger.lift(tab)
  expect design_on(tab) == erased(start_of("loom"), ["B4", "C4", "D4", "E4"])
}

test "a crash doesn't move the board under the mouse" {
  set_time_limit(2m)
  tab = open_page("/#borrowed-time", screen: Screen { ..desktop, height: 720 }, frame_rate: 10)
  tab.click("Eraser")
  (from, to) = (spot_of(tab, "L7", right: 23.0), spot_of(tab, "L9", right: 23.0))
  mouse.press_spot(tab, from)
  tab.press("s")
  expect becomes_true(10s, () => tab.is_visible("Crash!"))
  mouse.move_to_spot(tab, to)
  mouse.lift(tab)
  expect design_on(tab) == erased(start_of("borrowed-time"), ["L7", "L8", "L9"])
}

test "a shorter readout doesn't drop the board of a page that's scrolled to its bottom" {
  set_time_limit(2m)

  // A test's finger first scrolls the whole board into view, so the window has to be this tall.
  tab = open_page(
    "/#workshop",
    screen: Screen { ..phone, width: 412, height: 1120 },
    frame_rate: 10,
  )
  tap_with(tab, "Bowl", "H9")
  built = design_on(tab)
  skip_to_verdict(tab)
  tab.press("escape")
  tab.click("Look")
  finger.tap(tab, "H8")
  tab.press("8")
  scroll_to_bottom(tab)
  (from, to) = (spot_of(tab, "I10"), spot_of(tab, "L10"))
  finger.press_spot(tab, from)
  finger.move_to_spot(tab, to)
  finger.lift(tab)
  expect design_on(tab) == erased(built, ["I10", "J10", "K10", "L10"])
}

// The keys scroll nothing, so the board has no reason to move.
fn check_key(tab: BrowserTab, key: Str, is_scrolled: Bool) {
  if is_scrolled { scroll_to_bottom(tab) }
  before = tab.bounding_box(pegboard)
  tab.press(key)
  expect tab.bounding_box(pegboard) == before
  expect becomes_true(30s, () => not tab.is_visible("Skipping ahead…"))
  expect tab.bounding_box(pegboard) == before
}

test "in any window, scrolled or not, nothing that the page says moves or resizes the board" {
  set_time_limit(8m)
  (width, height, has_touch) = each(
    (320, 568, true),
    (412, 915, true),
    (667, 375, true),
    (900, 900, false),
    (1000, 500, false),
  )
  for is_scrolled in [false, true] {
    tab = open_page("/", screen: Screen { width, height, has_touch }, frame_rate: 10)
    store_text(tab, none)

    // A change here makes a showpiece one's own, or meets a goal, or ends a crash.
    for (id, name) in [
      ("loom", "C4"), ("one-tick-apart", "H1"), (code.encode(start_of("plait")), "D5"),
    ] {
      tab.visit("/#{id}")
      tab.scroll_by(css("html"), 0.0, -5000.0)
      whole = tab.bounding_box(pegboard)
      tab.press("3")
      mouse.tap(tab, name)
      expect tab.is_enabled("Undo") and tab.bounding_box(pegboard) == whole

      // This takes the focus off the board, and presses nothing.
      tab.focus("Share")
      for key in ["s", "2", "1", "ctrl+z", "s", "b", "4", "ctrl+shift+z", "r", "escape"] {
        check_key(tab, key, is_scrolled)
      }
    }

    tab.set_storage_full(true)
    check_key(tab, "ctrl+z", is_scrolled)
    expect warns_of_unsaved_work(tab)
    tab.set_storage_full(false)
    tab.close()
  }
}

test "a crash's long verdict doesn't move the buttons, nor a long readout make the page scroll" {
  tab = open_tab("/#one-tick-apart")
  button = tab.bounding_box("One tick")
  skip_to_verdict(tab)
  expect tab.bounding_box("One tick") == button
  expect readout(tab, "G5").size > 100 and tab.bounding_box(css(".page")).height <= 800.0
}
