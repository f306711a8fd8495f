// The page on a phone, mostly one that's held sideways.
import test_tabs { BrowserTab, becomes_true, css }

import ../benches/catalog
import ../benches/challenges
import ../benches/showpieces
import ../rules/code
import ./helpers/pages { is_inside, pegboard, slider, tick }
import ./helpers/pointers { tap_with }
import ./helpers/tabs { Screen, open_page }

with test_tabs

fn check_first_screen(tab: BrowserTab, screen: Screen) {
  needed = css("h1, canvas, .tool, [aria-label=Undo], .play, .rewind, .verdict h3")
  for box in tab.bounding_boxes(needed) { expect is_inside(box, screen.box()) }

  expect tab.bounding_box(pegboard).height >= 260.0
  expect not tab.overflows_horizontally(css("html"))
  parts = tab.bounding_boxes(
    css("h1, canvas, button:not(.link), a, .rewind, .verdict, .brief, .notes, .figures, .settings")
  )
  for index, part in parts { expect not parts[..index].any(other => other.overlaps(part)) }
}

// The speeds' buttons are inset in their group, so it's the group that's 44 pixels tall.
fn check_easy_to_tap(tab: BrowserTab) {
  for box in tab.bounding_boxes(css(".toolbox button, .controls > *")) {
    expect box.width >= 44.0 and box.height >= 44.0
  }

  for box in tab.bounding_boxes(css(".segmented button")) { expect box.width >= 44.0 }
  expect not tab.overflows_horizontally(css(".toolbox button, .controls button"))
}

test "the Loom's verdict, a wreck and a look back from it can each be seen without scrolling" {
  set_time_limit(2m)
  (width, height) = each((800, 400), (667, 375))
  screen = Screen { width, height, has_touch: each(false, true) }
  tab = open_page("/#loom", screen: screen, frame_rate: 4)
  expect is_inside(tab.bounding_box(css(".verdict h3")), screen.box())
  tab.visit("/#one-tick-apart")
  for (key, main_button, shown_tick) in [("s", "Run again", 70), ("b", "Resume", 69)] {
    tab.press(key)
    expect becomes_true(10s, () => tab.is_visible(main_button))
    expect tab.is_visible("Crash!") and tick(tab) == shown_tick and tab.count(css(".tool")) == 4
    expect ["Stop", "Fast"].all(button => is_inside(tab.bounding_box(button), screen.box()))
    check_first_screen(tab, screen)
  }

  tap_with(tab, "Zigzag", "H1")
  expect tab.is_disabled(slider) and tab.is_disabled("One tick back")
}

test "on phones under 960 pixels across, the slider and the whole board can be seen together" {
  set_time_limit(2m)
  has_touch = each(false, true)
  for (width, height) in [(390, 664), (360, 640), (320, 480), (568, 320), (844, 340)] {
    tab = open_page("/#borrowed-time", screen: Screen { width, height, has_touch }, frame_rate: 4)
    tab.press("b")
    (board, bar) = (tab.bounding_box(pegboard), tab.bounding_box(slider))
    expect max(board.y + board.height, bar.y + bar.height) - min(board.y, bar.y) <= F64(height)
    expect bar.width > 200.0 and not tab.overflows_horizontally(css("html"))
    tab.close()
  }
}

test "every bench fits its first screen as it opens, at its verdict and after a change" {
  set_time_limit(4m)
  (width, height) = each((800, 400), (667, 375))
  has_touch = each(false, true)
  screen = Screen { width, height, has_touch }
  tab = open_page("/", screen: screen, frame_rate: 4)
  ids = (showpieces.all + challenges.all + [catalog.workshop]).map(bench => bench.id)
  for id in ids + [code.encode(catalog.first.start)] {
    tab.visit("/#{id}")
    check_first_screen(tab, screen)
    tab.press("s")
    expect becomes_true(30s, () => not tab.is_visible("Skipping ahead…"))
    check_first_screen(tab, screen)
    if has_touch { check_easy_to_tap(tab) }
    tap_with(tab, "Zigzag", "A1")
    check_first_screen(tab, screen)
  }
}
