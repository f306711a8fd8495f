// The page on a phone that's held sideways.
import test_tabs { BoundingBox, BrowserTab, becomes_true, css, open_blank_tab }

import ./benches/catalog
import ./benches/challenges
import ./benches/showpieces
import ./pages { is_inside, pegboard, tap_with }
import ./rules/code

with test_tabs

fn open_sideways(width: Int, height: Int) -> BrowserTab {
  tab = open_blank_tab()
  tab.resize(width, height)
  tab.set_frame_rate(4)
  tab
}

fn check_first_screen(tab: BrowserTab, width: Int, height: Int) {
  screen = BoundingBox { x: 0.0, y: 0.0, width: F64(width), height: F64(height) }
  for box in tab.bounding_boxes(css("h1, canvas, .tool, [aria-label=Undo], .play, .verdict h3")) {
    expect is_inside(box, screen)
  }

  expect tab.bounding_box(pegboard).height >= 260.0
  expect not tab.overflows_horizontally(css("html"))
  parts = tab.bounding_boxes(
    css("h1, canvas, button:not(.link), a, .verdict, .brief, .notes, .figures, .settings")
  )
  for index, part in parts { expect not parts[..index].any(other => other.overlaps(part)) }
}

test "a crash can be seen without scrolling, with the tools, Undo and Run again" {
  tab = open_sideways(800, 400)
  tab.visit("/#one-tick-apart")
  tab.press("s")
  expect becomes_true(10s, () => tab.is_visible("Crash!"))
  expect tab.count(css(".tool")) == 4 and tab.is_visible("Run again")
  check_first_screen(tab, 800, 400)
}

test "every bench fits its first screen as it opens, at its verdict and after a change" {
  set_time_limit(4m)
  (width, height) = each((800, 400), (667, 375))
  tab = open_sideways(width, height)
  ids = (showpieces.all + challenges.all + [catalog.workshop]).map(bench => bench.id)
  for id in ids + [code.encode(catalog.first.start)] {
    tab.visit("/#{id}")
    check_first_screen(tab, width, height)
    tab.press("s")
    expect becomes_true(30s, () => not tab.is_visible("Skipping ahead…"))
    check_first_screen(tab, width, height)
    tap_with(tab, "Zigzag", "A1")
    check_first_screen(tab, width, height)
  }
}
