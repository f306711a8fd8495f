import test_tabs { open_tab }

import ./page_tests/helpers/pages { figures, skip_to_verdict, verdict }
import ./page_tests/helpers/pointers { readout, tap_with }

with test_tabs

test "one bench's leads aren't shown on the next" {
  tab = open_tab("/")
  expect readout(tab, "F4") == "F4: Crossing, 1 tick, above leads by 11, left by 1"
  tab.visit("/#loom-unwound")
  expect readout(tab, "F4") == "F4: Crossing, 1 tick, not timed yet"
}

test "Undo, Redo and starting over each end the run, and take away its seal" {
  tab = open_tab("/#workshop")
  tap_with(tab, "Zigzag", "B1")
  for button in ["Undo", "Redo", "Start over"] {
    skip_to_verdict(tab)
    expect verdict(tab)[0] == "Endless · thrill 0"
    tab.click(button)
    expect verdict(tab)[0] == "Ready to run" and figures(tab) == ["0", "0", "0", "0", "0", "36"]
    expect tab.is_visible("Run")
  }
}
