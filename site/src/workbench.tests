import test_tabs { open_tab }

import ./page_tests/helpers/pointers { readout }

with test_tabs

test "one bench's leads aren't shown on the next" {
  tab = open_tab("/")
  expect readout(tab, "F4") == "F4: Crossing, 1 tick, above leads by 11, left by 1"
  tab.visit("/#loom-unwound")
  expect readout(tab, "F4") == "F4: Crossing, 1 tick, not timed yet"
}
