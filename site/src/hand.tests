import test_tabs { open_tab, wait }

import ./page_tests/helpers/pages { skip_to_verdict, verdict }
import ./page_tests/helpers/pointers { tap_with }

with test_tabs

test "a press during the replay ends it, and changes nothing" {
  tab = open_tab("/#borrowed-time")
  skip_to_verdict(tab)
  wait(2s)
  tap_with(tab, "Eraser", "E5")
  expect not tab.is_visible("Slow replay") and verdict(tab)[0] == "Crash!"
}
