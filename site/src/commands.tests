import test_tabs { css, open_tab, wait }

import ./page_tests/helpers/pages { skip_to_verdict, tick, verdict }
import ./page_tests/helpers/tabs { link_to, open_page }
import ./rules/design { Design }
import ./rules/samples { crossed_board }

with test_tabs

test "holding T steps as far as a crash, and no further" {
  // This machine crashes on tick 29.
  tab = open_tab(link_to(Design { board: crossed_board(:ramp), beat: 2 }))
  tab.click("Stop")
  tab.key_down("t")
  for _ in 0..31 { tab.key_repeat("t") }
  tab.key_up("t")
  expect verdict(tab)[0] == "Crash!" and tick(tab) == 29
  wait(1s)
  expect tab.is_visible("Slow replay")
}

// This tries every letter and digit, and every button by the run, so that it covers new ones too.
test "a crash or a seal stays until someone asks to stop or to run again" {
  set_time_limit(2m)
  for (bench, headline) in [("borrowed-time", "Crash!"), ("loom", "Endless · thrill 833")] {
    tab = open_page("/#{bench}", frame_rate: 10)
    skip_to_verdict(tab)
    for key in "abcdefghijklmnopqrstuvwxyz0123456789".chars {
      if key == 'r' and headline == "Crash!" { continue }
      tab.press("{key}")
      expect (key, verdict(tab)[0]) == (key, headline)
    }

    for place in 1..=tab.count(css(".controls > button")) {
      button = css(".controls > button:nth-child({place})")
      name = tab.name_of(button)
      if name == "Stop" or name == "Run again" or tab.is_disabled(button) { continue }
      tab.click(button)
      expect (name, verdict(tab)[0]) == (name, headline)
    }

    tab.close()
  }
}
