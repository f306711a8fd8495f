// Running a machine, and the figures that follow it.
import test_tabs { open_tab, wait }

import ../rules/design { Design }
import ../rules/samples { plain_board }
import ./helpers/pages { figures, skip_to_verdict, tick, verdict }
import ./helpers/tabs { link_to, open_page }

with test_tabs

test "a run goes at 8 ticks a second, and can be paused, resumed and stopped" {
  tab = open_tab("/#workshop")
  tab.click("Run")
  wait(2s)
  start = tick(tab)
  wait(1s)
  expect tick(tab) == start + 8
  tab.click("Pause")
  wait(1s)
  expect tick(tab) == start + 8 and verdict(tab)[0] == "Paused"
  tab.click("Fast")
  tab.click("Resume")
  wait(1s)
  expect 31 <= tick(tab) - start - 8 <= 32
  tab.click("Stop")
  expect figures(tab) == ["0", "0", "0", "0", "0", "36"] and verdict(tab)[0] == "Ready to run"
}

test "single ticks load the screw at one marble a turn" {
  tab = open_tab("/#workshop")
  for _ in 0..7 { tab.click("One tick") }
  expect figures(tab) == ["7", "0", "0", "2", "0", "34"]
}

test "the figures account for every marble, in the screw, on the track or in the tray" {
  // By tick 90 the screw has accepted 30 marbles, and let out the 20 that it had by tick 60. Of
  // those, the 11 that came out by tick 63 have finished the track's 25 ticks, and are back.
  tab = open_page(link_to(Design { board: plain_board() }), wants_less_motion: true)
  expect figures(tab) == ["90", "0", "0", "10", "9", "17"]
}

test "the sound is off until it's asked for, and a run goes on with it" {
  tab = open_tab("/")
  expect tab.attribute("Sound", "aria-pressed") == "false"
  tab.click("Sound")
  wait(1s)
  skip_to_verdict(tab)
  expect tab.attribute("Sound", "aria-pressed") == "true" and tick(tab) >= 600
}

test "random clicks and keys break nothing" {
  set_time_limit(2m)
  for address in ["/", "/#close-the-loop"] {
    tab = open_page(address, frame_rate: 10)
    tab.run_random_steps(40)
    tab.close()
  }
}
