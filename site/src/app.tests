import test_tabs { open_tab, wait }

import ./pages { figures, skip_to_verdict, tick, verdict }

with test_tabs

test "a run goes at 8 ticks a second, and can be paused, resumed and stopped" {
  tab = open_tab("/#workshop")
  tab.click("Run")
  wait(2s)
  start = tick(tab)
  wait(1s)
  expect tick(tab) == start + 8
  tab.click("Pause")
  wait(1s)
  expect tick(tab) == start + 8 and verdict(tab)[0] == "Paused"
  tab.click("Fast")
  tab.click("Resume")
  wait(1s)
  expect 31 <= tick(tab) - start - 8 <= 32
  tab.click("Stop")
  expect figures(tab) == ["0", "0", "0", "0", "0", "36"] and verdict(tab)[0] == "Ready to run"
}

test "single ticks load the screw at one marble a turn" {
  tab = open_tab("/#workshop")
  for _ in 0..7 { tab.click("One tick") }
  expect figures(tab) == ["7", "0", "0", "2", "0", "34"]
}

// Its loop begins on tick 110, and the first landmark after that is on tick 120.
test "the showpiece earns its seal, and runs on" {
  tab = open_tab("/")
  skip_to_verdict(tab)
  expect verdict(tab) == [
    "Endless · thrill 833",
    "Tick 600 was exactly like tick 120. The loop is 480 ticks long, with 400 near misses. "
      + "Thrill is its points per 100 ticks.",
  ]
  wait(1s)
  expect tick(tab) > 600 and tab.is_disabled("Skip to the verdict")
}

test "a crash stops the run, and is replayed once by itself and again on request" {
  tab = open_tab("/#borrowed-time")
  skip_to_verdict(tab)
  expect not tab.is_visible("Slow replay")
  wait(1500ms)
  expect tab.is_visible("Slow replay")
  wait(6s)
  expect not tab.is_visible("Slow replay") and figures(tab)[..3] == ["195", "73", "730"]
  tab.click("Replay the crash")
  expect tab.is_visible("Slow replay")
  tab.click("Run again")
  expect not tab.is_visible("Slow replay") and verdict(tab)[0] == "No crash yet" and tick(tab) < 5
}

test "the sound is off until it's asked for, and a run goes on with it" {
  tab = open_tab("/")
  expect tab.attribute("Sound", "aria-pressed") == "false"
  tab.click("Sound")
  wait(1s)
  skip_to_verdict(tab)
  expect tab.attribute("Sound", "aria-pressed") == "true" and tick(tab) >= 600
}
