// The trace of a crash, as the page shows it.
import test_tabs { BrowserTab, css, open_tab }

import ./page_tests/helpers/pages { skip_to_verdict, verdict }
import ./page_tests/helpers/pointers { mouse, readout, tap_with }

with test_tabs

// What the verdict says under its heading.
fn account(tab: BrowserTab) -> List<Text> { verdict(tab)[1..] + tab.texts(css(".ways li")) }

test "a crash in a crossing is traced back to the rocker, until the run is stopped" {
  tab = open_tab("/#one-tick-apart")
  skip_to_verdict(tab)
  expect account(tab) == [
    "Two marbles met in the crossing at G5, on tick 70.",
    "The leader entered A1 on tick 48 and took 22 ticks.",
    "The follower entered A1 on tick 60 and took 10 ticks.",
    "They parted at the rocker at G1. Shared track has both lines.",
  ]
  expect readout(tab, "G1")
    == "G1: Rocker, 1 tick, down then right. "
      + "The leader entered on tick 54. The follower entered on tick 66"
  expect readout(tab, "M3") == "M3: Ramp, 1 tick, down. The leader entered on tick 62"
  expect readout(tab, "G3") == "G3: Ramp, 1 tick, down. The follower entered on tick 68"
  expect readout(tab, "C6") == "C6: Ramp, 1 tick, down"
  expect readout(tab, "G5")
    == "G5: Crossing, 1 tick, above leads by 0, right by 0. "
      + "The leader entered on tick 70. The follower entered on tick 70"
  expect readout(tab, "G8") == "G8: Ramp, 1 tick, right, a join, not timed yet"
  tab.click("Stop")
  expect tab.count(css(".ways")) == 0 and readout(tab, "M3") == "M3: Ramp, 1 tick, down"
  expect readout(tab, "G5") == "G5: Crossing, 1 tick, above leads by 0, right by 0"
}

test "marbles that crash in a bowl came the same way, and it isn't a join" {
  tab = open_tab("/#workshop")
  tap_with(tab, "Bowl", "H3")
  skip_to_verdict(tab)
  expect account(tab) == [
    "Two marbles met in the bowl at H3, on tick 47.",
    "The leader entered A1 on tick 33 and took 11 ticks.",
    "The follower entered A1 on tick 36 and took 11 ticks.",
    "They came the same way. Shared track has both lines.",
  ]
  expect readout(tab, "H3")
    == "H3: Bowl, 5 ticks, down. The leader entered on tick 44. The follower entered on tick 47"
}

test "a drag that alters the board has no ticks from the crash, until it's dropped" {
  tab = open_tab("/#workshop")
  tap_with(tab, "Bowl", "H3")
  skip_to_verdict(tab)
  tab.click("Ramp")
  mouse.press_through(tab, ["G1", "G2", "H2"])
  expect tab.texts(css(".readout")) == ["H2: Ramp, 1 tick, down, a join, not timed yet"]
  tab.press("escape")
  expect tab.texts(css(".readout"))
    == ["H2: Ramp, 1 tick, down. The leader entered on tick 43. The follower entered on tick 46"]
}

test "a crash at a slow join times each marble to its own entry" {
  tab = open_tab("/#plait")
  tap_with(tab, "Zigzag", "N10")
  skip_to_verdict(tab)
  expect account(tab) == [
    "Two marbles met in the zigzag at N10, on tick 101.",
    "The leader entered A1 on tick 36 and took 64 ticks.",
    "The follower entered A1 on tick 75 and took 26 ticks.",
    "They parted at the rocker at F1. Shared track has both lines.",
  ]
  expect readout(tab, "I5")
    .ends_with("The leader entered on tick 68. The follower entered on tick 87")
  expect readout(tab, "N10")
    == "N10: Zigzag, 2 ticks, right, a join, above leads by 0, left by 4. "
      + "The leader entered on tick 100. The follower entered on tick 101"
}

test "marbles that have been round before are traced on their present trips" {
  tab = open_tab("/#borrowed-time")
  skip_to_verdict(tab)
  expect account(tab) == [
    "Two marbles met in the crossing at E5, on tick 195.",
    "The leader entered A1 on tick 165 and took 30 ticks.",
    "The follower entered A1 on tick 174 and took 21 ticks.",
    "They parted at the rocker at C3. Shared track has both lines.",
  ]
}

test "a crash's long verdict doesn't move the buttons, nor a long readout make the page scroll" {
  tab = open_tab("/#one-tick-apart")
  button = tab.bounding_box("One tick")
  skip_to_verdict(tab)
  expect tab.bounding_box("One tick") == button
  expect readout(tab, "G5").size > 100 and tab.bounding_box(css(".page")).height <= 800.0
}
