// Tabs that share one browser's savings.
import test_tabs { becomes_true, css, open_tab, wait }

import ../rules/code
import ../rules/design { Design }
import ../rules/samples { plain_board }
import ./helpers/pages { design_on, verdict }
import ./helpers/pointers { readout, tap_with }
import ./helpers/saves { missed_a_change, saved_text, store_text, stored_text }

with test_tabs

test "two tabs on one bench build on each other's work" {
  first = open_tab("/#workshop")
  second = open_tab("/#workshop")
  tap_with(first, "Zigzag", "B1")
  first.click("Run")
  tap_with(second, "Spiral", "C1")
  wait(100ms)
  expect readout(first, "B1") == "B1: Zigzag, 2 ticks, right"
  expect readout(first, "C1") == "C1: Spiral, 3 ticks, right"
  expect verdict(first)[0] == "Ready to run" and first.is_enabled("Undo")
}

test "two tabs on one bench share its steps" {
  tabs = [open_tab("/#workshop"), open_tab("/#workshop")]
  tap_with(tabs[0], "Zigzag", "B1")
  tap_with(tabs[1], "Spiral", "C1")
  wait(100ms)
  tabs[0].click("Undo")
  wait(100ms)
  for tab in tabs {
    expect readout(tab, "B1") == "B1: Zigzag, 2 ticks, right"
    expect readout(tab, "C1") == "C1: Ramp, 1 tick, right"
  }

  tabs[1].click("Redo")
  wait(100ms)
  for tab in tabs { expect readout(tab, "C1") == "C1: Spiral, 3 ticks, right" }
}

test "a tab that missed another's work doesn't save over it" {
  tab = open_tab("/#workshop")
  newer = Design { board: plain_board(), beat: 5 }
  store_text(tab, saved_text(designs: [("workshop", code.encode(newer))]), is_heard: false)
  tap_with(tab, "Zigzag", "B1")
  expect design_on(tab) == newer
  expect tab.is_visible(missed_a_change)
  tab.reload()
  expect design_on(tab) == newer
}

test "a tab that has missed a change takes it in place of its own, even an Undo or a Redo" {
  set_time_limit(2m)
  own = each("a change", "Undo", "Redo")

  // The second way leaves the design as this tab last saw it, and only the steps differ.
  missed = each("30", "30 20")
  tabs = [open_tab("/#workshop"), open_tab("/#workshop", browser: "other")]
  for tab in tabs {
    for count in ["20", "21"] { tab.type("Marbles", count) }
    tab.click("Undo")
  }

  (behind, ahead) = (tabs[0], tabs[1])
  for count in missed.split(' ') { ahead.type("Marbles", count) }
  store_text(behind, stored_text(ahead), is_heard: false)
  if own == "a change" { behind.type("Marbles", "12") } else { behind.click(own) }
  expect behind.is_visible(missed_a_change)
  expect behind.value("Marbles") == ahead.value("Marbles") and behind.is_disabled("Redo")
  expect stored_text(behind) == stored_text(ahead)
  behind.click("Undo")
  expect behind.value("Marbles") == if missed == "30" { "20" } else { "30" }
}

test "another tab's work on another bench disturbs nothing" {
  first = open_tab("/#workshop")
  tap_with(first, "Zigzag", "B1")
  first.click("Run")
  tap_with(open_tab("/#loom"), "Spiral", "C1")
  wait(100ms)
  expect verdict(first)[0] == "No crash yet" and first.is_enabled("Undo")
}

test "tabs that skip to their verdicts at once each keep their own bench's thrill" {
  tabs = [open_tab("/#plait"), open_tab("/#staircase"), open_tab("/#borrowed-time")]
  for tab in tabs { tab.click("Skip to the verdict") }
  expect becomes_true(10s, () => tabs.all(tab => not tab.is_visible("Skipping ahead…")))
  for tab in tabs { tab.reload() }
  expect tabs.map(tab => tab.texts(css(".standing li")).last() else "")
    == ["Best thrill: 333", "Best thrill: 875", ""]
}
