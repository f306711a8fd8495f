import json
import test_tabs { becomes_true, css, open_tab, wait }

import ./benches/catalog
import ./page_tests/helpers/pointers { readout, tap_with }
import ./page_tests/helpers/saves { missed_a_change, saved_text, store_text, stored_text }
import ./page_tests/helpers/tabs { link_to }
import ./pages { design_on, press_shortcut, skip_to_verdict, verdict }
import ./rules/code
import ./rules/design { Design }
import ./rules/samples { cell, plain_board, start_of }

with test_tabs

test "each bench keeps its own design through a reload" {
  tab = open_tab("/#workshop")
  tap_with(tab, "Bowl", "B1")
  tab.type("Marbles", "20")
  built = design_on(tab)
  tab.visit("/#loom")
  expect design_on(tab) == catalog.first.start
  tab.click("Workshop")
  tab.reload()
  expect design_on(tab) == built and built.marble_count == 20
}

test "what Undo and Redo leave on the board is saved too" {
  tab = open_tab("/#workshop")
  tap_with(tab, "Zigzag", "B1")
  tap_with(tab, "Spiral", "C1")
  for button in ["Undo", "Undo", "Redo"] {
    tab.click(button)
    other = open_tab("/#workshop")
    expect design_on(other) == design_on(tab)
    other.close()
  }
}

test "a showpiece that has been changed can be brought back" {
  tab = open_tab("/")
  tap_with(tab, "Eraser", "C1")
  tab.reload()
  expect verdict(tab)[0] == "The track is open"
  tab.click("Bring back the original")
  tab.reload()
  expect design_on(tab) == catalog.first.start and not tab.is_visible("Bring back the original")
}

test "the best thrill outlasts a worse one, and belongs to its bench" {
  tab = open_tab("/")
  expect not tab.is_visible("Best thrill: 833")
  skip_to_verdict(tab)
  tab.type("The screw turns every", "6 ticks")
  skip_to_verdict(tab)
  expect verdict(tab)[0] == "Endless · thrill 0"
  tab.reload()
  expect tab.is_visible("Best thrill: 833")
  tab.click("Workshop")
  expect not tab.is_visible("Best thrill: 833")
}

test "two benches in a row that open with the same seal are each given its thrill" {
  // This one earns its seal in the head start that a shared machine is given.
  var design = Design { board: plain_board(), beat: 6, marble_count: 12 }
  tab = open_tab(link_to(design))
  expect verdict(tab)[0] == "Endless · thrill 0" and tab.is_visible("Best thrill: 0")
  design.board.put(cell("H3"), :crossing)
  tab.visit(link_to(design))
  expect verdict(tab)[0] == "Endless · thrill 0" and tab.is_visible("Best thrill: 0")
}

test "two tabs on one bench build on each other's work" {
  first = open_tab("/#workshop")
  second = open_tab("/#workshop")
  tap_with(first, "Zigzag", "B1")
  first.click("Run")
  tap_with(second, "Spiral", "C1")
  wait(100ms)
  expect readout(first, "B1") == "B1: Zigzag, 2 ticks, right"
  expect readout(first, "C1") == "C1: Spiral, 3 ticks, right"
  expect verdict(first)[0] == "Ready to run" and first.is_enabled("Undo")
}

test "a tab that missed another's work doesn't save over it" {
  tab = open_tab("/#workshop")
  newer = Design { board: plain_board(), beat: 5 }
  store_text(tab, saved_text(designs: [("workshop", code.encode(newer))]), is_heard: false)
  tap_with(tab, "Zigzag", "B1")
  expect design_on(tab) == newer
  expect tab.is_visible(missed_a_change)
  tab.reload()
  expect design_on(tab) == newer
}

test "another tab's work on another bench disturbs nothing" {
  first = open_tab("/#workshop")
  tap_with(first, "Zigzag", "B1")
  first.click("Run")
  tap_with(open_tab("/#loom"), "Spiral", "C1")
  wait(100ms)
  expect verdict(first)[0] == "No crash yet" and first.is_enabled("Undo")
}

test "tabs that skip to their verdicts at once each keep their own bench's thrill" {
  tabs = [open_tab("/#plait"), open_tab("/#staircase"), open_tab("/#borrowed-time")]
  for tab in tabs { tab.click("Skip to the verdict") }
  expect becomes_true(10s, () => tabs.all(tab => not tab.is_visible("Skipping ahead…")))
  for tab in tabs { tab.reload() }
  expect tabs.map(tab => tab.texts(css(".standing li")).last() else "")
    == ["Best thrill: 333", "Best thrill: 875", ""]
}

test "building goes on when the browser's storage is full" {
  tab = open_tab("/#workshop")
  tab.set_storage_full(true)
  tap_with(tab, "Zigzag", "B1")
  tap_with(tab, "Spiral", "C1")
  wait(100ms)
  expect readout(tab, "B1") == "B1: Zigzag, 2 ticks, right" and tab.is_enabled("Undo")
}

test "what was built while the storage was full is saved once there's room" {
  tab = open_tab("/#workshop")
  tab.set_storage_full(true)
  tap_with(tab, "Zigzag", "B1")
  tap_with(tab, "Spiral", "C1")
  skip_to_verdict(tab)
  tab.set_storage_full(false)
  tap_with(tab, "Zigzag", "D1")
  expect not tab.has_text(css("body"), "Another tab")
  tab.reload()
  expect ["B1", "C1", "D1"].map(name => readout(tab, name))
    == ["B1: Zigzag, 2 ticks, right", "C1: Spiral, 3 ticks, right", "D1: Zigzag, 2 ticks, right"]
}

test "what an earlier version of the page saved is still read" {
  tab = open_tab("/#workshop")
  design = Design { board: plain_board(), beat: 5 }
  saved =
    saved_text(designs: [("workshop", code.encode(design))], best_thrills: [("workshop", 250)])
  store_text(tab, saved)
  tab.reload()
  expect design_on(tab) == design and tab.is_visible("Best thrill: 250")
  expect tab.is_disabled("Undo") and tab.is_disabled("Redo")
  tab.click("Start over")
  tab.reload()
  tab.click("Undo")
  expect design_on(tab) == design
}

test "a damaged design is passed over" {
  tab = open_tab("/#workshop")
  store_text(tab, saved_text(designs: [("workshop", "3-36-oops")]))
  tab.reload()
  expect design_on(tab) == catalog.workshop.start
}

test "a link that's padded with zeros doesn't fill the browser's storage" {
  // This one earns its seal in its head start, so opening it is enough to save something.
  design = Design { board: plain_board(), beat: 6, marble_count: 12 }
  tab = open_tab("/#" + "0".repeat(100_000) + code.encode(design))
  expect tab.is_visible("Best thrill: 0")
  expect (stored_text(tab) else "").size < 300
}

test "a step that's damaged or not allowed stays off the board, and costs no design or thrill" {
  set_time_limit(2m)
  is_reloaded = each(false, true)
  start = start_of("one-tick-apart")
  tab = open_tab("/#one-tick-apart")
  tap_with(tab, "Zigzag", "H1")
  skip_to_verdict(tab)
  (built, saved) = (design_on(tab), stored_text(tab) else panic("nothing was saved"))
  too_fast = json.quote(code.encode(Design { ..start, beat: 2 }))
  for step in [too_fast, `"4-36-oops"`, "null", `{"a": 7}`, `"4-36-"oops`] {
    store_text(tab, saved.replace(json.quote(code.encode(start)), step))
    if is_reloaded { tab.reload() }
    press_shortcut(tab, "ctrl+z")
    expect design_on(tab) == built and tab.is_visible("Best thrill: 125")
    expect tab.is_disabled("Undo")

    // New steps can still be made, and saved.
    tab.click("Start over")
    tab.reload()
    tab.click("Undo")
    expect design_on(tab) == built and tab.is_visible("Best thrill: 125")
  }
}

test "a tab that has missed a change takes it in place of its own, even an Undo or a Redo" {
  set_time_limit(2m)
  own = each("a change", "Undo", "Redo")

  // The second way leaves the design as this tab last saw it, and only the steps differ.
  missed = each("30", "30 20")
  tabs = [open_tab("/#workshop"), open_tab("/#workshop", browser: "other")]
  for tab in tabs {
    for count in ["20", "21"] { tab.type("Marbles", count) }
    tab.click("Undo")
  }

  (behind, ahead) = (tabs[0], tabs[1])
  for count in missed.split(' ') { ahead.type("Marbles", count) }
  store_text(behind, stored_text(ahead), is_heard: false)
  if own == "a change" { behind.type("Marbles", "12") } else { behind.click(own) }
  expect behind.is_visible(missed_a_change)
  expect behind.value("Marbles") == ahead.value("Marbles") and behind.is_disabled("Redo")
  expect stored_text(behind) == stored_text(ahead)
  behind.click("Undo")
  expect behind.value("Marbles") == if missed == "30" { "20" } else { "30" }
}

test "Undo and Redo work while the storage is full, and their steps are saved once there's room" {
  tab = open_tab("/#workshop")
  tab.type("Marbles", "20")
  tab.set_storage_full(true)
  tab.type("Marbles", "21")
  tab.visit("/#plait")
  tab.back()
  for (button, count) in [("Undo", "20"), ("Undo", "36"), ("Redo", "20")] {
    tab.click(button)
    expect tab.value("Marbles") == count
  }

  tab.set_storage_full(false)
  tab.click("Redo")
  tab.reload()
  expect tab.value("Marbles") == "21"
  tab.click("Undo")
  expect tab.value("Marbles") == "20"
}

test "just opening a bench or a link stores nothing" {
  tab = open_tab("/#workshop")
  for id in ["plait", "loom", code.encode(catalog.first.start)] {
    tab.visit("/#{id}")
    expect tab.is_disabled("Undo") and tab.is_disabled("Redo") and stored_text(tab) is none
  }
}
