// Work that's built while the browser's storage is full, with other tabs open.
import test_tabs { BrowserTab, css, wait }

import ./benches/catalog
import ./pages { design_on, open_slowly, readout, skip_to_verdict, tap_with, toasts }
import ./rules/design { Design }
import ./rules/samples { cell }

with test_tabs

const missed_a_change = "Another tab had changed this machine, so your last change wasn't made."

fn with_bowls(names: [Str]) -> Design {
  var design = catalog.workshop.start
  for name in names { design.board.put(cell(name), :chute(:bowl, :right)) }
  design
}

// The bowl at B1 is saved, and those at C1, D1 and F1 aren't. By the end there's room again.
fn open_unsaved_workshop() -> BrowserTab {
  tab = open_slowly("/#workshop")
  tap_with(tab, "Bowl", "B1")
  tab.set_storage_full(true)
  for name in ["C1", "D1", "F1"] { tap_with(tab, "Bowl", name) }
  expect shows_warning(tab)
  tab.set_storage_full(false)
  tab
}

fn shows_warning(tab: BrowserTab) -> Bool { tab.has_text(css("body"), "couldn't be saved") }

test "work that had no room is saved with the next change, and costs another tab nothing" {
  set_time_limit(2m)
  plait = open_slowly("/#plait")
  tab = open_unsaved_workshop()
  skip_to_verdict(plait)
  tap_with(plait, "Zigzag", "B1")
  tap_with(tab, "Bowl", "G1")
  expect not shows_warning(tab) and toasts(tab).is_empty()
  tab.reload()
  plait.reload()
  bowls = ["B1", "C1", "D1", "F1", "G1"]
  for count in reverse 1..=bowls.size {
    expect design_on(tab) == with_bowls(bowls[..count])
    tab.click("Undo")
  }

  expect design_on(tab) == catalog.workshop.start and tab.is_disabled("Undo")
  expect readout(plait, "B1").starts_with("B1: Zigzag") and plait.is_visible("Best thrill: 333")
  plait.click("Undo")
  expect readout(plait, "B1").starts_with("B1: Ramp") and plait.is_disabled("Undo")
}

test "if another tab changed the same bench meanwhile, this one takes that change and says so" {
  set_time_limit(2m)
  own = each("a change", "Undo")
  tab = open_unsaved_workshop()
  other = open_slowly("/#workshop")
  tap_with(other, "Bowl", "A1")
  wait(100ms)
  if own == "a change" { tap_with(tab, "Bowl", "G1") } else { tab.click(own) }
  expect toasts(tab) == [missed_a_change] and not shows_warning(tab)
  expect design_on(tab) == with_bowls(["A1", "B1"])
  tap_with(tab, "Bowl", "G1")
  other.reload()
  expect design_on(other) == with_bowls(["A1", "B1", "G1"])
}
