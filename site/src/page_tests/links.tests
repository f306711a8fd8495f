// Links to a machine. Those that also hold a moment are in moments.tests.
import test_tabs { open_tab }

import ../benches/catalog
import ../benches/showpieces
import ../rules/code
import ../rules/design { Design }
import ../rules/samples { plain_board, start_of }
import ./helpers/pages { design_on, skip_to_verdict, tick, title, verdict }
import ./helpers/pointers { tap_with }
import ./helpers/saves { stored_text }
import ./helpers/tabs { link_to }

with test_tabs

test "a shared link opens the same machine in another browser" {
  tab = open_tab("/#borrowed-time")
  expect design_on(tab) == start_of("borrowed-time")
  link = tab.copied() else ""
  friend = open_tab("/#{link.cut('#').1 else ""}", browser: "friend")
  skip_to_verdict(friend)
  expect title(friend) == "A Shared Machine"
  expect verdict(friend) == ["Crash!", "Two marbles met in the crossing at E5, on tick 195."]
}

test "a link that has been cut short says so" {
  tab = open_tab("/#3-36-bbbb")
  expect tab.is_visible("That link doesn't hold a whole machine.") and title(tab) == "The Loom"
}

test "going to another address of the same bench keeps its run and its Undo" {
  shared = code.encode(showpieces.staircase.start)
  for addresses in [
    ["", "loom", "3-36-cut-short", ""],
    [shared, "0{shared}", "+{shared}", shared],
  ] {
    tab = open_tab("/#{addresses[0]}")
    tap_with(tab, "Crossing", "P1")
    tab.click("One tick")
    for address in addresses[1..] {
      tab.visit("/#{address}")
      expect verdict(tab)[0] == "Paused" and tick(tab) == 1 and tab.is_enabled("Undo")
    }

    tab.close()
  }
}

test "only a shared machine that has been changed says how to get back to it" {
  way_back = "The link that it came in leads back to these changes in this browser. "
    + "Share makes a link to the changed machine."
  tab = open_tab(link_to(catalog.workshop.start))
  expect not tab.is_visible(way_back)
  tap_with(tab, "Zigzag", "C1")
  expect tab.is_visible("Bring back the original") and tab.is_visible(way_back)
  tab.visit("/#loom")
  tap_with(tab, "Zigzag", "C1")
  expect tab.is_visible("Bring back the original") and not tab.is_visible(way_back)
}

test "a link that's padded with zeros doesn't fill the browser's storage" {
  // This one earns its seal in its head start, so opening it is enough to save something.
  design = Design { board: plain_board(), beat: 6, marble_count: 12 }
  tab = open_tab("/#" + "0".repeat(100_000) + code.encode(design))
  expect tab.is_visible("Best thrill: 0")
  expect (stored_text(tab) else "").size < 300
}
