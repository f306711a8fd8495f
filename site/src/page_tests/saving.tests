// What the browser keeps between visits, and what's read back from it.
import test_tabs { open_tab }

import ../benches/catalog
import ../rules/code
import ../rules/design { Design }
import ../rules/samples { plain_board, start_of }
import ./helpers/pages { design_on, verdict }
import ./helpers/pointers { tap_with }
import ./helpers/saves { saved_text, store_text }

with test_tabs

test "each bench keeps its own design through a reload" {
  tab = open_tab("/#workshop")
  tap_with(tab, "Bowl", "B1")
  tab.type("Marbles", "20")
  built = design_on(tab)
  tab.visit("/#loom")
  expect design_on(tab) == catalog.first.start
  tab.click("Workshop")
  tab.reload()
  expect design_on(tab) == built and built.marble_count == 20
}

test "what Undo and Redo leave on the board is saved too" {
  tab = open_tab("/#workshop")
  tap_with(tab, "Zigzag", "B1")
  tap_with(tab, "Spiral", "C1")
  for button in ["Undo", "Undo", "Redo"] {
    tab.click(button)
    other = open_tab("/#workshop")
    expect design_on(other) == design_on(tab)
    other.close()
  }
}

test "a showpiece that has been changed can be brought back" {
  tab = open_tab("/")
  tap_with(tab, "Eraser", "C1")
  tab.reload()
  expect verdict(tab)[0] == "The track is open"
  tab.click("Bring back the original")
  tab.reload()
  expect design_on(tab) == catalog.first.start and not tab.is_visible("Bring back the original")
}

test "what an earlier version of the page saved is still read" {
  tab = open_tab("/#workshop")
  design = Design { board: plain_board(), beat: 5 }
  saved =
    saved_text(designs: [("workshop", code.encode(design))], best_thrills: [("workshop", 250)])
  store_text(tab, saved)
  tab.reload()
  expect design_on(tab) == design and tab.is_visible("Best thrill: 250")
  expect tab.is_disabled("Undo") and tab.is_disabled("Redo")
  tab.click("Start over")
  tab.reload()
  tab.click("Undo")
  expect design_on(tab) == design
}

test "a damaged design is passed over" {
  tab = open_tab("/#workshop")
  store_text(tab, saved_text(designs: [("workshop", "3-36-oops")]))
  tab.reload()
  expect design_on(tab) == catalog.workshop.start
}

test "a saved design that breaks its bench's limits is passed over" {
  tab = open_tab("/#one-tick-apart")
  faster = code.encode(Design { ..start_of("one-tick-apart"), beat: 2 })
  store_text(tab, saved_text(designs: [("one-tick-apart", faster)]))
  tab.reload()
  expect tab.value("The screw turns every") == "4"
}
