import test_tabs { BrowserTab, css, open_tab }

import ../benches/catalog
import ../page_tests/helpers/pointers { mouse, readout, tap_with }
import ../page_tests/helpers/saves { saved_text, store_text }
import ../page_tests/helpers/tabs { link_to }
import ../pages { skip_to_verdict, title, verdict }
import ../rules/code
import ../rules/design { Design }
import ../rules/samples { start_of }

with test_tabs

fn standing(tab: BrowserTab) -> List<Text> { tab.texts(css(".standing li")) }
fn tally(tab: BrowserTab) -> List<Text> { tab.texts(css(".tally")) }

test "a newcomer is led through the first two challenges" {
  tab = open_tab("/")
  tab.click(css("a.next"))
  expect title(tab) == "Close the Loop" and standing(tab) == ["Goal: earn the seal"]
  mouse.drag_through(tab, ["H3", "D3", "D7"])
  expect tally(tab) == ["0/8"] and tab.count(css("a.next")) == 0
  skip_to_verdict(tab)
  expect standing(tab) == ["Met: earn the seal", "Best thrill: 0"] and tally(tab) == ["1/8"]

  tab.click(css("a.next"))
  skip_to_verdict(tab)
  expect title(tab) == "One Tick Apart" and verdict(tab)[0] == "Crash!"
  tap_with(tab, "Zigzag", "G3")
  skip_to_verdict(tab)
  expect standing(tab) == ["Met: a seal with thrill 125", "Slow pieces: 1 of 1", "Best thrill: 125"]
  tab.reload()
  expect tally(tab) == ["2/8"]
}

test "a seal that's short of the goal doesn't meet it" {
  tab = open_tab("/#plait")
  skip_to_verdict(tab)
  expect standing(tab)
    == ["Goal: a seal with thrill 666", "Slow pieces: 0 of 2", "Best thrill: 333"]
  expect tally(tab) == ["0/8"]
}

test "a goal is met by its own thrill, and not by one less" {
  tab = open_tab("/#plait")
  for (best, expected) in [(665, "0/8"), (666, "1/8")] {
    store_text(tab, saved_text(best_thrills: [("plait", best)]))
    tab.reload()
    expect tally(tab) == [expected]
  }
}

test "a seal on one bench isn't credited to the next" {
  tab = open_tab("/")
  skip_to_verdict(tab)
  tab.click(css("a.next"))
  expect standing(tab) == ["Goal: earn the seal"]
}

test "a bolted bench refuses what it doesn't allow, and says why" {
  tab = open_tab("/#one-tick-apart")
  expect tab.texts(css(".tool")) == ["Look", "Zigzag", "Spiral", "Bowl"]
  expect tab.is_disabled("Marbles") and tab.is_disabled("The screw turns every")
  tap_with(tab, "Spiral", "G5")
  expect tab.has_text(css(".toast"), "This track is bolted down.")
  tap_with(tab, "Spiral", "G2")
  tap_with(tab, "Spiral", "G3")
  expect tab.is_visible("You're out of slow pieces. Tap one with its own tool to take it back.")
  expect readout(tab, "G3") == "G3: Ramp, 1 tick, down"
  tap_with(tab, "Spiral", "G2")
  expect standing(tab)[1] == "Slow pieces: 0 of 1"
}

test "a saved design that breaks its bench's limits is passed over" {
  tab = open_tab("/#one-tick-apart")
  faster = code.encode(Design { ..start_of("one-tick-apart"), beat: 2 })
  store_text(tab, saved_text(designs: [("one-tick-apart", faster)]))
  tab.reload()
  expect tab.value("The screw turns every") == "4"
}

test "only a shared machine that has been changed says how to get back to it" {
  way_back = "The link that it came in leads back to these changes in this browser. "
    + "Share makes a link to the changed machine."
  tab = open_tab(link_to(catalog.workshop.start))
  expect not tab.is_visible(way_back)
  tap_with(tab, "Zigzag", "C1")
  expect tab.is_visible("Bring back the original") and tab.is_visible(way_back)
  tab.visit("/#loom")
  tap_with(tab, "Zigzag", "C1")
  expect tab.is_visible("Bring back the original") and not tab.is_visible(way_back)
}
