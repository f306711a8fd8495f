import test_tabs { open_tab, role, wait }

import ./benches/showpieces
import ./page_tests/helpers/pointers { readout, tap_with }
import ./page_tests/helpers/tabs { open_page }
import ./pages { design_on, figures, skip_to_verdict, tick, title, verdict }
import ./rules/code
import ./rules/samples { start_of }

with test_tabs

test "the page opens on a showpiece that's already running" {
  tab = open_tab("/")
  wait(1s)
  expect title(tab) == "The Loom" and 97 <= tick(tab) <= 98
}

test "it waits to be played, for someone who has asked for less motion" {
  tab = open_page("/", wants_less_motion: true)
  wait(1s)
  expect tick(tab) == 90 and verdict(tab)[0] == "Paused"
}

test "the menu opens another bench, and Back returns from it" {
  tab = open_tab("/#workshop")
  tab.click("Showpieces")
  tab.click("The Staircase")
  skip_to_verdict(tab)
  expect title(tab) == "The Staircase" and verdict(tab)[0] == "Endless · thrill 875"
  tab.back()
  expect title(tab) == "Your Workshop" and verdict(tab)[0] == "Ready to run"
}

test "a shared link opens the same machine in another browser" {
  tab = open_tab("/#borrowed-time")
  expect design_on(tab) == start_of("borrowed-time")
  link = tab.copied() else ""
  friend = open_tab("/#{link.cut('#').1 else ""}", browser: "friend")
  skip_to_verdict(friend)
  expect title(friend) == "A Shared Machine"
  expect verdict(friend) == ["Crash!", "Two marbles met in the crossing at E5, on tick 195."]
}

test "a link that has been cut short says so" {
  tab = open_tab("/#3-36-bbbb")
  expect tab.is_visible("That link doesn't hold a whole machine.") and title(tab) == "The Loom"
}

test "one bench's leads aren't shown on the next" {
  tab = open_tab("/")
  expect readout(tab, "F4") == "F4: Crossing, 1 tick, above leads by 11, left by 1"
  tab.visit("/#loom-unwound")
  expect readout(tab, "F4") == "F4: Crossing, 1 tick, not timed yet"
}

test "Undo, Redo and starting over each end the run, and take away its seal" {
  tab = open_tab("/#workshop")
  tap_with(tab, "Zigzag", "B1")
  for button in ["Undo", "Redo", "Start over"] {
    skip_to_verdict(tab)
    expect verdict(tab)[0] == "Endless · thrill 0"
    tab.click(button)
    expect verdict(tab)[0] == "Ready to run" and figures(tab) == ["0", "0", "0", "0", "0", "36"]
    expect tab.is_visible("Run")
  }
}

test "a change that's refused leaves the run going, and nothing to undo" {
  tab = open_tab("/#plait")
  skip_to_verdict(tab)
  tap_with(tab, "Spiral", "F3")
  expect verdict(tab)[0] == "Endless · thrill 333" and tab.is_visible("Pause")
  expect tab.is_disabled("Undo")
}

test "choosing the showpiece that the page opened on leaves its Undo alone" {
  tab = open_tab("/")
  tap_with(tab, "Zigzag", "C1")
  tab.click("Start over")
  tab.click("Showpieces")
  tab.click(role(:menuitem, "The Loom"))
  expect tab.is_enabled("Undo")
  tab.click("Undo")
  expect readout(tab, "C1") == "C1: Zigzag, 2 ticks, right"
}

test "going to another address of the same bench keeps its run and its Undo" {
  shared = code.encode(showpieces.staircase.start)
  for addresses in [
    ["", "loom", "3-36-cut-short", ""],
    [shared, "0{shared}", "+{shared}", shared],
  ] {
    tab = open_tab("/#{addresses[0]}")
    tap_with(tab, "Crossing", "P1")
    tab.click("One tick")
    for address in addresses[1..] {
      tab.visit("/#{address}")
      expect verdict(tab)[0] == "Paused" and tick(tab) == 1 and tab.is_enabled("Undo")
    }

    tab.close()
  }
}
