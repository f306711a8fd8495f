// Undo and Redo, through reloads, other benches and other tabs.
import random
import test_tabs { open_tab, wait }

import ./benches/catalog
import ./page_tests/helpers/pointers { readout, tap_with }
import ./page_tests/helpers/tabs { link_to, open_page }
import ./page_tests/helpers/timeline { Timeline }
import ./pages { design_on, press_shortcut, skip_to_verdict, verdict }
import ./rules/code
import ./rules/design { Design }
import ./rules/samples { start_of }

with test_tabs

test "starting over can be undone after a reload, and redone after another" {
  tab = open_tab("/#workshop")
  tap_with(tab, "Bowl", "H3")
  tab.click("Start over")
  tab.reload()
  expect readout(tab, "H3") == "H3: Ramp, 1 tick, down"
  tab.click("Undo")
  expect readout(tab, "H3") == "H3: Bowl, 5 ticks, down"
  tab.reload()
  expect readout(tab, "H3") == "H3: Bowl, 5 ticks, down"
  tab.click("Redo")
  expect readout(tab, "H3") == "H3: Ramp, 1 tick, down"
}

test "each bench has its own steps, which outlast a look at another" {
  tab = open_tab("/#workshop")
  tap_with(tab, "Bowl", "H3")
  tab.visit("/#loom")
  tap_with(tab, "Zigzag", "D1")
  tab.click("Bring back the original")
  tab.click("Workshop")
  tab.click("Undo")
  expect readout(tab, "H3") == "H3: Ramp, 1 tick, down" and tab.is_disabled("Undo")
  tab.visit("/#loom")
  tab.click("Undo")
  expect readout(tab, "D1") == "D1: Zigzag, 2 ticks, right" and verdict(tab)[0] == "Ready to run"
}

test "a machine that Undo brings back can meet its challenge, and Redo doesn't take that away" {
  tab = open_tab("/#one-tick-apart")
  tap_with(tab, "Zigzag", "H1")
  tab.click("Start over")
  tab.reload()
  tab.click("Undo")
  skip_to_verdict(tab)
  expect verdict(tab)[0] == "Endless · thrill 125"
  expect verdict(tab)[1].contains("The loop is 288 ticks long, with 36 near misses.")
  tab.click("Redo")
  skip_to_verdict(tab)
  expect verdict(tab)[1] == "Two marbles met in the crossing at G5, on tick 70."
  expect tab.is_visible("Met: a seal with thrill 125") and tab.is_visible("Best thrill: 125")
}

test "two tabs on one bench share its steps" {
  tabs = [open_tab("/#workshop"), open_tab("/#workshop")]
  tap_with(tabs[0], "Zigzag", "B1")
  tap_with(tabs[1], "Spiral", "C1")
  wait(100ms)
  tabs[0].click("Undo")
  wait(100ms)
  for tab in tabs {
    expect readout(tab, "B1") == "B1: Zigzag, 2 ticks, right"
    expect readout(tab, "C1") == "C1: Ramp, 1 tick, right"
  }

  tabs[1].click("Redo")
  wait(100ms)
  for tab in tabs { expect readout(tab, "C1") == "C1: Spiral, 3 ticks, right" }
}

test "a bench keeps 100 steps" {
  set_time_limit(4m)
  tab = open_tab("/#workshop")
  tab.type("The screw turns every", "5 ticks")
  tap_with(tab, "Zigzag", "B1")
  for _ in 1..99 {
    tab.pointer_down()
    tab.pointer_up()
  }

  tab.reload()
  for _ in 0..99 { tab.click("Undo") }
  expect readout(tab, "B1") == "B1: Ramp, 1 tick, right"
  expect tab.value("The screw turns every") == "5"
  tab.click("Undo")
  expect tab.value("The screw turns every") == "3" and tab.is_disabled("Undo")
}

test "a shared machine's steps are its own, and its link leads back to them" {
  tab = open_tab("/#workshop")
  link = link_to(design_on(tab))
  tab.visit(link)
  tap_with(tab, "Zigzag", "C1")
  tab.click("Workshop")
  expect readout(tab, "C1") == "C1: Ramp, 1 tick, right" and tab.is_disabled("Undo")
  tab.visit(link)
  expect readout(tab, "C1") == "C1: Zigzag, 2 ticks, right"
  tab.click("Undo")
  expect readout(tab, "C1") == "C1: Ramp, 1 tick, right"
}

type Errand = change | start_over | undo | redo | reload | go_elsewhere | close_and_reopen

test "Undo and Redo go through a bench's own machines, whatever is opened in between" {
  set_time_limit(6m)
  ids = ["workshop", "loom", code.encode(catalog.workshop.start)]
  var timelines = ids.map(id => Timeline(start_of(id)))
  var tabs = List.filled_by(2, _ => open_page("/#workshop", frame_rate: 2))
  var rng = random.new(1), benches = [0, 0]
  var undos = 0, redos = 0
  for _ in 0..100 {
    which = rng.below(2)
    tab = copy tabs[which]
    edit timeline = timelines[benches[which]]
    match Errand.all[rng.below(if rng.below(2) == 0 { 4 } else { Errand.all.size })] {
      :change => {
        marble_count = 12 + rng.below(24)
        tab.type("Marbles", "{marble_count}")
        timeline.change(Design { ..timeline.design(), marble_count })
      }
      :start_over => if timeline.design() != timeline.designs[0] {
        tab.click("Start over")
        timeline.change(timeline.designs[0])
      }
      :undo => {
        press_shortcut(tab, "ctrl+z")
        if timeline.undo() { undos += 1 }
      }
      :redo => {
        press_shortcut(tab, "ctrl+shift+z")
        if timeline.redo() { redos += 1 }
      }
      :reload => tab.reload()
      :go_elsewhere => {
        benches[which] = rng.below(timelines.size)
        tab.visit("/#{ids[benches[which]]}")
      }
      :close_and_reopen => {
        tab.close()
        tabs[which] = open_page("/#{ids[benches[which]]}", frame_rate: 2)
      }
    }

    wait(10ms)
    for index, shown in tabs {
      expected = timelines[benches[index]]
      expect shown.value("Marbles") == "{expected.design().marble_count}"
      expect shown.is_enabled("Undo") == (expected.steps_to_undo() > 0)
      expect shown.is_enabled("Redo") == (expected.steps_to_redo() > 0)
    }
  }

  expect undos >= 10 and redos >= 3 and timelines.all(timeline => timeline.designs.size > 1)
}
