// Undo and Redo, through reloads and other benches.
import json
import random
import test_tabs { open_tab, role, wait }

import ../benches/catalog
import ../rules/code
import ../rules/design { Design }
import ../rules/samples { start_of }
import ./helpers/pages { design_on, press_shortcut, skip_to_verdict, verdict }
import ./helpers/pointers { mouse, readout, tap_with }
import ./helpers/saves { store_text, stored_text }
import ./helpers/tabs { link_to, open_page }
import ./helpers/timeline { Timeline }

with test_tabs

test "a whole drag is one step to undo, and so is starting over" {
  tab = open_tab("/#workshop")
  mouse.drag_through(tab, ["A3", "D3", "D6"])
  drawn = design_on(tab)
  tab.click("Undo")
  expect design_on(tab) == catalog.workshop.start and tab.is_disabled("Undo")
  tab.click("Redo")
  tab.click("Start over")
  expect design_on(tab) == catalog.workshop.start and tab.is_disabled("Start over")
  tab.click("Undo")
  expect design_on(tab) == drawn
}

test "starting over can be undone after a reload, and redone after another" {
  tab = open_tab("/#workshop")
  tap_with(tab, "Bowl", "H3")
  tab.click("Start over")
  tab.reload()
  expect readout(tab, "H3") == "H3: Ramp, 1 tick, down"
  tab.click("Undo")
  expect readout(tab, "H3") == "H3: Bowl, 5 ticks, down"
  tab.reload()
  expect readout(tab, "H3") == "H3: Bowl, 5 ticks, down"
  tab.click("Redo")
  expect readout(tab, "H3") == "H3: Ramp, 1 tick, down"
}

test "each bench has its own steps, which outlast a look at another" {
  tab = open_tab("/#workshop")
  tap_with(tab, "Bowl", "H3")
  tab.visit("/#loom")
  tap_with(tab, "Zigzag", "D1")
  tab.click("Bring back the original")
  tab.click("Workshop")
  tab.click("Undo")
  expect readout(tab, "H3") == "H3: Ramp, 1 tick, down" and tab.is_disabled("Undo")
  tab.visit("/#loom")
  tab.click("Undo")
  expect readout(tab, "D1") == "D1: Zigzag, 2 ticks, right" and verdict(tab)[0] == "Ready to run"
}

test "a machine that Undo brings back can meet its challenge, and Redo doesn't take that away" {
  tab = open_tab("/#one-tick-apart")
  tap_with(tab, "Zigzag", "H1")
  tab.click("Start over")
  tab.reload()
  tab.click("Undo")
  skip_to_verdict(tab)
  expect verdict(tab)[0] == "Endless · thrill 125"
  expect verdict(tab)[1].contains("The loop is 288 ticks long, with 36 near misses.")
  tab.click("Redo")
  skip_to_verdict(tab)
  expect verdict(tab)[1] == "Two marbles met in the crossing at G5, on tick 70."
  expect tab.is_visible("Met: a seal with thrill 125") and tab.is_visible("Best thrill: 125")
}

test "a bench keeps 100 steps" {
  set_time_limit(4m)
  tab = open_tab("/#workshop")
  tab.type("The screw turns every", "5 ticks")
  tap_with(tab, "Zigzag", "B1")
  for _ in 1..99 {
    tab.pointer_down()
    tab.pointer_up()
  }

  tab.reload()
  for _ in 0..99 { tab.click("Undo") }
  expect readout(tab, "B1") == "B1: Ramp, 1 tick, right"
  expect tab.value("The screw turns every") == "5"
  tab.click("Undo")
  expect tab.value("The screw turns every") == "3" and tab.is_disabled("Undo")
}

test "a shared machine's steps are its own, and its link leads back to them" {
  tab = open_tab("/#workshop")
  link = link_to(design_on(tab))
  tab.visit(link)
  tap_with(tab, "Zigzag", "C1")
  tab.click("Workshop")
  expect readout(tab, "C1") == "C1: Ramp, 1 tick, right" and tab.is_disabled("Undo")
  tab.visit(link)
  expect readout(tab, "C1") == "C1: Zigzag, 2 ticks, right"
  tab.click("Undo")
  expect readout(tab, "C1") == "C1: Ramp, 1 tick, right"
}

test "choosing the showpiece that the page opened on leaves its Undo alone" {
  tab = open_tab("/")
  tap_with(tab, "Zigzag", "C1")
  tab.click("Start over")
  tab.click("Showpieces")
  tab.click(role(:menuitem, "The Loom"))
  expect tab.is_enabled("Undo")
  tab.click("Undo")
  expect readout(tab, "C1") == "C1: Zigzag, 2 ticks, right"
}

test "just opening a bench or a link stores nothing" {
  tab = open_tab("/#workshop")
  for id in ["plait", "loom", code.encode(catalog.first.start)] {
    tab.visit("/#{id}")
    expect tab.is_disabled("Undo") and tab.is_disabled("Redo") and stored_text(tab) is none
  }
}

test "a step that's damaged or not allowed stays off the board, and costs no design or thrill" {
  set_time_limit(2m)
  is_reloaded = each(false, true)
  start = start_of("one-tick-apart")
  tab = open_tab("/#one-tick-apart")
  tap_with(tab, "Zigzag", "H1")
  skip_to_verdict(tab)
  (built, saved) = (design_on(tab), stored_text(tab) else panic("nothing was saved"))
  too_fast = json.quote(code.encode(Design { ..start, beat: 2 }))
  for step in [too_fast, `"4-36-oops"`, "null", `{"a": 7}`, `"4-36-"oops`] {
    store_text(tab, saved.replace(json.quote(code.encode(start)), step))
    if is_reloaded { tab.reload() }
    press_shortcut(tab, "ctrl+z")
    expect design_on(tab) == built and tab.is_visible("Best thrill: 125")
    expect tab.is_disabled("Undo")

    // New steps can still be made, and saved.
    tab.click("Start over")
    tab.reload()
    tab.click("Undo")
    expect design_on(tab) == built and tab.is_visible("Best thrill: 125")
  }
}

type Errand = change | start_over | undo | redo | reload | go_elsewhere | close_and_reopen

test "Undo and Redo go through a bench's own machines, whatever is opened in between" {
  set_time_limit(6m)
  ids = ["workshop", "loom", code.encode(catalog.workshop.start)]
  var timelines = ids.map(id => Timeline(start_of(id)))
  var tabs = List.filled_by(2, _ => open_page("/#workshop", frame_rate: 2))
  var rng = random.new(1), benches = [0, 0]
  var undos = 0, redos = 0
  for _ in 0..100 {
    which = rng.below(2)
    tab = copy tabs[which]
    edit timeline = timelines[benches[which]]
    match Errand.all[rng.below(if rng.below(2) == 0 { 4 } else { Errand.all.size })] {
      :change => {
        marble_count = 12 + rng.below(24)
        tab.type("Marbles", "{marble_count}")
        timeline.change(Design { ..timeline.design(), marble_count })
      }
      :start_over => if timeline.design() != timeline.designs[0] {
        tab.click("Start over")
        timeline.change(timeline.designs[0])
      }
      :undo => {
        press_shortcut(tab, "ctrl+z")
        if timeline.undo() { undos += 1 }
      }
      :redo => {
        press_shortcut(tab, "ctrl+shift+z")
        if timeline.redo() { redos += 1 }
      }
      :reload => tab.reload()
      :go_elsewhere => {
        benches[which] = rng.below(timelines.size)
        tab.visit("/#{ids[benches[which]]}")
      }
      :close_and_reopen => {
        tab.close()
        tabs[which] = open_page("/#{ids[benches[which]]}", frame_rate: 2)
      }
    }

    wait(10ms)
    for index, shown in tabs {
      expected = timelines[benches[index]]
      expect shown.value("Marbles") == "{expected.design().marble_count}"
      expect shown.is_enabled("Undo") == (expected.steps_to_undo() > 0)
      expect shown.is_enabled("Redo") == (expected.steps_to_redo() > 0)
    }
  }

  expect undos >= 10 and redos >= 3 and timelines.all(timeline => timeline.designs.size > 1)
}
