// Work that's built while the browser's storage is full.
import random
import test_tabs { BrowserTab, css, open_tab, wait }

import ../benches/catalog
import ../rules/design { Design }
import ../rules/samples { bench_named, cell }
import ../salvage { read_savings }
import ../savings { Savings }
import ./helpers/pages { design_on, press_shortcut, skip_to_verdict, toasts }
import ./helpers/pointers { readout, tap_with }
import ./helpers/saves {
  missed_a_change, store_text, stored_text, unread_text, warns_of_unsaved_work,
}
import ./helpers/tabs { open_page }
import ./helpers/timeline { Timeline }

with test_tabs

test "building goes on when the browser's storage is full" {
  tab = open_tab("/#workshop")
  tab.set_storage_full(true)
  tap_with(tab, "Zigzag", "B1")
  tap_with(tab, "Spiral", "C1")
  wait(100ms)
  expect readout(tab, "B1") == "B1: Zigzag, 2 ticks, right" and tab.is_enabled("Undo")
}

test "what was built while the storage was full is saved once there's room" {
  tab = open_tab("/#workshop")
  tab.set_storage_full(true)
  tap_with(tab, "Zigzag", "B1")
  tap_with(tab, "Spiral", "C1")
  skip_to_verdict(tab)
  tab.set_storage_full(false)
  tap_with(tab, "Zigzag", "D1")
  expect not tab.has_text(css("body"), "Another tab")
  tab.reload()
  expect ["B1", "C1", "D1"].map(name => readout(tab, name))
    == ["B1: Zigzag, 2 ticks, right", "C1: Spiral, 3 ticks, right", "D1: Zigzag, 2 ticks, right"]
}

test "Undo and Redo work while the storage is full, and their steps are saved once there's room" {
  tab = open_tab("/#workshop")
  tab.type("Marbles", "20")
  tab.set_storage_full(true)
  tab.type("Marbles", "21")
  tab.visit("/#plait")
  tab.back()
  for (button, count) in [("Undo", "20"), ("Undo", "36"), ("Redo", "20")] {
    tab.click(button)
    expect tab.value("Marbles") == count
  }

  tab.set_storage_full(false)
  tab.click("Redo")
  tab.reload()
  expect tab.value("Marbles") == "21"
  tab.click("Undo")
  expect tab.value("Marbles") == "20"
}

fn with_bowls(names: [Str]) -> Design {
  var design = catalog.workshop.start
  for name in names { design.board.put(cell(name), :chute(:bowl, :right)) }
  design
}

// The bowl at B1 is saved, and those at C1, D1 and F1 aren't. By the end there's room again.
fn open_unsaved_workshop() -> BrowserTab {
  tab = open_page("/#workshop", frame_rate: 10)
  tap_with(tab, "Bowl", "B1")
  tab.set_storage_full(true)
  for name in ["C1", "D1", "F1"] { tap_with(tab, "Bowl", name) }
  expect warns_of_unsaved_work(tab)
  tab.set_storage_full(false)
  tab
}

test "work that had no room is saved with the next change, and costs another tab nothing" {
  set_time_limit(2m)
  plait = open_page("/#plait", frame_rate: 10)
  tab = open_unsaved_workshop()
  skip_to_verdict(plait)
  tap_with(plait, "Zigzag", "B1")
  tap_with(tab, "Bowl", "G1")
  expect not warns_of_unsaved_work(tab) and toasts(tab).is_empty()
  tab.reload()
  plait.reload()
  bowls = ["B1", "C1", "D1", "F1", "G1"]
  for count in reverse 1..=bowls.size {
    expect design_on(tab) == with_bowls(bowls[..count])
    tab.click("Undo")
  }

  expect design_on(tab) == catalog.workshop.start and tab.is_disabled("Undo")
  expect readout(plait, "B1").starts_with("B1: Zigzag") and plait.is_visible("Best thrill: 333")
  plait.click("Undo")
  expect readout(plait, "B1").starts_with("B1: Ramp") and plait.is_disabled("Undo")
}

test "a Start over that had no room is saved by a seal on another bench, and can be undone" {
  set_time_limit(2m)
  tab = open_page("/#workshop", frame_rate: 10)
  tap_with(tab, "Bowl", "B1")
  tab.set_storage_full(true)
  tab.click("Start over")
  expect warns_of_unsaved_work(tab)
  tab.set_storage_full(false)
  tab.visit("/#plait")
  skip_to_verdict(tab)
  expect not warns_of_unsaved_work(tab)
  tab.reload()
  tab.click("Workshop")
  expect readout(tab, "B1") == "B1: Ramp, 1 tick, right"
  tab.click("Undo")
  expect readout(tab, "B1") == "B1: Bowl, 5 ticks, right"
}

test "a thrill that had no room doesn't lower the better one that another tab has saved since" {
  set_time_limit(2m)
  tab = open_page("/#plait", frame_rate: 10)
  tab.set_storage_full(true)
  skip_to_verdict(tab)
  expect tab.is_visible("Best thrill: 333")
  tab.click("Workshop")
  tab.set_storage_full(false)

  other = open_page("/#plait", frame_rate: 10)
  expect not other.has_text(css(".standing"), "Best thrill")
  tap_with(other, "Spiral", "G1")
  skip_to_verdict(other)
  expect other.is_visible("Best thrill: 666")

  tap_with(tab, "Bowl", "B1")
  expect toasts(tab).is_empty() and not warns_of_unsaved_work(tab)
  tab.reload()
  expect design_on(tab) == with_bowls(["B1"])
  tab.visit("/#plait")
  expect readout(tab, "G1") == "G1: Spiral, 3 ticks, right"
  expect tab.is_visible("Best thrill: 666") and tab.is_visible("Met: a seal with thrill 666")
}

test "if another tab changed the same bench meanwhile, this one takes that change and says so" {
  set_time_limit(2m)
  own = each("a change", "Undo")
  tab = open_unsaved_workshop()
  other = open_page("/#workshop", frame_rate: 10)
  tap_with(other, "Bowl", "A1")
  wait(100ms)
  if own == "a change" { tap_with(tab, "Bowl", "G1") } else { tab.click(own) }
  expect toasts(tab) == [missed_a_change] and not warns_of_unsaved_work(tab)
  expect design_on(tab) == with_bowls(["A1", "B1"])
  tap_with(tab, "Bowl", "G1")
  other.reload()
  expect design_on(other) == with_bowls(["A1", "B1", "G1"])
}

test "unsaved work that gives way on a bench that's no longer open is named" {
  tab = open_unsaved_workshop()
  tap_with(open_page("/#workshop", frame_rate: 10), "Bowl", "A1")
  tab.visit("/#plait")
  tap_with(tab, "Zigzag", "B1")
  expect toasts(tab)
    == ["Another tab had changed Your Workshop, so your unsaved changes there were dropped."]
  tab.reload()
  expect readout(tab, "B1").starts_with("B1: Zigzag")
  tab.click("Workshop")
  expect design_on(tab) == with_bowls(["A1", "B1"])
}

test "unsaved work is still saved if the savings were wiped or damaged meanwhile" {
  set_time_limit(2m)
  left = each(none, some("oops"))
  tab = open_unsaved_workshop()
  store_text(tab, left)
  tap_with(tab, "Bowl", "G1")
  tab.reload()
  expect design_on(tab) == with_bowls(["B1", "C1", "D1", "F1", "G1"])
  expect unread_text(tab) == left
}

type Errand = change | undo | redo | go_elsewhere | seal | fill_or_make_room | reload

// What a tab has built on a bench and not saved, and what was saved there when it began.
data Unsaved { began_on: Timeline, built: Timeline }

data Builder {
  tab: BrowserTab,
  bench: Int = 0,
  unsaved: Map<Int, Unsaved> = Map(),
  unsaved_seals: List<Int> = [],
}

fn Builder.sees(self, saved: [Timeline]) -> Timeline {
  @unsaved.get(@bench)?.built else saved[@bench]
}

test "whatever tabs do as the storage fills and empties, each one's work is saved once it can be" {
  set_time_limit(6m)
  benches = ["workshop", "cross-your-own-path", "free-hand"].map(bench_named)
  var builders = List.filled_by(3, _ => Builder { tab: open_page("/#workshop", frame_rate: 2) })
  var saved = benches.map(bench => Timeline(bench.start)), sealed = Set<Int>()
  var rng = random.new(1), is_full = false, late_saves = 0, clashes = 0
  for _ in 0..120 {
    errand = Errand.all[rng.below(if rng.below(3) == 0 { 1 } else { Errand.all.size })]
    if errand is :fill_or_make_room {
      is_full = not is_full
      for builder in builders { builder.tab.set_storage_full(is_full) }
      continue
    }

    edit builder = builders[rng.below(builders.size)]
    (tab, here, seen) = (copy builder.tab, copy builder.bench, builder.sees(saved))
    marble_count = 12 + (seen.design().marble_count - 11 + rng.below(24)) % 25
    match errand {
      :change => tab.type("Marbles", "{marble_count}")
      :undo => press_shortcut(tab, "ctrl+z")
      :redo => press_shortcut(tab, "ctrl+shift+z")
      :seal => {
        if tab.is_enabled("Stop") { tab.click("Stop") }
        if tab.is_disabled("Run") { continue }
        skip_to_verdict(tab)
        builder.unsaved_seals.push(here)
      }
      :go_elsewhere => {
        builder.bench = rng.below(benches.size)
        tab.visit("/#{benches[builder.bench].id}")
      }
      else => {
        tab.reload()
        builder = Builder { tab, bench: here }
      }
    }

    if errand is :change | :undo | :redo | :seal {
      // Where another tab has saved since, its work wins.
      had = builder.unsaved.size
      builder.unsaved.retain((bench, work) => work.began_on == saved[bench])
      clashes += had - builder.unsaved.size
      if builder.unsaved.size < had { expect tab.has_text(css("body"), "Another tab had changed") }
      if not is_full { late_saves += builder.unsaved.size }
      if errand is not :seal and builder.sees(saved) == seen {
        var built = seen
        match errand {
          :undo => _ = built.undo()
          :redo => _ = built.redo()
          else => built.change(Design { ..seen.design(), marble_count })
        }

        if built != seen {
          builder.unsaved[here] = Unsaved { began_on: saved[here], built }
        }
      }

      if not is_full {
        for bench, work in builder.unsaved { saved[bench] = work.built }
        for bench in builder.unsaved_seals { sealed.add(bench) }
        builder = Builder { tab, bench: here }
        expect not warns_of_unsaved_work(tab)
      }
    }

    wait(10ms)
    stored = read_savings(stored_text(tab) else "\{}") else Savings()
    for index, bench in benches {
      (work, expected) = (stored.work_on(bench), saved[index])
      expect work.design == expected.design()
      expect work.history.earlier.size == expected.steps_to_undo()
      expect work.history.later.size == expected.steps_to_redo()
      expect (stored.best_thrill(bench) is not none) == sealed.has(index)
    }

    for shown in builders {
      expected = shown.sees(saved)
      expect shown.tab.value("Marbles") == "{expected.design().marble_count}"
      expect shown.tab.is_enabled("Undo") == (expected.steps_to_undo() > 0)
    }
  }

  expect late_saves >= 3 and clashes >= 1 and sealed.size >= 1
}
