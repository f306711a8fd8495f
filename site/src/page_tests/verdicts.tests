// How a run ends, and that the page always shows the verdict of the machine on its board.
import random
import test_tabs { BrowserTab, css, open_tab, wait }

import ../benches/showpieces
import ../rules/bench { with_only_ramps }
import ../rules/code
import ../rules/design { Design }
import ../rules/grid { all_cells }
import ../rules/model
import ../rules/piece { Chute }
import ../rules/samples { cell, crossed_board }
import ./helpers/pages {
  design_on, figures, press_shortcut, skip_to_verdict, tick, verdict, wax_seals,
}
import ./helpers/pointers { tap_with }
import ./helpers/saves { saved_text, store_text }
import ./helpers/tabs { link_to, open_page }
import ./helpers/timeline { Timeline }

with test_tabs

// Its loop begins on tick 110, and the first landmark after that is on tick 120.
test "the showpiece earns its seal, and runs on" {
  tab = open_tab("/")
  expect wax_seals(tab) == (0, 0)
  skip_to_verdict(tab)
  expect wax_seals(tab) == (1, 1)
  expect verdict(tab) == [
    "Endless · thrill 833",
    "Tick 600 was exactly like tick 120. The loop is 480 ticks long, with 400 near misses. "
      + "Thrill is its points per 100 ticks.",
  ]
  wait(1s)
  expect tick(tab) > 600 and tab.is_disabled("Skip to the verdict")
}

test "a long skip can be paused, and ends with the right loop" {
  tab = open_tab("/#three-streams")
  tab.click("Skip to the verdict")
  wait(100ms)
  tab.click("Pause")
  expect verdict(tab)[0] == "Paused" and 1000 < tick(tab) < 17_952
  skip_to_verdict(tab)
  expect verdict(tab)[1].contains("The loop is 17,952 ticks long, with 2,992 near misses.")
}

test "holding T steps as far as a crash, and no further" {
  // This machine crashes on tick 29.
  tab = open_tab(link_to(Design { board: crossed_board(:ramp), beat: 2 }))
  tab.click("Stop")
  tab.key_down("t")
  for _ in 0..31 { tab.key_repeat("t") }
  tab.key_up("t")
  expect verdict(tab)[0] == "Crash!" and tick(tab) == 29
  wait(1s)
  expect tab.is_visible("Slow replay")
}

// This tries every letter and digit, and every button by the run, so that it covers new ones too.
test "a crash or a seal stays until someone asks to stop or to run again" {
  set_time_limit(2m)
  for (bench, headline) in [("borrowed-time", "Crash!"), ("loom", "Endless · thrill 833")] {
    tab = open_page("/#{bench}", frame_rate: 10)
    skip_to_verdict(tab)
    for key in "abcdefghijklmnopqrstuvwxyz0123456789".chars {
      if key == 'r' and headline == "Crash!" { continue }
      tab.press("{key}")
      expect (key, verdict(tab)[0]) == (key, headline)
    }

    for place in 1..=tab.count(css(".controls > button")) {
      button = css(".controls > button:nth-child({place})")
      name = tab.name_of(button)
      if name == "Stop" or name == "Run again" or tab.is_disabled(button) { continue }
      tab.click(button)
      expect (name, verdict(tab)[0]) == (name, headline)
    }

    tab.close()
  }
}

// The page runs as JavaScript, while the rules' own tests run as native code. So this takes the
// page through a spread of machines, and checks what it says against the plain model.
test "the page's verdicts agree with the plain model" {
  set_time_limit(2m)
  var rng = random.new(7), crashes = 0, seals = 0
  tab = open_tab("/")
  for _ in 0..16 {
    design = random_design(edit rng)
    story = model.tell(design.board, design.beat, design.marble_count, 99_999)
    tab.visit(link_to(design))
    if tab.is_visible("Skip to the verdict") and tab.is_enabled("Skip to the verdict") {
      skip_to_verdict(tab)
    }

    match story.ending {
      :crash(at) => {
        expect verdict(tab)[0] == "Crash!" and tick(tab) == at
        expect figures(tab)[2] == (10 * story.totals[at]).with_commas()
        crashes += 1
      }
      :repeat(from, period) => {
        thrill = 1000 * (story.totals[from + period] - story.totals[from]) / period
        expect verdict(tab)[0] == "Endless · thrill {thrill.with_commas()}"
        expect verdict(tab)[1].contains("The loop is {period.with_commas()} ticks long")
        seals += 1
      }
      :unknown => panic("the model found no verdict")
    }
  }

  expect crashes >= 4 and seals >= 4
}

// The Loom's route, with other timing and settings.
fn random_design(edit rng: random.Rng) -> Design {
  var design = with_only_ramps(showpieces.loom.start)
  design.beat = 3 + rng.below(3)
  design.marble_count = 30 + rng.below(7)
  for cell in all_cells {
    if design.board.at(cell) is some(:chute(_, exit)) and rng.below(20) == 0 {
      design.board.put(cell, :chute(Chute.all[rng.below(3)], exit))
    }
  }

  design
}

type Step = slow_down | set_beat | set_marbles | undo | redo | one_tick | skip | stop | reload

type Progress = not_begun | begun | decided

data Visit { timeline: Timeline, progress: Progress = :not_begun, best_thrill: Int? = none }

// This is none if the design crashes.
fn thrill_of(design: Design) -> Int? {
  story = model.tell(design.board, design.beat, design.marble_count, 99_999)
  match story.ending {
    :crash(_) => none
    :repeat(from, period) => 1000 * (story.totals[from + period] - story.totals[from]) / period
    :unknown => panic("the model found no verdict")
  }
}

fn Visit.design(self) -> Design { @timeline.design() }

fn Visit.change(edit self, take design: Design) {
  @timeline.change(design)
  @progress = :not_begun
}

// The steps go by the keys where they can, since those work even when a button is disabled.
fn Visit.take_step(edit self, tab: BrowserTab, step: Step) {
  match step {
    :slow_down => {
      tap_with(tab, "Zigzag", "B2")
      kind = if @design().board == crossed_board(:ramp) { Chute.zigzag } else { Chute.ramp }
      @change(Design { ..@design(), board: crossed_board(kind) })
    }
    :set_beat => {
      @change(Design { ..@design(), beat: 5 - @design().beat })
      tab.type("The screw turns every", "{@design().beat} ticks")
    }
    :set_marbles => {
      @change(Design { ..@design(), marble_count: 48 - @design().marble_count })
      tab.type("Marbles", "{@design().marble_count}")
    }
    :undo => {
      press_shortcut(tab, "ctrl+z")
      if @timeline.undo() { @progress = :not_begun }
    }
    :redo => {
      press_shortcut(tab, "ctrl+shift+z")
      if @timeline.redo() { @progress = :not_begun }
    }
    :one_tick => {
      press_shortcut(tab, "t")
      if @progress == :not_begun { @progress = :begun }
    }
    :skip => if @progress != :decided {
      skip_to_verdict(tab)
      @progress = :decided
      if thrill_of(@design()) is some(thrill) { @best_thrill = max(thrill, @best_thrill else 0) }
    }
    :stop => if @progress != :not_begun {
      tab.click("Stop")
      @progress = :not_begun
    }
    :reload => {
      tab.reload()
      @progress = :not_begun
    }
  }
}

fn Visit.headline(self) -> Text {
  match @progress {
    :not_begun => "Ready to run"
    :begun => "Paused"
    :decided => thrill_of(@design()).map(thrill => "Endless · thrill {thrill}") else "Crash!"
  }
}

// Takes the page through a long visit, and compares it with a plain model after every step.
test "the verdict, the wax seal and the best thrill always belong to the design on the board" {
  set_time_limit(4m)
  start = Design { board: crossed_board(:zigzag) }
  var rng = random.new(1), visit = Visit { timeline: Timeline(start) }
  var seen = Set<Text>()
  tab = open_page("/#workshop", frame_rate: 10)
  store_text(tab, saved_text(designs: [("workshop", code.encode(start))]))
  tab.reload()
  for _ in 0..120 {
    step = if rng.below(3) == 0 { Step.skip } else { Step.all[rng.below(Step.all.size)] }
    visit.take_step(tab, step)
    headline = visit.headline()
    seen.add(headline)
    expect verdict(tab)[0] == headline and design_on(tab) == visit.design()
    expect wax_seals(tab) == if headline.starts_with("Endless") { (1, 1) } else { (0, 0) }
    expect tab.texts(css(".standing li")).join("")
      == (visit.best_thrill.map(best => "Best thrill: {best}") else "")
  }

  // The visit has to have had a crash, and seals with several different thrills.
  expect seen.has("Crash!") and seen.count(headline => headline.starts_with("Endless")) >= 4
}
