// Takes the page through a long visit, and compares it with a plain model after every step.
import random
import test_tabs { BrowserTab, css }

import ./page_tests/helpers/pages { design_on, press_shortcut, skip_to_verdict, verdict, wax_seals }
import ./page_tests/helpers/pointers { tap_with }
import ./page_tests/helpers/saves { saved_text, store_text }
import ./page_tests/helpers/tabs { open_page }
import ./page_tests/helpers/timeline { Timeline }
import ./rules/code
import ./rules/design { Design }
import ./rules/model
import ./rules/piece { Chute }
import ./rules/samples { crossed_board }

with test_tabs

type Step = slow_down | set_beat | set_marbles | undo | redo | one_tick | skip | stop | reload

type Progress = not_begun | begun | decided

data Visit { timeline: Timeline, progress: Progress = :not_begun, best_thrill: Int? = none }

// This is none if the design crashes.
fn thrill_of(design: Design) -> Int? {
  story = model.tell(design.board, design.beat, design.marble_count, 99_999)
  match story.ending {
    :crash(_) => none
    :repeat(from, period) => 1000 * (story.totals[from + period] - story.totals[from]) / period
    :unknown => panic("the model found no verdict")
  }
}

fn Visit.design(self) -> Design { @timeline.design() }

fn Visit.change(edit self, take design: Design) {
  @timeline.change(design)
  @progress = :not_begun
}

// The steps go by the keys where they can, since those work even when a button is disabled.
fn Visit.take_step(edit self, tab: BrowserTab, step: Step) {
  match step {
    :slow_down => {
      tap_with(tab, "Zigzag", "B2")
      kind = if @design().board == crossed_board(:ramp) { Chute.zigzag } else { Chute.ramp }
      @change(Design { ..@design(), board: crossed_board(kind) })
    }
    :set_beat => {
      @change(Design { ..@design(), beat: 5 - @design().beat })
      tab.type("The screw turns every", "{@design().beat} ticks")
    }
    :set_marbles => {
      @change(Design { ..@design(), marble_count: 48 - @design().marble_count })
      tab.type("Marbles", "{@design().marble_count}")
    }
    :undo => {
      press_shortcut(tab, "ctrl+z")
      if @timeline.undo() { @progress = :not_begun }
    }
    :redo => {
      press_shortcut(tab, "ctrl+shift+z")
      if @timeline.redo() { @progress = :not_begun }
    }
    :one_tick => {
      press_shortcut(tab, "t")
      if @progress == :not_begun { @progress = :begun }
    }
    :skip => if @progress != :decided {
      skip_to_verdict(tab)
      @progress = :decided
      if thrill_of(@design()) is some(thrill) { @best_thrill = max(thrill, @best_thrill else 0) }
    }
    :stop => if @progress != :not_begun {
      tab.click("Stop")
      @progress = :not_begun
    }
    :reload => {
      tab.reload()
      @progress = :not_begun
    }
  }
}

fn Visit.headline(self) -> Text {
  match @progress {
    :not_begun => "Ready to run"
    :begun => "Paused"
    :decided => thrill_of(@design()).map(thrill => "Endless · thrill {thrill}") else "Crash!"
  }
}

test "the verdict, the wax seal and the best thrill always belong to the design on the board" {
  set_time_limit(4m)
  start = Design { board: crossed_board(:zigzag) }
  var rng = random.new(1), visit = Visit { timeline: Timeline(start) }
  var seen = Set<Text>()
  tab = open_page("/#workshop", frame_rate: 10)
  store_text(tab, saved_text(designs: [("workshop", code.encode(start))]))
  tab.reload()
  for _ in 0..120 {
    step = if rng.below(3) == 0 { Step.skip } else { Step.all[rng.below(Step.all.size)] }
    visit.take_step(tab, step)
    headline = visit.headline()
    seen.add(headline)
    expect verdict(tab)[0] == headline and design_on(tab) == visit.design()
    expect wax_seals(tab) == if headline.starts_with("Endless") { (1, 1) } else { (0, 0) }
    expect tab.texts(css(".standing li")).join("")
      == (visit.best_thrill.map(best => "Best thrill: {best}") else "")
  }

  // The visit has to have had a crash, and seals with several different thrills.
  expect seen.has("Crash!") and seen.count(headline => headline.starts_with("Endless")) >= 4
}
