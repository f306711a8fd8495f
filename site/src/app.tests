import random
import test_tabs { open_tab, wait }

import ./benches/showpieces
import ./page_tests/helpers/pages { figures, skip_to_verdict, tick, verdict, wax_seals }
import ./page_tests/helpers/tabs { link_to, open_page }
import ./rules/bench { with_only_ramps }
import ./rules/design { Design }
import ./rules/grid { all_cells }
import ./rules/model
import ./rules/piece { Chute }
import ./rules/samples { cell, plain_board }

with test_tabs

test "a run goes at 8 ticks a second, and can be paused, resumed and stopped" {
  tab = open_tab("/#workshop")
  tab.click("Run")
  wait(2s)
  start = tick(tab)
  wait(1s)
  expect tick(tab) == start + 8
  tab.click("Pause")
  wait(1s)
  expect tick(tab) == start + 8 and verdict(tab)[0] == "Paused"
  tab.click("Fast")
  tab.click("Resume")
  wait(1s)
  expect 31 <= tick(tab) - start - 8 <= 32
  tab.click("Stop")
  expect figures(tab) == ["0", "0", "0", "0", "0", "36"] and verdict(tab)[0] == "Ready to run"
}

test "single ticks load the screw at one marble a turn" {
  tab = open_tab("/#workshop")
  for _ in 0..7 { tab.click("One tick") }
  expect figures(tab) == ["7", "0", "0", "2", "0", "34"]
}

test "the figures account for every marble, in the screw, on the track or in the tray" {
  // By tick 90 the screw has accepted 30 marbles, and let out the 20 that it had by tick 60. Of
  // those, the 11 that came out by tick 63 have finished the track's 25 ticks, and are back.
  tab = open_page(link_to(Design { board: plain_board() }), wants_less_motion: true)
  expect figures(tab) == ["90", "0", "0", "10", "9", "17"]
}

// Its loop begins on tick 110, and the first landmark after that is on tick 120.
test "the showpiece earns its seal, and runs on" {
  tab = open_tab("/")
  expect wax_seals(tab) == (0, 0)
  skip_to_verdict(tab)
  expect wax_seals(tab) == (1, 1)
  expect verdict(tab) == [
    "Endless · thrill 833",
    "Tick 600 was exactly like tick 120. The loop is 480 ticks long, with 400 near misses. "
      + "Thrill is its points per 100 ticks.",
  ]
  wait(1s)
  expect tick(tab) > 600 and tab.is_disabled("Skip to the verdict")
}

test "a crash stops the run, and is replayed once by itself and again on request" {
  set_time_limit(2m)
  tab = open_tab("/#borrowed-time")
  skip_to_verdict(tab)
  expect not tab.is_visible("Slow replay") and wax_seals(tab) == (0, 0)
  wait(1500ms)
  expect tab.is_visible("Slow replay") and wax_seals(tab) == (0, 0)
  wait(6s)
  expect wax_seals(tab) == (0, 0)
  expect not tab.is_visible("Slow replay") and figures(tab)[..3] == ["195", "73", "730"]
  tab.click("Replay the crash")
  expect tab.is_visible("Slow replay")
  tab.click("Run again")
  expect not tab.is_visible("Slow replay") and verdict(tab)[0] == "No crash yet" and tick(tab) < 5
}

test "the sound is off until it's asked for, and a run goes on with it" {
  tab = open_tab("/")
  expect tab.attribute("Sound", "aria-pressed") == "false"
  tab.click("Sound")
  wait(1s)
  skip_to_verdict(tab)
  expect tab.attribute("Sound", "aria-pressed") == "true" and tick(tab) >= 600
}

// The page runs as JavaScript, while the rules' own tests run as native code. So this takes the
// page through a spread of machines, and checks what it says against the plain model.
test "the page's verdicts agree with the plain model" {
  set_time_limit(2m)
  var rng = random.new(7), crashes = 0, seals = 0
  tab = open_tab("/")
  for _ in 0..16 {
    design = random_design(edit rng)
    story = model.tell(design.board, design.beat, design.marble_count, 99_999)
    tab.visit(link_to(design))
    if tab.is_visible("Skip to the verdict") and tab.is_enabled("Skip to the verdict") {
      skip_to_verdict(tab)
    }

    match story.ending {
      :crash(at) => {
        expect verdict(tab)[0] == "Crash!" and tick(tab) == at
        expect figures(tab)[2] == (10 * story.totals[at]).with_commas()
        crashes += 1
      }
      :repeat(from, period) => {
        thrill = 1000 * (story.totals[from + period] - story.totals[from]) / period
        expect verdict(tab)[0] == "Endless · thrill {thrill.with_commas()}"
        expect verdict(tab)[1].contains("The loop is {period.with_commas()} ticks long")
        seals += 1
      }
      :unknown => panic("the model found no verdict")
    }
  }

  expect crashes >= 4 and seals >= 4
}

// The Loom's route, with other timing and settings.
fn random_design(edit rng: random.Rng) -> Design {
  var design = with_only_ramps(showpieces.loom.start)
  design.beat = 3 + rng.below(3)
  design.marble_count = 30 + rng.below(7)
  for cell in all_cells {
    if design.board.at(cell) is some(:chute(_, exit)) and rng.below(20) == 0 {
      design.board.put(cell, :chute(Chute.all[rng.below(3)], exit))
    }
  }

  design
}

test "random clicks and keys break nothing" {
  set_time_limit(2m)
  for address in ["/", "/#close-the-loop"] {
    tab = open_page(address, frame_rate: 10)
    tab.run_random_steps(40)
    tab.close()
  }
}

test "a long skip can be paused, and ends with the right loop" {
  tab = open_tab("/#three-streams")
  tab.click("Skip to the verdict")
  wait(100ms)
  tab.click("Pause")
  expect verdict(tab)[0] == "Paused" and 1000 < tick(tab) < 17_952
  skip_to_verdict(tab)
  expect verdict(tab)[1].contains("The loop is 17,952 ticks long, with 2,992 near misses.")
}
