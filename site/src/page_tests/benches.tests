// The showpieces, the challenges, and their goals and best thrills.
import test_tabs { BrowserTab, css, open_tab, wait }

import ../benches/challenges
import ../rules/design { Design }
import ../rules/samples { cell, plain_board }
import ./helpers/pages { skip_to_verdict, tick, title, toasts, verdict }
import ./helpers/pointers { mouse, readout, tap_with }
import ./helpers/saves { saved_text, store_text }
import ./helpers/tabs { link_to, open_page }

with test_tabs

fn standing(tab: BrowserTab) -> List<Text> { tab.texts(css(".standing li")) }
fn tally(tab: BrowserTab) -> List<Text> { tab.texts(css(".tally")) }

test "the page opens on a showpiece that's already running" {
  tab = open_tab("/")
  wait(1s)
  expect title(tab) == "The Loom" and 97 <= tick(tab) <= 98
}

test "it waits to be played, for someone who has asked for less motion" {
  tab = open_page("/", wants_less_motion: true)
  wait(1s)
  expect tick(tab) == 90 and verdict(tab)[0] == "Paused"
}

test "the menu opens another bench, and Back returns from it" {
  tab = open_tab("/#workshop")
  tab.click("Showpieces")
  tab.click("The Staircase")
  skip_to_verdict(tab)
  expect title(tab) == "The Staircase" and verdict(tab)[0] == "Endless · thrill 875"
  tab.back()
  expect title(tab) == "Your Workshop" and verdict(tab)[0] == "Ready to run"
}

test "a newcomer is led through the first two challenges" {
  tab = open_tab("/")
  tab.click(css("a.next"))
  expect title(tab) == "Close the Loop" and standing(tab) == ["Goal: earn the seal"]
  mouse.drag_through(tab, ["H3", "D3", "D7"])
  expect tally(tab) == ["0/8"] and tab.count(css("a.next")) == 0
  skip_to_verdict(tab)
  expect standing(tab) == ["Met: earn the seal", "Best thrill: 0"] and tally(tab) == ["1/8"]

  tab.click(css("a.next"))
  skip_to_verdict(tab)
  expect title(tab) == "One Tick Apart" and verdict(tab)[0] == "Crash!"
  tap_with(tab, "Zigzag", "G3")
  skip_to_verdict(tab)
  expect standing(tab) == ["Met: a seal with thrill 125", "Slow pieces: 1 of 1", "Best thrill: 125"]
  tab.reload()
  expect tally(tab) == ["2/8"]
}

test "a seal that's short of the goal doesn't meet it" {
  tab = open_tab("/#plait")
  skip_to_verdict(tab)
  expect standing(tab)
    == ["Goal: a seal with thrill 666", "Slow pieces: 0 of 2", "Best thrill: 333"]
  expect tally(tab) == ["0/8"]
}

test "a goal is met by its own thrill, and not by one less" {
  tab = open_tab("/#plait")
  for (best, expected) in [(665, "0/8"), (666, "1/8")] {
    store_text(tab, saved_text(best_thrills: [("plait", best)]))
    tab.reload()
    expect tally(tab) == [expected]
  }
}

test "the next challenge is the first unmet one, going round, until all eight are met" {
  tab = open_tab("/#free-hand")
  store_text(tab, saved_text(best_thrills: [("close-the-loop", 0), ("free-hand", 1000)]))
  tab.reload()
  expect tab.has_text(css("a.next"), "Next challenge")
  expect tab.has_text(css("a.next"), "One Tick Apart")

  goals = challenges.all.map(bench => (bench.id, bench.goal else panic("a challenge has a goal")))
  store_text(tab, saved_text(best_thrills: goals))
  tab.reload()
  expect tally(tab) == ["8/8"]
  expect tab.texts(css(".next"))
    == ["You've met every challenge. Share a machine, and dare a friend to beat it."]
}

test "a seal on one bench isn't credited to the next" {
  tab = open_tab("/")
  skip_to_verdict(tab)
  tab.click(css("a.next"))
  expect standing(tab) == ["Goal: earn the seal"]
}

test "a bolted bench refuses what it doesn't allow, and says why" {
  tab = open_tab("/#one-tick-apart")
  expect tab.texts(css(".tool")) == ["Look", "Zigzag", "Spiral", "Bowl"]
  expect tab.is_disabled("Marbles") and tab.is_disabled("The screw turns every")
  tap_with(tab, "Spiral", "G5")
  expect tab.has_text(css(".toast"), "This track is bolted down.")
  tap_with(tab, "Spiral", "G2")
  tap_with(tab, "Spiral", "G3")
  expect tab.is_visible("You're out of slow pieces. Tap one with its own tool to take it back.")
  expect readout(tab, "G3") == "G3: Ramp, 1 tick, down"
  tap_with(tab, "Spiral", "G2")
  expect standing(tab)[1] == "Slow pieces: 0 of 1"
}

// README.md's example is the first half of this.
test "the one slow piece can be swapped for another, and a worse seal leaves the goal met" {
  set_time_limit(2m)
  tab = open_page("/", frame_rate: 10)
  tab.click("Challenges 0/8")
  tab.click("One Tick Apart")
  skip_to_verdict(tab)
  expect verdict(tab) == ["Crash!", "Two marbles met in the crossing at G5, on tick 70."]
  wait(8s)
  tap_with(tab, "Zigzag", "G3")
  skip_to_verdict(tab)
  expect verdict(tab)[0] == "Endless · thrill 125"
  expect verdict(tab)[1].contains("The loop is 2,584 ticks long, with 323 near misses.")
  expect readout(tab, "G5") == "G5: Crossing, 1 tick, above leads by 7, right by 1"

  tap_with(tab, "Spiral", "G3")
  expect toasts(tab).is_empty() and readout(tab, "G3") == "G3: Spiral, 3 ticks, down"
  expect standing(tab)[1] == "Slow pieces: 1 of 1"
  skip_to_verdict(tab)
  expect verdict(tab)[0] == "Endless · thrill 0"
  expect readout(tab, "G5") == "G5: Crossing, 1 tick, above leads by 6, right by 2"
  expect standing(tab) == ["Met: a seal with thrill 125", "Slow pieces: 1 of 1", "Best thrill: 125"]
}

test "a change that's refused leaves the run going, and nothing to undo" {
  tab = open_tab("/#plait")
  skip_to_verdict(tab)
  tap_with(tab, "Spiral", "F3")
  expect verdict(tab)[0] == "Endless · thrill 333" and tab.is_visible("Pause")
  expect tab.is_disabled("Undo")
}

test "the best thrill outlasts a worse one, and belongs to its bench" {
  tab = open_tab("/")
  expect not tab.is_visible("Best thrill: 833")
  skip_to_verdict(tab)
  tab.type("The screw turns every", "6 ticks")
  skip_to_verdict(tab)
  expect verdict(tab)[0] == "Endless · thrill 0"
  tab.reload()
  expect tab.is_visible("Best thrill: 833")
  tab.click("Workshop")
  expect not tab.is_visible("Best thrill: 833")
}

test "two benches in a row that open with the same seal are each given its thrill" {
  // This one earns its seal in the head start that a shared machine is given.
  var design = Design { board: plain_board(), beat: 6, marble_count: 12 }
  tab = open_tab(link_to(design))
  expect verdict(tab)[0] == "Endless · thrill 0" and tab.is_visible("Best thrill: 0")
  design.board.put(cell("H3"), :crossing)
  tab.visit(link_to(design))
  expect verdict(tab)[0] == "Endless · thrill 0" and tab.is_visible("Best thrill: 0")
}
