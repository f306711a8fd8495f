// A crash's replay, and its trace in the verdict and on the board.
import test_tabs { BrowserTab, TestColor, css, open_tab, wait }

import ../rules/design { Design }
import ../rules/samples { crossed_board }
import ./helpers/pages {
  color_near, figures, is_bright, share, skip_to_verdict, slider, tick, verdict, wax_seals,
}
import ./helpers/pointers { mouse, readout, tap_with }
import ./helpers/tabs { link_to, open_page, sharp }

with test_tabs

test "a crash stops the run, and is replayed once by itself and again on request" {
  set_time_limit(2m)
  tab = open_tab("/#borrowed-time")
  skip_to_verdict(tab)
  expect not tab.is_visible("Slow replay") and wax_seals(tab) == (0, 0)
  wait(1500ms)
  expect tab.is_visible("Slow replay") and wax_seals(tab) == (0, 0)
  wait(6s)
  expect wax_seals(tab) == (0, 0)
  expect not tab.is_visible("Slow replay") and figures(tab)[..3] == ["195", "73", "730"]
  tab.click("Replay the crash")
  expect tab.is_visible("Slow replay")
  tab.click("Run again")
  expect not tab.is_visible("Slow replay") and verdict(tab)[0] == "No crash yet" and tick(tab) < 5
}

test "a press during the replay ends it, and changes nothing" {
  tab = open_tab("/#borrowed-time")
  skip_to_verdict(tab)
  wait(2s)
  tap_with(tab, "Eraser", "E5")
  expect not tab.is_visible("Slow replay") and verdict(tab)[0] == "Crash!"
}

test "the replay draws the marbles coming together, and leaves them touching" {
  // With less motion the camera stays put. The two marbles meet at B3, from above and from the
  // right.
  tab = open_page(link_to(Design { board: crossed_board(:ramp), beat: 2 }), wants_less_motion: true)
  tab.click("Replay the crash")
  wait(3600ms)
  expect is_bright(color_near(tab, "B2", 0.0, 0.0))
    and not is_bright(color_near(tab, "B3", 0.0, -18.0))
  wait(3s)
  expect is_bright(color_near(tab, "B3", 0.0, -18.0))
    and is_bright(color_near(tab, "B3", 18.0, 0.0))
  expect not is_bright(color_near(tab, "B2", 0.0, -8.0))
}

test "the replay closes in on the crash, and dims the rest of the board" {
  tab = open_page(link_to(Design { board: crossed_board(:ramp), beat: 2 }), frame_rate: 10)
  tab.click("Replay the crash")
  wait(5200ms)

  // Enlarged 2.2 times, the upper of the two marbles covers this bare part of the board.
  expect is_bright(color_near(tab, "F6", -17.0, -29.0))
  wait(2s)
  expect not is_bright(color_near(tab, "F6", -17.0, -29.0))
  dimmed = color_near(tab, "M3", 20.0, 20.0)
  tab.click("Stop")
  wait(200ms)
  expect dimmed.g < color_near(tab, "M3", 20.0, 20.0).g - 15
}

// What the verdict says under its heading.
fn account(tab: BrowserTab) -> List<Text> { verdict(tab)[1..] + tab.texts(css(".ways li")) }

test "a crash in a crossing is traced back to the rocker, until the run is stopped" {
  tab = open_tab("/#one-tick-apart")
  skip_to_verdict(tab)
  expect account(tab) == [
    "Two marbles met in the crossing at G5, on tick 70.",
    "The leader entered A1 on tick 48 and took 22 ticks.",
    "The follower entered A1 on tick 60 and took 10 ticks.",
    "They parted at the rocker at G1. Shared track has both lines.",
  ]
  expect readout(tab, "G1")
    == "G1: Rocker, 1 tick, down then right. "
      + "The leader entered on tick 54. The follower entered on tick 66"
  expect readout(tab, "M3") == "M3: Ramp, 1 tick, down. The leader entered on tick 62"
  expect readout(tab, "G3") == "G3: Ramp, 1 tick, down. The follower entered on tick 68"
  expect readout(tab, "C6") == "C6: Ramp, 1 tick, down"
  expect readout(tab, "G5")
    == "G5: Crossing, 1 tick, above leads by 0, right by 0. "
      + "The leader entered on tick 70. The follower entered on tick 70"
  expect readout(tab, "G8") == "G8: Ramp, 1 tick, right, a join, not timed yet"
  tab.click("Stop")
  expect tab.count(css(".ways")) == 0 and readout(tab, "M3") == "M3: Ramp, 1 tick, down"
  expect readout(tab, "G5") == "G5: Crossing, 1 tick, above leads by 0, right by 0"
}

test "marbles that crash in a bowl came the same way, and it isn't a join" {
  tab = open_tab("/#workshop")
  tap_with(tab, "Bowl", "H3")
  skip_to_verdict(tab)
  expect account(tab) == [
    "Two marbles met in the bowl at H3, on tick 47.",
    "The leader entered A1 on tick 33 and took 11 ticks.",
    "The follower entered A1 on tick 36 and took 11 ticks.",
    "They came the same way. Shared track has both lines.",
  ]
  expect readout(tab, "H3")
    == "H3: Bowl, 5 ticks, down. The leader entered on tick 44. The follower entered on tick 47"
}

const three_at_once = "/#4-36-bbbbbbbc_______________nbc____________io_c____________kcaa________"
  + "_____c_______________c_______________c_______________c_______________c_______________bbbbbbbbc"

test "when three marbles meet, two of them are traced, and all three sides lead by 0" {
  tab = open_tab(three_at_once)
  expect account(tab) == [
    "Two marbles met in the ramp at H4, on tick 62.",
    "The leader entered A1 on tick 44 and took 18 ticks.",
    "The follower entered A1 on tick 48 and took 14 ticks.",
    "They parted at the rocker at H2. Shared track has both lines.",
  ]
  expect readout(tab, "H4")
    .starts_with("H4: Ramp, 1 tick, down, a join, above leads by 0, left by 0, right by 0.")
}

test "marbles that have been round before are traced on their present trips" {
  tab = open_tab("/#borrowed-time")
  skip_to_verdict(tab)
  expect account(tab) == [
    "Two marbles met in the crossing at E5, on tick 195.",
    "The leader entered A1 on tick 165 and took 30 ticks.",
    "The follower entered A1 on tick 174 and took 21 ticks.",
    "They parted at the rocker at C3. Shared track has both lines.",
  ]
}

test "a drag that alters the board has no ticks from the crash, until it's dropped" {
  tab = open_tab("/#workshop")
  tap_with(tab, "Bowl", "H3")
  skip_to_verdict(tab)
  tab.click("Ramp")
  mouse.press_through(tab, ["G1", "G2", "H2"])
  expect tab.texts(css(".readout")) == ["H2: Ramp, 1 tick, down, a join, not timed yet"]
  tab.press("escape")
  expect tab.texts(css(".readout"))
    == ["H2: Ramp, 1 tick, down. The leader entered on tick 43. The follower entered on tick 46"]
}

test "a crash at a slow join times each marble to its own entry" {
  tab = open_tab("/#plait")
  tap_with(tab, "Zigzag", "N10")
  skip_to_verdict(tab)
  expect account(tab) == [
    "Two marbles met in the zigzag at N10, on tick 101.",
    "The leader entered A1 on tick 36 and took 64 ticks.",
    "The follower entered A1 on tick 75 and took 26 ticks.",
    "They parted at the rocker at F1. Shared track has both lines.",
  ]
  expect readout(tab, "I5")
    .ends_with("The leader entered on tick 68. The follower entered on tick 87")
  expect readout(tab, "N10")
    == "N10: Zigzag, 2 ticks, right, a join, above leads by 0, left by 4. "
      + "The leader entered on tick 100. The follower entered on tick 101"
}

// It looks back by a tick, since a wreck dims the board.
fn skip_to_trails(tab: BrowserTab) {
  skip_to_verdict(tab)
  tab.press("b")
  wait(200ms)
}

fn is_leaders(color: TestColor) -> Bool { (color.r, color.g, color.b) == (143, 243, 255) }
fn is_followers(color: TestColor) -> Bool { (color.r, color.g, color.b) == (255, 157, 226) }

// The lines that run beside a straight ramp.
fn lines_at(tab: BrowserTab, name: Str, is_upright: Bool) -> List<Text> {
  var lines = List<Text>()
  for aside in [-14.0, 14.0] {
    colors = [-8.0, -4.0, 0.0, 4.0].map(along => {
      if is_upright {
        color_near(tab, name, aside, along)
      } else {
        color_near(tab, name, along, aside)
      }
    })

    if colors.all(is_leaders) { lines.push("solid") }
    if 0 < colors.count(is_followers) < colors.size { lines.push("dashed") }
  }

  lines
}

test "the leader's way is solid, the follower's is dashed, and a shared stretch has both" {
  set_time_limit(2m)
  tab = open_page("/#one-tick-apart", screen: sharp, frame_rate: 10)
  skip_to_trails(tab)
  expect lines_at(tab, "D1", false) == ["solid", "dashed"]
  expect lines_at(tab, "M3", true) == ["solid"] and lines_at(tab, "J5", false) == ["solid"]
  expect lines_at(tab, "G3", true) == ["dashed"]
  expect lines_at(tab, "G6", true).is_empty() and lines_at(tab, "E5", false).is_empty()
}

test "a link to a crash has both ways drawn" {
  set_time_limit(2m)
  tab = open_page("/#one-tick-apart", screen: sharp, frame_rate: 10)
  skip_to_trails(tab)
  friend = open_page("/#{share(tab)}", screen: sharp, browser: "friend")
  wait(200ms)
  expect lines_at(friend, "M3", true) == ["solid"] and lines_at(friend, "G3", true) == ["dashed"]
}

test "the ways stay until the run ends, but not under a drag that alters the board" {
  set_time_limit(2m)
  tab = open_page("/#one-tick-apart", screen: sharp, frame_rate: 10)
  skip_to_trails(tab)
  tab.type(slider, "0")
  wait(200ms)
  expect lines_at(tab, "M3", true) == ["solid"]
  tap_with(tab, "Zigzag", "H1")
  wait(200ms)
  expect lines_at(tab, "M3", true).is_empty()

  tab.visit("/#borrowed-time")
  skip_to_verdict(tab)
  tab.press("b")
  tab.click("Eraser")
  mouse.press_through(tab, ["K8", "J8"])
  wait(200ms)
  expect lines_at(tab, "F2", false).is_empty()
  tab.press("escape")
  wait(200ms)
  expect lines_at(tab, "F2", false).size == 2
  mouse.lift(tab)
  tab.click("Stop")
  wait(200ms)
  expect lines_at(tab, "F2", false).is_empty()
}

// The color of the label that a marble in the middle of this cell would have.
fn label_at(tab: BrowserTab, tick: Int, name: Str) -> TestColor {
  tab.type(slider, "{tick}")
  wait(200ms)
  color_near(tab, name, 20.0 - 8.5, -22.0)
}

test "the leader and the follower are marked on their trips to the crash, and no other marble is" {
  set_time_limit(2m)
  tab = open_page("/#borrowed-time", screen: sharp, frame_rate: 10)
  skip_to_trails(tab)

  // They enter A1 on ticks 165 and 174.
  expect is_leaders(label_at(tab, 165, "A1")) and is_followers(label_at(tab, 174, "A1"))
  expect is_leaders(label_at(tab, 187, "C4")) and is_followers(label_at(tab, 187, "E2"))

  // Before then other marbles come through, and so do these two, on an earlier trip.
  for tick in 33..165 by 3 {
    color = label_at(tab, tick, "A1")
    expect not is_leaders(color) and not is_followers(color)
  }
}
