import test_tabs { BrowserTab, TestColor, wait }

import ../page_tests/helpers/pages { color_near, share, skip_to_verdict, slider, tick }
import ../page_tests/helpers/pointers { mouse, tap_with }
import ../page_tests/helpers/tabs { open_page, sharp }

with test_tabs

// It looks back by a tick, since a wreck dims the board.
fn skip_to_trails(tab: BrowserTab) {
  skip_to_verdict(tab)
  tab.press("b")
  wait(200ms)
}

fn is_leaders(color: TestColor) -> Bool { (color.r, color.g, color.b) == (143, 243, 255) }
fn is_followers(color: TestColor) -> Bool { (color.r, color.g, color.b) == (255, 157, 226) }

// The lines that run beside a straight ramp.
fn lines_at(tab: BrowserTab, name: Str, is_upright: Bool) -> List<Text> {
  var lines = List<Text>()
  for aside in [-14.0, 14.0] {
    colors = [-8.0, -4.0, 0.0, 4.0].map(along => {
      if is_upright {
        color_near(tab, name, aside, along)
      } else {
        color_near(tab, name, along, aside)
      }
    })

    if colors.all(is_leaders) { lines.push("solid") }
    if 0 < colors.count(is_followers) < colors.size { lines.push("dashed") }
  }

  lines
}

test "the leader's way is solid, the follower's is dashed, and a shared stretch has both" {
  set_time_limit(2m)
  tab = open_page("/#one-tick-apart", screen: sharp, frame_rate: 10)
  skip_to_trails(tab)
  expect lines_at(tab, "D1", false) == ["solid", "dashed"]
  expect lines_at(tab, "M3", true) == ["solid"] and lines_at(tab, "J5", false) == ["solid"]
  expect lines_at(tab, "G3", true) == ["dashed"]
  expect lines_at(tab, "G6", true).is_empty() and lines_at(tab, "E5", false).is_empty()
}

test "a link to a crash has both ways drawn" {
  set_time_limit(2m)
  tab = open_page("/#one-tick-apart", screen: sharp, frame_rate: 10)
  skip_to_trails(tab)
  friend = open_page("/#{share(tab)}", screen: sharp, browser: "friend")
  wait(200ms)
  expect lines_at(friend, "M3", true) == ["solid"] and lines_at(friend, "G3", true) == ["dashed"]
}

test "the ways stay until the run ends, but not under a drag that alters the board" {
  set_time_limit(2m)
  tab = open_page("/#one-tick-apart", screen: sharp, frame_rate: 10)
  skip_to_trails(tab)
  tab.type(slider, "0")
  wait(200ms)
  expect lines_at(tab, "M3", true) == ["solid"]
  tap_with(tab, "Zigzag", "H1")
  wait(200ms)
  expect lines_at(tab, "M3", true).is_empty()

  tab.visit("/#borrowed-time")
  skip_to_verdict(tab)
  tab.press("b")
  tab.click("Eraser")
  mouse.press_through(tab, ["K8", "J8"])
  wait(200ms)
  expect lines_at(tab, "F2", false).is_empty()
  tab.press("escape")
  wait(200ms)
  expect lines_at(tab, "F2", false).size == 2
  mouse.lift(tab)
  tab.click("Stop")
  wait(200ms)
  expect lines_at(tab, "F2", false).is_empty()
}

// The color of the label that a marble in the middle of this cell would have.
fn label_at(tab: BrowserTab, tick: Int, name: Str) -> TestColor {
  tab.type(slider, "{tick}")
  wait(200ms)
  color_near(tab, name, 20.0 - 8.5, -22.0)
}

test "the leader and the follower are marked on their trips to the crash, and no other marble is" {
  set_time_limit(2m)
  tab = open_page("/#borrowed-time", screen: sharp, frame_rate: 10)
  skip_to_trails(tab)

  // They enter A1 on ticks 165 and 174.
  expect is_leaders(label_at(tab, 165, "A1")) and is_followers(label_at(tab, 174, "A1"))
  expect is_leaders(label_at(tab, 187, "C4")) and is_followers(label_at(tab, 187, "E2"))

  // Before then other marbles come through, and so do these two, on an earlier trip.
  for tick in 33..165 by 3 {
    color = label_at(tab, tick, "A1")
    expect not is_leaders(color) and not is_followers(color)
  }
}
