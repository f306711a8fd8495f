// The leads at crossings and joins, as the page shows them.
import test_tabs { BrowserTab, css, open_tab, wait }

import ../rules/design { Design }
import ../rules/samples { crossed_board }
import ./helpers/pages { color_near, pegboard, skip_to_verdict, step_to, verdict }
import ./helpers/pointers { finger, readout, tap_with }
import ./helpers/tabs { link_to, open_page, sharp, touch_desktop }

with test_tabs

const gold = (255, 212, 94)
const gray = (185, 205, 209)
const cream = (251, 241, 220)

// The color at some distance from the middle of a cell's badge.
fn on_badge(tab: BrowserTab, name: Str, x: F64, y: F64) -> (Int, Int, Int) {
  color = color_near(tab, name, 21.0 + x, 21.0 + y)
  (color.r, color.g, color.b)
}

// A badge's shape, its color and the sides that it marks. A passing marble can hide a mark, so this
// looks on several ticks.
fn badge(tab: BrowserTab, name: Str) -> (Text, (Int, Int, Int), List<Text>) {
  var marked = Set<Text>()
  for _ in 0..6 {
    tab.click("One tick")
    wait(200ms)
    for (side, x, y) in [("above", 0.0, -20.0), ("left", -20.0, 0.0), ("right", 20.0, 0.0)] {
      if on_badge(tab, name, x, y) == cream { marked.add(side) }
    }
  }

  color = on_badge(tab, name, 7.0, 2.0)
  shape = if on_badge(tab, name, 7.3, 7.3) == color { "square" } else { "diamond" }
  (shape, color, marked.keys().sorted())
}

test "the Plait's crossings and join say which stream leads, before and after a change" {
  set_time_limit(2m)
  tab = open_page("/#plait", screen: sharp, frame_rate: 10)
  skip_to_verdict(tab)
  expect verdict(tab)[0] == "Endless · thrill 333"
  expect readout(tab, "F3") == "F3: Crossing, 1 tick, above leads by 3, right by 3"
  expect readout(tab, "I5") == "I5: Crossing, 1 tick, above leads by 5, left by 1"
  expect readout(tab, "N10") == "N10: Ramp, 1 tick, right, a join, above leads by 1, left by 5"
  tab.hover("Share")
  expect badge(tab, "F3") == ("diamond", gray, ["above", "right"])
  expect badge(tab, "I5") == ("diamond", gold, ["left"])
  expect badge(tab, "N10") == ("square", gray, ["above"])

  tap_with(tab, "Spiral", "F2")
  stale = "F3: Crossing, 1 tick, above leads by 3, right by 3, from before the change"
  expect readout(tab, "F3") == stale
  tab.press("escape")
  expect readout(tab, "F3") == stale
  skip_to_verdict(tab)
  expect readout(tab, "F3") == "F3: Crossing, 1 tick, above leads by 1, right by 5"
  expect readout(tab, "I5") == "I5: Crossing, 1 tick, above leads by 3, left by 3"
  expect readout(tab, "N10") == "N10: Ramp, 1 tick, right, a join, above leads by 3, left by 3"
}

const three_way_join = "/#5-36-bbbbbbbc_______________nbc____________co_c____________bcaa________"
  + "_____c_______________c_______________c_______________c_______________c_______________bbbbbbbbc"

test "a join of three streams has a lead for each" {
  set_time_limit(2m)
  tab = open_page(three_way_join, screen: sharp, frame_rate: 10)
  skip_to_verdict(tab)
  expect verdict(tab)[0] == "Endless · thrill 0"
  expect badge(tab, "H4") == ("square", gray, ["right"])
  expect readout(tab, "H4")
    == "H4: Ramp, 1 tick, down, a join, above leads by 9, left by 7, right by 1"
}

test "leads outlast the run, faded, until their piece is no longer a crossing or a join" {
  tab = open_page(three_way_join, screen: sharp, frame_rate: 10)
  skip_to_verdict(tab)
  tab.click("Stop")
  expect readout(tab, "H4").ends_with("right by 1")
  tab.hover("Share")
  wait(200ms)
  expect 100 < on_badge(tab, "H4", 7.3, 7.3).0 < gray.0 - 20

  // The pieces round H4 still point into it, but only those on its right can be reached.
  tap_with(tab, "Eraser", "H3")
  expect readout(tab, "H4") == "H4: Ramp, 1 tick, down"
  tab.hover("Share")
  wait(200ms)
  expect on_badge(tab, "H4", 7.3, 7.3).0 < 60
}

test "a side that hasn't been followed yet says so, to a finger and to the keys" {
  tab = open_page("/#plait", screen: touch_desktop)
  tab.tap("Look")

  // The first marble goes down through F3 on tick 40, and the third on 46. The second crosses
  // on 55.
  for _ in 0..55 { tab.press("t") }
  finger.tap(tab, "F3")
  expected: List<Text> = ["F3: Crossing, 1 tick, above leads by 3, right not timed yet"]
  expect tab.texts(css(".readout")) == expected
  for key in ["up", "down"] { tab.press_in(pegboard, key) }
  expect tab.texts(css(".readout")) == expected
}

test "one bench's leads aren't shown on the next" {
  tab = open_tab("/")
  expect readout(tab, "F4") == "F4: Crossing, 1 tick, above leads by 11, left by 1"
  tab.visit("/#loom-unwound")
  expect readout(tab, "F4") == "F4: Crossing, 1 tick, not timed yet"
}

test "a crossing's diamond is gold for a gap of 1, gray for more, and red for a crash" {
  for (design, expected) in [
    (Design { board: crossed_board(:ramp) }, (255, 212, 94)),
    (Design { board: crossed_board(:zigzag) }, (185, 205, 209)),
    (Design { board: crossed_board(:ramp), beat: 2 }, (255, 92, 77)),
  ] {
    tab = open_tab(link_to(design))
    if design.beat == 3 {
      tab.click("Pause")
      step_to(tab, 95)
    }

    wait(50ms)
    color = color_near(tab, "B3", 21.0 + 7.5, 21.0)
    expect (color.r, color.g, color.b) == expected
    tab.close()
  }
}
