// One tick back, and the slider.
import test_tabs { becomes_true, css, open_tab, wait }

import ./helpers/pages {
  figures, is_looking_back, share, shows_wreck, skip_to_verdict, slide_to, slider, slider_ticks,
  tick, verdict, wax_seals,
}
import ./helpers/pointers { readout, tap_with }
import ./helpers/tabs { Screen, open_page, phone }

with test_tabs

test "a crash can be stepped back from, slid back from, and run into again" {
  set_time_limit(2m)
  tab = open_page("/#borrowed-time", frame_rate: 10)
  skip_to_verdict(tab)
  crashed = tab.texts(css(".verdict"))
  expect shows_wreck(tab) and not is_looking_back(tab)
  for _ in 0..4 { tab.press("b") }
  expect figures(tab) == ["191", "72", "720", "10", "17", "7"] and not shows_wreck(tab)
  expect tab.is_visible("Looking back from tick 195") and tab.is_visible("Resume")
  expect tab.texts(css(".verdict")) == crashed
  expect readout(tab, "E5").starts_with("E5: Crossing, 1 tick, above leads by 0, right by 0")
  slide_to(tab, 150)
  expect figures(tab) == ["150", "44", "440", "9", "18", "7"]
  slide_to(tab, 0)
  expect figures(tab) == ["0", "0", "0", "0", "0", "34"] and tab.is_disabled("One tick back")
  tab.click("Fast")
  tab.click("Resume")
  expect tab.is_visible("Pause")
  expect becomes_true(30s, () => tab.is_visible("Run again"))
  expect figures(tab) == ["195", "73", "730", "10", "19", "5"] and shows_wreck(tab)
  expect slider_ticks(tab) == [0, 195, 195] and tab.is_disabled("Undo")
  wait(1500ms)
  expect not tab.is_visible("Slow replay") and tab.texts(css(".verdict")) == crashed
}

test "the slider reaches 1,000 ticks back from the furthest, however long the run" {
  set_time_limit(2m)
  tab = open_page("/#three-streams", frame_rate: 10)
  skip_to_verdict(tab)
  tab.click("Pause")
  (furthest, noted, sealed) = (tick(tab), figures(tab), verdict(tab))
  expect sealed[0] == "Endless · thrill 166" and furthest >= 18_072
  expect slider_ticks(tab) == [furthest - 1000, furthest, furthest]
  slide_to(tab, furthest - 1000)
  tab.press("b")
  expect tick(tab) == furthest - 1000 and tab.is_disabled("One tick back")
  expect verdict(tab) == sealed and tab.is_visible("Best thrill: 166")

  // The stamp is never taken away, so it doesn't come down again.
  expect wax_seals(tab) == (1, 1)
  slide_to(tab, furthest)
  expect figures(tab) == noted and not is_looking_back(tab)
  tab.click("One tick")
  expect slider_ticks(tab) == [furthest - 999, furthest + 1, furthest + 1]
}

test "with no run there's nothing to look back at" {
  tab = open_tab("/#workshop")
  tab.press("b")
  expect verdict(tab)[0] == "Ready to run"
  expect tab.is_disabled(slider) and tab.is_disabled("One tick back")
  for is_change in [false, true] {
    for key in ["t", "t", "b"] { tab.press(key) }
    expect tab.is_enabled(slider) and tab.is_visible("Looking back from tick 2")
    if is_change { tap_with(tab, "Zigzag", "B1") } else { tab.click("Stop") }
    expect tab.is_disabled(slider) and tab.is_disabled("One tick back")
    expect tick(tab) == 0 and not is_looking_back(tab)
  }
}

test "looking back pauses the run, and leaves a crash that's still to come its film" {
  tab = open_page("/#borrowed-time", frame_rate: 10)
  slide_to(tab, 10)
  wait(1s)
  expect tick(tab) == 10 and verdict(tab)[0] == "Paused"
  skip_to_verdict(tab)
  wait(1500ms)
  expect tick(tab) == 195 and tab.is_visible("Slow replay")
  tab.click("One tick back")
  expect tick(tab) == 194 and not tab.is_visible("Slow replay")
  for _ in 0..2 { tab.press("t") }
  wait(1500ms)
  expect tick(tab) == 195 and not tab.is_visible("Slow replay") and tab.is_disabled("One tick")
}

test "a replay and a skip first return to the furthest tick" {
  tab = open_page("/#borrowed-time", frame_rate: 10)
  skip_to_verdict(tab)
  slide_to(tab, 100)
  tab.click("Replay the crash")
  expect tick(tab) == 195 and tab.is_visible("Slow replay")
  slide_to(tab, 100)
  tab.press("s")
  expect tick(tab) == 195 and tab.is_visible("Run again")

  tab.visit("/#loom")
  skip_to_verdict(tab)
  slide_to(tab, 100)
  tab.click("Skip to the verdict")
  expect tick(tab) >= 600 and not is_looking_back(tab)
}

test "the slider follows the run while it has the focus, after the mouse or its own keys" {
  tab = open_page("/#loom", frame_rate: 10)
  wait(1s)
  tab.point_at(slider, tab.bounding_box(slider).width / 2.0, 10.0)
  tab.pointer_down()
  wait(1s)
  tab.pointer_up()
  middle = tick(tab)
  expect 40 < middle < 60 and tab.is_focused(slider)
  for (key, offset) in [("b", -1), ("left", -2), ("t", -1), ("t", 0), ("right", 1)] {
    tab.press(key)
    expect tick(tab) == middle + offset and slider_ticks(tab)[1] == middle + offset
  }

  tab.press("s")
  wait(1s)
  expect slider_ticks(tab) == [0, tick(tab), tick(tab)]
}

test "a finger can pause the run on the slider's thumb, and drag it back" {
  tab = open_page("/#loom", screen: Screen { ..phone, height: 664 })
  width = tab.bounding_box(slider).width
  tab.finger_down(slider, width - 8.0, 12.0)
  pressed = tick(tab)
  wait(1s)
  tab.finger_up()
  expect tick(tab) == pressed and verdict(tab)[0] == "Paused"
  tab.press("b")
  expect slider_ticks(tab) == [0, pressed - 1, pressed]
  tab.finger_down(slider, width - 12.0, 12.0)
  for share in [0.9, 0.7, 0.5] { tab.finger_move(slider, width * share, 12.0) }
  expect (tick(tab) - pressed / 2).abs() <= 1
  tab.finger_up()
  tab.press("r")
  wait(1s)
  expect tick(tab) > pressed / 2 + 5 and slider_ticks(tab) == [0, tick(tab), pressed]
}
