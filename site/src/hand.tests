import test_tabs { css, open_tab, wait }

import ./benches/catalog
import ./page_tests/helpers/pages { color_near, design_on, figures, skip_to_verdict, verdict }
import ./page_tests/helpers/pointers { finger, mouse, readout, tap_with }
import ./page_tests/helpers/tabs { open_page, touch_desktop }

with test_tabs

test "one drag splits the track, crosses it and joins it again" {
  tab = open_tab("/#workshop")
  mouse.drag_through(tab, ["H2", "J2", "J7", "G7", "G10", "H10"])
  expect readout(tab, "H2") == "H2: Rocker, 1 tick, down then right"
  expect readout(tab, "H7") == "H7: Crossing, 1 tick, not timed yet"
  expect readout(tab, "G10") == "G10: Ramp, 1 tick, right"

  // From the rocker, the crossing is 6 ticks away by the old track and 9 by the new. The next
  // marble is 3 ticks behind, so they meet.
  skip_to_verdict(tab)
  expect verdict(tab)[1] == "Two marbles met in the crossing at H7, on tick 55."
  tap_with(tab, "Zigzag", "J4")
  expect readout(tab, "H7")
    == "H7: Crossing, 1 tick, above leads by 0, right by 0, from before the change"
  skip_to_verdict(tab)
  expect verdict(tab)[0] == "Endless · thrill 166"
  expect readout(tab, "H7") == "H7: Crossing, 1 tick, above leads by 1, right by 5"
}

test "stray ramps beside the track don't keep a drag from splitting or crossing it" {
  set_time_limit(2m)
  tab = open_tab("/#workshop")
  mouse.drag_through(tab, ["F3", "G3"])
  mouse.drag_through(tab, ["H3", "D3", "D10", "H10"])
  expect readout(tab, "H3") == "H3: Rocker, 1 tick, down then left"
  skip_to_verdict(tab)
  expect verdict(tab)[1] == "Two marbles met in the spiral at L10, on tick 68."
  expect tab.has_text(css(".ways"), "They parted at the rocker at H3.")

  tab.click("Start over")
  mouse.drag_through(tab, ["J3", "I3"])
  mouse.drag_through(tab, ["C1", "C3", "K3", "K10"])
  expect readout(tab, "H3").starts_with("H3: Crossing")
  skip_to_verdict(tab)
  expect verdict(tab)[1] == "Two marbles met in the ramp at K10, on tick 55."
}

test "a drag still crosses and splits track that no marble can reach" {
  tab = open_tab("/#workshop")
  tap_with(tab, "Eraser", "H2")
  tab.click("Ramp")
  mouse.drag_through(tab, ["F6", "J6"])
  mouse.drag_through(tab, ["H8", "J8"])
  expect readout(tab, "H6").starts_with("H6: Crossing")
  expect readout(tab, "H8") == "H8: Rocker, 1 tick, down then right"
}

test "an open track can't be run, and the page says and shows where it's open" {
  tab = open_tab("/#workshop")
  tab.click("Eraser")
  mouse.drag_through(tab, ["H3", "H6"])
  expect readout(tab, "H4") == "H4: empty"
  expect verdict(tab)
    == ["The track is open", "Marbles would fall off at H2. Lead them on to the tray, under P10."]
  expect tab.is_disabled("Run") and tab.is_disabled("One tick")
  expect tab.is_disabled("Skip to the verdict")
  wait(50ms)
  expect color_near(tab, "H2", 7.0, 30.0).r == 255
  tab.click("Ramp")
  mouse.drag_through(tab, ["H2", "H7"])
  expect verdict(tab)[0] == "Ready to run"
}

test "the page explains each kind of fault, and counts them" {
  tab = open_tab("/#free-hand")
  expect verdict(tab)[1] == "The screw lets marbles out at A1, so start a track there."
  tap_with(tab, "Rocker", "A1")
  expect verdict(tab)[1].ends_with("under P10. That's 1 of 2 red marks.")
  tab.click("Ramp")
  mouse.drag_through(tab, ["C1", "A1"])
  mouse.drag_through(tab, ["A2", "A10", "P10"])
  expect verdict(tab)[1] == "The piece at B1 would send marbles back the way that they came."
}

test "a change takes away the seal, and puts the marbles back" {
  tab = open_tab("/")
  skip_to_verdict(tab)
  tap_with(tab, "Look", "C1")
  expect verdict(tab)[0] == "Endless · thrill 833"
  tap_with(tab, "Bowl", "C1")
  expect verdict(tab)[0] == "Ready to run" and figures(tab) == ["0", "0", "0", "0", "0", "36"]
}

test "a drag that goes back to where it began changes nothing" {
  tab = open_tab("/#workshop")
  mouse.drag_through(tab, ["B1", "B3", "B1"])
  expect tab.is_disabled("Undo")
}

test "a drag is dropped if another bench opens under it" {
  tab = open_tab("/")
  tab.click("Workshop")
  mouse.press_through(tab, ["A3", "D3"])
  tab.back()
  mouse.lift(tab)
  expect design_on(tab) == catalog.first.start
}

test "a touch that's interrupted lays nothing, and the next one builds" {
  tab = open_page("/#workshop", screen: touch_desktop)
  finger.press_through(tab, ["A3", "C3"])
  tab.cancel_touch()
  expect tab.is_disabled("Undo")
  finger.drag_through(tab, ["A3", "C3"])
  expect readout(tab, "B3") == "B3: Ramp, 1 tick, right"
}

test "a press during the replay ends it, and changes nothing" {
  tab = open_tab("/#borrowed-time")
  skip_to_verdict(tab)
  wait(2s)
  tap_with(tab, "Eraser", "E5")
  expect not tab.is_visible("Slow replay") and verdict(tab)[0] == "Crash!"
}

test "the beat and the marbles can be set" {
  tab = open_tab("/#borrowed-time")
  tab.type("Marbles", "36")
  skip_to_verdict(tab)
  expect verdict(tab)[0] == "Endless · thrill 666"
  tab.type("The screw turns every", "2 ticks")
  skip_to_verdict(tab)
  expect verdict(tab)[1] == "Two marbles met in the spiral at G1, on tick 30."
}
