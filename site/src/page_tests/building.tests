// Taps and settings, and what a change does to the run. Drags are in drags.tests.
import test_tabs { open_tab, wait }

import ./helpers/pages { color_near, figures, skip_to_verdict, verdict }
import ./helpers/pointers { mouse, readout, tap_with }

with test_tabs

test "an open track can't be run, and the page says and shows where it's open" {
  tab = open_tab("/#workshop")
  tab.click("Eraser")
  mouse.drag_through(tab, ["H3", "H6"])
  expect readout(tab, "H4") == "H4: empty"
  expect verdict(tab)
    == ["The track is open", "Marbles would fall off at H2. Lead them on to the tray, under P10."]
  expect tab.is_disabled("Run") and tab.is_disabled("One tick")
  expect tab.is_disabled("Skip to the verdict")
  wait(50ms)
  expect color_near(tab, "H2", 7.0, 30.0).r == 255
  tab.click("Ramp")
  mouse.drag_through(tab, ["H2", "H7"])
  expect verdict(tab)[0] == "Ready to run"
}

test "the page explains each kind of fault, and counts them" {
  tab = open_tab("/#free-hand")
  expect verdict(tab)[1] == "The screw lets marbles out at A1, so start a track there."
  tap_with(tab, "Rocker", "A1")
  expect verdict(tab)[1].ends_with("under P10. That's 1 of 2 red marks.")
  tab.click("Ramp")
  mouse.drag_through(tab, ["C1", "A1"])
  mouse.drag_through(tab, ["A2", "A10", "P10"])
  expect verdict(tab)[1] == "The piece at B1 would send marbles back the way that they came."
}

test "the beat and the marbles can be set" {
  tab = open_tab("/#borrowed-time")
  tab.type("Marbles", "36")
  skip_to_verdict(tab)
  expect verdict(tab)[0] == "Endless · thrill 666"
  tab.type("The screw turns every", "2 ticks")
  skip_to_verdict(tab)
  expect verdict(tab)[1] == "Two marbles met in the spiral at G1, on tick 30."
}

test "a change takes away the seal, and puts the marbles back" {
  tab = open_tab("/")
  skip_to_verdict(tab)
  tap_with(tab, "Look", "C1")
  expect verdict(tab)[0] == "Endless · thrill 833"
  tap_with(tab, "Bowl", "C1")
  expect verdict(tab)[0] == "Ready to run" and figures(tab) == ["0", "0", "0", "0", "0", "36"]
}

test "Undo, Redo and starting over each end the run, and take away its seal" {
  tab = open_tab("/#workshop")
  tap_with(tab, "Zigzag", "B1")
  for button in ["Undo", "Redo", "Start over"] {
    skip_to_verdict(tab)
    expect verdict(tab)[0] == "Endless · thrill 0"
    tab.click(button)
    expect verdict(tab)[0] == "Ready to run" and figures(tab) == ["0", "0", "0", "0", "0", "36"]
    expect tab.is_visible("Run")
  }
}
