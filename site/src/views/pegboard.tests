import test_tabs { BrowserTab, TestColor, css, open_tab, wait }

import ../page_tests/helpers/pages { color_near, design_on, figures, pegboard, tick }
import ../page_tests/helpers/pointers { Spot, finger, mouse, spot_of }
import ../page_tests/helpers/tabs { Screen, link_to, open_page, phone }
import ../rules/design { Design }
import ../rules/samples { cell, crossed_board, start_of }

with test_tabs

fn step_to(tab: BrowserTab, wanted: Int) {
  for _ in tick(tab)..wanted { tab.click("One tick") }
  wait(50ms)
}

fn is_bright(color: TestColor) -> Bool { max(color.r, max(color.g, color.b)) > 150 }

test "a marble is drawn in the cell that it has reached" {
  // A shared machine opens on tick 90. Marbles go down through the crossing on ticks 90, 96 and so
  // on, and across it one tick before each of those.
  tab = open_tab(link_to(Design { board: crossed_board(:ramp) }))
  tab.click("Pause")
  step_to(tab, 94)
  expect not is_bright(color_near(tab, "B2", 0.0, 0.0))
    and not is_bright(color_near(tab, "B3", 0.0, 0.0))
  step_to(tab, 95)
  expect is_bright(color_near(tab, "B3", 0.0, 0.0)) and is_bright(color_near(tab, "B2", 0.0, 0.0))
}

test "a drag hides the run until it's dropped, since the marbles aren't on the track that it shows" {
  tab = open_tab(link_to(Design { board: crossed_board(:ramp) }))
  tab.click("Pause")
  step_to(tab, 95)
  tab.click("Eraser")
  mouse.press(tab, "C1")
  wait(50ms)
  expect not is_bright(color_near(tab, "B2", 0.0, 0.0))
  tab.press("escape")
  wait(50ms)
  expect is_bright(color_near(tab, "B2", 0.0, 0.0)) and tick(tab) == 95
}

test "the screw is drawn turning, once in each beat" {
  tab = open_tab("/#workshop")

  // No marble gets this high in the first few ticks. The points are beside the shaft.
  var looks = List<List<Bool>>()
  for wanted in 1..=4 {
    step_to(tab, wanted)
    looks.push(List.filled_by(8, step => is_bright(color_near(tab, "A3", -66.0, 8.0 * F64(step)))))
  }

  expect looks[0] != looks[1] and looks[1] != looks[2] and looks[3] == looks[0]
}

test "a rocker's arrow points the way that its next marble will go" {
  tab = open_tab(link_to(Design { board: crossed_board(:ramp) }))
  tab.click("Pause")

  // On tick 95, a marble has just gone down.
  step_to(tab, 95)
  expect is_bright(color_near(tab, "B1", 13.0, 0.0))
    and not is_bright(color_near(tab, "B1", 0.0, 13.0))
  tab.click("Stop")
  wait(50ms)
  expect is_bright(color_near(tab, "B1", 0.0, 13.0))
    and not is_bright(color_near(tab, "B1", 13.0, 0.0))
}

test "the replay draws the marbles coming together, and leaves them touching" {
  // With less motion the camera stays put. The two marbles meet at B3, from above and from the
  // right.
  tab = open_page(link_to(Design { board: crossed_board(:ramp), beat: 2 }), wants_less_motion: true)
  tab.click("Replay the crash")
  wait(3600ms)
  expect is_bright(color_near(tab, "B2", 0.0, 0.0))
    and not is_bright(color_near(tab, "B3", 0.0, -18.0))
  wait(3s)
  expect is_bright(color_near(tab, "B3", 0.0, -18.0))
    and is_bright(color_near(tab, "B3", 18.0, 0.0))
  expect not is_bright(color_near(tab, "B2", 0.0, -8.0))
}

test "the replay closes in on the crash, and dims the rest of the board" {
  tab = open_page(link_to(Design { board: crossed_board(:ramp), beat: 2 }), frame_rate: 10)
  tab.click("Replay the crash")
  wait(5200ms)

  // Enlarged 2.2 times, the upper of the two marbles covers this bare part of the board.
  expect is_bright(color_near(tab, "F6", -17.0, -29.0))
  wait(2s)
  expect not is_bright(color_near(tab, "F6", -17.0, -29.0))
  dimmed = color_near(tab, "M3", 20.0, 20.0)
  tab.click("Stop")
  wait(200ms)
  expect dimmed.g < color_near(tab, "M3", 20.0, 20.0).g - 15
}

test "a near miss lights its crossing, and adds 10 points" {
  // The near misses come on ticks 42, 48 and so on, which makes 9 by tick 90.
  tab = open_tab(link_to(Design { board: crossed_board(:ramp) }))
  tab.click("Pause")
  step_to(tab, 95)
  expect figures(tab)[..3] == ["95", "9", "90"] and color_near(tab, "B3", 0.0, -20.0).r < 40
  step_to(tab, 96)
  expect figures(tab)[..3] == ["96", "10", "100"] and color_near(tab, "B3", 0.0, -20.0).r > 80
}

test "a crossing's diamond is gold for a gap of 1, gray for more, and red for a crash" {
  for (design, expected) in [
    (Design { board: crossed_board(:ramp) }, (255, 212, 94)),
    (Design { board: crossed_board(:zigzag) }, (185, 205, 209)),
    (Design { board: crossed_board(:ramp), beat: 2 }, (255, 92, 77)),
  ] {
    tab = open_tab(link_to(design))
    if design.beat == 3 {
      tab.click("Pause")
      step_to(tab, 95)
    }

    wait(50ms)
    color = color_near(tab, "B3", 21.0 + 7.5, 21.0)
    expect (color.r, color.g, color.b) == expected
    tab.close()
  }
}

test "on a phone the page fits, and a tap finds its cell on a zoomed board" {
  tab = open_page("/#workshop", screen: Screen { ..phone, width: 360, height: 740 })
  expect not tab.overflows_horizontally(css("html"))
  whole = tab.bounding_box(pegboard).width
  tab.tap("Zoom in")
  wait(1s)
  expect tab.bounding_box(pegboard).width > 1.9 * whole
  tab.tap("Bowl")
  finger.tap(tab, "H6")
  expect tab.texts(css(".readout")) == ["H6: Bowl, 5 ticks, down"]
}

test "a double click with a tool builds twice, and doesn't zoom" {
  tab = open_tab("/#workshop")
  whole = tab.bounding_box(pegboard).width
  tab.double_click(pegboard)
  wait(1s)
  expect tab.bounding_box(pegboard).width == whole and tab.is_enabled("Undo")
  expect not tab.is_visible("Zoom out")
  tab.click("Look")
  tab.double_click(pegboard)
  wait(1s)
  expect tab.bounding_box(pegboard).width > whole and tab.is_visible("Zoom out")
}

test "a crash and a new bench are each shown whole" {
  tab = open_tab("/#borrowed-time")
  whole = tab.bounding_box(pegboard)
  for is_crash in [true, false] {
    tab.double_click(pegboard)
    wait(500ms)
    expect tab.bounding_box(pegboard) != whole
    if is_crash { tab.press("s") } else { tab.visit("/#workshop") }
    wait(500ms)
    expect tab.bounding_box(pegboard) == whole
    tab.press("escape")
  }
}

test "a crash during a drag on a zoomed board doesn't send the eraser across it" {
  tab = open_page("/#borrowed-time", frame_rate: 10)
  tab.double_click(pegboard)
  wait(1s)
  tab.click("Eraser")
  mouse.press(tab, "E7")
  pressed = spot_of(tab, "E7")
  tab.press("s")
  wait(500ms)

  // The mouse moves by one pixel on the screen.
  mouse.move_to_spot(tab, Spot { ..pressed, x: pressed.x + 1.0 })
  mouse.lift(tab)
  var expected = start_of("borrowed-time")
  expected.board.put(cell("E7"), none)
  expect design_on(tab) == expected
}

test "the cell that's held stays under the pointer, all through a crash and its replay" {
  set_time_limit(2m)
  is_zoomed = each(false, true)
  tab = open_page("/#borrowed-time", frame_rate: 4)
  if is_zoomed { tab.double_click(pegboard) }
  wait(1s)
  tab.click("Bowl")
  mouse.press(tab, "I6")
  pressed = tab.bounding_box(pegboard)
  tab.press("s")
  var has_replayed = false
  for _ in 0..21 {
    wait(1s)
    if tab.is_visible("Slow replay") { has_replayed = true }
    expect tab.bounding_box(pegboard) == pressed

    // This is the cursor's outline, which shows even where the film has dimmed the board.
    expect color_near(tab, "I6", 0.0, 29.0).b > 110
  }

  expect has_replayed and not tab.is_visible("Slow replay")
}
