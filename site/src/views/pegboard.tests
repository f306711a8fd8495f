import test_tabs { open_tab, wait }

import ../page_tests/helpers/pages { color_near, figures, is_bright, step_to }
import ../page_tests/helpers/tabs { link_to, open_page }
import ../rules/design { Design }
import ../rules/samples { crossed_board }

with test_tabs

test "a marble is drawn in the cell that it has reached" {
  // A shared machine opens on tick 90. Marbles go down through the crossing on ticks 90, 96 and so
  // on, and across it one tick before each of those.
  tab = open_tab(link_to(Design { board: crossed_board(:ramp) }))
  tab.click("Pause")
  step_to(tab, 94)
  expect not is_bright(color_near(tab, "B2", 0.0, 0.0))
    and not is_bright(color_near(tab, "B3", 0.0, 0.0))
  step_to(tab, 95)
  expect is_bright(color_near(tab, "B3", 0.0, 0.0)) and is_bright(color_near(tab, "B2", 0.0, 0.0))
}

test "the screw is drawn turning, once in each beat" {
  tab = open_tab("/#workshop")

  // No marble gets this high in the first few ticks. The points are beside the shaft.
  var looks = List<List<Bool>>()
  for wanted in 1..=4 {
    step_to(tab, wanted)
    looks.push(List.filled_by(8, step => is_bright(color_near(tab, "A3", -66.0, 8.0 * F64(step)))))
  }

  expect looks[0] != looks[1] and looks[1] != looks[2] and looks[3] == looks[0]
}

test "a rocker's arrow points the way that its next marble will go" {
  tab = open_tab(link_to(Design { board: crossed_board(:ramp) }))
  tab.click("Pause")

  // On tick 95, a marble has just gone down.
  step_to(tab, 95)
  expect is_bright(color_near(tab, "B1", 13.0, 0.0))
    and not is_bright(color_near(tab, "B1", 0.0, 13.0))
  tab.click("Stop")
  wait(50ms)
  expect is_bright(color_near(tab, "B1", 0.0, 13.0))
    and not is_bright(color_near(tab, "B1", 13.0, 0.0))
}

test "the replay draws the marbles coming together, and leaves them touching" {
  // With less motion the camera stays put. The two marbles meet at B3, from above and from the
  // right.
  tab = open_page(link_to(Design { board: crossed_board(:ramp), beat: 2 }), wants_less_motion: true)
  tab.click("Replay the crash")
  wait(3600ms)
  expect is_bright(color_near(tab, "B2", 0.0, 0.0))
    and not is_bright(color_near(tab, "B3", 0.0, -18.0))
  wait(3s)
  expect is_bright(color_near(tab, "B3", 0.0, -18.0))
    and is_bright(color_near(tab, "B3", 18.0, 0.0))
  expect not is_bright(color_near(tab, "B2", 0.0, -8.0))
}

test "the replay closes in on the crash, and dims the rest of the board" {
  tab = open_page(link_to(Design { board: crossed_board(:ramp), beat: 2 }), frame_rate: 10)
  tab.click("Replay the crash")
  wait(5200ms)

  // Enlarged 2.2 times, the upper of the two marbles covers this bare part of the board.
  expect is_bright(color_near(tab, "F6", -17.0, -29.0))
  wait(2s)
  expect not is_bright(color_near(tab, "F6", -17.0, -29.0))
  dimmed = color_near(tab, "M3", 20.0, 20.0)
  tab.click("Stop")
  wait(200ms)
  expect dimmed.g < color_near(tab, "M3", 20.0, 20.0).g - 15
}

test "a near miss lights its crossing, and adds 10 points" {
  // The near misses come on ticks 42, 48 and so on, which makes 9 by tick 90.
  tab = open_tab(link_to(Design { board: crossed_board(:ramp) }))
  tab.click("Pause")
  step_to(tab, 95)
  expect figures(tab)[..3] == ["95", "9", "90"] and color_near(tab, "B3", 0.0, -20.0).r < 40
  step_to(tab, 96)
  expect figures(tab)[..3] == ["96", "10", "100"] and color_near(tab, "B3", 0.0, -20.0).r > 80
}

test "a crossing's diamond is gold for a gap of 1, gray for more, and red for a crash" {
  for (design, expected) in [
    (Design { board: crossed_board(:ramp) }, (255, 212, 94)),
    (Design { board: crossed_board(:zigzag) }, (185, 205, 209)),
    (Design { board: crossed_board(:ramp), beat: 2 }, (255, 92, 77)),
  ] {
    tab = open_tab(link_to(design))
    if design.beat == 3 {
      tab.click("Pause")
      step_to(tab, 95)
    }

    wait(50ms)
    color = color_near(tab, "B3", 21.0 + 7.5, 21.0)
    expect (color.r, color.g, color.b) == expected
    tab.close()
  }
}
