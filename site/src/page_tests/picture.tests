// The marbles, the screw and the rockers, read back from the canvas. Tests that ask for less motion
// do so to have a run wait on tick 90, and the camera stay put.
import math { pi }
import test_tabs { BrowserTab, TestColor, open_tab, wait }

import ../benches/showpieces
import ../picture/layout
import ../picture/motion { moment_of_impact, positions, resting_positions }
import ../picture/point { Point }
import ../rules/design { Design }
import ../rules/samples { crossed_board, machine_for, run_until }
import ./helpers/pages { color_near, figures, is_bright, pegboard, slider, step_to }
import ./helpers/tabs { link_to, open_page, sharp }

with test_tabs

test "a marble is drawn in the cell that it has reached" {
  // A shared machine opens on tick 90. Marbles go down through the crossing on ticks 90, 96 and so
  // on, and across it one tick before each of those.
  tab = open_tab(link_to(Design { board: crossed_board(:ramp) }))
  tab.click("Pause")
  step_to(tab, 94)
  expect not is_bright(color_near(tab, "B2", 0.0, 0.0))
    and not is_bright(color_near(tab, "B3", 0.0, 0.0))
  step_to(tab, 95)
  expect is_bright(color_near(tab, "B3", 0.0, 0.0)) and is_bright(color_near(tab, "B2", 0.0, 0.0))
}

test "the screw is drawn turning, once in each beat" {
  tab = open_tab("/#workshop")

  // No marble gets this high in the first few ticks. The points are beside the shaft.
  var looks = List<List<Bool>>()
  for wanted in 1..=4 {
    step_to(tab, wanted)
    looks.push(List.filled_by(8, step => is_bright(color_near(tab, "A3", -66.0, 8.0 * F64(step)))))
  }

  expect looks[0] != looks[1] and looks[1] != looks[2] and looks[3] == looks[0]
}

test "a rocker's arrow points the way that its next marble will go" {
  tab = open_tab(link_to(Design { board: crossed_board(:ramp) }))
  tab.click("Pause")

  // On tick 95, a marble has just gone down.
  step_to(tab, 95)
  expect is_bright(color_near(tab, "B1", 13.0, 0.0))
    and not is_bright(color_near(tab, "B1", 0.0, 13.0))
  tab.click("Stop")
  wait(50ms)
  expect is_bright(color_near(tab, "B1", 0.0, 13.0))
    and not is_bright(color_near(tab, "B1", 13.0, 0.0))
}

test "a near miss lights its crossing, and adds 10 points" {
  // The near misses come on ticks 42, 48 and so on, which makes 9 by tick 90.
  tab = open_tab(link_to(Design { board: crossed_board(:ramp) }))
  tab.click("Pause")
  step_to(tab, 95)
  expect figures(tab)[..3] == ["95", "9", "90"] and color_near(tab, "B3", 0.0, -20.0).r < 40
  step_to(tab, 96)
  expect figures(tab)[..3] == ["96", "10", "100"] and color_near(tab, "B3", 0.0, -20.0).r > 80
}

fn colors_at(tab: BrowserTab, points: [Point]) -> List<TestColor> {
  wait(200ms)
  scale = tab.bounding_box(pegboard).width / layout.width
  points.map(point => tab.color_at(pegboard, point.x * scale, point.y * scale))
}

// A marble is pale near its highlight, so this looks a little way from there.
fn marbles_at(tab: BrowserTab, centers: [Point]) -> List<TestColor> {
  colors_at(tab, centers.map(center => center.plus(Point { x: 2.5, y: 2.5 })))
}

fn difference(a: TestColor, b: TestColor) -> Int {
  (a.r - b.r).abs() + (a.g - b.g).abs() + (a.b - b.b).abs()
}

// A marble's shading moves by part of a pixel as it rolls, so this goes by hue alone.
fn has_same_hue(a: TestColor, b: TestColor) -> Bool {
  apart = (angle_of(a) - angle_of(b)).abs()
  min(apart, 360.0 - apart) < 2.0
}

fn angle_of(color: TestColor) -> F64 {
  (3.0.sqrt() * F64(color.g - color.b)).atan2(F64(2 * color.r - color.g - color.b)) * 180.0 / pi
}

// The tray's groove is dark, and a marble is bright and strongly colored.
fn is_marble(color: TestColor) -> Bool {
  brightest = max(color.r, max(color.g, color.b))
  brightest > 150 and brightest - min(color.r, min(color.g, color.b)) > 80
}

fn stop_and_look(tab: BrowserTab) -> List<TestColor> {
  tab.click("Stop")
  marbles_at(tab, resting_positions(36))
}

test "the tray shows just the machine's marbles, and no two in one color" {
  set_time_limit(2m)
  for marble_count in [12, 35, 36] {
    link = link_to(Design { ..showpieces.loom.start, marble_count })
    tab = open_page(link, screen: sharp, frame_rate: 10, wants_less_motion: true)
    colors = stop_and_look(tab)
    for place, color in colors { expect is_marble(color) == (place < marble_count) }
    for place, color in colors[..marble_count] {
      for other in colors[..place] { expect difference(color, other) >= 16 }
    }

    tab.close()
  }
}

test "a run draws all 36 marbles where they are, each still in its own color" {
  set_time_limit(2m)
  link = link_to(showpieces.loom.start)
  tab = open_page(link, screen: sharp, frame_rate: 10, wants_less_motion: true)
  tab.click("One tick")

  // By now the marbles have overtaken each other, and some are in each part of the machine.
  expect figures(tab)[0] == "91" and not figures(tab).has("0")
  run = run_until(machine_for(showpieces.loom.start.board), 91)
  colors = marbles_at(tab, positions(run.machine, run.state, 0.5))
  for marble, own in stop_and_look(tab) {
    expect is_marble(colors[marble]) and has_same_hue(colors[marble], own)
  }
}

test "looking back draws all 36 marbles where they were" {
  set_time_limit(2m)
  link = link_to(showpieces.loom.start)
  tab = open_page(link, screen: sharp, frame_rate: 10, wants_less_motion: true)
  tab.type(slider, "61")
  run = run_until(machine_for(showpieces.loom.start.board), 61)
  colors = marbles_at(tab, positions(run.machine, run.state, 0.5))
  for marble, own in stop_and_look(tab) {
    expect is_marble(colors[marble]) and has_same_hue(colors[marble], own)
  }
}

test "a crash leaves the two marbles that had it in the crossing, with a ring round each" {
  set_time_limit(2m)
  link = link_to(Design { board: crossed_board(:ramp), beat: 2 })
  tab = open_page(link, screen: sharp, frame_rate: 10, wants_less_motion: true)
  wait(8s)

  // The second marble came from the right, and the third from above.
  run = run_until(machine_for(crossed_board(:ramp), beat: 2), 99)
  points = positions(run.machine, run.state, moment_of_impact)
  beside = points.map(point => point.plus(Point { x: 11.7, y: -11.7 }))
  rings = colors_at(tab, beside).map(color => (color.r, color.g, color.b) == (255, 92, 77))
  expect rings == List.filled_by(36, marble => marble == 1 or marble == 2)
  colors = marbles_at(tab, points)
  resting = stop_and_look(tab)
  for marble in [1, 2] { expect has_same_hue(colors[marble], resting[marble]) }
}
