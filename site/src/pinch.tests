// Two fingers on the board, with a tool that builds.
import random
import test_tabs { BoundingBox, BrowserTab, css, wait }

import ./benches/catalog
import ./building/tool { Tool }
import ./page_tests/helpers/tabs { open_page, phone }
import ./pages { design_on, on_canvas, pegboard, point_at_cell, press_through, readout, tick }
import ./rules/samples { cell }

with test_tabs

fn touch(tab: BrowserTab, name: Str, finger: Int = 1) {
  (x, y) = on_canvas(tab, name, 0.0, 0.0)
  tab.finger_down(pegboard, x, y, finger: finger)
}

fn slide(tab: BrowserTab, name: Str, finger: Int = 1) {
  (x, y) = on_canvas(tab, name, 0.0, 0.0)
  tab.finger_move(pegboard, x, y, finger: finger)
}

// Unlike the canvas, this stays where it is as the picture is zoomed.
const frame = css(".zoomable-frame")

test "a pinch zooms, and leaves the tool, the run and the steps of Undo as they were" {
  set_time_limit(2m)
  tab = open_page("/#workshop", screen: phone, frame_rate: 10)
  whole = tab.bounding_box(pegboard).width
  (g4, k4) = (on_canvas(tab, "G4", 0.0, 0.0), on_canvas(tab, "K4", 0.0, 0.0))
  tab.click("Run")
  for tool in ["Ramp", "Eraser"] {
    if tab.is_enabled("Show all") { tab.click("Show all") }
    tab.click(tool)
    touch(tab, "H4")
    touch(tab, "J4", finger: 2)
    tab.finger_move(frame, g4.0, g4.1)
    tab.finger_move(frame, k4.0, k4.1, finger: 2)
    for finger in [1, 2] { tab.finger_up(finger: finger) }
    expect 1.9 < tab.bounding_box(pegboard).width / whole < 2.1
    expect tab.texts(css(".tool[aria-pressed=true]")) == [tool] and tab.is_disabled("Undo")
    pinched_on = tick(tab)
    wait(1s)
    expect tick(tab) > pinched_on
  }

  touch(tab, "H4")
  tab.finger_up()
  var expected = catalog.workshop.start
  expected.board.put(cell("H4"), none)
  expect design_on(tab) == expected
}

test "a second finger drops the first one's drag, and nothing is built until both have lifted" {
  tab = open_page("/#workshop", screen: phone, frame_rate: 10)
  touch(tab, "A3")
  slide(tab, "C3")
  touch(tab, "C8", finger: 2)
  tab.finger_up(finger: 2)
  slide(tab, "E3")
  tab.finger_up()
  expect design_on(tab) == catalog.workshop.start and tab.is_disabled("Undo")
  touch(tab, "A3")
  slide(tab, "C3")
  tab.finger_up()
  expect readout(tab, "B3") == "B3: Ramp, 1 tick, right"
}

// Two fingers land, and then up to three move, lift and land at random. Returns where the picture
// was after each step.
fn wander(tab: BrowserTab, seed: u64) -> List<BoundingBox> {
  var rng = random.new(seed), down = List<Int>(), pictures = List<BoundingBox>()
  for step in 0..14 {
    (x, y) = (40.0 + F64(rng.below(280)), 30.0 + F64(rng.below(190)))
    finger = if step < 2 { step + 1 } else { 1 + rng.below(3) }
    if not down.has(finger) {
      tab.finger_down(frame, x, y, finger: finger)
      down.push(finger)
    } else if down.size > 1 and rng.below(4) == 0 {
      tab.finger_up(finger: finger)
      down.retain(other => other != finger)
    } else {
      tab.finger_move(frame, x, y, finger: finger)
    }

    pictures.push(tab.bounding_box(pegboard))
  }

  if seed % 3 == 0 {
    tab.cancel_touch()
  } else {
    for finger in down { tab.finger_up(finger: finger) }
  }

  pictures
}

test "with any tool, several fingers move the picture as they do with Look, and build nothing" {
  set_time_limit(4m)
  tab = open_page("/#workshop", screen: phone, frame_rate: 10)
  for tool in Tool.all.filter(it => it != :look) {
    var ways = List<List<BoundingBox>>()
    for held in [Tool.look, tool] {
      if tab.is_enabled("Show all") { tab.click("Show all") }
      tab.click("Zoom in")
      tab.click(held.title)
      ways.push(wander(tab, u64(Int(tool))))
    }

    expect tab.is_disabled("Undo") and ways[0].any(box => box.width != ways[0][0].width)
    for step, box in ways[1] {
      wanted = ways[0][step]
      expect [box.x - wanted.x, box.y - wanted.y, box.width - wanted.width].all(
        it => it.abs() < 0.5
      )
    }
  }

  touch(tab, "H5")
  tab.finger_up()
  expect tab.is_enabled("Undo")
}

test "the mouse and the keys build nothing while a finger of a pinch is still down" {
  tab = open_page("/#workshop", screen: phone, frame_rate: 10)
  touch(tab, "H4")
  touch(tab, "J4", finger: 2)
  tab.finger_up()
  press_through(tab, ["A3", "C3"])
  tab.pointer_up()
  for key in ["enter", "shift+right"] { tab.press_in(pegboard, key) }
  tab.finger_up(finger: 2)
  expect tab.is_disabled("Undo")
}

test "two fingers neither drop a drag by the mouse or the keys, nor move the picture under it" {
  set_time_limit(2m)
  is_by_keys = each(false, true)
  tab = open_page("/#workshop", screen: phone, frame_rate: 10)
  whole = tab.bounding_box(pegboard)
  point_at_cell(tab, "A3")
  tab.focus(pegboard)
  if is_by_keys { tab.key_down("shift") } else { tab.pointer_down() }
  if is_by_keys { tab.press("right") } else { point_at_cell(tab, "B3") }
  touch(tab, "H4")
  touch(tab, "J4", finger: 2)
  slide(tab, "N6", finger: 2)
  if is_by_keys { tab.press("right") } else { point_at_cell(tab, "C3") }
  tab.finger_up()
  if is_by_keys { tab.key_up("shift") } else { tab.pointer_up() }
  tab.finger_up(finger: 2)
  var expected = catalog.workshop.start
  for name in ["A3", "B3", "C3"] { expected.board.put(cell(name), :chute(:ramp, :right)) }
  expect tab.bounding_box(pegboard) == whole and design_on(tab) == expected
}
