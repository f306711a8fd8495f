// Zooming by the buttons, the keys, a double click or a pinch.
import random
import test_tabs { BoundingBox, BrowserTab, css, open_tab, wait }

import ../benches/catalog
import ../building/tool { Tool }
import ../rules/samples { cell }
import ./helpers/pages {
  board_frame, design_on, is_inside, pegboard, skip_to_verdict, tick, verdict,
}
import ./helpers/pointers { finger, mouse, readout, second_finger, spread }
import ./helpers/tabs { Screen, open_page, phone }

with test_tabs

test "on a phone the page fits, and a tap finds its cell on a zoomed board" {
  tab = open_page("/#workshop", screen: Screen { ..phone, width: 360, height: 740 })
  expect not tab.overflows_horizontally(css("html"))
  whole = tab.bounding_box(pegboard).width
  tab.tap("Zoom in")
  wait(1s)
  expect tab.bounding_box(pegboard).width > 1.9 * whole
  tab.tap("Bowl")
  finger.tap(tab, "H6")
  expect tab.texts(css(".readout")) == ["H6: Bowl, 5 ticks, down"]
}

test "a double click with a tool builds twice, and doesn't zoom" {
  tab = open_tab("/#workshop")
  whole = tab.bounding_box(pegboard).width
  tab.double_click(pegboard)
  wait(1s)
  expect tab.bounding_box(pegboard).width == whole and tab.is_enabled("Undo")
  expect not tab.is_visible("Zoom out")
  tab.click("Look")
  tab.double_click(pegboard)
  wait(1s)
  expect tab.bounding_box(pegboard).width > whole and tab.is_visible("Zoom out")
}

test "a crash and a new bench are each shown whole" {
  tab = open_tab("/#borrowed-time")
  whole = tab.bounding_box(pegboard)
  for is_crash in [true, false] {
    tab.double_click(pegboard)
    wait(500ms)
    expect tab.bounding_box(pegboard) != whole
    if is_crash { tab.press("s") } else { tab.visit("/#workshop") }
    wait(500ms)
    expect tab.bounding_box(pegboard) == whole
    tab.press("escape")
  }
}

test "the board can be zoomed from the keyboard, as the help says" {
  tab = open_tab("/#workshop")
  whole = tab.bounding_box(pegboard)
  tab.press_in(pegboard, "shift+tab")
  tab.press("+")
  wait(1s)
  expect tab.bounding_box(pegboard).width > whole.width
  tab.press("0")
  wait(1s)
  expect tab.bounding_box(pegboard) == whole
}

test "a pinch zooms, and leaves the tool, the run and the steps of Undo as they were" {
  set_time_limit(2m)
  tab = open_page("/#workshop", screen: phone, frame_rate: 10)
  whole = tab.bounding_box(pegboard).width
  tab.click("Run")
  for tool in ["Ramp", "Eraser"] {
    if tab.is_enabled("Show all") { tab.click("Show all") }
    tab.click(tool)
    spread(tab, "H4", "J4", 2.0)
    expect 1.9 < tab.bounding_box(pegboard).width / whole < 2.1
    expect tab.texts(css(".tool[aria-pressed=true]")) == [tool] and tab.is_disabled("Undo")
    pinched_on = tick(tab)
    wait(1s)
    expect tick(tab) > pinched_on
  }

  finger.tap(tab, "H4")
  var expected = catalog.workshop.start
  expected.board.put(cell("H4"), none)
  expect design_on(tab) == expected
}

test "a pinch stops at three times the size, and the next bench is shown whole" {
  tab = open_page("/#workshop", screen: phone, frame_rate: 10)
  whole = tab.bounding_box(pegboard).width
  spread(tab, "H4", "J4", 5.0)
  expect (tab.bounding_box(pegboard).width / whole - 3.0).abs() < 0.001 and tab.is_disabled("Undo")
  tab.visit("/#plait")
  wait(1s)
  expect tab.bounding_box(pegboard).width == whole
  expect is_inside(tab.bounding_box(pegboard), tab.bounding_box(board_frame))
}

test "a pinch ends a replay and zooms, and replaying the crash undoes that zoom" {
  tab = open_page("/#one-tick-apart", screen: phone, frame_rate: 10)
  whole = tab.bounding_box(pegboard).width
  skip_to_verdict(tab)
  wait(2s)
  expect tab.is_visible("Slow replay")
  spread(tab, "H4", "J4", 2.0)
  expect not tab.is_visible("Slow replay")
  expect (tab.bounding_box(pegboard).width / whole - 2.0).abs() < 0.01
  expect verdict(tab)[0] == "Crash!" and tab.is_disabled("Undo")
  tab.click("Replay the crash")
  wait(1s)
  expect tab.bounding_box(pegboard).width == whole and tab.is_visible("Slow replay")
}

test "a second finger drops the first one's drag, and nothing is built until both have lifted" {
  tab = open_page("/#workshop", screen: phone, frame_rate: 10)
  finger.press_through(tab, ["A3", "C3"])
  second_finger.press(tab, "C8")
  second_finger.lift(tab)
  finger.move_to(tab, "E3")
  finger.lift(tab)
  expect design_on(tab) == catalog.workshop.start and tab.is_disabled("Undo")
  finger.drag_through(tab, ["A3", "C3"])
  expect readout(tab, "B3") == "B3: Ramp, 1 tick, right"
}

// Two fingers land, and then up to three move, lift and land at random. Returns where the picture
// was after each step.
fn wander(tab: BrowserTab, seed: u64) -> List<BoundingBox> {
  var rng = random.new(seed), down = List<Int>(), pictures = List<BoundingBox>()
  for step in 0..14 {
    (x, y) = (40.0 + F64(rng.below(280)), 30.0 + F64(rng.below(190)))
    number = if step < 2 { step + 1 } else { 1 + rng.below(3) }
    if not down.has(number) {
      tab.finger_down(board_frame, x, y, finger: number)
      down.push(number)
    } else if down.size > 1 and rng.below(4) == 0 {
      tab.finger_up(finger: number)
      down.retain(other => other != number)
    } else {
      tab.finger_move(board_frame, x, y, finger: number)
    }

    pictures.push(tab.bounding_box(pegboard))
  }

  if seed % 3 == 0 {
    tab.cancel_touch()
  } else {
    for number in down { tab.finger_up(finger: number) }
  }

  pictures
}

test "with any tool, several fingers move the picture as they do with Look, and build nothing" {
  set_time_limit(4m)
  tab = open_page("/#workshop", screen: phone, frame_rate: 10)
  for tool in Tool.all.filter(it => it != :look) {
    var ways = List<List<BoundingBox>>()
    for held in [Tool.look, tool] {
      if tab.is_enabled("Show all") { tab.click("Show all") }
      tab.click("Zoom in")
      tab.click(held.title)
      ways.push(wander(tab, u64(Int(tool))))
    }

    expect tab.is_disabled("Undo") and ways[0].any(box => box.width != ways[0][0].width)
    for step, box in ways[1] {
      wanted = ways[0][step]
      expect [box.x - wanted.x, box.y - wanted.y, box.width - wanted.width].all(
        it => it.abs() < 0.5
      )
    }
  }

  finger.tap(tab, "H5")
  expect tab.is_enabled("Undo")
}

test "the mouse and the keys build nothing while a finger of a pinch is still down" {
  tab = open_page("/#workshop", screen: phone, frame_rate: 10)
  finger.press(tab, "H4")
  second_finger.press(tab, "J4")
  finger.lift(tab)
  mouse.drag_through(tab, ["A3", "C3"])
  for key in ["enter", "shift+right"] { tab.press_in(pegboard, key) }
  second_finger.lift(tab)
  expect tab.is_disabled("Undo")
}

test "two fingers neither drop a drag by the mouse or the keys, nor move the picture under it" {
  set_time_limit(2m)
  is_by_keys = each(false, true)
  tab = open_page("/#workshop", screen: phone, frame_rate: 10)
  whole = tab.bounding_box(pegboard)
  mouse.move_to(tab, "A3")
  tab.focus(pegboard)
  if is_by_keys { tab.key_down("shift") } else { tab.pointer_down() }
  if is_by_keys { tab.press("right") } else { mouse.move_to(tab, "B3") }
  finger.press(tab, "H4")
  second_finger.press(tab, "J4")
  second_finger.move_to(tab, "N6")
  if is_by_keys { tab.press("right") } else { mouse.move_to(tab, "C3") }
  finger.lift(tab)
  if is_by_keys { tab.key_up("shift") } else { mouse.lift(tab) }
  second_finger.lift(tab)
  var expected = catalog.workshop.start
  for name in ["A3", "B3", "C3"] { expected.board.put(cell(name), :chute(:ramp, :right)) }
  expect tab.bounding_box(pegboard) == whole and design_on(tab) == expected
}
