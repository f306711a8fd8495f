// Reads the page, and works its controls.
import test_tabs { BoundingBox, BrowserTab, TestColor, becomes_true, css, wait }

import ../../picture/layout
import ../../rules/code
import ../../rules/design { Design }
import ../../rules/samples { cell }

pub const pegboard = css("canvas")

// Unlike the canvas, this stays where it is as the picture is zoomed.
pub const board_frame = css(".zoomable-frame")

pub const slider = css("input[type=range]")

pub fn verdict(tab: BrowserTab) -> List<Text> { tab.texts(css(".verdict h3, .verdict p")) }

// How many wax seals are stamped on the board, and how many are beside the verdict.
pub fn wax_seals(tab: BrowserTab) -> (Int, Int) {
  (tab.count(css(".pegboard .wax-seal")), tab.count(css(".verdict .wax-seal")))
}

// The tick, the near misses and the points, and then the marbles in the screw, track and tray.
pub fn figures(tab: BrowserTab) -> List<Text> { tab.texts(css(".figures dd")) }

pub fn tick(tab: BrowserTab) -> Int {
  figures(tab)[0].replace(",", "").to_int() else panic("the tick isn't a number")
}

pub fn skip_to_verdict(tab: BrowserTab) {
  tab.click("Skip to the verdict")
  expect becomes_true(10s, () => not tab.is_visible("Skipping ahead…"))
}

// A setting's list keeps the focus after a choice, and takes letters for itself. So this first
// moves the focus to Share, which is always there and never disabled. Nothing is shared.
pub fn press_shortcut(tab: BrowserTab, keys: Str) { tab.press_in("Share", keys) }

pub fn toasts(tab: BrowserTab) -> List<Text> {
  tab.texts(css(".toast")).map(text => text.replace(" ×", ""))
}

pub fn title(tab: BrowserTab) -> Text { tab.texts(css(".brief h2")).join("") }

// Presses Share, and returns what follows the # in its link.
pub fn share(tab: BrowserTab) -> Text {
  tab.click("Share")
  link = tab.copied() else panic("nothing was copied")
  link.cut('#').1 else panic("the link has no #")
}

// The design that's on the pegboard, read back from the link that the page shares.
pub fn design_on(tab: BrowserTab) -> Design {
  code.decode(share(tab).cut('/').0) else panic("the link holds no design")
}

// Where a point is on the canvas, given in the picture's units from the center of a cell.
pub fn on_canvas(tab: BrowserTab, name: Str, x: F64, y: F64) -> (F64, F64) {
  scale = tab.bounding_box(pegboard).width / layout.width
  center = layout.center_of(cell(name))
  ((center.x + x) * scale, (center.y + y) * scale)
}

pub fn color_near(tab: BrowserTab, name: Str, x: F64, y: F64) -> TestColor {
  (left, top) = on_canvas(tab, name, x, y)
  tab.color_at(pegboard, left, top)
}

pub fn slide_to(tab: BrowserTab, wanted: Int) { tab.type(slider, "{wanted}") }

// The slider's first tick, the one that it's on, and its last.
pub fn slider_ticks(tab: BrowserTab) -> List<Int?> {
  [tab.attribute(slider, "min"), tab.value(slider), tab.attribute(slider, "max")].map(
    text => (try text).to_int()
  )
}

pub fn is_looking_back(tab: BrowserTab) -> Bool { tab.has_text(css(".rewind"), "Looking back") }

// A wreck dims the rest of the board, such as the corner by P1.
pub fn shows_wreck(tab: BrowserTab) -> Bool {
  wait(200ms)
  color_near(tab, "P1", 20.0, -20.0).g < 50
}

// A browser lays boxes out in 64ths of a pixel, so this allows for a few of those.
pub fn is_inside(box: BoundingBox, outer: BoundingBox) -> Bool {
  slack = 0.05
  box.x >= outer.x - slack
    and box.y >= outer.y - slack
    and box.x + box.width <= outer.x + outer.width + slack
    and box.y + box.height <= outer.y + outer.height + slack
}

pub fn step_to(tab: BrowserTab, wanted: Int) {
  for _ in tick(tab)..wanted { tab.click("One tick") }
  wait(50ms)
}

pub fn is_bright(color: TestColor) -> Bool { max(color.r, max(color.g, color.b)) > 150 }

// It leaves the focus on the board.
pub fn zoom_in(tab: BrowserTab) {
  tab.press_in(pegboard, "shift+tab")
  for key in ["+", "tab"] { tab.press(key) }
}
