// Opens the page on a chosen device.
import test_tabs { BoundingBox, BrowserTab, open_blank_tab }

import ../../rules/code
import ../../rules/design { Design }

// A touch screen has larger buttons, as well as fingers.
pub data Screen { width: Int, height: Int, has_touch: Bool = false, pixel_ratio: F64 = 1.0 }

pub const desktop = Screen { width: 1280, height: 800 }
pub const touch_desktop = Screen { ..desktop, has_touch: true }
pub const phone = Screen { width: 390, height: 844, has_touch: true }

// On this one, a pixel is close to the point that's asked for.
pub const sharp = Screen { ..desktop, pixel_ratio: 2.5 }

pub fn Screen.box(self) -> BoundingBox {
  BoundingBox { x: 0.0, y: 0.0, width: F64(@width), height: F64(@height) }
}

// This is `open_tab` with the device set up first. Fewer frames a second make a test quicker, and
// tabs share their storage unless they name different browsers.
pub fn open_page(
  address: Str,
  screen: Screen? = none,
  frame_rate: Int? = none,
  wants_less_motion: Bool = false,
  browser: Str = "tab",
) -> BrowserTab {
  tab = open_blank_tab(browser: browser)
  if screen is some(chosen) {
    if chosen.has_touch { tab.add_touch_screen() }
    tab.resize(chosen.width, chosen.height, pixel_ratio: chosen.pixel_ratio)
  }

  if frame_rate is some(rate) { tab.set_frame_rate(rate) }
  if wants_less_motion { tab.set_reduced_motion(true) }
  tab.visit(address)
  tab
}

// The address of a shared machine, with no moment.
pub fn link_to(design: Design) -> Text { "/#{code.encode(design)}" }
