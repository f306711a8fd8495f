// Draws the marbles. Each has a color of its own, and they start as a rainbow.
import browser

import ../rules/machine { MarbleCount }
import ./layout { marble_radius }
import ./pen { Pen, fill_disc, shadow, trace_circle }
import ./point { Point }

// A screen shows neighboring blues as almost the same, so the marbles take these shades in turn.
const shades = [0.81, 0.74, 0.67]

pub fn draw_marbles(pen: Pen, centers: [Point]) {
  claim draw_marble.calls.size == centers.size
  claim every marble, center in centers {
    draw_marble(center: center, hue: hue_of(marble, centers.size)) called
  }

  for center in centers {
    fill_disc(pen, center.plus(Point { x: 2.5, y: 4.0 }), marble_radius, shadow)
  }

  for marble, center in centers {
    draw_marble(pen, center, hue_of(marble, centers.size), shades[marble % shades.size])
  }
}

// In degrees round the color wheel.
fn hue_of(marble: Int, marble_count: Int) -> Int { 20 + 345 * marble / marble_count }

// A seal waits for every color to be back in its place, so no two may be alike, whichever way round
// the wheel they're compared.
pub proof fn no_two_marbles_share_a_hue(marble_count: MarbleCount, one: Int, other: Int) {
  require 0 <= one < other < marble_count
  claim 9 <= hue_of(other, marble_count) - hue_of(one, marble_count) <= 360 - 9
}

fn draw_marble(pen: Pen, center: Point, hue: Int, lightness: F64) {
  light = center.minus(Point { x: 4.0, y: 4.5 })
  glass = pen.create_radial_gradient(light.x, light.y, 1, center.x, center.y, marble_radius)
  glass.add_color_stop(0, "oklch(0.94 0.08 {hue})")
  glass.add_color_stop(0.45, "oklch({lightness} 0.19 {hue})")
  glass.add_color_stop(1, "oklch({lightness - 0.25} 0.17 {hue})")
  trace_circle(pen, center, marble_radius)
  pen.fill_style = glass
  pen.fill()
  fill_disc(pen, light, 2.2, "rgb(255 255 255 / 0.9)")
}
