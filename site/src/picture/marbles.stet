// Draws the marbles. Each has a color of its own, and they start as a rainbow.
import browser

import ./layout { marble_radius }
import ./pen { Pen, fill_disc, shadow, trace_circle }
import ./point { Point }

pub fn draw_marbles(pen: Pen, centers: [Point]) {
  for center in centers {
    fill_disc(pen, center.plus(Point { x: 2.5, y: 4.0 }), marble_radius, shadow)
  }

  for marble, center in centers { draw_marble(pen, center, 20 + 345 * marble / centers.size) }
}

fn draw_marble(pen: Pen, center: Point, hue: Int) {
  light = center.minus(Point { x: 4.0, y: 4.5 })
  glass = pen.create_radial_gradient(light.x, light.y, 1, center.x, center.y, marble_radius)
  glass.add_color_stop(0, "oklch(0.94 0.08 {hue})")
  glass.add_color_stop(0.45, "oklch(0.75 0.19 {hue})")
  glass.add_color_stop(1, "oklch(0.5 0.17 {hue})")
  trace_circle(pen, center, marble_radius)
  pen.fill_style = glass
  pen.fill()
  fill_disc(pen, light, 2.2, "rgb(255 255 255 / 0.9)")
}
