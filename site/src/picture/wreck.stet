// Draws a crash, and picks out the two marbles that are about to have it.
import browser

import ./effects { draw_sparks }
import ./layout { height, marble_radius, width }
import ./pen { Pen, alarm, cream, fill_glow, gold, stroke_ring }
import ./point { Point }

// `burst` goes from 0 to 1 after the marbles meet, and is none before then.
pub data Wreck { first: Int, second: Int, burst: F64? }

pub fn draw_wreck(pen: Pen, wreck: Wreck, marbles: [Point]) {
  (first, second) = (marbles[wreck.first], marbles[wreck.second])
  middle = first.toward(second, 0.5)
  dim_all_but(pen, middle, first.distance_to(second) / 2.0 + 60.0)
  for center in [first, second] { stroke_ring(pen, center, marble_radius + 4.0, alarm, 2.5) }
  burst = wreck.burst else return
  pen.global_alpha = 1.0 - burst
  fill_glow(pen, middle, 30.0 + 70.0 * burst, cream, "rgb(255 92 77 / 0)")
  stroke_ring(pen, middle, 20.0 + 130.0 * burst.sqrt(), alarm, 5.0)
  pen.global_alpha = 1
  draw_sparks(pen, middle, 14.0 + 22.0 * burst.sqrt(), 9.0, gold)
}

fn dim_all_but(pen: Pen, center: Point, radius: F64) {
  shade = pen.create_radial_gradient(center.x, center.y, radius, center.x, center.y, radius + 140.0)
  shade.add_color_stop(0, "rgb(4 10 13 / 0)")
  shade.add_color_stop(1, "rgb(4 10 13 / 0.45)")
  pen.fill_style = shade
  pen.fill_rect(0, 0, width, height)
}
