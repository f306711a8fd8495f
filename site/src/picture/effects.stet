// Draws near misses as they come.
import browser
import math { tau }

import ../rules/grid { Cell }
import ../rules/scoring { points_per_near_miss }
import ./layout { center_of }
import ./pen { Pen, cream, fill_glow, gold, groove, stroke_line, write }
import ./point { Point }

// A near miss. Its age goes from 0 to 1 as it fades.
pub data Flash { cell: Cell, age: F64 }

pub fn draw_flash(pen: Pen, flash: Flash) {
  center = center_of(flash.cell)
  pen.global_alpha = 1.0 - flash.age
  fill_glow(pen, center, 44.0, "rgb(255 226 130 / 0.8)", "rgb(255 212 94 / 0)")
  draw_sparks(pen, center, 16.0 + 26.0 * flash.age.sqrt(), 8.0, cream)
  pen.global_alpha = min(1.0, 2.0 * (1.0 - flash.age))
  label = center.plus(Point { x: -36.0, y: -26.0 - 16.0 * flash.age })
  write(pen, "+{points_per_near_miss}", label.plus(Point { x: 1.0, y: 1.5 }), 17, groove)
  write(pen, "+{points_per_near_miss}", label, 17, gold)
  pen.global_alpha = 1
}

pub fn draw_sparks(pen: Pen, center: Point, radius: F64, length: F64, color: Str) {
  for spark in 0..12 {
    outward = Point { x: 1.0, y: 0.0 }.turned(tau * (F64(spark) + 0.5) / 12.0)
    reach = radius + if spark % 3 == 1 { length * 1.8 } else { length }
    ends = [center.plus(outward.times(radius)), center.plus(outward.times(reach))]
    stroke_line(pen, ends, color, 2.0)
  }
}
