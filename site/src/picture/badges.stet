// Draws the leads that a run has measured, on the lower right corner of each crossing and join.
import browser
import math { tau }

import ../rules/junction { Junction, Side }
import ../rules/stopwatch { Lead }
import ./layout { center_of }
import ./pen { Pen, alarm, cream, fill_shape, gold, groove, write }
import ./point { Point }

// The badge has the least of the piece's leads, and an arrow from each side that leads by that.
pub fn draw_badge(pen: Pen, junction: Junction, leads: [Lead]) {
  least = leads.map(lead => lead.ticks).min() else return
  center = center_of(junction.cell).plus(Point { x: 21.0, y: 21.0 })
  color = match least {
    0 => alarm
    1 if not junction.is_join => gold
    else => "#b9cdd1"
  }

  for lead in leads {
    if lead.ticks == least { draw_arrow(pen, center, angle_from(lead.side)) }
  }

  // A crossing has a diamond, and a join has a square.
  tilt = if junction.is_join { tau / 8.0 } else { 0.0 }
  fill_shape(pen, polygon(center, 4, 14.0, tilt), groove)
  fill_shape(pen, polygon(center, 4, 12.0, tilt), color)
  write(pen, "{least}", center, 12, groove)
}

table angle_from(side: Side) -> F64 {
  :left  => 0.0
  :above => tau / 4.0
  :right => tau / 2.0
}

fn draw_arrow(pen: Pen, target: Point, angle: F64) {
  center = target.minus(Point { x: 20.0, y: 0.0 }.turned(angle))
  fill_shape(pen, polygon(center, 3, 11.5, angle), groove)
  fill_shape(pen, polygon(center, 3, 8.0, angle), cream)
}

// A regular shape, whose first corner points along `angle`.
fn polygon(center: Point, corners: Int, radius: F64, angle: F64) -> List<Point> {
  List.filled_by(corners, corner => {
    center.plus(Point { x: radius, y: 0.0 }.turned(angle + tau * F64(corner) / F64(corners)))
  })
}
