// Draws the ways by which two marbles came to crash. Each runs beside the rails, on its own side,
// so a stretch that they shared has both lines.
import browser
import math { pi }

import ../rules/board { Board }
import ../rules/trace { Trace, Trip }
import ./layout { marble_radius }
import ./pen { Pen, fill_disc, groove, stroke_line, stroke_ring, write }
import ./point { Point }
import ./rails { draw_ticks }
import ./way { Way }

// The verdict's key, in style.css, has the same lines. `offset` is to the right of a rolling
// marble.
table Role | letter: Str | color: Str | is_dashed: Bool | offset: F64 {
  leader   | "L"         | "#8ff3ff"  | false           | -14.0
  follower | "F"         | "#ff9de2"  | true            | 14.0
}

fn Role.trip(self, trace: Trace) -> read Trip {
  if self == :leader { trace.leader } else { trace.follower }
}

fn Role.set_dash(self, pen: Pen) {
  pen.set_line_dash(if @is_dashed { [9.0, 7.0] } else { [] })
}

pub fn draw_trails(pen: Pen, board: Board, trace: Trace) {
  pen.save()
  pen.line_cap = :butt
  for role in Role.all {
    line = line_beside(role.trip(trace), role.offset)
    role.set_dash(pen)
    stroke_line(pen, line, groove, 7.0)
    stroke_line(pen, line, role.color, 4.5)
  }

  pen.restore()

  // A slow piece's number goes back on top.
  for entry in trace.leader.entries + trace.follower.entries {
    if board.at(entry.lane.cell) is some(:chute(kind, _)) and kind != :ramp {
      draw_ticks(pen, entry.lane.cell, kind)
    }
  }
}

// It goes over each piece as if that were a ramp, and ends in the middle of the last.
fn line_beside(trip: Trip, offset: F64) -> List<Point> {
  var line = List<Point>()
  for index, entry in trip.entries {
    next = trip.entries.get(index + 1)
    (cell, heading) = (entry.lane.cell, entry.lane.heading)
    exit = next?.lane.heading else heading
    way = Way { cell, piece: :chute(:ramp, exit), heading, exit }
    for step in 0..=if next is none { 5 } else { 9 } {
      here = way.point(F64(step) / 10.0)
      ahead = way.point(F64(step) / 10.0 + 0.001)
      line.push(
        here.plus(ahead.minus(here).turned(pi / 2.0).times(offset / here.distance_to(ahead)))
      )
    }
  }

  line
}

// Rings and labels each of the two marbles that has begun its trip by `tick`.
pub fn mark_marbles(pen: Pen, trace: Trace, tick: Int, marbles: [Point]) {
  for role in Role.all {
    if tick < role.trip(trace).start() { continue }
    center = marbles[role.trip(trace).marble]
    stroke_ring(pen, center, marble_radius + 6.0, groove, 8.0)
    role.set_dash(pen)
    stroke_ring(pen, center, marble_radius + 6.0, role.color, 3.5)
    pen.set_line_dash([])
    label = center.plus(Point { x: 20.0, y: -22.0 })
    fill_disc(pen, label, 13.0, groove)
    fill_disc(pen, label, 11.0, role.color)
    write(pen, role.letter, label, 16, groove)
  }
}
