// Draws the moving parts: the screw, its gear and the rockers.
import browser
import math { pi, tau }

import ../rules/board { Board }
import ../rules/grid { Cell, all_cells }
import ../rules/machine { State }
import ../rules/piece { Fork }
import ./layout { arrow_for, center_of, marble_radius, screw_foot }
import ./motion { screw_pitch }
import ./pen { Pen, brass, dark_brass, fill_disc, fill_shape, gold, groove, stroke_line }
import ./point { Point, eased }

const screw_top = 88.0
const blade_radius = 24.0
const shaft_radius = 5.0

// `turn` goes from 0 to 1 in each beat.
pub fn draw_screw(pen: Pen, turn: F64) {
  draw_gear(pen, screw_foot.plus(Point { x: 0.0, y: 6.0 }), turn * tau)
  pen.save()
  pen.begin_path()
  pen.round_rect(screw_foot.x - 29.0, screw_top, 58.0, screw_foot.y - screw_top - 8.0, 10.0)
  pen.fill_style = "#0a181d"
  pen.fill()
  pen.stroke_style = dark_brass
  pen.line_width = 3
  pen.stroke()
  pen.clip()
  draw_blades(pen, turn + 0.5, -1.0, "#5e441f")
  shaft = [screw_foot, Point { x: screw_foot.x, y: screw_top }]
  stroke_line(pen, shaft, "#56666b", 2.0 * shaft_radius)
  stroke_line(pen, shaft, "#93a5a9", 3.0)
  draw_blades(pen, turn, 1.0, brass)
  pen.restore()
}

// Draws the halves of the blade that are in front of the shaft, or with a `side` of -1 behind it.
// Each front half passes just under a pocket's marble.
fn draw_blades(pen: Pen, turn: F64, side: F64, color: Str) {
  for pocket in -2..11 {
    middle = screw_foot.y - (F64(pocket) + turn) * screw_pitch + marble_radius + 7.0
    upper = blade_edge(middle - 5.0, side)
    fill_shape(pen, upper + blade_edge(middle + 5.0, side).reversed(), color)
    if side > 0.0 { stroke_line(pen, upper, "#f7dfa8", 1.5) }
  }
}

fn blade_edge(middle: F64, side: F64) -> List<Point> {
  List.filled_by(9, step => {
    angle = (F64(step) / 8.0 - 0.5) * pi
    Point {
      x: screw_foot.x + side * blade_radius * angle.sin(),
      y: middle - screw_pitch * angle / tau,
    }
  })
}

fn draw_gear(pen: Pen, center: Point, angle: F64) {
  outline = List.filled_by(48, corner => {
    radius = if corner % 4 < 2 { 35.0 } else { 29.0 }
    center.plus(Point { x: radius, y: 0.0 }.turned(angle / 4.0 + tau * F64(corner) / 48.0))
  })

  fill_shape(pen, outline, dark_brass)
  fill_disc(pen, center, 22.0, "#5e441f")
  fill_disc(pen, center, 15.0, groove)
}

// Each rocker has an arrow that points the way that its next marble will go. Before a run there's
// no state, and none of them is tipped.
pub fn draw_rockers(pen: Pen, board: Board, state: read State?, fraction: F64) {
  for cell in all_cells {
    :rocker(fork) = board.at(cell) else continue
    tilt = if state is some(now) { tilt_of(now, cell, fraction) } else { 0.0 }
    draw_rocker(pen, center_of(cell), fork, tilt)
  }
}

// This is 0 for a rocker's first way and 1 for its second. It swings as a marble goes through.
fn tilt_of(state: State, cell: Cell, fraction: F64) -> F64 {
  is_swinging = state.marbles.any(spot => spot.cell() == cell)
  swing = if is_swinging { eased(fraction * 2.0 - 1.0) } else { 0.0 }
  if state.tipped[cell.index()] { 1.0 - swing } else { swing }
}

fn draw_rocker(pen: Pen, center: Point, fork: Fork, tilt: F64) {
  (first, second) = (arrow_for(fork.first), arrow_for(fork.second))

  // An arrow that swings between left and right goes by way of the bottom.
  angle = first.x.acos() + (second.x.acos() - first.x.acos()) * tilt
  corners = [Point { x: 22.0, y: 0.0 }, Point { x: -2.0, y: 7.0 }, Point { x: -2.0, y: -7.0 }]
  fill_disc(pen, center, 9.5, groove)
  fill_shape(pen, corners.map(corner => center.plus(corner.turned(angle))), gold)
  fill_disc(pen, center, 7.0, gold)
  fill_disc(pen, center, 2.5, groove)
}
