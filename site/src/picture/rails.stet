// Draws the pieces.
import browser
import math { pi }

import ../rules/grid { Cell }
import ../rules/piece { Chute }
import ./layout { center_of }
import ./pen {
  Pen, brass, cream, dark_brass, fill_disc, fill_glow, groove, shadow, stroke_line, stroke_path,
  stroke_ring, trace_tile, write,
}
import ./point { Point }
import ./way { Way }

const gauge = 17.0
const wire = 2.6

table color_of(kind: Chute) -> Str {
  :ramp   => brass
  :zigzag => "#6fdcb8"
  :spiral => "#c3a6ff"
  :bowl   => "#7cc4ff"
}

// `fixed_rails` are the machine's own, which the pieces' rails may join.
pub fn draw_pieces(pen: Pen, ways: [Way], fixed_rails: [List<Point>]) {
  for way in ways { draw_plate(pen, way) }
  draw_rails(pen, ways.flat_map(rails_of) + fixed_rails)
  for way in ways { draw_details(pen, way) }
}

// The lines make one path, so that those which meet open into one another.
fn draw_rails(pen: Pen, lines: [List<Point>]) {
  pen.begin_path()
  for line in lines {
    pen.move_to(line[0].x, line[0].y)
    for point in line[1..] { pen.line_to(point.x, point.y) }
  }

  pen.save()
  pen.shadow_color = shadow
  pen.shadow_offset_x = 2.0 * pen.get_transform().a
  pen.shadow_offset_y = 4.0 * pen.get_transform().a
  stroke_path(pen, brass, gauge)
  pen.restore()
  stroke_path(pen, groove, gauge - 2.0 * wire)
}

// The stretches of a way that are ordinary rail. The slow pieces draw the rest themselves.
fn rails_of(way: Way) -> List<List<Point>> {
  match way.piece {
    :chute(:zigzag, _) => []
    :chute(:spiral | :bowl, _) => [way.line(from: way.middle())]
    else => [way.line()]
  }
}

// What lies under a piece's rails.
fn draw_plate(pen: Pen, way: Way) {
  center = center_of(way.cell)
  match way.piece {
    :chute(:zigzag, _) => draw_tile(pen, center, "#17564c", "#2c8a76")
    :crossing => draw_warning_tile(pen, center)
    :rocker(_) => draw_tile(pen, center, "#5a4020", dark_brass)
    else => {}
  }
}

fn draw_tile(pen: Pen, center: Point, color: Str, rim: Str) {
  trace_tile(pen, center, 50.0)
  pen.fill_style = color
  pen.fill()
  stroke_path(pen, rim, 1.5)
}

// A crossing has the red and white stripes of a level crossing's gates.
fn draw_warning_tile(pen: Pen, center: Point) {
  draw_tile(pen, center, "#e8dcc2", "#7c241d")
  pen.save()
  pen.clip()
  for stripe in -3..=3 {
    middle = center.plus(Point { x: F64(stripe) * 17.0, y: 0.0 })
    slant = Point { x: 30.0, y: -30.0 }
    stroke_line(pen, [middle.minus(slant), middle.plus(slant)], "#c63d31", 6.5)
  }

  pen.restore()
}

fn draw_details(pen: Pen, way: Way) {
  :chute(kind, _) = way.piece else return
  match kind {
    :ramp => return draw_chevron(pen, way)
    :zigzag => draw_groove(pen, way.line(), color_of(kind), 10.0)
    :spiral => draw_spiral(pen, way)
    :bowl => draw_bowl(pen, way)
  }

  draw_ticks(pen, way.cell, kind)
}

// The number on a slow piece's upper left corner.
pub fn draw_ticks(pen: Pen, cell: Cell, kind: Chute) {
  badge = center_of(cell).plus(Point { x: -20.0, y: -20.0 })
  fill_disc(pen, badge, 8.0, color_of(kind))
  write(pen, "{kind.ticks}", badge, 12, groove)
}

fn draw_chevron(pen: Pen, way: Way) {
  tip = way.point(0.55)
  back = way.point(0.47).minus(tip)
  barbs = [tip.plus(back.turned(pi / 4.5)), tip, tip.plus(back.turned(-pi / 4.5))]
  stroke_line(pen, barbs, dark_brass, 1.8)
}

fn draw_groove(pen: Pen, line: [Point], color: Str, width: F64) {
  stroke_line(pen, line, color, width)
  stroke_line(pen, line, groove, width - 4.0)
}

fn draw_spiral(pen: Pen, way: Way) {
  center = center_of(way.cell)
  fill_disc(pen, center, 26.0, "#382a63")
  stroke_ring(pen, center, 26.0, "#6a55ab", 1.5)
  stroke_line(pen, way.line(to: way.middle()), color_of(:spiral), 3.2)
  fill_disc(pen, center, 3.5, cream)
}

fn draw_bowl(pen: Pen, way: Way) {
  center = center_of(way.cell)
  fill_glow(pen, center, 27.0, "#06182b", "#3179bd")
  for radius in [11.0, 19.0] {
    stroke_ring(pen, center, radius, "rgb(255 255 255 / 0.16)", 1.0)
  }

  stroke_ring(pen, center, 27.0, color_of(:bowl), 2.5)
  fill_disc(pen, center, 5.5, "black")
}
