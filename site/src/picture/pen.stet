// The colors of the picture, and the few shapes that it's made of.
import browser
import math { tau }

import ./point { Point }

pub type Pen = CanvasRenderingContext2D

pub const brass = "#d9ae62"
pub const dark_brass = "#8a6630"
pub const groove = "#0c1a1f"
pub const shadow = "rgb(0 0 0 / 0.35)"
pub const cream = "#fbf1dc"
pub const gold = "#ffd45e"
pub const alarm = "#ff5c4d"

pub fn stroke_line(pen: Pen, line: [Point], color: Str, width: F64) {
  trace_line(pen, line)
  stroke_path(pen, color, width)
}

// Strokes whatever has just been traced.
pub fn stroke_path(pen: Pen, color: Str, width: F64) {
  pen.stroke_style = color
  pen.line_width = width
  pen.stroke()
}

pub fn fill_shape(pen: Pen, corners: [Point], color: Str) {
  trace_line(pen, corners)
  pen.fill_style = color
  pen.fill()
}

fn trace_line(pen: Pen, line: [Point]) {
  pen.begin_path()
  for point in line { pen.line_to(point.x, point.y) }
}

pub fn fill_disc(pen: Pen, center: Point, radius: F64, color: Str) {
  trace_circle(pen, center, radius)
  pen.fill_style = color
  pen.fill()
}

pub fn stroke_ring(pen: Pen, center: Point, radius: F64, color: Str, width: F64) {
  trace_circle(pen, center, radius)
  stroke_path(pen, color, width)
}

// A disc that shades from one color at its center to another at its rim.
pub fn fill_glow(pen: Pen, center: Point, radius: F64, inner: Str, outer: Str) {
  shading = pen.create_radial_gradient(center.x, center.y, 0, center.x, center.y, radius)
  shading.add_color_stop(0, inner)
  shading.add_color_stop(1, outer)
  trace_circle(pen, center, radius)
  pen.fill_style = shading
  pen.fill()
}

pub fn trace_circle(pen: Pen, center: Point, radius: F64) {
  pen.begin_path()
  pen.arc(center.x, center.y, radius, 0, tau)
}

pub fn trace_tile(pen: Pen, center: Point, size: F64) {
  pen.begin_path()
  pen.round_rect(center.x - size / 2.0, center.y - size / 2.0, size, size, 10.0)
}

pub fn write(pen: Pen, text: Str, center: Point, size: Int, color: Str) {
  pen.font = "700 {size}px system-ui, sans-serif"
  pen.text_align = :center
  pen.text_baseline = :middle
  pen.fill_style = color
  pen.fill_text(text, center.x, center.y + 0.5)
}
