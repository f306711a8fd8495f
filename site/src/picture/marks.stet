// Draws what a builder needs to see: the cursor, and whatever keeps the track from being closed.
import browser

import ../rules/grid { Cell, first_cell }
import ../rules/track { Fault }
import ./layout { cell_size, center_of, edge_of }
import ./pen { Pen, alarm, cream, fill_disc, groove, stroke_path, stroke_ring, trace_tile, write }
import ./point { Point }

pub fn draw_cursor(pen: Pen, cell: Cell) {
  trace_tile(pen, center_of(cell), cell_size - 2.0)
  pen.fill_style = "rgb(255 255 255 / 0.1)"
  pen.fill()
  stroke_path(pen, cream, 2.0)
}

pub fn draw_fault(pen: Pen, fault: Fault) {
  center = place_of(fault)
  stroke_ring(pen, center, 16.0, "rgb(255 92 77 / 0.45)", 4.0)
  fill_disc(pen, center, 11.0, alarm)
  write(pen, "!", center, 16, groove)
}

fn place_of(fault: Fault) -> Point {
  match fault {
    :no_first_piece => edge_of(first_cell, :left)
    :loose_end(cell, exit) => edge_of(cell, exit)
    :head_on(cell) => center_of(cell)
  }
}
