// Draws all that stands still while a machine runs.
import browser

import ../rules/board { Board }
import ../rules/grid { Cell, all_cells, columns, rows }
import ../rules/track { reachable_lanes }
import ./layout {
  board_corner, cell_size, center_of, half_cell, height, screw_line, tray_line, width,
}
import ./pen { Pen, fill_disc, write }
import ./point { Point }
import ./rails { draw_pieces }
import ./way { ways_through }

pub fn draw_backdrop(pen: Pen, board: Board) {
  reached = Set.of(reachable_lanes(board).map(lane => lane.cell))
  ways = all_cells.flat_map(cell => ways_through(board, cell))
  pen.fill_style = "#10252c"
  pen.fill_rect(0, 0, width, height)
  draw_pegboard(pen)
  draw_holes(pen)
  draw_pieces(pen, ways.filter(way => not reached.has(way.cell)), [])

  // Pieces that no marble can reach are faded, by a veil of the board's own colors.
  pen.global_alpha = 0.5
  draw_pegboard(pen)
  pen.global_alpha = 1
  draw_labels(pen)
  draw_pieces(pen, ways.filter(way => reached.has(way.cell)), [tray_line, screw_line])
}

fn draw_pegboard(pen: Pen) {
  light = pen.create_radial_gradient(width * 0.5, 180, 60, width * 0.5, 260, width * 0.62)
  light.add_color_stop(0, "#2a535d")
  light.add_color_stop(1, "#19383f")
  pen.fill_style = light
  pen.begin_path()
  pen.round_rect(
    board_corner.x,
    board_corner.y,
    F64(columns) * cell_size,
    F64(rows) * cell_size,
    8.0,
  )
  pen.fill()
}

fn draw_holes(pen: Pen) {
  for cell in all_cells {
    hole = center_of(cell)
    fill_disc(pen, hole.plus(Point { x: 0.0, y: 1.2 }), 4.2, "rgb(255 255 255 / 0.26)")
    fill_disc(pen, hole, 4.0, "black")
  }
}

// The columns' letters and the rows' numbers, by which the page names a cell.
fn draw_labels(pen: Pen) {
  for column in 0..columns {
    cell = Cell { column, row: 0 }
    above = center_of(cell).minus(Point { x: 0.0, y: half_cell + 11.0 })
    write(pen, cell.name()[..1], above, 11, "#6f949b")
  }

  for row in 0..rows {
    beside =
      center_of(Cell { column: columns - 1, row }).plus(Point { x: half_cell + 12.0, y: 0.0 })
    write(pen, "{row + 1}", beside, 11, "#6f949b")
  }
}
