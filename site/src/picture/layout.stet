// Where everything is in the picture. Its units are scaled to fit the canvas.
import ../rules/grid { Cell, Direction, cell_at, columns, first_cell, last_cell, rows }
import ./point { Point, elbow }

pub const width = 1080.0
pub const height = 730.0
pub const cell_size = 60.0
pub const half_cell = cell_size / 2.0
pub const marble_radius = 12.5

// The top left corner of the first cell.
pub const board_corner = Point { x: 96.0, y: 24.0 }

pub const screw_foot = Point { x: 48.0, y: 682.0 }

// A marble's way up the screw and out of its spout.
pub const screw_line = elbow(
  screw_foot,
  Point { x: screw_foot.x, y: center_of(first_cell).y },
  edge_of(first_cell, :left),
  30.0,
)

// The tray, from the foot of the screw back to where marbles drop in.
pub const tray_line =
  elbow(screw_foot, Point { x: center_of(last_cell).x, y: 662.0 }, edge_of(last_cell, :down), 28.0)

pub fn center_of(cell: Cell) -> Point {
  board_corner.plus(Point { x: F64(cell.column) + 0.5, y: F64(cell.row) + 0.5 }.times(cell_size))
}

// The middle of one of a cell's sides.
pub fn edge_of(cell: Cell, side: Direction) -> Point {
  center_of(cell).plus(arrow_for(side).times(half_cell))
}

pub table arrow_for(direction: Direction) -> Point {
  :left  => Point { x: -1.0, y: 0.0 }
  :right => Point { x: 1.0, y: 0.0 }
  :down  => Point { x: 0.0, y: 1.0 }
}

pub fn cell_under(point: Point) -> Cell? {
  place = point.minus(board_corner).times(1.0 / cell_size)
  cell_at(try place.x.floor().to_int(), try place.y.floor().to_int())
}

pub fn nearest_cell(point: Point) -> Cell {
  place = point.minus(board_corner).times(1.0 / cell_size)
  Cell {
    column: place.x.floor().to_int_clamped(0, columns - 1),
    row: place.y.floor().to_int_clamped(0, rows - 1),
  }
}

test "a cell is found under its own center" (cell: Cell) {
  expect cell_under(center_of(cell)) == cell and nearest_cell(center_of(cell)) == cell
}

expect cell_under(Point { x: 90.0, y: 50.0 }) is none
