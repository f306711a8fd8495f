// The pegboard's grid, and the ways that a marble can move on it.

pub const columns = 16
pub const rows = 10
pub const cell_count = columns * rows

// There is no `up`, because only the screw can lift a marble.
pub type Direction = left | right | down

pub table Direction.is_opposite(self, other: Direction) -> Bool {
  :left  | :right => true
  :right | :left  => true
  _      | _      => false
}

// Whether two marbles that go these ways cut across each other's paths.
pub fn Direction.cuts_across(self, other: Direction) -> Bool { (self == :down) != (other == :down) }

// A place for one piece. Columns count from the left and rows from the top, both from 0.
pub data Cell { column: Int, row: Int } where 0 <= column < columns and 0 <= row < rows

// The screw lets marbles out into the top left cell, and the tray takes them from the bottom right.
pub const first_cell = Cell { column: 0, row: 0 }
pub const last_cell = Cell { column: columns - 1, row: rows - 1 }

pub const all_cells: List<Cell> =
  List.filled_by(cell_count, index => Cell { column: index % columns, row: index / columns })

// Returns none for a place that's off the board.
pub fn cell_at(column: Int, row: Int) -> Cell? {
  if 0 <= column < columns and 0 <= row < rows { Cell { column, row } } else { none }
}

// The cell's position in reading order.
pub fn Cell.index(self) -> Int { @row * columns + @column }

pub fn Cell.neighbor(self, direction: Direction) -> Cell? {
  match direction {
    :left => cell_at(@column - 1, @row)
    :right => cell_at(@column + 1, @row)
    :down => cell_at(@column, @row + 1)
  }
}

// The cell that a marble has just left, if it comes into this one going `heading`.
pub fn Cell.behind(self, heading: Direction) -> Cell? {
  match heading {
    :left => @neighbor(:right)
    :right => @neighbor(:left)
    :down => cell_at(@column, @row - 1)
  }
}

// The name that people see, such as "C4": a letter for the column and a number for the row.
pub fn Cell.name(self) -> Text { "{Char(u8(@column + 65))}{@row + 1}" }

expect first_cell.name() == "A1" and last_cell.name() == "P10"
expect first_cell.neighbor(:left) is none and last_cell.neighbor(:down) is none
expect Cell { column: columns - 1, row: 0 }.neighbor(:right) is none

test "a cell is found again by its index" (cell: Cell) { expect all_cells[cell.index()] == cell }
