// One press of a tool on the board, from when it goes down until it's let go.
import ../picture/layout { cell_under, center_of, nearest_cell }
import ../picture/point { Point }
import ../rules/board { Board }
import ../rules/grid { Cell }
import ./stroke { Stroke }
import ./tool { Tool }

// The eraser looks at this many points between one pointer event and the next, to skip no cells.
const eraser_samples = 40

pub type Gesture {
  tool: Tool,
  start: Cell,
  stroke: Stroke,
  last_point: Point,
  has_left_start: Bool = false,
  pub readonly before: Board,

  // The board as the gesture has left it so far.
  pub readonly draft: Board,
}

pub fn Gesture.new(tool: Tool, board: Board, start: Cell) -> Gesture {
  draft = if tool == :eraser { tool.used_on(board, start) } else { board }
  Gesture { tool, start, stroke: Stroke(start), last_point: center_of(start), before: board, draft }
}

pub fn Gesture.move_to(edit self, point: Point) {
  if cell_under(point) != @start { @has_left_start = true }
  if @tool == :ramp {
    @stroke.reach(nearest_cell(point))
    @draft = @stroke.laid_on(@before)
  } else if @tool == :eraser {
    for sample in 1..=eraser_samples {
      passed =
        cell_under(@last_point.toward(point, F64(sample) / F64(eraser_samples))) else continue
      @draft.put(passed, none)
    }
  }

  @last_point = point
}

// The board that letting go would leave. A press that never left its cell is a tap.
pub fn Gesture.outcome(self) -> Board {
  if @has_left_start { @draft } else { @tool.used_on(@before, @start) }
}
