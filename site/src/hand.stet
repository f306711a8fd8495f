// The builder's hand: the tool that it holds, the cell that it's over, and what it's doing there.
import ./building/gesture { Gesture }
import ./building/tool { Tool }
import ./picture/layout { cell_under, center_of }
import ./picture/point { Point }
import ./player
import ./rules/board { Board }
import ./rules/design { Design }
import ./rules/grid { Cell, cell_at, first_cell }
import ./workbench

pub var tool = Tool.look
pub var cursor: Cell? = none
var gesture: Gesture? = none

// A gesture counts only while the board is still the one that it began on. An undo, another bench
// or another tab may have changed that.
live valid_gesture = if @gesture?.before == workbench.design.board { @gesture } else { none }

pub live is_pressing = @valid_gesture is not none

// The board with any gesture's work so far.
pub live board: Board = @valid_gesture?.draft else workbench.design.board

pub live tools = Tool.all.filter(tool => tool.keeps_the_route() or not workbench.bench.is_bolted())

task pick_tool_for_bench {
  restart on workbench.bench.id

  pick(if workbench.bench.is_showpiece { :look } else { first_building_tool() })
}

fn first_building_tool() -> Tool {
  if workbench.bench.is_bolted() { :zigzag } else { :ramp }
}

pub fn pick(chosen: Tool) {
  cancel()
  @tool = chosen
}

pub fn press(point: Point) {
  // The replay's camera has moved the cells, so a press there only ends it.
  if player.is_replaying { return player.end_replay() }
  @cursor = cell_under(point)
  if @cursor is some(cell) and @tool != :look { @gesture = Gesture(@tool, @board, cell) }
}

pub fn move_to(point: Point) {
  @cursor = cell_under(point)
  if edit @gesture is some(going) { going.move_to(point) }
}

pub fn release() {
  outcome = @valid_gesture.map(finished => finished.outcome())
  cancel()
  if outcome is some(board) { workbench.change(Design { ..workbench.design, board }) }
}

pub fn cancel() { @gesture = none }
pub fn leave() { @cursor = none }

// Moves the cursor from the keyboard. A run of moves with `is_dragging` makes one gesture.
pub fn nudge(across: Int, down: Int, is_dragging: Bool) {
  from = @cursor else return move_to(center_of(first_cell))
  if is_dragging and not @is_pressing { press(center_of(from)) }
  move_to(center_of(cell_at(from.column + across, from.row + down) else from))
}

pub fn tap_cursor() {
  cell = @cursor else return move_to(center_of(first_cell))
  if not @is_pressing { press(center_of(cell)) }
  release()
}
