// The builder's hand: the tool that it holds, the cell that it's over, and what it's doing there.
import ./building/gesture { Gesture }
import ./building/tool { Tool }
import ./picture/layout { cell_under, center_of }
import ./picture/point { Point }
import ./player
import ./rules/board { Board }
import ./rules/design { Design }
import ./rules/grid { Cell, cell_at, first_cell }
import ./rules/junction { junctions }
import ./workbench

// A pointer is a mouse or a pen.
pub type Device = keyboard | pointer(id: Int) | finger(id: Int)

pub var tool = Tool.look
pub var cursor: Cell? = none
var gesture: Gesture? = none

// The device that began the gesture.
var holder = Device.keyboard

// A pinch lasts from when a second finger lands until every finger has lifted.
pub var is_pinching = false

// A gesture counts only while the board is still the one that it began on. An undo, another bench
// or another tab may have changed that.
live valid_gesture = if @gesture?.before == workbench.design.board { @gesture } else { none }

pub live is_pressing = @valid_gesture is not none
pub live is_dragging_by_keys = @is_pressing and @holder is :keyboard

// The board with any gesture's work so far.
pub live board: Board = @valid_gesture?.draft else workbench.design.board

pub live junctions_on_board = junctions(@board)

pub live tools = Tool.all.filter(tool => tool.keeps_the_route() or not workbench.bench.is_bolted())

task pick_tool_for_bench {
  restart on workbench.bench.id

  pick(if workbench.bench.is_showpiece { :look } else { first_building_tool() })
}

fn first_building_tool() -> Tool {
  if workbench.bench.is_bolted() { :zigzag } else { :ramp }
}

pub fn pick(chosen: Tool) {
  cancel()
  @tool = chosen
}

// A gesture follows only its own device, so that another can't jerk the track about.
fn is_ignored(device: Device) -> Bool { @is_pressing and device != @holder }

pub fn press(device: Device, point: Point) {
  if @is_pressing { return }

  // The replay's camera has moved the cells, so a press there only ends it.
  if player.is_replaying { return player.end_replay() }
  @cursor = cell_under(point)
  @holder = device
  if @tool == :look or @is_pinching { return }
  if @cursor is some(cell) { @gesture = Gesture(@tool, @board, cell) }
}

// This drops a finger's drag, but not one by the mouse or the keys.
pub fn begin_pinch() {
  @is_pinching = true
  if @holder is :finger(_) { cancel() }
}

pub fn end_pinch() { @is_pinching = false }

pub fn move_to(device: Device, point: Point) {
  if is_ignored(device) { return }
  @cursor = cell_under(point)
  if device == @holder and edit @gesture is some(going) { going.move_to(point) }
}

pub fn release(device: Device) {
  if is_ignored(device) { return }
  outcome = @valid_gesture.map(finished => finished.outcome())
  cancel()
  if outcome is some(board) { workbench.change(Design { ..workbench.design, board }) }
}

// The browser has taken the device away, as it does a finger when a call comes in.
pub fn interrupt(device: Device) {
  if not is_ignored(device) { cancel() }
}

pub fn leave(device: Device) {
  if not is_ignored(device) { @cursor = none }
}

pub fn cancel() { @gesture = none }

// The cell that a key would take the cursor to, unless that's off the board.
pub fn cell_toward(across: Int, down: Int) -> Cell? {
  from = @cursor else return first_cell
  cell_at(from.column + across, from.row + down)
}

// Moves the cursor from the keyboard. A run of moves with `is_dragging` makes one gesture.
pub fn nudge(to: Cell, is_dragging: Bool) {
  if is_dragging and @cursor is some(from) { press(:keyboard, center_of(from)) }
  move_to(:keyboard, center_of(to))

  // The replay would hide the cursor.
  if player.is_replaying and not @is_pressing { player.end_replay() }
}

pub fn tap_cursor() {
  cell = @cursor else return move_to(:keyboard, center_of(first_cell))
  press(:keyboard, center_of(cell))
  release(:keyboard)
}
