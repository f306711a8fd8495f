// The builder's hand: the tool that it holds, the cell that it's over, and what it's doing there.
// Every press on the board is followed here, from when it lands until it lifts.
import extra/gestures { Motion }

import ./building/gesture { Gesture }
import ./building/tool { Tool }
import ./film
import ./picture/layout { cell_under, center_of }
import ./picture/point { Point }
import ./player
import ./rules/board { Board }
import ./rules/design { Design }
import ./rules/grid { Cell, cell_at, first_cell }
import ./rules/junction { junctions }
import ./workbench

// A pointer is a mouse or a pen.
type Device = keyboard | pointer(id: Int) | finger(id: Int)

pub var tool = Tool.look
pub var cursor: Cell? = none

// The pointers and fingers that are down on the board, whether or not they're building.
var ids_down = Set<Int>()

// This measures how the fingers among them move.
var fingers = gestures.Pointers.new()

// A pinch lasts from when a second finger lands until every finger has lifted.
var is_pinching = false

// The tap or drag that's being built, and the device that began it.
var gesture: Gesture? = none
var holder = Device.keyboard

// A gesture counts only while the board is still the one that it began on. An undo, another bench
// or another tab may have changed that.
live valid_gesture = if @gesture?.before == workbench.design.board { @gesture } else { none }

pub live has_building_tool = @tool != :look
pub live is_building = @valid_gesture is not none
pub live is_dragging_by_keys = @is_building and @holder is :keyboard
pub live is_pointer_down = not @ids_down.is_empty()

// Whether anything is down on the board, be it a pointer with any tool or a drag by the keys.
pub live is_pressing = @is_pointer_down or @is_building

// The board with any gesture's work so far.
pub live board: Board = @valid_gesture?.draft else workbench.design.board

pub live junctions_on_board = junctions(@board)

pub live tools = Tool.all.filter(tool => tool.keeps_the_route() or not workbench.bench.is_bolted())

task pick_tool_for_bench {
  restart on workbench.bench.id

  pick(if workbench.bench.is_showpiece { :look } else { first_building_tool() })
}

fn first_building_tool() -> Tool {
  if workbench.bench.is_bolted() { :zigzag } else { :ramp }
}

pub fn pick(chosen: Tool) {
  cancel()
  @tool = chosen
}

pub fn cancel() { @gesture = none }

// In `land` and `move`, `point` is in the picture, and a finger's event is measured from its frame.
pub fn land(event: PointerEvent, point: Point) {
  @ids_down.add(event.id)
  if event.touch {
    @fingers.press(event)
    if @fingers.count() > 1 { begin_pinch() }
  }

  press(device_of(event), point)
}

// This drops a finger's drag, but not one by the mouse or the keys.
fn begin_pinch() {
  @is_pinching = true
  if @holder is :finger(_) { cancel() }
}

// Returns how a pinch moves the picture. That's none with Look, since the zoom then follows the
// fingers by itself, and during a drag by the mouse or the keys, for which the picture holds still.
pub fn move(event: PointerEvent, point: Point) -> Motion? {
  move_to(device_of(event), point)
  if not event.touch or not @has_building_tool { return none }
  motion = try @fingers.move(event)
  if @is_pinching and not @is_building { motion } else { none }
}

// A pointer has been let go, which finishes what it was building.
pub fn finish(event: PointerEvent) { release(device_of(event)) }

// The browser has taken a pointer away, as it does a finger when a call comes in.
pub fn interrupt(event: PointerEvent) {
  if not is_ignored(device_of(event)) { cancel() }
}

// A finger leaves whenever it lifts, so it keeps the cursor where it was.
pub fn leave(event: PointerEvent) {
  if not event.touch and not is_ignored(device_of(event)) { @cursor = none }
}

// A pointer is no longer down on the board, however its press ended.
pub fn lift(event: PointerEvent) {
  _ = @ids_down.swap_remove(event.id)
  @fingers.cancel(event)
  if @fingers.count() == 0 { @is_pinching = false }
}

// With no cursor, the first key just puts one on the first cell.
pub fn cell_to_tap() -> Cell { @cursor else first_cell }

// The cell that an arrow would take the cursor to, unless that's off the board.
pub fn cell_toward(across: Int, down: Int) -> Cell? {
  from = @cursor else return first_cell
  cell_at(from.column + across, from.row + down)
}

// Moves the cursor from the keyboard. A run of moves with `is_dragging` makes one gesture.
pub fn nudge(to: Cell, is_dragging: Bool) {
  if is_dragging and @cursor is some(from) { press(:keyboard, center_of(from)) }
  move_to(:keyboard, center_of(to))

  // The replay would hide the cursor.
  if player.is_replaying and not @is_building { film.end() }
}

pub fn finish_drag_by_keys() { release(:keyboard) }

pub fn tap_cursor() {
  cell = @cursor else return move_to(:keyboard, center_of(first_cell))
  press(:keyboard, center_of(cell))
  release(:keyboard)
}

fn device_of(event: PointerEvent) -> Device {
  if event.touch { :finger(event.id) } else { :pointer(event.id) }
}

// A gesture follows only its own device, so that another can't jerk the track about.
fn is_ignored(device: Device) -> Bool { @is_building and device != @holder }

fn press(device: Device, point: Point) {
  if @is_building { return }

  // The replay's camera has moved the cells, so a press there only ends it.
  if player.is_replaying { return film.end() }
  @cursor = cell_under(point)
  @holder = device
  if not @has_building_tool or @is_pinching { return }
  if @cursor is some(cell) { @gesture = Gesture(@tool, @board, cell) }
}

fn move_to(device: Device, point: Point) {
  if is_ignored(device) { return }
  @cursor = cell_under(point)
  if device == @holder and edit @gesture is some(going) { going.move_to(point) }
}

fn release(device: Device) {
  if is_ignored(device) { return }
  outcome = @valid_gesture.map(finished => finished.outcome())
  cancel()
  if outcome is some(board) { workbench.change(Design { ..workbench.design, board }) }
}
