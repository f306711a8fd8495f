// Puts the whole picture together, once a frame.
import browser

import ../rules/board { Board }
import ../rules/machine { Machine, State }
import ./backdrop { draw_backdrop }
import ./layout { height, width }
import ./marbles { draw_marbles }
import ./motion { positions, resting_positions, turn }
import ./pen { Pen }
import ./works { draw_rockers, draw_screw }

// A larger canvas would look no sharper, and some phones refuse one.
const most_pixels_across = 2600

// The backdrop takes far longer to draw than all the rest, so it's kept until it changes.
pub type Painter { canvas: HTMLCanvasElement, backdrop: HTMLCanvasElement, drawn: Board? = none }

pub fn Painter.new(canvas: HTMLCanvasElement) -> Painter {
  Painter { canvas, backdrop: document.create_element("canvas") }
}

// Starts a frame with the board, and returns a pen that draws in the picture's units.
pub fn Painter.begin(edit self, board: Board) -> Pen? {
  @fit_to_screen()
  pen = try @canvas.get_context("2d")
  scale = F64(@canvas.width) / width
  if @drawn != board {
    backdrop_pen = try @backdrop.get_context("2d")
    backdrop_pen.set_transform(scale, 0, 0, scale, 0, 0)
    draw_backdrop(backdrop_pen, board)
    @drawn = board
  }

  pen.reset_transform()
  pen.draw_image(@backdrop, 0, 0)
  pen.scale(scale, scale)
  pen.line_cap = :round
  pen.line_join = :round
  pen
}

fn Painter.fit_to_screen(edit self) {
  shown = @canvas.get_bounding_client_rect().width * window.device_pixel_ratio
  across = shown.round().to_int_clamped(1, most_pixels_across)
  if across == @backdrop.width and @drawn is not none { return }
  down = (F64(across) * height / width).ceil().to_int_clamped(1, most_pixels_across)
  @canvas.width = across
  @canvas.height = down
  @backdrop.width = across
  @backdrop.height = down
  @drawn = none
}

pub fn draw_running(pen: Pen, machine: Machine, state: State, fraction: F64) {
  draw_screw(pen, turn(machine, state, fraction))
  draw_rockers(pen, machine.track.board, state, fraction)
  draw_marbles(pen, positions(machine, state, fraction))
}

pub fn draw_resting(pen: Pen, board: Board, marble_count: Int) {
  draw_screw(pen, 0.0)
  draw_rockers(pen, board, none, 0.0)
  draw_marbles(pen, resting_positions(marble_count))
}
