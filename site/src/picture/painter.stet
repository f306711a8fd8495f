// Keeps a canvas showing the latest scene, as sharply as the screen allows.
import browser

import ./backdrop { draw_backdrop }
import ./camera { Camera }
import ./layout { height, width }
import ./pen { Pen }
import ./scene { Scene, draw_foreground }

// A larger canvas would look no sharper, and some phones refuse one.
const most_pixels_across = 2600

// The backdrop takes far longer to draw than all the rest, so it's kept on a canvas of its own.
pub type Painter { canvas: HTMLCanvasElement, backdrop: HTMLCanvasElement, painted: Scene? = none }

pub fn Painter.new(canvas: HTMLCanvasElement) -> Painter {
  Painter { canvas, backdrop: document.create_element("canvas") }
}

pub fn Painter.paint(edit self, scene: Scene) {
  @fit_to_screen()
  if @painted == scene { return }
  pen = @canvas.get_context("2d") else return
  if @painted?.board != scene.board or @painted?.camera != scene.camera {
    backdrop_pen = @backdrop.get_context("2d") else return
    @aim(backdrop_pen, scene.camera)
    draw_backdrop(backdrop_pen, scene.board)
  }

  pen.reset_transform()
  pen.draw_image(@backdrop, 0, 0)
  @aim(pen, scene.camera)
  draw_foreground(pen, scene)
  @painted = scene
}

// Sets a pen up to draw in the picture's units.
fn Painter.aim(self, pen: Pen, camera: Camera) {
  scale = camera.zoom * F64(@canvas.width) / width
  pen.set_transform(scale, 0, 0, scale, -camera.corner.x * scale, -camera.corner.y * scale)
  pen.line_cap = :round
  pen.line_join = :round
}

fn Painter.fit_to_screen(edit self) {
  shown = @canvas.get_bounding_client_rect().width * window.device_pixel_ratio
  across = shown.round().to_int_clamped(1, most_pixels_across)
  if across == @canvas.width and @painted is not none { return }
  for canvas in [@canvas, @backdrop] {
    canvas.width = across
    canvas.height = (F64(across) * height / width).floor().to_int_clamped(1, most_pixels_across)
  }

  @painted = none
}
