// The part of the board that's in view: its zoom, and how far the page is scrolled.
import browser
import page { Rect }
import extra/gestures { Motion }
import extra/zoomable { Zoom, Zoomable }
import extra/zoomable/zoom { Extent, drawn_at, point_at }

import ../hand
import ../picture/layout { cell_size, center_of, half_cell }
import ../player
import ../rules/grid { Cell }
import ../workbench

// A cell that's brought into view is left this many pixels from the edge.
const margin = 4.0

const largest_scale = 3.0

var current = Zoom.new()

// Where the keys or a pinch last took the picture.
var last_steered: Zoom? = none

// A crash may come in the middle of a press, and then the cells have to stay under the pointer.
pub live follows_film = player.is_filming and not hand.is_pressing

// The picture can't move under a press, so then only a cell that's already in view can be shown.
pub fn can_show(cell: Cell) -> Bool {
  not hand.is_pointer_down or (pan_for(cell) == (0.0, 0.0) and scroll_for(cell) == (0.0, 0.0))
}

pub fn show_cursor() {
  cell = hand.cursor else return
  if hand.is_pointer_down { return }
  pan(pan_for(cell))
  (right, down) = scroll_for(cell)
  window.scroll_by(left: -right, top: -down, behavior: :instant)
}

fn frame() -> Rect {
  page.rect(".zoomable-frame") else panic("the board is always drawn")
}

// Where a cell is in the window. The picture fills its frame at a scale of 1.
fn place_of(cell: Cell) -> Rect {
  Rect { x, y, width, height } = frame()
  left = (center_of(cell).x - half_cell) / layout.width
  top = (center_of(cell).y - half_cell) / layout.height
  side = cell_size / layout.width * width * @current.scale
  Rect {
    x: x + drawn_at(left, @current.x, @current.scale, Extent(width, width)),
    y: y + drawn_at(top, @current.y, @current.scale, Extent(height, height)),
    width: side,
    height: side,
  }
}

// How far right and down the picture has to go for a cell to be in its frame, and not under the
// zoom's buttons.
fn pan_for(cell: Cell) -> (F64, F64) {
  place = place_of(cell)
  (right, down) = way_into(frame(), place)
  panned = Rect { ..place, x: place.x + right, y: place.y + down }
  if page.rect(".zoomable-buttons") is some(buttons) and buttons.overlaps(panned) {
    return (right, buttons.y - margin - place.height - place.y)
  }

  (right, down)
}

// How far right and down the page has to go for a cell to be in the window.
fn scroll_for(cell: Cell) -> (F64, F64) {
  (width, height) = Window.size()
  way_into(Rect { x: 0.0, y: 0.0, width: F64(width), height: F64(height) }, place_of(cell))
}

fn way_into(outer: Rect, inner: Rect) -> (F64, F64) {
  (
    way_within(inner.x - outer.x, outer.width - inner.width),
    way_within(inner.y - outer.y, outer.height - inner.height),
  )
}

// What to add to `offset` to put it between 0 and `room`.
fn way_within(offset: F64, room: F64) -> F64 {
  if offset < 0.0 { margin - offset } else if offset > room { room - margin - offset } else { 0.0 }
}

fn pan(way: (F64, F64)) {
  if way == (0.0, 0.0) { return }
  Rect { width, height, .. } = frame()
  @current = Zoom.new(
    scale: @current.scale,
    x: point_at(width / 2.0 - way.0, @current.x, @current.scale, Extent(width, width)),
    y: point_at(height / 2.0 - way.1, @current.y, @current.scale, Extent(height, height)),
  )
  @last_steered = @current
}

pub fn follow_pinch(motion: Motion) {
  Rect { width, height, .. } = frame()
  @current.follow(motion, Extent(width, width), Extent(height, height), largest_scale)
  @last_steered = @current
}

// The canvas moves as it's zoomed, so fingers are measured from its frame. No other pointer
// pinches.
pub fn in_frame(event: PointerEvent) -> PointerEvent {
  if not event.touch { return event }
  Rect { x, y, width, height } = frame()
  PointerEvent { ..event, x: event.client_x - x, y: event.client_y - y, width, height }
}

pub view Viewport(children: view(), ...div) {
  task show_whole_bench {
    restart on workbench.bench.id

    @current = Zoom.new()
  }

  task show_whole_crash {
    run while @follows_film

    @current = Zoom.new()
  }

  <div class.steered={@last_steered == @current} ...>
    <Zoomable label="Zoom" zoom={edit @current} most={largest_scale}>children()</Zoomable>
  </div>
}
