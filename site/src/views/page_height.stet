// Keeps a scrolled page long enough that the browser won't scroll it back, and move the board.
import browser

// This holds the page at its last height while its text changes, so that no frame shows a jump.
pub var least = 0.0

// `content` is the last thing on the page.
pub fn follow(content: HTMLElement) {
  ResizeObserver(_ => fit(content)).observe(content, box: :border_box)
}

fn fit(content: HTMLElement) {
  content_end = window.scroll_y + content.get_bounding_client_rect().bottom

  // The window's height is rounded, so this allows a pixel more.
  window_end = if window.scroll_y > 0.0 { window.scroll_y + F64(Window.size().1 + 1) } else { 0.0 }
  @least = max(content_end, min(@least, window_end))
}
