// The part of the picture that fills the canvas.
import ./layout { height, width }
import ./point { Point }

pub data Camera { corner: Point = Point { x: 0.0, y: 0.0 }, zoom: F64 = 1.0 }

const closest_zoom = 2.2

// Closes in on a point as `closeness` goes from 0 to 1, and never shows past the picture's edges.
pub fn Camera.closing_on(target: Point, closeness: F64) -> Camera {
  zoom = 1.0 + (closest_zoom - 1.0) * closeness
  (across, down) = (width / zoom, height / zoom)
  corner = Point {
    x: (target.x - across / 2.0).clamp(0.0, width - across),
    y: (target.y - down / 2.0).clamp(0.0, height - down),
  }

  Camera { corner, zoom }
}

expect Camera.closing_on(Point { x: 900.0, y: 100.0 }, 0.0) == Camera {}
expect Camera.closing_on(Point { x: 0.0, y: 0.0 }, 1.0) == Camera { zoom: closest_zoom }
