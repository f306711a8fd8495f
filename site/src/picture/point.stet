// Points in the picture, and lines through them.

pub data Point { x: F64, y: F64 }

pub fn Point.plus(self, other: Point) -> Point { Point { x: @x + other.x, y: @y + other.y } }
pub fn Point.minus(self, other: Point) -> Point { Point { x: @x - other.x, y: @y - other.y } }
pub fn Point.times(self, factor: F64) -> Point { Point { x: @x * factor, y: @y * factor } }

pub fn Point.distance_to(self, other: Point) -> F64 {
  gap = other.minus(self)
  (gap.x * gap.x + gap.y * gap.y).sqrt()
}

// The point that's `share` of the way to another.
pub fn Point.toward(self, other: Point, share: F64) -> Point {
  @plus(other.minus(self).times(share))
}

// The point turned clockwise about the origin.
pub fn Point.turned(self, angle: F64) -> Point {
  Point { x: @x * angle.cos() - @y * angle.sin(), y: @x * angle.sin() + @y * angle.cos() }
}

// A number that goes from 0 to 1 as `share` does, but starts and stops gently.
pub fn eased(share: F64) -> F64 {
  part = share.clamp(0.0, 1.0)
  part * part * (3.0 - 2.0 * part)
}

// A line that runs straight from `start` to a rounded `corner`, and straight on to `end`.
pub fn elbow(start: Point, corner: Point, end: Point, radius: F64) -> List<Point> {
  before = corner.toward(start, radius / corner.distance_to(start))
  after = corner.toward(end, radius / corner.distance_to(end))
  bend = List.filled_by(9, step => {
    share = F64(step) / 8.0
    before.toward(corner, share).toward(corner.toward(after, share), share)
  })

  [start] + bend + [end]
}

pub fn length_of(line: [Point]) -> F64 {
  var length = 0.0
  for index in 1..line.size { length += line[index - 1].distance_to(line[index]) }
  length
}

// The point at some distance along a line, or its end if the line is shorter than that.
pub fn along(line: [Point], distance: F64) -> Point {
  var left = distance
  for index in 1..line.size {
    length = line[index - 1].distance_to(line[index])
    if left < length { return line[index - 1].toward(line[index], left / length) }
    left -= length
  }

  line[line.size - 1]
}

test "a distance is measured along a line, round its corners" {
  line = [Point { x: 0.0, y: 0.0 }, Point { x: 3.0, y: 4.0 }, Point { x: 3.0, y: 8.0 }]
  expect length_of(line) == 9.0
  expect along(line, 7.0) == Point { x: 3.0, y: 6.0 } and along(line, 20.0) == line[2]
}
