// The curve that a marble follows through a piece. The rails are drawn along the same curve.
import math { pi, tau }

import ../rules/board { Board }
import ../rules/grid { Cell, Direction }
import ../rules/piece { Piece }
import ../rules/track { headings_into }
import ./layout { arrow_for, center_of, half_cell }
import ./point { Point, eased }

const zigzag_swing = 11.0

// This is small enough that marbles on two spirals side by side stay clear of each other.
const widest_orbit = 17.0

pub data Way { cell: Cell, piece: Piece, heading: Direction, exit: Direction }

// Where a marble is, as `progress` goes from 0 on the way in to 1 on the way out.
pub fn Way.point(self, progress: F64) -> Point {
  offset = match @piece {
    :chute(:zigzag, _) => @on_zigzag(progress)
    :chute(:spiral, _) => @on_whirl(progress, 1.75)
    :chute(:bowl, _) => @on_whirl(progress, 3.0)
    else => @on_ramp(progress)
  }

  center_of(@cell).plus(offset)
}

// The part of the way between two values of progress, as a line to draw.
pub fn Way.line(self, from: F64 = 0.0, to: F64 = 1.0) -> List<Point> {
  steps = 10 * @piece.ticks() * @piece.ticks()
  List.filled_by(steps + 1, step => @point(from + (to - from) * F64(step) / F64(steps)))
}

// The progress at which a marble on a spiral or a bowl reaches the middle. It leaves from there at
// the speed of a ramp.
pub fn Way.middle(self) -> F64 { 1.0 - 0.5 / F64(@piece.ticks()) }

fn Way.start(self) -> Point { arrow_for(@heading).times(-half_cell) }
fn Way.end(self) -> Point { arrow_for(@exit).times(half_cell) }

// A straight line, or a quarter of a circle round one of the cell's corners.
fn Way.on_ramp(self, progress: F64) -> Point {
  if @heading == @exit { return @start().toward(@end(), progress) }
  angle = progress * pi / 2.0
  @start().times(1.0 - angle.sin()).plus(@end().times(1.0 - angle.cos()))
}

fn Way.on_zigzag(self, progress: F64) -> Point {
  forward = arrow_for(@heading).toward(arrow_for(@exit), progress)
  swing = zigzag_swing * (progress * 2.0 * tau).sin() * (progress * pi).sin().abs().sqrt()
  @on_ramp(progress).plus(forward.turned(pi / 2.0).times(swing))
}

fn Way.on_whirl(self, progress: F64, turns: F64) -> Point {
  if progress >= @middle() {
    return @end().times((progress - @middle()) / (1.0 - @middle()))
  }

  share = progress / @middle()
  lead_in = 1.0 - eased(share * turns * 4.0)
  radius = widest_orbit * (1.0 - share * share) + (half_cell - widest_orbit) * lead_in
  angle = turns * tau * share * (share + 0.6) / 1.6
  @start().times(radius / half_cell).turned(angle)
}

// The ways to draw in a cell. A piece that nothing feeds is drawn as if something did.
pub fn ways_through(board: Board, cell: Cell) -> List<Way> {
  piece = board.at(cell) else return []
  fed = headings_into(board, cell)
  headings: List<Direction> = match piece {
    :crossing => [:down, if fed.has(:left) { :left } else { :right }]
    else => fed.filter(heading => not piece.exits(heading).any(exit => exit.is_opposite(heading)))
  }

  (if headings.is_empty() { [usual_heading(piece)] } else { headings }).flat_map(heading => {
    piece.exits(heading).map(exit => Way { cell, piece, heading, exit })
  })
}

fn usual_heading(piece: Piece) -> Direction {
  if piece is :chute(_, exit) { exit } else { :down }
}

test "every way runs from one edge of its cell to another, without a jump" (way: Way) {
  if way.exit.is_opposite(way.heading) { return }
  expect way.point(0.0).distance_to(center_of(way.cell).plus(way.start())) < 0.01
  expect way.point(1.0).distance_to(center_of(way.cell).plus(way.end())) < 0.01
  line = way.line()
  for index in 1..line.size { expect line[index - 1].distance_to(line[index]) < 7.0 }
}
