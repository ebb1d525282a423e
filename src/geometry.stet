// Positions on the board, which is a circle of radius 1 around the origin. y grows upward.
import math { tau }
import ./ring { Peg, PegCount, Stretch }

pub data Point { x: F64, y: F64 }
pub data Line { from: Point, to: Point }

// The point on the rim that's this fraction of a lap clockwise from the top.
pub fn rim_point(fraction: F64) -> Point {
  Point { x: (tau * fraction).sin(), y: (tau * fraction).cos() }
}

pub fn peg_point(pegs: PegCount, peg: Peg) -> Point { rim_point(F64(peg) / F64(pegs)) }

pub fn line_of(pegs: PegCount, stretch: Stretch) -> Line {
  Line { from: peg_point(pegs, stretch.from), to: peg_point(pegs, stretch.to) }
}

// Twice the area of the triangle that the point makes with the line. It's positive on the line's
// left, which is where a stretch's skipped pegs are, and negative on its right.
pub fn Line.offset(self, point: Point) -> F64 {
  (@to.x - @from.x) * (point.y - @from.y) - (@to.y - @from.y) * (point.x - @from.x)
}

// The point that's this fraction of the way along the line.
pub fn Line.at(self, fraction: F64) -> Point {
  Point { x: @from.x + (@to.x - @from.x) * fraction, y: @from.y + (@to.y - @from.y) * fraction }
}

// Where two lines meet. They mustn't be parallel.
pub fn Line.meets(self, other: Line) -> Point {
  start = @offset(other.from)
  other.at(start / (start - @offset(other.to)))
}
