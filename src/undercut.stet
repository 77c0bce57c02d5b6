// The rectangle that a river washes away when it cuts in under one side of a footing.
import big { Integer }
import ./fraction { Fraction }
import ./geometry { Point }
import ./polygon { Edge, Polygon }

// In millimeters, square to the side.
pub type Depth = Fraction where it.numerator.sign() > 0

// The two points are the ends of the stretch that's undercut, in either order.
pub data Undercut { one: Point, other: Point, depth: Depth }

pub table Obstacle | reason: Str {
  same_points      | "the undercut's two points are the same"
  off_side         | "the undercut's points aren't both on one side of the outline"
  inexact          | "this side's length isn't a fraction, so the undercut's corners can't be exact; write a washout instead"
}

// The sides are the outline's whole ones, each with the footing on its left.
pub fn Undercut.rectangle(self, sides: [Edge]) -> Polygon {
  if @one == @other { fail Obstacle.same_points }
  side =
    sides.first_where(side => side.holds(@one) and side.holds(@other)) else fail Obstacle.off_side
  step = step_left(side, @depth) else fail Obstacle.inexact
  Polygon.of([@one, @other, moved(@other, step), moved(@one, step)]) catch _ {
    panic("a rectangle doesn't meet itself")
  }
}

// Returns none if the side's length is irrational, since the step then is too.
fn step_left(side: Edge, distance: Depth) -> Point? {
  (from, to) = (side.from, side.to)
  run = to.x.mul(from.scale).sub(from.x.mul(to.scale))
  rise = to.y.mul(from.scale).sub(from.y.mul(to.scale))
  length = try exact_root(run.mul(run).add(rise.mul(rise)))
  Point(
    rise.neg().mul(distance.numerator),
    run.mul(distance.numerator),
    length.mul(distance.denominator),
  )
}

fn exact_root(square: Integer) -> Integer? {
  root = square.magnitude.sqrt().to_integer()
  if root.mul(root).compare(square) == 0 { root } else { none }
}

fn moved(point: Point, step: Point) -> Point {
  Point(
    point.x.mul(step.scale).add(step.x.mul(point.scale)),
    point.y.mul(step.scale).add(step.y.mul(point.scale)),
    point.scale.mul(step.scale),
  )
}
