// The rectangle that a river washes away when it cuts in under one side of a footing.
import big { Integer }
import ./fraction { Fraction }
import ./geometry { Point }
import ./polygon { Edge, Polygon, have_same_sides }
import ./ratio { Ratio, whole }

part proofs/undercut

// In millimeters, square to the side.
pub type Depth = Fraction where it.numerator.sign() > 0

// The two points are the ends of the stretch that's undercut, in either order.
pub data Undercut { one: Point, other: Point, depth: Depth }

pub table Obstacle | reason: Str {
  same_points      | "the undercut's two points are the same"
  off_side         | "the undercut's points aren't both on one side of the outline"
  inexact          | "this side's length isn't a fraction, so the undercut's corners can't be exact; write a washout instead"
}

// How far it is from one point to another, in x and in y.
spec fn offset(from: Point, to: Point) -> (Ratio, Ratio) {
  (to.ratios().0.minus(from.ratios().0), to.ratios().1.minus(from.ratios().1))
}

// The step is square to the side, goes to its left, and is as long as the depth.
spec fn reaches_in(step: (Ratio, Ratio), side: Edge, depth: Depth) -> Bool {
  opaque
  (x, y) = step
  (run, rise) = offset(side.from, side.to)
  run.times(x).plus(rise.times(y)).above == 0
    and rise.times(x).minus(run.times(y)).is_negative()
    and x.times(x).plus(y.times(y)).equals(depth.ratio().times(depth.ratio()))
}

spec fn Undercut.is_on(self, side: Edge) -> Bool { side.includes(@one) and side.includes(@other) }

// The sides are the outline's whole ones, each with the footing on its left.
pub fn Undercut.rectangle(self, sides: [Edge]) -> Polygon {
  // It's refused for these two reasons exactly when it has them.
  claim (fails Obstacle.same_points) == (@one == @other)
  claim (fails Obstacle.off_side) == (@one != @other and not any side in sides { @is_on(side) })

  // The shape joins the stretch to the two points that are the depth in from its ends.
  claim if succeeds {
    any side in sides {
      @is_on(side) and any inside_one: Point {
        any inside_other: Point {
          reaches_in(offset(@one, inside_one), side, @depth)
            and reaches_in(offset(@other, inside_other), side, @depth)
            and have_same_sides(result.corners, [@one, @other, inside_other, inside_one])
        }
      }
    }
  }

  if @one == @other { fail Obstacle.same_points }
  side =
    sides.first_where(side => side.holds(@one) and side.holds(@other)) else fail Obstacle.off_side
  step = step_left(side, @depth) else fail Obstacle.inexact
  (inner_one, inner_other) = (moved(@one, step), moved(@other, step))
  proof equal_steps_reach_alike(step.ratios(), offset(@one, inner_one), side, @depth)
  proof equal_steps_reach_alike(step.ratios(), offset(@other, inner_other), side, @depth)
  Polygon.of([@one, @other, inner_other, inner_one]) catch _ {
    panic("a rectangle doesn't meet itself")
  }
}

// Returns none if the side's length is irrational, since the step then is too.
fn step_left(side: Edge, distance: Depth) -> Point? {
  claim if result is some(step) { reaches_in(step.ratios(), side, distance) }

  (from, to) = (side.from, side.to)
  run = to.x.mul(from.scale).sub(from.x.mul(to.scale))
  rise = to.y.mul(from.scale).sub(from.y.mul(to.scale))
  length = try exact_root(run.mul(run).add(rise.mul(rise)))
  step = Point(
    rise.neg().mul(distance.numerator),
    run.mul(distance.numerator),
    length.mul(distance.denominator),
  )
  proof quarter_turn_reaches_in(side, length.value(), distance)
  proof equal_steps_reach_alike(
    quarter_turn(side, length.value(), distance),
    step.ratios(),
    side,
    distance,
  )
  step
}

fn exact_root(square: Integer) -> Integer? {
  root = square.magnitude.sqrt().to_integer()
  if root.mul(root).compare(square) == 0 { root } else { none }
}

fn moved(point: Point, step: Point) -> Point {
  claim offset(point, result).0.equals(step.ratios().0)
  claim offset(point, result).1.equals(step.ratios().1)

  Point(
    point.x.mul(step.scale).add(step.x.mul(point.scale)),
    point.y.mul(step.scale).add(step.y.mul(point.scale)),
    point.scale.mul(step.scale),
  )
}
