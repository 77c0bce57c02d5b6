// The convex hull of some points, by Andrew's monotone chain.
import ./geometry { Line, Point, are_in_order, side_is_turn, turn }
import ./vector { Vector, volume }

part proofs/hull

// No point is on the line's right.
pub spec fn keeps(line: Vector, points: [Point]) -> Bool {
  every point in points { line.dot(point.vector()) >= 0 }
}

// Returns the corners counterclockwise. The points have to be distinct.
pub fn convex_hull(points: [Point]) -> List<Point> {
  require points.size >= 2
  proved require are_in_order(points)

  claim every corner in result { points.has(corner) }

  // No line cuts off a point without cutting off a corner of the hull.
  claim every line: Vector {
    if keeps(line, result) { keeps(line, points) }
  }

  backward = points.reversed()
  lower = half_hull(points, proof_only(true))
  upper = half_hull(backward, proof_only(false))
  lower + upper
}

// Goes counterclockwise from the first point, and stops just short of the last.
fn half_hull(points: [Point], rising: ProofOnly<Bool>) -> List<Point> {
  proved require points.size >= 2 and is_swept(points, rising)

  claim result.size > 0 and result[0] == points[0]
  claim every corner in result { points.has(corner) }
  claim bounds(result + [points[points.size - 1]], points, rising)

  var chain = List<Point>()
  for at, point in points {
    // The chain can stand in for the points so far, and dropping one that doesn't bulge keeps that
    // so.
    invariant is_part_way(chain, points, at, rising)
    invariant if at > 0 { chain[chain.size - 1] == points[at - 1] }
    invariant chain.size >= min(at, 2)

    while chain is [.., before, last] and not turns_left(before, last, point) {
      proof drop_last(chain, points, at, rising)
      _ = chain.pop()
    }

    proof add_next(chain, points, at, rising)
    chain.push(point)
  }

  _ = chain.pop()
  chain
}

pub fn turns_left(a: Point, b: Point, c: Point) -> Bool {
  claim result == (turn(a, b, c) > 0)

  line = Line.through(a, b)
  proof side_is_turn(line, a, b, c)
  line.side(c) > 0
}
