// The shape of an outline, a hole or a washout.
import ./geometry { Line, Point, in_order }

part proofs/polygon

pub data Edge { from: Point, to: Point }

// A polygon that doesn't cross or touch itself. However its corners were listed, they're kept
// counterclockwise from the leftmost, so that nothing computed from them can depend on the listing.
pub type Polygon { pub readonly corners: List<Point> }

pub type Flaw = too_few_corners | repeats(Point) | touches_itself(Point) | crosses_itself(Point)

pub fn Polygon.of(corners: [Point]) -> Polygon {
  if corners.size < 3 { fail Flaw.too_few_corners }
  refuse_repeats(corners)
  listed = counterclockwise(from_leftmost(corners))
  refuse_self_contact(listed)
  Polygon { corners: listed }
}

// The same corners make the same polygon, whichever is listed first.
pub proof fn first_corner_is_ignored(corners: [Point], relisted: [Point], first: Size) {
  require first < corners.size and relisted == corners[first..] + corners[..first]
  require are_apart(corners)

  claim if Polygon.of(corners) returns one and Polygon.of(relisted) returns other { one == other }

  leftmost_ignores_start(corners, relisted, first)
}

// No two of the corners are in the same place.
pub spec fn are_apart(corners: [Point]) -> Bool {
  every i, a in corners {
    every j, b in corners { i == j or a.precedes(b) or b.precedes(a) }
  }
}

// Returns the edges, each with the polygon's inside on its left.
pub fn Polygon.edges(self) -> List<Edge> { edges_around(@corners) }

pub fn edges_around(corners: [Point]) -> List<Edge> {
  List.filled_by(corners.size, at => Edge {
    from: corners[at],
    to: corners[(at + 1) % corners.size],
  })
}

pub fn Edge.line(self) -> Line { Line.through(@from, @to) }

// Sorting finds the same repeat however the corners are listed.
fn refuse_repeats(corners: [Point]) {
  claim succeeds == are_apart(corners)

  sorted = in_order(corners)
  proof permutation_all_pairs(sorted, corners, (a, b) => a.precedes(b) or b.precedes(a))
  proof permutation_all_pairs(corners, sorted, (a, b) => a.precedes(b) or b.precedes(a))
  for at in 1..sorted.size {
    invariant every j in 0..at {
      every i in 0..j { sorted[i].precedes(sorted[j]) }
    }

    if not sorted[at - 1].is_before(sorted[at]) { fail Flaw.repeats(sorted[at]) }
  }
}

// Lists the same corners from the leftmost, or from the lowest of those if there are several.
pub fn from_leftmost(corners: [Point]) -> List<Point> {
  first = find_leftmost(corners)
  corners[first..] + corners[..first]
}

fn find_leftmost(corners: [Point]) -> Size {
  require corners.size > 0

  claim result < corners.size
  claim every i in 0..corners.size { not corners[i].precedes(corners[result]) }

  var best: Size = 0
  for at, corner in corners {
    if corner.is_before(corners[best]) { best = at }
  }

  best
}

// Keeps the first corner, which has to be the leftmost. A polygon always bulges there, so that turn
// shows which way it goes. If it doubles back instead, it will be refused, and a direction is only
// chosen so that the same flaw is found either way round.
fn counterclockwise(take corners: List<Point>) -> List<Point> {
  last = corners[corners.size - 1]
  side = Line.through(corners[0], corners[1]).side(last)
  if side < 0 or (side == 0 and last.is_before(corners[1])) { corners[1..].reverse() }
  corners
}

fn refuse_self_contact(corners: [Point]) {
  edges = edges_around(corners)
  lines = edges.map(edge => edge.line())
  for at, edge in edges {
    sides = corners.map(corner => lines[at].side(corner))
    for other, corner in corners {
      if sides[other] == 0 and edge.surrounds(corner) { fail Flaw.touches_itself(corner) }

      straddles_line = sides[other] * sides[(other + 1) % corners.size] < 0
      if straddles_line and lines[other].side(edge.from) * lines[other].side(edge.to) < 0 {
        fail Flaw.crosses_itself(lines[at].intersection(lines[other]))
      }
    }
  }
}

// Returns true if a point on the edge's line lies strictly between its ends.
fn Edge.surrounds(self, point: Point) -> Bool {
  (@from.is_before(point) and point.is_before(@to))
    or (@to.is_before(point) and point.is_before(@from))
}
