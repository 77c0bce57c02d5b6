// The shape of an outline, a hole or a washout.
import ./geometry { Line, Point, in_order, side_is_turn, turn }

part proofs/polygon

pub data Edge { from: Point, to: Point }

// A polygon that doesn't cross or touch itself. However its corners were listed, they're kept
// counterclockwise from the leftmost, so that nothing computed from them can depend on the listing.
pub type Polygon { pub readonly corners: List<Point> }

pub type Flaw = too_few_corners | repeats(Point) | touches_itself(Point) | crosses_itself(Point)

pub fn Polygon.of(corners: [Point]) -> Polygon {
  // A shape is refused only for a flaw that it has, and it's kept with the sides that were listed.
  claim succeeds == is_simple(corners)
  claim if succeeds { have_same_sides(result.corners, corners) }
  claim if succeeds { is_standard_listing(result.corners, corners) }

  if corners.size < 3 { fail Flaw.too_few_corners }
  refuse_repeats(corners)
  started = from_leftmost(corners)
  proof mirror_keeps_sides(started)
  listed = counterclockwise(started)
  proof same_sides_meet_alike(listed, corners)
  refuse_self_contact(listed)
  Polygon { corners: listed }
}

// The same corners make the same polygon, or are refused alike, whichever is listed first and
// whichever way round they go.
pub proof fn listing_is_ignored(corners: [Point], relisted: [Point], first: Size) {
  require first < corners.size
  require relisted == rotated(corners, first) or relisted == rotated(corners, first).reversed()

  claim if Polygon.of(corners) fails { not (Polygon.of(relisted) returns _) }
  claim if Polygon.of(relisted) fails { not (Polygon.of(corners) returns _) }
  claim if Polygon.of(corners) returns one and Polygon.of(relisted) returns other { one == other }

  relisting_keeps_simplicity(corners, relisted, first)
  if Polygon.of(corners) returns one and Polygon.of(relisted) returns other {
    standard_listing_is_unique(corners, relisted, first, one.corners, other.corners)
  }
}

pub spec fn rotated(corners: [Point], first: Int) -> [Point] {
  require 0 <= first <= corners.size

  corners[first..] + corners[..first]
}

// The sides that join each corner to the next, and the last to the first.
pub spec fn sides_of(corners: [Point]) -> [Edge] {
  opaque

  claim result.size == corners.size
  claim every at in 0..corners.size {
    result[at].from == corners[at] and result[at].to == corners[following(at, corners.size)]
  }

  range_list(0, corners.size)
    .map(at => Edge { from: corners[at], to: corners[following(at, corners.size)] })
}

pub spec fn following(at: Int, size: Int) -> Int {
  if at + 1 < size { at + 1 } else { 0 }
}

spec fn Edge.flipped(self) -> Edge { Edge { from: @to, to: @from } }

spec fn has_sides_of(one: [Point], other: [Point]) -> Bool {
  every side in sides_of(other) { sides_of(one).has(side) or sides_of(one).has(side.flipped()) }
}

pub spec fn have_same_sides(one: [Point], other: [Point]) -> Bool {
  has_sides_of(one, other) and has_sides_of(other, one)
}

spec fn is_simple(corners: [Point]) -> Bool {
  corners.size >= 3 and are_apart(corners) and not meets_itself(corners)
}

spec fn meets_itself(corners: [Point]) -> Bool {
  any side in sides_of(corners) {
    any other in sides_of(corners) {
      side.runs_through(other.from) or side.runs_through(other.to) or side.crosses(other)
    }
  }
}

spec fn Edge.runs_through(self, point: Point) -> Bool {
  turn(@from, @to, point) == 0
    and ((@from.precedes(point) and point.precedes(@to))
      or (@to.precedes(point) and point.precedes(@from)))
}

pub spec fn Edge.includes(self, point: Point) -> Bool {
  point == @from or point == @to or @runs_through(point)
}

spec fn Edge.crosses(self, other: Edge) -> Bool { @separates(other) and other.separates(self) }

// The other edge has an end on each side of this one's line.
spec fn Edge.separates(self, other: Edge) -> Bool {
  turn(@from, @to, other.from) != 0 and turn(@from, @to, other.to) == -turn(@from, @to, other.from)
}

// No two of the corners are in the same place.
pub spec fn are_apart(corners: [Point]) -> Bool {
  every i, a in corners {
    every j, b in corners { i == j or a.precedes(b) or b.precedes(a) }
  }
}

// Returns the edges, each with the polygon's inside on its left.
pub fn Polygon.edges(self) -> List<Edge> { edges_around(@corners) }

// Returns the edges as they'd be if no point were listed in the middle of a straight side.
pub fn Polygon.whole_sides(self) -> List<Edge> {
  edges = @edges()
  var bends = List<Point>()
  for at, edge in edges {
    if edges[(at + 1) % edges.size].line().side(edge.from) != 0 { bends.push(edge.to) }
  }

  edges_around(bends)
}

pub fn edges_around(corners: [Point]) -> List<Edge> {
  claim result == sides_of(corners)

  List.filled_by(corners.size, at => Edge {
    from: corners[at],
    to: corners[(at + 1) % corners.size],
  })
}

pub fn Edge.line(self) -> Line {
  claim result.vector().is_like(@from.vector().cross(@to.vector()))

  Line.through(@from, @to)
}

// Returns true if the point is on the edge, which includes its ends.
pub fn Edge.holds(self, point: Point) -> Bool {
  claim result == @includes(point)

  if point == @from or point == @to { return true }
  if not @surrounds(point) { return false }
  line = @line()
  proof side_is_turn(line, @from, @to, point)
  line.side(point) == 0
}

// Sorting finds the same repeat however the corners are listed.
fn refuse_repeats(corners: [Point]) {
  claim succeeds == are_apart(corners)

  sorted = in_order(corners)
  for at in 1..sorted.size {
    invariant every j in 0..at {
      every i in 0..j { sorted[i].precedes(sorted[j]) }
    }

    if not sorted[at - 1].is_before(sorted[at]) { fail Flaw.repeats(sorted[at]) }
  }
}

// Lists the same corners from the leftmost, or from the lowest of those if there are several.
pub fn from_leftmost(corners: [Point]) -> List<Point> {
  claim any first in 0..corners.size {
    is_leftmost(corners, first) and result == rotated(corners, first)
  }

  claim every side in sides_of(result) { sides_of(corners).has(side) }
  claim every side in sides_of(corners) { sides_of(result).has(side) }

  first = find_leftmost(corners)
  proof rotation_keeps_sides(corners, first)
  corners[first..] + corners[..first]
}

fn find_leftmost(corners: [Point]) -> Size {
  require corners.size > 0

  claim is_leftmost(corners, result)

  var best: Size = 0
  for at, corner in corners {
    if corner.is_before(corners[best]) { best = at }
  }

  best
}

// Keeps the first corner, which has to be the leftmost. A polygon always bulges there, so that turn
// shows which way it goes. If it doubles back instead, it will be refused, and a direction is only
// chosen so that the same flaw is found either way round.
fn counterclockwise(take corners: List<Point>) -> List<Point> {
  require corners.size >= 3

  claim result == oriented(old corners)

  last = corners[corners.size - 1]
  line = Line.through(corners[0], corners[1])
  side = line.side(last)
  proof side_is_turn(line, corners[0], corners[1], last)
  if side < 0 or (side == 0 and last.is_before(corners[1])) { corners[1..].reverse() }
  corners
}

fn refuse_self_contact(corners: [Point]) {
  claim fails == meets_itself(corners)

  edges = edges_around(corners)
  lines = edges.map(edge => edge.line())
  for at, edge in edges {
    invariant every i in 0..at {
      every j in 0..edges.size {
        not edges[i].runs_through(corners[j]) and not edges[i].crosses(edges[j])
      }
    }

    sides = corners.map(corner => lines[at].side(corner))
    prove every j in 0..corners.size { sides[j] == turn(edge.from, edge.to, corners[j]) } by {
      side_is_turn(lines[at], edge.from, edge.to, corners[j])
    }

    for other, corner in corners {
      invariant every j in 0..other {
        not edge.runs_through(corners[j]) and not edge.crosses(edges[j])
      }

      if sides[other] == 0 and edge.surrounds(corner) { fail Flaw.touches_itself(corner) }

      straddles_line = sides[other] * sides[(other + 1) % corners.size] < 0
      prove straddles_line == edge.separates(edges[other])
      proof side_is_turn(lines[other], edges[other].from, edges[other].to, edge.from)
      proof side_is_turn(lines[other], edges[other].from, edges[other].to, edge.to)
      if straddles_line and lines[other].side(edge.from) * lines[other].side(edge.to) < 0 {
        prove edge.crosses(edges[other])
        fail Flaw.crosses_itself(lines[at].intersection(lines[other]))
      }
    }
  }
}

// Returns true if a point on the edge's line lies strictly between its ends.
fn Edge.surrounds(self, point: Point) -> Bool {
  (@from.is_before(point) and point.is_before(@to))
    or (@to.is_before(point) and point.is_before(@from))
}
