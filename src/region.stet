// What's left of some polygons when others are cut out of them.
//
// Every edge of the result lies on a line that's already drawn. So we walk along each of those
// lines, and keep the stretches that have the region just to their left and not just to their
// right. Shared edges, touching corners and cuts that split the region then need no special
// handling.
import ./geometry { Line, Point, are_in_order, in_order }
import ./polygon { Edge, Polygon }

// Each edge has the region on its left. There may be holes, and any number of pieces.
pub type Region { pub readonly edges: List<Edge> }
  // The boundary has no loose end.
  claim every edge in @edges {
    any next in @edges { next.from == edge.to }
  }

// Returns all that's inside a kept polygon, and outside every removed one.
pub fn Region.difference(kept: [Polygon], removed: [Polygon]) -> Region {
  var lines = Set<Line>()
  for polygon in kept { lines.extend(polygon.edges().map(edge => edge.line())) }
  for polygon in removed {
    lines.extend(polygon.edges().map(edge => Line.through(edge.to, edge.from)))
  }

  edges = lines.keys().flat_map(line => edges_along(line, kept, removed))

  // Finding the edges isn't proved, and a missing one would give wrong integrals with no warning.
  if not join_up(edges) { panic("a region's edges join up") }
  Region { edges }
}

// Returns true if as many edges leave each point as arrive there.
fn join_up(edges: [Edge]) -> Bool {
  claim if result {
    every edge in edges {
      any next in edges { next.from == edge.to }
    }
  }

  in_order(edges.map(edge => edge.from)) == in_order(edges.map(edge => edge.to))
}

// The corners are the ends of the edges: all of them, and nothing else.
pub spec fn Region.has_corners(self, corners: [Point]) -> Bool {
  (every edge in @edges { corners.has(edge.from) and corners.has(edge.to) })
    and every corner in corners {
      any edge in @edges { edge.from == corner }
    }
}

pub fn Region.is_empty(self) -> Bool { @edges.is_empty() }

// Returns each corner once, in the order of `Point.is_before`.
pub fn Region.corners(self) -> List<Point> {
  claim @has_corners(result)
  claim are_in_order(result)

  starts = @edges.map(edge => edge.from)
  var corners = in_order(starts)
  prove every corner in corners { starts.has(corner) }
  corners.dedup()
  corners
}

type Role = kept | removed

// How many polygons of each role cover the ground on one side of a line.
type Cover { kept: Int = 0, removed: Int = 0 }

fn Cover.add(edit self, role: Role, count: Int) {
  match role {
    :kept => @kept += count
    :removed => @removed += count
  }
}

fn Cover.is_in_region(self) -> Bool { @kept > 0 and @removed == 0 }

// A point where a polygon's edge meets a line. `left` is 1 if a walk just left of the line enters
// the polygon there, -1 if it leaves, and 0 if the edge doesn't reach that side. `right` is alike.
type Crossing { point: Point, role: Role, left: Int, right: Int }

fn edges_along(line: Line, kept: [Polygon], removed: [Polygon]) -> List<Edge> {
  var stops = kept.flat_map(polygon => crossings(line, polygon, :kept))
    + removed.flat_map(polygon => crossings(line, polygon, :removed))
  stops.sort_with((a, b) => a.point.is_before(b.point))
  if not line.runs_forward() { stops.reverse() }

  var edges = List<Edge>(), left = Cover {}, right = Cover {}
  var edge_start: Point? = none
  for at, stop in stops {
    left.add(stop.role, stop.left)
    right.add(stop.role, stop.right)

    // The counts mean nothing until every crossing at this point is in them.
    if stops.get(at + 1) is some(next) and next.point == stop.point { continue }

    if left.is_in_region() and not right.is_in_region() {
      if edge_start is none { edge_start = stop.point }
    } else if edge_start.take() is some(from) {
      edges.push(Edge { from, to: stop.point })
    }
  }

  edges
}

fn crossings(line: Line, polygon: Polygon, role: Role) -> List<Crossing> {
  corners = polygon.corners
  sides = corners.map(corner => line.side(corner))

  var found = List<Crossing>()
  for from in 0..corners.size {
    to = (from + 1) % corners.size
    if sides[from] == sides[to] { continue }

    // A polygon is counterclockwise, so we enter it at an edge that runs from our left to our
    // right.
    found.push(Crossing {
      point: line.intersection(Line.through(corners[from], corners[to])),
      role,
      left: max(sides[from], 0) - max(sides[to], 0),
      right: min(sides[from], 0) - min(sides[to], 0),
    })
  }

  found
}
