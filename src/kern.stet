// The region where a load keeps the whole base pressed down.
import ./contact { Contact }
import ./geometry { Line, Point }
import ./polygon { edges_around, from_leftmost }
import ./section { Section }

// Returns the kern's corners, counterclockwise from the leftmost. There's one for each side of the
// convex hull: the load that brings the pressure along that side to zero.
pub fn corners(contact: Contact) -> List<Point> {
  sides = edges_around(convex_hull(contact.corners))
  from_leftmost(sides.map(side => load_that_unloads(side.line(), contact.section)))
}

// A pressure that's zero along the line is a multiple of its a x + b y + c. The load stands where
// that pressure's resultant does, which is at its moments divided by its force.
fn load_that_unloads(line: Line, section: Section) -> Point {
  Point(
    line.weigh(section.xx, section.xy, section.x),
    line.weigh(section.xy, section.yy, section.y),
    line.weigh(section.x, section.y, section.one),
  )
}

// Andrew's monotone chain. The points have to be distinct, and sorted by `Point.is_before`.
fn convex_hull(points: [Point]) -> List<Point> { half_hull(points) + half_hull(points.reversed()) }

// Goes counterclockwise from the first point, and stops just short of the last.
fn half_hull(points: [Point]) -> List<Point> {
  var chain = List<Point>()
  for point in points {
    while chain is [.., before, last] and Line.through(before, last).side(point) <= 0 {
      _ = chain.pop()
    }

    chain.push(point)
  }

  _ = chain.pop()
  chain
}
