// The region where a load keeps the whole base pressed down.
import ./contact { Contact }
import ./geometry { Line, Point }
import ./hull { convex_hull }
import ./polygon { edges_around, from_leftmost }
import ./section { Section }

// Returns the kern's corners, counterclockwise from the leftmost. There's one for each side of the
// convex hull: the load that brings the pressure along that side to zero.
pub fn corners(contact: Contact) -> List<Point> {
  sides = edges_around(convex_hull(contact.corners))
  from_leftmost(sides.map(side => load_that_unloads(side.line(), contact.section)))
}

// A pressure that's zero along the line is a multiple of its a x + b y + c. The load stands where
// that pressure's resultant does, which is at its moments divided by its force.
fn load_that_unloads(line: Line, section: Section) -> Point {
  Point(
    line.weigh(section.xx, section.xy, section.x),
    line.weigh(section.xy, section.yy, section.y),
    line.weigh(section.x, section.y, section.one),
  )
}
