// The region where a load keeps the whole base pressed down.
import ./contact { Contact }
import ./geometry { Line, Point, turn, values }
import ./hull { convex_hull, keeps, turns_left }
import ./polygon { Edge, edges_around, following, from_leftmost, sides_of }
import ./pressure { plane_under, presses }
import ./section { Section }
import ./vector { Vector, signs_agree, volume }

part proofs/kern

// The point is inside the convex polygon that has these corners counterclockwise, or on its edge.
pub spec fn encloses(corners: [Point], point: Point) -> Bool {
  every side in sides_of(corners) { turn(side.from, side.to, point) >= 0 }
}

// Returns the kern's corners, counterclockwise from the leftmost. There's one for each side of the
// convex hull: the load that brings the pressure along that side to zero.
pub fn corners(contact: Contact) -> List<Point> {
  // A load in the kern or on its edge passes, and one outside it fails.
  claim every load: Point { encloses(result, load) == contact.carries(load) }

  hull = convex_hull(contact.corners)
  sides = edges_around(hull)
  for at, side in sides {
    invariant every i in 0..at { bends_left(hull, i) }

    next = sides[(at + 1) % sides.size]
    if not turns_left(side.from, side.to, next.to) { panic("a hull turns left at each corner") }
  }

  loads = sides.map(side => load_that_unloads(side, contact.section))
  prove every load: Point { encloses(loads, load) == contact.carries(load) } by {
    kern_matches_hull(contact.section, hull, loads, load)
    spec plane = plane_under(contact.section, load.vector())
    prove contact.carries(load) == keeps(plane, contact.corners)
  }

  from_leftmost(loads)
}

// A pressure that's zero along the side is a multiple of its line's a x + b y + c. The load stands
// where that pressure's resultant does, which is at its moments divided by its force.
fn load_that_unloads(side: Edge, section: Section) -> Point {
  claim unloads(result, side, section)

  line = side.line()
  force = line.weigh(section.x, section.y, section.one)
  if force.sign() <= 0 { panic("a region's center is inside its hull") }
  load = Point(
    line.weigh(section.xx, section.xy, section.x),
    line.weigh(section.xy, section.yy, section.y),
    force,
  )

  proof resultants_are_alike(
    section,
    load.vector(),
    line.vector(),
    side.from.vector().cross(side.to.vector()),
  )
  load
}
