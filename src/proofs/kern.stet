// Why the kern is just where loads pass. Each side of the kern is where the pressure at one corner
// of the hull is zero.
part of kern

// Where the resultant of a plane of pressure stands.
spec fn resultant(section: Section, plane: Vector) -> Vector {
  Vector {
    x: plane.dot(values(section.xx, section.xy, section.x)),
    y: plane.dot(values(section.xy, section.yy, section.y)),
    z: plane.dot(values(section.x, section.y, section.one)),
  }
}

spec fn unloads(load: Point, side: Edge, section: Section) -> Bool {
  load.vector().is_like(resultant(section, side.from.vector().cross(side.to.vector())))
}

// The hull turns left at the end of this side.
spec fn bends_left(hull: [Point], at: Int) -> Bool {
  require 0 <= at < hull.size

  next = following(at, hull.size)
  turn(hull[at], hull[next], hull[following(next, hull.size)]) > 0
}

proof fn resultants_are_alike(section: Section, load: Vector, plane: Vector, same_plane: Vector) {
  require load.is_like(resultant(section, plane)), plane.is_like(same_plane)
  claim load.is_like(resultant(section, same_plane))

  prove every probe: Vector {
    load.dot(probe).sign() == resultant(section, same_plane).dot(probe).sign()
  } by {
    resultant_is_mutual(section, plane, probe)
  }
}

proof fn resultant_is_mutual(section: Section, a: Vector, b: Vector) {
  claim resultant(section, a).dot(b) == a.dot(resultant(section, b))
}

proof fn like_columns(a: Vector, b: Vector, same_a: Vector, same_b: Vector, c: Vector) {
  require a.is_like(same_a), b.is_like(same_b)
  claim volume(a, b, c).sign() == volume(same_a, same_b, c).sign()

  signs_agree(a, same_a, b.cross(c))
  signs_agree(b, same_b, c.cross(same_a))
  prove volume(a, b, c) == a.dot(b.cross(c))
}

// The line through two resultants is where the load leaves no pressure at their lines' crossing.
proof fn resultants_line_up(section: Section, a: Vector, b: Vector, load: Vector) {
  claim volume(resultant(section, a), resultant(section, b), load)
    == plane_under(section, load).dot(a.cross(b))
}

proof fn sides_cross_at_corner(plane: Vector, before: Vector, corner: Vector, beyond: Vector) {
  require volume(before, corner, beyond) > 0
  claim (plane.dot(before.cross(corner).cross(corner.cross(beyond))) >= 0)
    == (plane.dot(corner) >= 0)

  bend = volume(before, corner, beyond)
  crossing = before.cross(corner).cross(corner.cross(beyond))
  prove plane.dot(crossing) == plane.dot(corner) * bend
}

proof fn side_answers_for_corner(
  section: Section,
  arriving: Edge,
  leaving: Edge,
  side: Edge,
  load: Point,
) {
  require arriving.to == leaving.from, turn(arriving.from, arriving.to, leaving.to) > 0
  require unloads(side.from, arriving, section), unloads(side.to, leaving, section)

  claim (turn(side.from, side.to, load) >= 0) == presses(section, load, arriving.to)

  a = arriving.from.vector().cross(arriving.to.vector())
  b = arriving.to.vector().cross(leaving.to.vector())
  like_columns(
    side.from.vector(),
    side.to.vector(),
    resultant(section, a),
    resultant(section, b),
    load.vector(),
  )
  resultants_line_up(section, a, b, load.vector())
  unfold turn(arriving.from, arriving.to, leaving.to)
  sides_cross_at_corner(
    plane_under(section, load.vector()),
    arriving.from.vector(),
    arriving.to.vector(),
    leaving.to.vector(),
  )
}

proof fn kern_matches_hull(section: Section, hull: [Point], kern: [Point], load: Point) {
  require kern.size == hull.size
  require every at in 0..hull.size {
    bends_left(hull, at) and unloads(kern[at], sides_of(hull)[at], section)
  }

  claim encloses(kern, load) == keeps(plane_under(section, load.vector()), hull)

  size = hull.size
  prove every at in 0..size {
    (turn(sides_of(kern)[at].from, sides_of(kern)[at].to, load) >= 0)
      == presses(section, load, hull[following(at, size)])
  } by {
    side_answers_for_corner(
      section,
      sides_of(hull)[at],
      sides_of(hull)[following(at, size)],
      sides_of(kern)[at],
      load,
    )
  }

  prove if encloses(kern, load) {
    every at in 0..size { presses(section, load, hull[at]) }
  } by {
    prove every at in 0..size { presses(section, load, hull[at]) } by {
      previous = if at > 0 { at - 1 } else { size - 1 }
      prove turn(sides_of(kern)[previous].from, sides_of(kern)[previous].to, load) >= 0
    }
  }
}
