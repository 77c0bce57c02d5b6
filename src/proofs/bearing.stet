// Why the corners answer for all the ground, and why a thrust acts as a load at its resultant.
part of bearing

spec fn is_in_triangle(a: Point, b: Point, c: Point, point: Point) -> Bool {
  turn(a, b, c) > 0 and turn(a, b, point) >= 0 and turn(b, c, point) >= 0 and turn(c, a, point) >= 0
}

proof fn plane_stays_up(plane: Vector, a: Point, b: Point, c: Point, point: Point) {
  require is_in_triangle(a, b, c, point)
  require plane.dot(a.vector()) >= 0, plane.dot(b.vector()) >= 0, plane.dot(c.vector()) >= 0

  claim plane.dot(point.vector()) >= 0

  heights_blend(plane, a.vector(), b.vector(), c.vector(), point.vector())
}

proof fn sign_is_the_planes(section: Section, thrust: Thrust, point: Point) {
  require is_solid(section)
  claim kilopascals(section, thrust, point).is_negative()
    == (plane_under(section, thrust.vector()).dot(point.vector()) < 0)
}

proof fn stays_pressed(
  section: Section,
  thrust: Thrust,
  a: Point,
  b: Point,
  c: Point,
  point: Point,
) {
  require is_solid(section), is_in_triangle(a, b, c, point)
  require not kilopascals(section, thrust, a).is_negative()
  require not kilopascals(section, thrust, b).is_negative()
  require not kilopascals(section, thrust, c).is_negative()

  claim not kilopascals(section, thrust, point).is_negative()

  sign_is_the_planes(section, thrust, a)
  sign_is_the_planes(section, thrust, b)
  sign_is_the_planes(section, thrust, c)
  plane_stays_up(plane_under(section, thrust.vector()), a, b, c, point)

  // The plane's sign at the point is then the pressure's too.
  sign_is_the_planes(section, thrust, point)
}

// The limit less the pressure is a plane too. This is it, apart from a positive factor.
spec fn margin(section: Section, thrust: Thrust, limit: Ratio) -> Vector {
  plane = plane_under(section, thrust.vector())
  scale = section.denominator.value() * 1_000_000 * limit.below
  level = limit.above * stiffness(section) * thrust.denominator.value()
  Vector { x: -plane.x * scale, y: -plane.y * scale, z: level - plane.z * scale }
}

proof fn margin_decides(section: Section, thrust: Thrust, limit: Ratio, point: Point) {
  require is_solid(section), limit.below > 0
  claim kilopascals(section, thrust, point).is_at_most(limit)
    == (margin(section, thrust, limit).dot(point.vector()) >= 0)

  here = kilopascals(section, thrust, point)
  prove margin(section, thrust, limit).dot(point.vector())
    == limit.above * here.below - here.above * limit.below
}

proof fn stays_below(
  section: Section,
  thrust: Thrust,
  limit: Ratio,
  a: Point,
  b: Point,
  c: Point,
  point: Point,
) {
  require is_solid(section), is_in_triangle(a, b, c, point)
  require kilopascals(section, thrust, a).is_at_most(limit)
  require kilopascals(section, thrust, b).is_at_most(limit)
  require kilopascals(section, thrust, c).is_at_most(limit)

  claim kilopascals(section, thrust, point).is_at_most(limit)

  margin_decides(section, thrust, limit, a)
  margin_decides(section, thrust, limit, b)
  margin_decides(section, thrust, limit, c)
  margin_decides(section, thrust, limit, point)
  plane_stays_up(margin(section, thrust, limit), a, b, c, point)
}

spec fn is_resultant(load: Point, thrust: Thrust) -> Bool {
  thrust.force.value() > 0
    and load.x.value() * thrust.force.value() == thrust.moment_x.value() * load.scale.value()
    and load.y.value() * thrust.force.value() == thrust.moment_y.value() * load.scale.value()
}

// The first ratio is the second times `up / down`.
spec fn is_scaled(scaled: Ratio, plain: Ratio, up: Int, down: Int) -> Bool {
  scaled.below > 0
    and plain.below > 0
    and up > 0
    and down > 0
    and scaled.above * plain.below * down == plain.above * scaled.below * up
}

proof fn scaling_keeps_order(
  a: Ratio,
  b: Ratio,
  plain_a: Ratio,
  plain_b: Ratio,
  up: Int,
  down: Int,
) {
  require is_scaled(a, plain_a, up, down), is_scaled(b, plain_b, up, down)

  claim a.is_negative() == plain_a.is_negative()
  claim a.is_at_most(b) == plain_a.is_at_most(plain_b)

  gap = b.above * a.below - a.above * b.below
  plain_gap = plain_b.above * plain_a.below - plain_a.above * plain_b.below
  prove gap * (plain_a.below * plain_b.below * down) == plain_gap * (a.below * b.below * up)
}

// The pressure in kPa is the load's multiple times the average, which is the force over the area.
proof fn pressure_is_a_multiple(section: Section, thrust: Thrust, load: Point, point: Point) {
  require is_solid(section), is_resultant(load, thrust)

  claim is_scaled(
    kilopascals(section, thrust, point),
    times_average(section, load, point),
    thrust.force.value() * section.denominator.value() * 1_000_000,
    thrust.denominator.value() * section.one.value(),
  )

  prove plane_under(section, thrust.vector()).dot(point.vector()) * load.scale.value()
    == plane_under(section, load.vector()).dot(point.vector()) * thrust.force.value()
}

proof fn corners_rank_alike(section: Section, thrust: Thrust, load: Point, p: Point, q: Point) {
  require is_solid(section), is_resultant(load, thrust)

  claim kilopascals(section, thrust, p).is_negative()
    == times_average(section, load, p).is_negative()
  claim kilopascals(section, thrust, p).is_at_most(kilopascals(section, thrust, q))
    == times_average(section, load, p).is_at_most(times_average(section, load, q))

  pressure_is_a_multiple(section, thrust, load, p)
  pressure_is_a_multiple(section, thrust, load, q)
  scaling_keeps_order(
    kilopascals(section, thrust, p),
    kilopascals(section, thrust, q),
    times_average(section, load, p),
    times_average(section, load, q),
    thrust.force.value() * section.denominator.value() * 1_000_000,
    thrust.denominator.value() * section.one.value(),
  )
}

proof fn verdicts_agree(
  contact: Contact,
  thrust: Thrust,
  limit: Limit?,
  load: Point,
  plane: Pressure,
  bearing: Bearing,
  verdict: Verdict,
) {
  spec section = contact.section

  require is_resultant(load, thrust), contact.bears_out(verdict, plane)
  require every point: Point { plane.ratio_at(point) == times_average(section, load, point) }
  require bearing.outcome == outcome_of(contact, thrust, limit), bearing.describes(contact, thrust)

  claim fail_alike(bearing, verdict)

  prove every p in contact.corners {
    kilopascals(section, thrust, p).is_negative() == plane.ratio_at(p).is_negative()
      and kilopascals(section, thrust, p).is_at_most(bearing.least.ratio())
        == plane.ratio_at(p).is_at_most(verdict.least_pressure.ratio())
  } by {
    prove every q in contact.corners {
      kilopascals(section, thrust, p).is_at_most(kilopascals(section, thrust, q))
        == plane.ratio_at(p).is_at_most(plane.ratio_at(q))
    } by {
      corners_rank_alike(section, thrust, load, p, q)
    }

    corners_rank_alike(section, thrust, load, p, p)
    prove every q in contact.corners {
      (if kilopascals(section, thrust, p).is_at_most(bearing.least.ratio()) {
        kilopascals(section, thrust, p).is_at_most(kilopascals(section, thrust, q))
      })
        and (if plane.ratio_at(p).is_at_most(verdict.least_pressure.ratio()) {
          plane.ratio_at(p).is_at_most(plane.ratio_at(q))
        })
    }
  }
}
