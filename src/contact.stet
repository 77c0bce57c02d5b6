// Where a footing touches the ground, and whether a load lifts any of it.
import ./fraction { Fraction }
import ./geometry { Point, are_in_order, turn }
import ./pressure {
  Pressure, can_bear_loads, center_presses_evenly, is_solid, plane_under, presses,
}
import ./region { Region }
import ./section { Section }
import ./vector { heights_blend }

pub type Contact { pub readonly section: Section, pub readonly corners: List<Point> }
  where corners.size > 0
  claim are_in_order(@corners)
  claim is_solid(@section)

// Returns none if nothing touches the ground.
pub fn Contact.of(region: Region) -> Contact? {
  claim (result is none) == region.edges.is_empty()
  claim if result is some(contact) {
    contact.section.integrates(region.edges) and region.has_corners(contact.corners)
  }

  if region.is_empty() { return none }
  section = Section.of(region)
  if not can_bear_loads(section) { panic("a region has a positive area and determinant") }
  Contact { section, corners: region.corners() }
}

// No corner has negative pressure under this load.
pub spec fn Contact.carries(self, load: Point) -> Bool {
  every corner in @corners { presses(@section, load, corner) }
}

// A load that passes lifts nothing between the corners either: no point in any triangle of them.
pub proof fn nothing_lifts_between_corners(
  contact: Contact,
  load: Point,
  a: Point,
  b: Point,
  c: Point,
  point: Point,
) {
  require contact.corners.has(a), contact.corners.has(b), contact.corners.has(c), turn(a, b, c) > 0
  require turn(a, b, point) >= 0, turn(b, c, point) >= 0, turn(c, a, point) >= 0

  claim if contact.carries(load) { presses(contact.section, load, point) }

  heights_blend(
    plane_under(contact.section, load.vector()),
    a.vector(),
    b.vector(),
    c.vector(),
    point.vector(),
  )
}

// A load at the center always passes.
pub proof fn centered_load_is_carried(contact: Contact) {
  spec section = contact.section
  claim if section.center() returns center { contact.carries(center) }

  if section.center() returns center { center_presses_evenly(section, center) }
}

// `lifting_most` is empty if the load passes, and has several corners only if they tie.
pub data Verdict { least_pressure: Fraction, lifting_most: List<Point> }

pub fn Verdict.passes(self) -> Bool { @lifting_most.is_empty() }

pub fn Contact.check(self, load: Point) -> Verdict {
  spec pressure = Pressure.under(@section, load)

  // A load passes exactly when no corner has negative pressure.
  claim result.passes() == every corner in @corners { not pressure.at(corner).is_negative() }
  claim result.passes() == @carries(load)

  // The pressure that's reported is some corner's, and no corner has less.
  claim any corner in @corners { pressure.at(corner) == result.least_pressure }
  claim every corner in @corners { result.least_pressure.is_at_most(pressure.at(corner)) }

  // A corner that's named really lifts, and has that least pressure.
  claim every named in result.lifting_most {
    @corners.has(named)
      and pressure.at(named).is_negative()
      and pressure.at(named).is_at_most(result.least_pressure)
  }

  // A failure leaves out no corner that ties.
  claim every corner in @corners {
    if not result.passes() and pressure.at(corner).is_at_most(result.least_pressure) {
      result.lifting_most.has(corner)
    }
  }

  plane = Pressure.under(@section, load)
  pressures = @corners.map(corner => plane.at(corner))
  least_pressure = fraction.least(pressures)
  if not least_pressure.is_negative() { return Verdict { least_pressure, lifting_most: [] } }

  var lifting_most = List<Point>()
  for at, corner in @corners {
    invariant every named in lifting_most {
      any i in 0..at {
        @corners[i] == named and pressures[i].is_at_most(least_pressure)
      }
    }

    invariant every i in 0..at {
      if pressures[i].is_at_most(least_pressure) { lifting_most.has(@corners[i]) }
    }

    if pressures[at].compare(least_pressure) == 0 { lifting_most.push(corner) }
  }

  Verdict { least_pressure, lifting_most }
}
