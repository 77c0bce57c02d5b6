// Where a footing touches the ground, and whether a load lifts any of it.
import ./fraction { Fraction }
import ./geometry { Point, are_in_order, turn }
import ./pressure {
  Pressure, can_bear_loads, center_presses_evenly, heights_keep_order, is_solid, plane_under,
  presses,
}
import ./region { Region }
import ./section { Section }
import ./vector { heights_blend }

pub type Contact { pub readonly section: Section, pub readonly corners: List<Point> }
  where corners.size > 0
  claim are_in_order(@corners)
  claim is_solid(@section)

// Returns none if nothing touches the ground.
pub fn Contact.of(region: Region) -> Contact? {
  claim (result is none) == region.edges.is_empty()
  claim if result is some(contact) {
    contact.section.integrates(region.edges) and region.has_corners(contact.corners)
  }

  if region.is_empty() { return none }
  section = Section.of(region)
  if not can_bear_loads(section) { panic("a region has a positive area and determinant") }
  Contact { section, corners: region.corners() }
}

// No corner has negative pressure under this load.
pub spec fn Contact.carries(self, load: Point) -> Bool {
  every corner in @corners { presses(@section, load, corner) }
}

// A load that passes lifts nothing between the corners either: no point in any triangle of them.
pub proof fn nothing_lifts_between_corners(
  contact: Contact,
  load: Point,
  a: Point,
  b: Point,
  c: Point,
  point: Point,
) {
  require contact.corners.has(a), contact.corners.has(b), contact.corners.has(c), turn(a, b, c) > 0
  require turn(a, b, point) >= 0, turn(b, c, point) >= 0, turn(c, a, point) >= 0

  claim if contact.carries(load) { presses(contact.section, load, point) }

  heights_blend(
    plane_under(contact.section, load.vector()),
    a.vector(),
    b.vector(),
    c.vector(),
    point.vector(),
  )
}

// A load at the center always passes.
pub proof fn centered_load_is_carried(contact: Contact) {
  spec section = contact.section
  claim if section.center() returns center { contact.carries(center) }

  if section.center() returns center { center_presses_evenly(section, center) }
}

// `lifting_most` is empty if the load passes, and has several corners only if they tie.
pub data Verdict { least_pressure: Fraction, lifting_most: List<Point> }

pub fn Verdict.passes(self) -> Bool { @lifting_most.is_empty() }

// The verdict is the right one for this plane of pressure.
pub spec fn Contact.bears_out(self, verdict: Verdict, pressure: Pressure) -> Bool {
  least = verdict.least_pressure.ratio()

  // It passes exactly when no corner has negative pressure.
  is_judged = verdict.passes()
    == every corner in @corners { not pressure.ratio_at(corner).is_negative() }

  // The pressure that's reported is some corner's, and no corner has less.
  is_least = (any corner in @corners { pressure.ratio_at(corner) == least })
    and every corner in @corners { least.is_at_most(pressure.ratio_at(corner)) }

  // A corner that's named really lifts, and has that least pressure.
  names_no_other = every named in verdict.lifting_most {
    @corners.has(named)
      and pressure.ratio_at(named).is_negative()
      and pressure.ratio_at(named).is_at_most(least)
  }

  // A failure leaves out no corner that ties.
  names_all = every corner in @corners {
    if not verdict.passes() and pressure.ratio_at(corner).is_at_most(least) {
      verdict.lifting_most.has(corner)
    }
  }

  is_judged and is_least and names_no_other and names_all
}

pub fn Contact.check(self, load: Point) -> Verdict {
  claim @bears_out(result, Pressure.under(@section, load))
  claim result.passes() == @carries(load)

  @check_plane(Pressure.under(@section, load))
}

pub fn Contact.check_plane(self, plane: Pressure) -> Verdict {
  claim @bears_out(result, plane)

  heights = @corners.map(corner => plane.height_at(corner))
  lowest = fraction.find_least(heights)
  least_pressure = plane.at(@corners[lowest])
  spec least = plane.ratio_at(@corners[lowest])
  prove every at in 0..@corners.size {
    here = plane.ratio_at(@corners[at])
    least.is_at_most(here)
      and heights[at].is_at_most(heights[lowest]) == here.is_at_most(least)
      and (if here.is_at_most(least) or here.is_negative() {
        here.is_negative() == least.is_negative()
      })
  } by {
    heights_keep_order(plane, @corners[lowest], @corners[at], heights[lowest], heights[at])
    heights_keep_order(plane, @corners[at], @corners[lowest], heights[at], heights[lowest])
  }

  if not least_pressure.is_negative() { return Verdict { least_pressure, lifting_most: [] } }

  var lifting_most = List<Point>()
  for at, corner in @corners {
    // So far, just the corners that tie with the lowest have been named.
    invariant every named in lifting_most {
      any i in 0..at {
        @corners[i] == named and heights[i].is_at_most(heights[lowest])
      }
    }

    invariant every i in 0..at {
      if heights[i].is_at_most(heights[lowest]) { lifting_most.has(@corners[i]) }
    }

    if heights[at].compare(heights[lowest]) == 0 { lifting_most.push(corner) }
  }

  Verdict { least_pressure, lifting_most }
}
