// Whether the ground bears a combination, with no corner lifting and none pressed above its limit.
import ./action { Thrust }
import ./contact { Contact, Verdict }
import ./fraction { Fraction }
import ./geometry { Point, turn }
import ./pressure { Pressure, is_solid, kilopascals, plane_under, stiffness, times_average }
import ./ratio { Ratio, order_carries_over }
import ./section { Section }
import ./vector { Vector, heights_blend, volume }

part proofs/bearing

pub table Outcome | word: Str {
  passes          | "passes"
  lifts           | "FAILS"
  overloads       | "OVERLOADS"
}

// The greatest pressure that's allowed, in kPa.
pub type Limit = Fraction where it.numerator.sign() > 0

// Pressures are in kPa. `worst` has the corners that lift most or are overloaded most, if any do.
pub data Bearing { outcome: Outcome, least: Fraction, greatest: Fraction, worst: List<Point> }

pub spec fn outcome_of(contact: Contact, thrust: Thrust, limit: Limit?) -> Outcome {
  section = contact.section
  if any corner in contact.corners { kilopascals(section, thrust, corner).is_negative() } {
    return :lifts
  }

  allowed = limit else return :passes
  is_within = every corner in contact.corners {
    kilopascals(section, thrust, corner).is_at_most(allowed.ratio())
  }

  if is_within { :passes } else { :overloads }
}

spec fn Bearing.describes(self, contact: Contact, thrust: Thrust) -> Bool {
  section = contact.section
  (least, greatest) = (@least.ratio(), @greatest.ratio())

  // The least and the greatest pressure are each some corner's, and every corner's is between them.
  are_reached = (any corner in contact.corners { kilopascals(section, thrust, corner) == least })
    and any corner in contact.corners { kilopascals(section, thrust, corner) == greatest }
  are_bounds = every corner in contact.corners {
    here = kilopascals(section, thrust, corner)
    least.is_at_most(here) and here.is_at_most(greatest)
  }

  // It names all the corners that tie for the worst, and no others.
  names_worst = every point: Point {
    here = kilopascals(section, thrust, point)
    is_worst = match @outcome {
      :passes => false
      :lifts => here.is_at_most(least)
      :overloads => greatest.is_at_most(here)
    }

    @worst.has(point) == (contact.corners.has(point) and is_worst)
  }

  are_reached and are_bounds and names_worst
}

pub fn Bearing.of(contact: Contact, thrust: Thrust, limit: Limit?) -> Bearing {
  spec section = contact.section
  claim result.outcome == outcome_of(contact, thrust, limit)
  claim result.describes(contact, thrust)

  plane = Pressure.resisting(contact.section, thrust)
  lowest = contact.check_plane(plane)

  // The corners that are pressed hardest are those that would lift most under the opposite plane.
  highest = contact.check_plane(plane.negated())
  (least, greatest) = (lowest.least_pressure, highest.least_pressure.negated())
  prove every corner in contact.corners {
    here = kilopascals(section, thrust, corner)
    here.is_at_most(greatest.ratio())
      and (if limit is some(allowed) and greatest.is_at_most(allowed) {
        here.is_at_most(allowed.ratio())
      })
  } by {
    if limit is some(allowed) {
      order_carries_over(kilopascals(section, thrust, corner), greatest.ratio(), allowed.ratio())
    }
  }

  if not lowest.passes() {
    Bearing { outcome: :lifts, least, greatest, worst: lowest.lifting_most }
  } else if limit is some(allowed) and greatest.compare(allowed) > 0 {
    Bearing { outcome: :overloads, least, greatest, worst: highest.lifting_most }
  } else {
    Bearing { outcome: :passes, least, greatest, worst: [] }
  }
}

// A combination that passes neither lifts nor overloads any point in any triangle of corners.
pub proof fn nothing_is_harmed_between_corners(
  contact: Contact,
  thrust: Thrust,
  limit: Limit?,
  a: Point,
  b: Point,
  c: Point,
  point: Point,
) {
  require contact.corners.has(a), contact.corners.has(b), contact.corners.has(c), turn(a, b, c) > 0
  require turn(a, b, point) >= 0, turn(b, c, point) >= 0, turn(c, a, point) >= 0

  spec here = kilopascals(contact.section, thrust, point)
  claim if outcome_of(contact, thrust, limit) == :passes {
    not here.is_negative() and (if limit is some(allowed) { here.is_at_most(allowed.ratio()) })
  }

  if outcome_of(contact, thrust, limit) == :passes {
    stays_pressed(contact.section, thrust, a, b, c, point)
    if limit is some(allowed) {
      stays_below(contact.section, thrust, allowed.ratio(), a, b, c, point)
    }
  }
}

// A downward force fails exactly when a load at its resultant does, and names the same corners.
pub proof fn fails_as_its_resultant_does(contact: Contact, thrust: Thrust, limit: Limit?) {
  claim if thrust.resultant() returns some(load)
      and contact.check(load) returns verdict
      and Bearing.of(contact, thrust, limit) returns bearing {
    fail_alike(bearing, verdict)
  }

  if thrust.resultant() returns some(load)
      and contact.check(load) returns verdict
      and Bearing.of(contact, thrust, limit) returns bearing {
    verdicts_agree(
      contact,
      thrust,
      limit,
      load,
      Pressure.under(contact.section, load),
      bearing,
      verdict,
    )
  }
}

spec fn fail_alike(bearing: Bearing, verdict: Verdict) -> Bool {
  (bearing.outcome == :lifts) == (not verdict.passes()) and every point: Point {
    verdict.lifting_most.has(point) == (bearing.outcome == :lifts and bearing.worst.has(point))
  }
}
