// Whether the ground bears a combination, with no corner lifting and none pressed above its limit.
import ./action { Thrust }
import ./contact { Contact }
import ./fraction { Fraction }
import ./geometry { Point }
import ./pressure { Pressure, kilopascals }

pub table Outcome | word: Str {
  passes          | "passes"
  lifts           | "FAILS"
  overloads       | "OVERLOADS"
}

// The greatest pressure that's allowed, in kPa.
pub type Limit = Fraction where it.numerator.sign() > 0

// Pressures are in kPa. `worst` has the corners that lift most or are overloaded most, if any do.
pub data Bearing { outcome: Outcome, least: Fraction, greatest: Fraction, worst: List<Point> }

pub spec fn outcome_of(contact: Contact, thrust: Thrust, limit: Limit?) -> Outcome {
  section = contact.section
  if any corner in contact.corners { kilopascals(section, thrust, corner).is_negative() } {
    return :lifts
  }

  allowed = limit else return :passes
  is_within = every corner in contact.corners {
    kilopascals(section, thrust, corner).is_at_most(allowed.ratio())
  }

  if is_within { :passes } else { :overloads }
}

pub fn Bearing.of(contact: Contact, thrust: Thrust, limit: Limit?) -> Bearing {
  spec section = contact.section
  claim result.outcome == outcome_of(contact, thrust, limit)

  // The least and the greatest pressure are each some corner's, and every corner's is between them.
  claim any corner in contact.corners {
    kilopascals(section, thrust, corner) == result.least.ratio()
  }

  claim any corner in contact.corners {
    kilopascals(section, thrust, corner) == result.greatest.ratio()
  }

  claim every corner in contact.corners {
    here = kilopascals(section, thrust, corner)
    result.least.ratio().is_at_most(here) and here.is_at_most(result.greatest.ratio())
  }

  // It names all the corners that tie for the worst, and no others.
  claim every point: Point {
    here = kilopascals(section, thrust, point)
    is_worst = match result.outcome {
      :passes => false
      :lifts => here.is_at_most(result.least.ratio())
      :overloads => result.greatest.ratio().is_at_most(here)
    }

    result.worst.has(point) == (contact.corners.has(point) and is_worst)
  }

  plane = Pressure.resisting(contact.section, thrust)
  lowest = contact.check_plane(plane)

  // The corners that are pressed hardest are those that would lift most under the opposite plane.
  highest = contact.check_plane(plane.negated())
  (least, greatest) = (lowest.least_pressure, highest.least_pressure.negated())
  if not lowest.passes() {
    Bearing { outcome: :lifts, least, greatest, worst: lowest.lifting_most }
  } else if limit is some(allowed) and greatest.compare(allowed) > 0 {
    Bearing { outcome: :overloads, least, greatest, worst: highest.lifting_most }
  } else {
    Bearing { outcome: :passes, least, greatest, worst: [] }
  }
}
