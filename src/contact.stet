// Where a footing touches the ground, and whether a load lifts any of it.
import ./fraction { Fraction }
import ./geometry { Point, are_in_order }
import ./pressure { Pressure }
import ./region { Region }
import ./section { Section }

pub type Contact { pub readonly section: Section, pub readonly corners: List<Point> }
  where corners.size > 0
  claim are_in_order(@corners)

// Returns none if nothing touches the ground.
pub fn Contact.of(region: Region) -> Contact? {
  claim (result is none) == region.edges.is_empty()
  claim if result is some(contact) {
    contact.section.integrates(region.edges) and region.has_corners(contact.corners)
  }

  if region.is_empty() { return none }
  Contact { section: Section.of(region), corners: region.corners() }
}

// `lifting_most` is empty if the load passes, and has several corners only if they tie.
pub data Verdict { least_pressure: Fraction, lifting_most: List<Point> }

pub fn Verdict.passes(self) -> Bool { @lifting_most.is_empty() }

pub fn Contact.check(self, load: Point) -> Verdict {
  spec pressure = Pressure.under(@section, load)

  // A load passes exactly when no corner has negative pressure.
  claim result.passes() == every corner in @corners { not pressure.at(corner).is_negative() }

  // The pressure that's reported is some corner's, and no corner has less.
  claim any corner in @corners { pressure.at(corner) == result.least_pressure }
  claim every corner in @corners { result.least_pressure.is_at_most(pressure.at(corner)) }

  // A corner that's named really lifts, and has that least pressure.
  claim every named in result.lifting_most {
    @corners.has(named)
      and pressure.at(named).is_negative()
      and pressure.at(named).is_at_most(result.least_pressure)
  }

  // A failure leaves out no corner that ties.
  claim every corner in @corners {
    if not result.passes() and pressure.at(corner).is_at_most(result.least_pressure) {
      result.lifting_most.has(corner)
    }
  }

  plane = Pressure.under(@section, load)
  pressures = @corners.map(corner => plane.at(corner))
  least_pressure = fraction.least(pressures)
  if not least_pressure.is_negative() { return Verdict { least_pressure, lifting_most: [] } }

  var lifting_most = List<Point>()
  for at, corner in @corners {
    invariant every named in lifting_most {
      any i in 0..at {
        @corners[i] == named and pressures[i].is_at_most(least_pressure)
      }
    }

    invariant every i in 0..at {
      if pressures[i].is_at_most(least_pressure) { lifting_most.has(@corners[i]) }
    }

    if pressures[at].compare(least_pressure) == 0 { lifting_most.push(corner) }
  }

  Verdict { least_pressure, lifting_most }
}
