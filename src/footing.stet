// A footing's base, and what's left under it when ground washes away.
import ./contact { Contact }
import ./polygon { Polygon }
import ./region { Region }

pub type Footing { outline: Polygon, holes: List<Polygon> }
pub type BadHoles = sticks_out(index: Int) | leave_nothing

// Holes may overlap each other and touch the outline. One that reaches outside it is refused, since
// that's likely to be a mistyped number.
pub fn Footing.new(take outline: Polygon, take holes: List<Polygon>) -> Footing {
  // One test of all the holes is much quicker than a test of each.
  if not encloses(outline, holes) {
    index = holes.find_where(hole => not encloses(outline, [hole])) else panic("one sticks out")
    fail BadHoles.sticks_out(index)
  }

  if not holes.is_empty() and Region.difference([outline], holes).is_empty() {
    fail BadHoles.leave_nothing
  }

  Footing { outline, holes }
}

fn encloses(outline: Polygon, holes: [Polygon]) -> Bool {
  holes.is_empty() or Region.difference(holes, [outline]).is_empty()
}

// Returns none if no ground is left under the footing.
pub fn Footing.contact(self, washed_away: [Polygon]) -> Contact? {
  Contact.of(Region.difference([@outline], @holes + washed_away))
}
