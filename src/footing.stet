// A footing's base, and what's left under it when ground washes away.
import ./contact { Contact }
import ./polygon { Polygon }
import ./region { Region }

pub type Footing { outline: Polygon, holes: List<Polygon> }
pub type BadHoles = sticks_out(index: Int) | leave_nothing

// Holes may overlap each other and touch the outline. One that reaches outside it is refused, since
// that's likely to be a mistyped number.
pub fn Footing.new(take outline: Polygon, take holes: List<Polygon>) -> Footing {
  inside = count_inside(outline, holes)
  if inside > 0 and Region.difference([outline], holes[..inside]).is_empty() {
    fail BadHoles.leave_nothing
  }

  if inside < holes.size { fail BadHoles.sticks_out(inside) }
  Footing { outline, holes }
}

// Counts the holes that come before the first one that sticks out.
fn count_inside(outline: Polygon, holes: [Polygon]) -> Size {
  if are_inside(holes, outline) { return holes.size }

  // Each test walks the whole outline, so halving is much quicker than trying each hole.
  var inside: Size = 0, end = holes.size
  while end - inside > 1 {
    middle = (inside + end) / 2
    if are_inside(holes[inside..middle], outline) { inside = middle } else { end = middle }
  }

  inside
}

fn are_inside(holes: [Polygon], outline: Polygon) -> Bool {
  holes.is_empty() or Region.difference(holes, [outline]).is_empty()
}

// Returns none if no ground is left under the footing.
pub fn Footing.contact(self, washed_away: [Polygon]) -> Contact? {
  Contact.of(Region.difference([@outline], @holes + washed_away))
}
