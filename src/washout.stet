// Finds the ground that a washout leaves.
import ./contact { Contact }
import ./footing { Footing }
import ./polygon { Polygon }

// The shapes that wash away together, and the ground that they leave, if any.
pub data Washout { portions: List<Polygon>, ground: Contact? }

pub spec fn Washout.leaves_less_than(self, whole: Contact) -> Bool {
  left = @ground else return true
  not whole.section.integral(:one).is_at_most(left.section.integral(:one))
}

// Returns none if the portions take no ground from under the footing.
pub fn Washout.of(footing: Footing, full_support: Contact, portions: [Polygon]) -> Washout? {
  ground = footing.contact(portions)
  if ground is some(left) and left.section.area().compare(full_support.section.area()) >= 0 {
    return none
  }

  Washout { portions, ground }
}
