import ./helpers { Peg, Site, ground, point, points }

const rectangle = "0,0 6,0 6,4 0,4"

fn verdict(outline: Str, cuts: [Str], load: Str) -> Verdict {
  ground(outline, cuts).check(point(load))
}

test "zero pressure passes, and the least step further fails" {
  expect verdict(rectangle, [], "4,2").passes()
  expect verdict(rectangle, [], "4,2").least_pressure.exact() == "0"
  expect not verdict(rectangle, [], "4.000000000000000000000000000001,2").passes()
}

test "of several corners that lift, only the worst is named" {
  found = verdict(rectangle, [], "6,1.5")
  expect found.lifting_most == points("0,4")
  expect found.least_pressure.exact() == "-11/4"
}

test "corners that tie are all named" {
  expect verdict(rectangle, [], "5,2").lifting_most == points("0,0 0,4")
}

test "a washout makes a centered load fail" {
  expect verdict(rectangle, [], "3,2").passes()
  expect verdict(rectangle, ["0,0 2,0 2,4 0,4"], "3,2").lifting_most == points("6,0 6,4")
}

test "a corner that a washout cut can be the one that lifts" {
  expect verdict(rectangle, ["0,0 2,0 2,4 0,4"], "5,3").lifting_most == points("2,0")
}

test "a load with all the ground on one side of it never passes" (site: Site, load: Peg) {
  contact = Contact.of(site.region()) else return
  if contact.corners.any(corner => corner.is_before(load.point())) { return }
  expect not contact.check(load.point()).passes()
}
