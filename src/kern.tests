import ./helpers { Site, ground, point, points }

fn kern_of(outline: Str, cuts: [Str]) -> List<Point> { corners(ground(outline, cuts)) }

test "a rectangle's kern spans its middle thirds" {
  expect kern_of("0,0 6,0 6,4 0,4", []) == points("2,2 3,4/3 4,2 3,8/3")
}

test "a triangle's kern is a quarter of its size" {
  expect kern_of("0,0 12,0 0,12", []) == points("3,3 6,3 3,6")
}

test "a hole widens the kern" {
  expect kern_of("-2,-2 2,-2 2,2 -2,2", ["-1,-1 1,-1 1,1 -1,1"])
    == points("-5/6,0 0,-5/6 5/6,0 0,5/6")
}

test "an inside corner adds nothing to the kern" {
  expect kern_of("0,0 4,0 4,2 2,2 2,4 0,4", []).size == 5
}

test "the kern of two pieces may lie over the gap between them" {
  expect kern_of("-3,0 3,0 3,6 -3,6", ["-2,0 2,0 2,6 -2,6"]) == points("-19/9,3 0,2 19/9,3 0,4")
}

test "a load at a corner of the kern only just passes" (site: Site) {
  contact = Contact.of(site.region()) else return
  for load in corners(contact) { expect contact.check(load).least_pressure.exact() == "0" }
}

test "a load passes exactly when it's in the kern" (site: Site) {
  contact = Contact.of(site.region()) else return
  sides = edges_around(corners(contact)).map(edge => edge.line())
  for x in 0..=12 {
    for y in 0..=12 {
      load = point("{x}/2,{y}/2")
      expect contact.check(load).passes() == sides.all(side => side.side(load) >= 0)
    }
  }
}

test "each corner of the kern is a real one, and they go once around" (site: Site) {
  contact = Contact.of(site.region()) else return
  kern = corners(contact)
  expect kern.size >= 3 and Set.of(kern).size == kern.size
  for side in edges_around(kern) {
    expect kern.count(corner => side.line().side(corner) > 0) == kern.size - 2
  }
}
