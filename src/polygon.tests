import ./helpers { Peg, point, points }

expect Polygon.of([]) fails :too_few_corners
expect Polygon.of(points("0,0 1,1")) fails :too_few_corners

fn flaw(corners: Str) -> Flaw? {
  _ = Polygon.of(points(corners)) catch found { return found }
  none
}

expect flaw("0,0 4,0 4.0,0 0,4") == :repeats(point("4,0"))
expect flaw("0,0 1,1 2,0 2,2 1,1 0,2") == :repeats(point("1,1"))
expect flaw("0,0 1,2 1,0 0,1") == :crosses_itself(point("1/3,2/3"))
expect flaw("0,0 4,0 4,4 2,0 0,4") == :touches_itself(point("2,0"))
expect flaw("0,0 1,1 2,2") == :touches_itself(point("1,1"))
expect flaw("0,0 6,0 4,0 4,4") == :touches_itself(point("4,0"))

test "a corner may lie on a straight side, or in line with another side" {
  expect flaw("0,0 2,0 4,0 4,4 0,4 0,2") is none
  expect flaw("0,0 1,0 1,1 2,1 2,0 3,0 3,2 0,2") is none
}

test "corners are kept counterclockwise from the leftmost" {
  expect Polygon.of(points("4,4 4,0 0,0 0,2 0,4")).corners == points("0,0 4,0 4,4 0,4 0,2")
}

test "a whole side runs from corner to corner, whatever is listed along it" {
  notched = Polygon.of(points("0,1 0,0 1,0 2,0 2,1 3,1 3,0 4,0 3,2 2,4 0,4 0,2"))
  expect notched.whole_sides() == edges_around(points("2,0 2,1 3,1 3,0 4,0 2,4 0,4 0,0"))
}

type Outcome = kept(List<Point>) | refused(Flaw)

fn outcome(corners: [Point]) -> Outcome {
  polygon = Polygon.of(corners) catch found { return :refused(found) }
  :kept(polygon.corners)
}

fn expect_same_from_every_listing(corners: [Point]) {
  for first in 0..corners.size {
    relisted = corners[first..] + corners[..first]
    expect outcome(relisted) == outcome(corners)
    expect outcome(relisted.reversed()) == outcome(corners)
  }
}

type FewPegs = List<Peg> where 3 <= it.size <= 6

test "a polygon or its flaw is the same from any corner, either way round" (pegs: FewPegs) {
  expect_same_from_every_listing(pegs.map(peg => peg.point()))
}

test "of several flaws, the same one is named from any corner, either way round" {
  two_repeats = "0,0 1,0 0,0 5,5 1,0"
  two_crossings = "0,0 9,0 9,2 8,-1 7,4 2,4 1,-1 0,4"
  doubles_back = "0,0 4,0 3,3 6,3 5,-1 5,4 2,0"
  expect_same_from_every_listing(points(each(two_repeats, two_crossings, doubles_back)))
}
