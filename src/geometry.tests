import ./helpers { Peg, point }

expect point("1.5,-2/3").exact() == "(3/2, -2/3)"
expect point("1.5,-2/3").rounded() == "(1.500, -0.667)"
expect point("0.50,4/2") == point("1/2,2")

test "what isn't a point is refused" {
  expect Point.parse(each("", "1", "1,", ",2", "1,2,3", "x,y")) is none
}

expect point("1/3,9").is_before(point("1/2,0"))
expect point("1,1/3").is_before(point("1,1/2"))
expect not point("1,1").is_before(point("1,1"))

test "a line's left is positive" {
  line = Line.through(point("0,0"), point("3,1"))
  expect line.side(point("1,0.34")) == 1
  expect line.side(point("1,1/3")) == 0
  expect line.side(point("1,0.33")) == -1
}

test "a line is the same whichever of its points define it" {
  line = Line.through(point("0,1"), point("4,3"))
  expect line == Line.through(point("1,3/2"), point("2,2"))
  expect line != Line.through(point("4,3"), point("0,1"))
}

test "two lines meet at an exact point" {
  rising = Line.through(point("0,0"), point("1,2"))
  falling = Line.through(point("0,1"), point("1,0"))
  expect rising.intersection(falling) == point("1/3,2/3")
  expect falling.intersection(rising) == point("1/3,2/3")
}

test "a line passes through its two points, in their order" (from: Peg, to: Peg) {
  if from == to { return }
  line = Line.through(from.point(), to.point())
  expect line.side(from.point()) == 0 and line.side(to.point()) == 0
  expect line.runs_forward() == from.point().is_before(to.point())
}
