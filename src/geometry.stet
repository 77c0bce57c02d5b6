// Exact points and lines. Each is three whole numbers, so that testing one against another needs
// no division. x runs to the right, and y up.
import big { Integer }
import ./fraction { Fraction, common_factor, exact_quotient }
import ./ratio { Ratio }
import ./vector { Vector, multiples_are_alike, volume }

// The point (x / scale, y / scale), in millimeters. `Point.new` puts it in lowest terms, so `==`
// compares positions.
pub type Point { pub readonly x: Integer, pub readonly y: Integer, pub readonly scale: Integer }
  where scale.sign() > 0

// The line on which a x + b y + c is zero. It has a direction, and that sum is positive on its
// left.
pub data Line { a: Integer, b: Integer, c: Integer }

pub spec fn values(x: Integer, y: Integer, z: Integer) -> Vector {
  Vector { x: x.value(), y: y.value(), z: z.value() }
}

pub spec fn Point.ratios(self) -> (Ratio, Ratio) {
  (
    Ratio { above: @x.value(), below: @scale.value() },
    Ratio { above: @y.value(), below: @scale.value() },
  )
}

pub spec fn Point.vector(self) -> Vector { values(@x, @y, @scale) }
pub spec fn Line.vector(self) -> Vector { values(@a, @b, @c) }

// Returns 1 if a path through the three points turns left, -1 if it turns right, and 0 if they're
// in line.
pub spec fn turn(a: Point, b: Point, c: Point) -> Int {
  opaque

  claim -1 <= result <= 1

  volume(a.vector(), b.vector(), c.vector()).sign()
}

pub fn lowest_terms(a: Integer, b: Integer, c: Integer) -> (Integer, Integer, Integer) {
  claim values(result.0, result.1, result.2).is_like(values(a, b, c))
  claim result.0.value() * c.value() == a.value() * result.2.value()
  claim result.1.value() * c.value() == b.value() * result.2.value()

  factor = common_factor(a, common_factor(b, c))
  reduced = (exact_quotient(a, factor), exact_quotient(b, factor), exact_quotient(c, factor))
  proof multiples_are_alike(
    values(reduced.0, reduced.1, reduced.2),
    values(a, b, c),
    factor.value(),
  )
  reduced
}

pub fn Point.new(x: Integer, y: Integer, scale: Integer) -> Point {
  require not scale.is_zero()

  // Reducing the numbers doesn't move the point.
  claim result.x.value() * scale.value() == x.value() * result.scale.value()
  claim result.y.value() * scale.value() == y.value() * result.scale.value()
  claim if scale.value() > 0 { result.vector().is_like(values(x, y, scale)) }

  (new_x, new_y, new_scale) = lowest_terms(x, y, scale)

  if new_scale.negative {
    return Point { x: new_x.neg(), y: new_y.neg(), scale: new_scale.neg() }
  }

  Point { x: new_x, y: new_y, scale: new_scale }
}

pub fn Point.parse(text: Str) -> Point? {
  (x, y) = try Fraction.parse_pair(text)
  Point(
    x.numerator.mul(y.denominator),
    y.numerator.mul(x.denominator),
    x.denominator.mul(y.denominator),
  )
}

pub fn Point.coordinates(self) -> (Fraction, Fraction) {
  claim (result.0.ratio(), result.1.ratio()) == @ratios()

  (Fraction { numerator: @x, denominator: @scale }, Fraction { numerator: @y, denominator: @scale })
}

pub fn Point.exact(self) -> Text {
  claim result == "(" + @coordinates().0.exact().bytes + ", " + @coordinates().1.exact() + ")"

  (x, y) = @coordinates()
  "({x.exact()}, {y.exact()})"
}

pub fn Point.rounded(self) -> Text {
  (x, y) = @coordinates()
  "({x.rounded()}, {y.rounded()})"
}

pub spec fn Point.precedes(self, other: Point) -> Bool {
  opaque
  by_x = @x.value() * other.scale.value() - other.x.value() * @scale.value()
  by_y = @y.value() * other.scale.value() - other.y.value() * @scale.value()
  by_x < 0 or (by_x == 0 and by_y < 0)
}

pub proof fn points_are_ordered(a: Point, b: Point, c: Point) {
  about a.precedes(b), b.precedes(c)
  claim not a.precedes(a)
  claim if a.precedes(b) and b.precedes(c) { a.precedes(c) }
}

proof fn order_has_no_gaps(a: Point, b: Point, c: Point) {
  claim if a.precedes(c) { a.precedes(b) or b.precedes(c) }
}

pub spec fn are_in_order(points: [Point]) -> Bool {
  every j in 0..points.size {
    every i in 0..j { not points[j].precedes(points[i]) }
  }
}

pub fn in_order(points: [Point]) -> List<Point> {
  claim is_permutation(result, points)
  claim are_in_order(result)

  var sorted = copy points
  sorted.sort_with((a, b) => a.is_before(b))

  // The sort's own claim only covers a comparison that's known to return, and multiplying big
  // numbers isn't. So this quick pass confirms the order.
  for at in 0..sorted.size {
    invariant are_in_order(sorted[..at])

    if at > 0 and sorted[at].is_before(sorted[at - 1]) {
      panic("the sort left points out of order")
    }

    prove every i in 0..at { not sorted[at].precedes(sorted[i]) } by {
      order_has_no_gaps(sorted[at], sorted[at - 1], sorted[i])
    }
  }

  sorted
}

// Orders points by x, and then by y. Points on one line are then in their order along it.
pub fn Point.is_before(self, other: Point) -> Bool {
  claim result == @precedes(other)

  by_x = @x.mul(other.scale).compare(other.x.mul(@scale))
  by_x < 0 or (by_x == 0 and @y.mul(other.scale).compare(other.y.mul(@scale)) < 0)
}

// Returns the line in lowest terms, so that `==` finds the same line with the same direction.
pub fn Line.through(from: Point, to: Point) -> Line {
  require from != to

  claim result.vector().is_like(from.vector().cross(to.vector()))

  (a, b, c) = lowest_terms(
    from.y.mul(to.scale).sub(to.y.mul(from.scale)),
    to.x.mul(from.scale).sub(from.x.mul(to.scale)),
    from.x.mul(to.y).sub(to.x.mul(from.y)),
  )
  Line { a, b, c }
}

// Returns a x + b y + c z.
pub fn Line.weigh(self, x: Integer, y: Integer, z: Integer) -> Integer {
  claim result.value() == @vector().dot(values(x, y, z))

  @a.mul(x).add(@b.mul(y)).add(@c.mul(z))
}

// Returns 1 if the point is on the line's left, -1 if it's on its right, and 0 if it's on the line.
pub fn Line.side(self, point: Point) -> Int {
  claim result == @vector().dot(point.vector()).sign()

  @weigh(point.x, point.y, point.scale).sign()
}

pub proof fn side_is_turn(line: Line, from: Point, to: Point, point: Point) {
  require line.vector().is_like(from.vector().cross(to.vector()))
  claim line.vector().dot(point.vector()).sign() == turn(from, to, point)
}

// Returns the point where two lines meet. They mustn't be parallel.
pub fn Line.intersection(self, other: Line) -> Point {
  claim @vector().dot(result.vector()) == 0 and other.vector().dot(result.vector()) == 0

  Point(
    @b.mul(other.c).sub(@c.mul(other.b)),
    @c.mul(other.a).sub(@a.mul(other.c)),
    @a.mul(other.b).sub(@b.mul(other.a)),
  )
}

// Returns true if the line visits its points in the order of `is_before`.
pub fn Line.runs_forward(self) -> Bool { @b.sign() > 0 or (@b.is_zero() and @a.negative) }
