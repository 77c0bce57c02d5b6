// The area, center and second moments of a region.
import big { Integer }
import ./fraction { Fraction, common_factor, exact_quotient }
import ./geometry { Point }
import ./polygon { Edge }
import ./ratio { Ratio, equals_add_up, parts_add, parts_multiply, whole }
import ./region { Region }

part proofs/section

// The integrals of 1, x, y, x², xy and y² over a region, as numerators over one denominator.
pub data Section {
  one: Integer,
  x: Integer,
  y: Integer,
  xx: Integer,
  xy: Integer,
  yy: Integer,
  denominator: Integer,
} where denominator.sign() > 0

pub type Integrand = one | x | y | xx | xy | yy

pub spec fn Section.integral(self, integrand: Integrand) -> Ratio {
  numerator = match integrand {
    :one => @one
    :x => @x
    :y => @y
    :xx => @xx
    :xy => @xy
    :yy => @yy
  }

  Ratio { above: numerator.value(), below: @denominator.value() }
}

// An edge's term in the textbook formulas for a polygon, which come from Green's theorem.
spec fn textbook_term(edge: Edge, integrand: Integrand) -> Ratio {
  opaque
  (x0, y0) = edge.from.ratios()
  (x1, y1) = edge.to.ratios()
  cross = x0.times(y1).minus(x1.times(y0))
  match integrand {
    :one => cross.over(whole(2))
    :x => cross.times(x0.plus(x1)).over(whole(6))
    :y => cross.times(y0.plus(y1)).over(whole(6))
    :xx => cross.times(x0.times(x0).plus(x0.times(x1)).plus(x1.times(x1))).over(whole(12))
    :yy => cross.times(y0.times(y0).plus(y0.times(y1)).plus(y1.times(y1))).over(whole(12))
    :xy => {
      ends = x0.times(y0).plus(x1.times(y1)).times(whole(2))
      cross.times(ends.plus(x0.times(y1)).plus(x1.times(y0))).over(whole(24))
    }
  }
}

spec fn textbook_sum(edges: [Edge], integrand: Integrand) -> Ratio {
  last = edges.last() else return whole(0)
  textbook_sum(edges[..edges.size - 1], integrand).plus(textbook_term(last, integrand))
}

// These are exactly the integrals over what the edges enclose.
pub spec fn Section.integrates(self, edges: [Edge]) -> Bool {
  opaque
  every integrand: Integrand { @integral(integrand).equals(textbook_sum(edges, integrand)) }
}

// The mean of x or y.
spec fn Section.mean(self, integrand: Integrand) -> Ratio {
  @integral(integrand).over(@integral(:one))
}

// The parallel axis theorem, which moves the integral of uv from the origin to the center.
spec fn Section.central(self, uv: Integrand, u: Integrand, v: Integrand) -> Ratio {
  @integral(uv).minus(@integral(:one).times(@mean(u)).times(@mean(v)))
}

// Each edge makes a triangle with the origin, which counts as negative if it's clockwise. Those
// triangles add up to the region.
pub fn Section.of(region: Region) -> Section {
  require not region.is_empty()

  claim result.integrates(region.edges)

  var total = triangle(region.edges[0])
  for at in 1..region.edges.size {
    // The total so far is the textbook's sum over the edges so far.
    invariant total.integrates(region.edges[..at])

    next = triangle(region.edges[at])
    sum = total.plus(next)
    proof one_more_triangle(total, next, sum, region.edges, at)
    total = sum
  }

  total
}

pub fn Section.area(self) -> Fraction {
  claim result.ratio().equals(@integral(:one))

  Fraction { numerator: @one, denominator: @denominator }
}

pub fn Section.center(self) -> Point {
  claim result.ratios().0.equals(@mean(:x)) and result.ratios().1.equals(@mean(:y))

  Point(@x, @y, @one)
}

// The second moments are about axes through the center. Ixx is about the x axis, so it sums y².
pub fn Section.ixx(self) -> Fraction {
  claim result.ratio().equals(@central(:yy, :y, :y))

  proof parallel_axes(@yy.value(), @y.value(), @y.value(), @one.value(), @denominator.value())
  @about_center(@yy, @y, @y)
}

pub fn Section.iyy(self) -> Fraction {
  claim result.ratio().equals(@central(:xx, :x, :x))

  proof parallel_axes(@xx.value(), @x.value(), @x.value(), @one.value(), @denominator.value())
  @about_center(@xx, @x, @x)
}

pub fn Section.ixy(self) -> Fraction {
  claim result.ratio().equals(@central(:xy, :x, :y))

  proof parallel_axes(@xy.value(), @x.value(), @y.value(), @one.value(), @denominator.value())
  @about_center(@xy, @x, @y)
}

// The parallel axis theorem, given the integrals of uv, u and v.
fn Section.about_center(self, uv: Integer, u: Integer, v: Integer) -> Fraction {
  claim result.ratio() == Ratio {
    above: uv.value() * @one.value() - u.value() * v.value(),
    below: @one.value() * @denominator.value(),
  }

  claim @one.value() != 0

  Fraction { numerator: uv.mul(@one).sub(u.mul(v)), denominator: @one.mul(@denominator) }
}

fn triangle(edge: Edge) -> Section {
  claim result.is_term_of(edge)

  Edge { from, to } = edge
  scale = from.scale.mul(to.scale)
  xs = (from.x.mul(to.scale), to.x.mul(from.scale))
  ys = (from.y.mul(to.scale), to.y.mul(from.scale))
  twice_area = xs.0.mul(ys.1).sub(xs.1.mul(ys.0))
  term = Section {
    one: twice_area.mul(scale.pow(2)).mul_int(12),
    x: twice_area.mul(xs.0.add(xs.1)).mul(scale).mul_int(4),
    y: twice_area.mul(ys.0.add(ys.1)).mul(scale).mul_int(4),
    xx: twice_area.mul(product_weight(xs, xs)),
    xy: twice_area.mul(product_weight(xs, ys)),
    yy: twice_area.mul(product_weight(ys, ys)),
    denominator: scale.pow(4).mul_int(24),
  }

  spec s = scale.value()
  prove scale.pow(2).value() == s * s and scale.pow(4).value() == s * s * s * s
  proof triangle_is_term(
    term,
    edge,
    xs.0.value(),
    ys.0.value(),
    xs.1.value(),
    ys.1.value(),
    s,
    twice_area.value(),
  )
  term
}

// Returns 12 times the mean of uv over a triangle with one corner at the origin, given u and v at
// its other two.
fn product_weight(u: (Integer, Integer), v: (Integer, Integer)) -> Integer {
  claim result.value()
    == 2 * (u.0.value() * v.0.value() + u.1.value() * v.1.value())
      + u.0.value() * v.1.value()
      + u.1.value() * v.0.value()

  u.0.mul(v.0).add(u.1.mul(v.1)).add(u.0.add(u.1).mul(v.0.add(v.1)))
}

fn Section.plus(self, other: Section) -> Section {
  claim result.is_sum_of(self, other)

  factor = common_factor(@denominator, other.denominator)
  my_scale = exact_quotient(other.denominator, factor)
  other_scale = exact_quotient(@denominator, factor)
  sum = Section {
    one: @one.mul(my_scale).add(other.one.mul(other_scale)),
    x: @x.mul(my_scale).add(other.x.mul(other_scale)),
    y: @y.mul(my_scale).add(other.y.mul(other_scale)),
    xx: @xx.mul(my_scale).add(other.xx.mul(other_scale)),
    xy: @xy.mul(my_scale).add(other.xy.mul(other_scale)),
    yy: @yy.mul(my_scale).add(other.yy.mul(other_scale)),
    denominator: @denominator.mul(my_scale),
  }

  prove every integrand: Integrand {
    sum.integral(integrand).equals(@integral(integrand).plus(other.integral(integrand)))
  } by {
    common_denominator(
      sum.integral(integrand),
      @integral(integrand),
      other.integral(integrand),
      my_scale.value(),
      other_scale.value(),
    )
  }

  sum
}
