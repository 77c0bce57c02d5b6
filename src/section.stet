// The area, center and second moments of a region.
import big { Integer }
import ./fraction { Fraction, common_factor, exact_quotient }
import ./geometry { Point }
import ./polygon { Edge }
import ./region { Region }

// The integrals of 1, x, y, x², xy and y² over a region, as numerators over one denominator.
pub data Section {
  one: Integer,
  x: Integer,
  y: Integer,
  xx: Integer,
  xy: Integer,
  yy: Integer,
  denominator: Integer,
} where denominator.sign() > 0

// Each edge makes a triangle with the origin, which counts as negative if it's clockwise. Those
// triangles add up to the region.
pub fn Section.of(region: Region) -> Section {
  require not region.is_empty()

  var total = triangle(region.edges[0])
  for edge in region.edges[1..] { total = total.plus(triangle(edge)) }
  total
}

pub fn Section.area(self) -> Fraction { Fraction { numerator: @one, denominator: @denominator } }
pub fn Section.center(self) -> Point { Point(@x, @y, @one) }

// The second moments are about axes through the center. Ixx is about the x axis, so it sums y².
pub fn Section.ixx(self) -> Fraction { @about_center(@yy, @y, @y) }
pub fn Section.iyy(self) -> Fraction { @about_center(@xx, @x, @x) }
pub fn Section.ixy(self) -> Fraction { @about_center(@xy, @x, @y) }

// The parallel axis theorem, given the integrals of uv, u and v.
fn Section.about_center(self, uv: Integer, u: Integer, v: Integer) -> Fraction {
  Fraction { numerator: uv.mul(@one).sub(u.mul(v)), denominator: @one.mul(@denominator) }
}

fn triangle(edge: Edge) -> Section {
  Edge { from, to } = edge
  scale = from.scale.mul(to.scale)
  xs = (from.x.mul(to.scale), to.x.mul(from.scale))
  ys = (from.y.mul(to.scale), to.y.mul(from.scale))
  twice_area = xs.0.mul(ys.1).sub(xs.1.mul(ys.0))
  Section {
    one: twice_area.mul(scale.pow(2)).mul_int(12),
    x: twice_area.mul(xs.0.add(xs.1)).mul(scale).mul_int(4),
    y: twice_area.mul(ys.0.add(ys.1)).mul(scale).mul_int(4),
    xx: twice_area.mul(product_weight(xs, xs)),
    xy: twice_area.mul(product_weight(xs, ys)),
    yy: twice_area.mul(product_weight(ys, ys)),
    denominator: scale.pow(4).mul_int(24),
  }
}

// Returns 12 times the mean of uv over a triangle with one corner at the origin, given u and v at
// its other two.
fn product_weight(u: (Integer, Integer), v: (Integer, Integer)) -> Integer {
  u.0.mul(v.0).add(u.1.mul(v.1)).add(u.0.add(u.1).mul(v.0.add(v.1)))
}

fn Section.plus(self, other: Section) -> Section {
  factor = common_factor(@denominator, other.denominator)
  my_scale = exact_quotient(other.denominator, factor)
  other_scale = exact_quotient(@denominator, factor)
  Section {
    one: @one.mul(my_scale).add(other.one.mul(other_scale)),
    x: @x.mul(my_scale).add(other.x.mul(other_scale)),
    y: @y.mul(my_scale).add(other.y.mul(other_scale)),
    xx: @xx.mul(my_scale).add(other.xx.mul(other_scale)),
    xy: @xy.mul(my_scale).add(other.xy.mul(other_scale)),
    yy: @yy.mul(my_scale).add(other.yy.mul(other_scale)),
    denominator: @denominator.mul(my_scale),
  }
}
