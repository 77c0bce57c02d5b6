// The plane of pressure under a loaded footing.
import big { Integer }
import ./action { Thrust, mm2_per_m2 }
import ./fraction { Fraction }
import ./geometry { Point, values }
import ./ratio { Ratio }
import ./section { Section }
import ./vector { Vector, volume }

part proofs/pressure

// The pressure at (x, y) is (a x + b y + c) / denominator. Under a load it's a multiple of the
// average pressure, and under a thrust it's in kPa.
pub data Pressure { a: Integer, b: Integer, c: Integer, denominator: Integer }
  where denominator.sign() > 0

// The integral of the pressure's numerator times some f, given the integrals of x f, y f and f.
pub spec fn Pressure.weighted(self, x: Integer, y: Integer, one: Integer) -> Int {
  @a.value() * x.value() + @b.value() * y.value() + @c.value() * one.value()
}

pub spec fn Pressure.ratio_at(self, point: Point) -> Ratio {
  Ratio {
    above: @weighted(point.x, point.y, point.scale),
    below: @denominator.value() * point.scale.value(),
  }
}

// The pressure averages 1, and has the same moments about both axes as the load.
pub spec fn Pressure.balances(self, section: Section, load: Point) -> Bool {
  force = @weighted(section.x, section.y, section.one)
  force == section.one.value() * @denominator.value()
    and @weighted(section.xx, section.xy, section.x) * load.scale.value() == force * load.x.value()
    and @weighted(section.xy, section.yy, section.y) * load.scale.value() == force * load.y.value()
}

// In kPa, the pressure adds up to the thrust's force, and has both of its moments. A kN on each mm²
// is a million kPa.
pub spec fn Pressure.resists(self, section: Section, thrust: Thrust) -> Bool {
  below = @denominator.value() * section.denominator.value() * 1_000_000
  (force, moment_x, moment_y) = thrust.ratios()
  force.counts(@weighted(section.x, section.y, section.one), below)
    and moment_x.counts(@weighted(section.xx, section.xy, section.x), below)
    and moment_y.counts(@weighted(section.xy, section.yy, section.y), below)
}

// The determinant of the three equations of balance.
pub spec fn stiffness(section: Section) -> Int {
  volume(
    values(section.xx, section.xy, section.x),
    values(section.xy, section.yy, section.y),
    values(section.x, section.y, section.one),
  )
}

// This is true of any real piece of ground, and means that every load has one plane of pressure.
pub spec fn is_solid(section: Section) -> Bool {
  section.one.value() > 0 and stiffness(section) > 0
}

pub fn can_bear_loads(section: Section) -> Bool {
  claim result == is_solid(section)

  (by_a, by_b, by_c) = columns(section)
  section.one.sign() > 0 and determinant(by_a, by_b, by_c).sign() > 0
}

// The plane of pressure, apart from a positive factor.
pub spec fn plane_under(section: Section, load: Vector) -> Vector {
  by_a = values(section.xx, section.xy, section.x)
  by_b = values(section.xy, section.yy, section.y)
  by_c = values(section.x, section.y, section.one)
  Vector { x: volume(load, by_b, by_c), y: volume(by_a, load, by_c), z: volume(by_a, by_b, load) }
}

// The pressure at the point isn't negative. `Pressure.under` ties this to the plane that balances.
pub spec fn presses(section: Section, load: Point, point: Point) -> Bool {
  plane_under(section, load.vector()).dot(point.vector()) >= 0
}

// The pressure at a point under a load, as a multiple of the average.
pub spec fn times_average(section: Section, load: Point, point: Point) -> Ratio {
  height = plane_under(section, load.vector()).dot(point.vector())
  Ratio {
    above: height * section.one.value(),
    below: stiffness(section) * load.scale.value() * point.scale.value(),
  }
}

// The pressure in kPa at a point. `Pressure.resisting` ties this to the plane that balances.
pub spec fn kilopascals(section: Section, thrust: Thrust, point: Point) -> Ratio {
  height = plane_under(section, thrust.vector()).dot(point.vector())
  Ratio {
    above: height * (section.denominator.value() * 1_000_000),
    below: stiffness(section) * thrust.denominator.value() * point.scale.value(),
  }
}

pub fn Pressure.under(section: Section, load: Point) -> Pressure {
  proved require is_solid(section)

  claim result.balances(section, load)
  claim every point: Point {
    result.ratio_at(point) == times_average(section, load, point)
  }

  claim every point: Point {
    (result.weighted(point.x, point.y, point.scale) >= 0) == presses(section, load, point)
  }

  pressure = solve(section, (load.x, load.y, load.scale), section.one, load.scale)
  proof solution_balances(pressure, section, load)
  spec plane = plane_under(section, load.vector())
  prove every point: Point {
    (pressure.weighted(point.x, point.y, point.scale) >= 0) == presses(section, load, point)
  } by {
    scaling_keeps_sign(
      plane,
      values(pressure.a, pressure.b, pressure.c),
      section.one.value(),
      point.vector(),
    )
  }

  pressure
}

pub fn Pressure.resisting(section: Section, thrust: Thrust) -> Pressure {
  proved require is_solid(section)

  claim result.resists(section, thrust)
  claim every point: Point {
    result.ratio_at(point) == kilopascals(section, thrust, point)
  }

  target = (thrust.moment_x, thrust.moment_y, thrust.force)
  solve(section, target, section.denominator.mul_int(mm2_per_m2), thrust.denominator)
}

type Column = (Integer, Integer, Integer)

// Solves the three equations of balance by Cramer's rule, with target × factor / divisor on their
// right.
fn solve(section: Section, target: Column, factor: Integer, divisor: Integer) -> Pressure {
  proved require is_solid(section) and divisor.value() > 0

  spec plane = plane_under(section, values(target.0, target.1, target.2))
  claim result.a.value() == plane.x * factor.value()
  claim result.b.value() == plane.y * factor.value()
  claim result.c.value() == plane.z * factor.value()
  claim result.denominator.value() == stiffness(section) * divisor.value()

  (by_a, by_b, by_c) = columns(section)
  denominator = determinant(by_a, by_b, by_c).mul(divisor)

  // So the `where` on Pressure can't fail.
  prove denominator.value() > 0
  Pressure {
    a: determinant(target, by_b, by_c).mul(factor),
    b: determinant(by_a, target, by_c).mul(factor),
    c: determinant(by_a, by_b, target).mul(factor),
    denominator,
  }
}

fn columns(section: Section) -> (Column, Column, Column) {
  (
    (section.xx, section.xy, section.x),
    (section.xy, section.yy, section.y),
    (section.x, section.y, section.one),
  )
}

fn determinant(u: Column, v: Column, w: Column) -> Integer {
  claim result.value()
    == volume(values(u.0, u.1, u.2), values(v.0, v.1, v.2), values(w.0, w.1, w.2))

  u.0.mul(v.1.mul(w.2).sub(v.2.mul(w.1)))
    .add(u.1.mul(v.2.mul(w.0).sub(v.0.mul(w.2))))
    .add(u.2.mul(v.0.mul(w.1).sub(v.1.mul(w.0))))
}

pub fn Pressure.negated(self) -> Pressure {
  claim every point: Point { result.ratio_at(point) == @ratio_at(point).negated() }

  Pressure { ..self, a: @a.neg(), b: @b.neg(), c: @c.neg() }
}

pub fn Pressure.at(self, point: Point) -> Fraction {
  claim result.ratio() == @ratio_at(point)

  Fraction { numerator: @height_at(point).numerator, denominator: @denominator.mul(point.scale) }
}

// The pressure times the plane's denominator. That can have thousands of digits, so these are far
// quicker to compare than pressures, and are in the same order.
pub fn Pressure.height_at(self, point: Point) -> Fraction {
  claim @has_height(point, result)

  Fraction {
    numerator: @a.mul(point.x).add(@b.mul(point.y)).add(@c.mul(point.scale)),
    denominator: point.scale,
  }
}

pub spec fn Pressure.has_height(self, point: Point, height: Fraction) -> Bool {
  height.ratio() == Ratio { above: @ratio_at(point).above, below: point.scale.value() }
}

pub proof fn heights_keep_order(
  plane: Pressure,
  a: Point,
  b: Point,
  at_a: Fraction,
  at_b: Fraction,
) {
  require plane.has_height(a, at_a), plane.has_height(b, at_b)

  claim at_a.is_at_most(at_b) == plane.ratio_at(a).is_at_most(plane.ratio_at(b))
  claim if at_a.is_at_most(at_b) and plane.ratio_at(b).is_negative() {
    plane.ratio_at(a).is_negative()
  }
}

pub proof fn center_presses_evenly(section: Section, center: Point) {
  require is_solid(section)
  require center.x.value() * section.one.value() == section.x.value() * center.scale.value()
  require center.y.value() * section.one.value() == section.y.value() * center.scale.value()

  spec plane = plane_under(section, center.vector())
  claim plane.x == 0 and plane.y == 0 and plane.z > 0

  centered_solution(
    values(section.xx, section.xy, section.x),
    values(section.xy, section.yy, section.y),
    values(section.x, section.y, section.one),
    center.vector(),
  )
}
