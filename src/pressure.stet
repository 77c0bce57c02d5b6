// The plane of pressure under a loaded footing.
import big { Integer }
import ./fraction { Fraction }
import ./geometry { Point }
import ./section { Section }
import ./vector { Vector, volume }

part proofs/pressure

// The pressure at (x, y) is (a x + b y + c) / denominator, as a multiple of the average pressure.
pub data Pressure { a: Integer, b: Integer, c: Integer, denominator: Integer }
  where denominator.sign() > 0

// The integral of the pressure's numerator times some f, given the integrals of x f, y f and f.
pub spec fn Pressure.weighted(self, x: Integer, y: Integer, one: Integer) -> Int {
  @a.value() * x.value() + @b.value() * y.value() + @c.value() * one.value()
}

// The pressure averages 1, and has the same moments about both axes as the load.
pub spec fn Pressure.balances(self, section: Section, load: Point) -> Bool {
  force = @weighted(section.x, section.y, section.one)
  force == section.one.value() * @denominator.value()
    and @weighted(section.xx, section.xy, section.x) * load.scale.value() == force * load.x.value()
    and @weighted(section.xy, section.yy, section.y) * load.scale.value() == force * load.y.value()
}

// Solves the three equations of balance by Cramer's rule. Their determinant is positive for any
// region that has an area.
pub fn Pressure.under(section: Section, load: Point) -> Pressure {
  claim result.balances(section, load)

  by_a = (section.xx, section.xy, section.x)
  by_b = (section.xy, section.yy, section.y)
  by_c = (section.x, section.y, section.one)
  target = (load.x, load.y, load.scale)
  pressure = Pressure {
    a: determinant(target, by_b, by_c).mul(section.one),
    b: determinant(by_a, target, by_c).mul(section.one),
    c: determinant(by_a, by_b, target).mul(section.one),
    denominator: determinant(by_a, by_b, by_c).mul(load.scale),
  }

  proof solution_balances(pressure, section, load)
  pressure
}

type Column = (Integer, Integer, Integer)

fn determinant(u: Column, v: Column, w: Column) -> Integer {
  claim result.value() == volume(values(u), values(v), values(w))

  u.0.mul(v.1.mul(w.2).sub(v.2.mul(w.1)))
    .add(u.1.mul(v.2.mul(w.0).sub(v.0.mul(w.2))))
    .add(u.2.mul(v.0.mul(w.1).sub(v.1.mul(w.0))))
}

pub fn Pressure.at(self, point: Point) -> Fraction {
  claim result.numerator.value() == @weighted(point.x, point.y, point.scale)
  claim result.denominator.value() == @denominator.value() * point.scale.value()

  Fraction {
    numerator: @a.mul(point.x).add(@b.mul(point.y)).add(@c.mul(point.scale)),
    denominator: @denominator.mul(point.scale),
  }
}
