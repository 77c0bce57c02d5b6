// Forces, moments and weights, and what they add up to.
import big { Integer }
import ./fraction { Fraction, common_factor, exact_quotient }
import ./geometry { Point, lowest_terms, values }
import ./ratio { Ratio, factor_cancels, whole }
import ./section { Section }
import ./vector { Vector }

const mm_per_m = 1000
pub const mm2_per_m2 = 1_000_000

// Numerators over one denominator: a downward force in kN, its moments about the origin in kN mm,
// and a weight in kPa. A force V at (x, y) has V x as `moment_x`, and V y as `moment_y`.
pub data Action {
  force: Integer,
  moment_x: Integer,
  moment_y: Integer,
  weight: Integer,
  denominator: Integer,
} where denominator.sign() > 0

// All that the ground has to balance. It's like an Action, with the weight counted in the rest.
pub data Thrust { force: Integer, moment_x: Integer, moment_y: Integer, denominator: Integer }
  where denominator.sign() > 0

spec data Amounts { force: Ratio, moment_x: Ratio, moment_y: Ratio, weight: Ratio }

spec fn Action.amounts(self) -> Amounts {
  below = @denominator.value()
  Amounts {
    force: Ratio { above: @force.value(), below },
    moment_x: Ratio { above: @moment_x.value(), below },
    moment_y: Ratio { above: @moment_y.value(), below },
    weight: Ratio { above: @weight.value(), below },
  }
}

spec fn Action.comes_to(
  self,
  force: Ratio,
  moment_x: Ratio,
  moment_y: Ratio,
  weight: Ratio,
) -> Bool {
  mine = @amounts()
  mine.force.equals(force)
    and mine.moment_x.equals(moment_x)
    and mine.moment_y.equals(moment_y)
    and mine.weight.equals(weight)
}

// The force, and then its two moments.
pub spec fn Thrust.ratios(self) -> (Ratio, Ratio, Ratio) {
  below = @denominator.value()
  (
    Ratio { above: @force.value(), below },
    Ratio { above: @moment_x.value(), below },
    Ratio { above: @moment_y.value(), below },
  )
}

pub spec fn Thrust.vector(self) -> Vector { values(@moment_x, @moment_y, @force) }

pub fn Action.nothing() -> Action {
  claim result.comes_to(whole(0), whole(0), whole(0), whole(0))

  zero = Integer.from_int(0)
  Action {
    force: zero,
    moment_x: zero,
    moment_y: zero,
    weight: zero,
    denominator: Integer.from_int(1),
  }
}

pub fn Action.of_force(kilonewtons: Fraction, at: Point) -> Action {
  spec force = kilonewtons.ratio()
  claim result.comes_to(force, force.times(at.ratios().0), force.times(at.ratios().1), whole(0))

  Action {
    ..Action.nothing(),
    force: kilonewtons.numerator.mul(at.scale),
    moment_x: kilonewtons.numerator.mul(at.x),
    moment_y: kilonewtons.numerator.mul(at.y),
    denominator: kilonewtons.denominator.mul(at.scale),
  }
}

// The two moments are in kN m, and press down the sides with greater x and greater y.
pub fn Action.of_moments(toward_x: Fraction, toward_y: Fraction) -> Action {
  claim result.comes_to(
    whole(0),
    toward_x.ratio().times(whole(1000)),
    toward_y.ratio().times(whole(1000)),
    whole(0),
  )

  // Every combination that names these works with their denominator, so it's kept short.
  (x, y, denominator) = lowest_terms(
    toward_x.numerator.mul(toward_y.denominator),
    toward_y.numerator.mul(toward_x.denominator),
    toward_x.denominator.mul(toward_y.denominator),
  )
  proof factor_cancels(toward_x.ratio(), toward_y.ratio().below, x.value(), denominator.value())
  proof factor_cancels(toward_y.ratio(), toward_x.ratio().below, y.value(), denominator.value())
  Action {
    ..Action.nothing(),
    moment_x: x.mul_int(mm_per_m),
    moment_y: y.mul_int(mm_per_m),
    denominator,
  }
}

pub fn Action.of_weight(kilopascals: Fraction) -> Action {
  claim result.comes_to(whole(0), whole(0), whole(0), kilopascals.ratio())

  Action { ..Action.nothing(), weight: kilopascals.numerator, denominator: kilopascals.denominator }
}

pub fn Action.times(self, factor: Fraction) -> Action {
  spec mine = @amounts()
  claim result.comes_to(
    mine.force.times(factor.ratio()),
    mine.moment_x.times(factor.ratio()),
    mine.moment_y.times(factor.ratio()),
    mine.weight.times(factor.ratio()),
  )

  Action {
    force: @force.mul(factor.numerator),
    moment_x: @moment_x.mul(factor.numerator),
    moment_y: @moment_y.mul(factor.numerator),
    weight: @weight.mul(factor.numerator),
    denominator: @denominator.mul(factor.denominator),
  }
}

pub fn Action.plus(self, other: Action) -> Action {
  spec mine = @amounts()
  spec theirs = other.amounts()
  claim result.comes_to(
    mine.force.plus(theirs.force),
    mine.moment_x.plus(theirs.moment_x),
    mine.moment_y.plus(theirs.moment_y),
    mine.weight.plus(theirs.weight),
  )

  // With the least common denominator, a long sum of decimals stays short.
  factor = common_factor(@denominator, other.denominator)
  my_scale = exact_quotient(other.denominator, factor)
  other_scale = exact_quotient(@denominator, factor)
  Action {
    force: @force.mul(my_scale).add(other.force.mul(other_scale)),
    moment_x: @moment_x.mul(my_scale).add(other.moment_x.mul(other_scale)),
    moment_y: @moment_y.mul(my_scale).add(other.moment_y.mul(other_scale)),
    weight: @weight.mul(my_scale).add(other.weight.mul(other_scale)),
    denominator: @denominator.mul(my_scale),
  }
}

// Spreads the weight over the base, which is the whole footing and not just what's supported.
pub fn Action.on(self, base: Section) -> Thrust {
  spec mine = @amounts()
  spec per_mm2 = mine.weight.over(whole(1_000_000))
  claim result.ratios().0.equals(mine.force.plus(per_mm2.times(base.integral(:one))))
  claim result.ratios().1.equals(mine.moment_x.plus(per_mm2.times(base.integral(:x))))
  claim result.ratios().2.equals(mine.moment_y.plus(per_mm2.times(base.integral(:y))))

  scale = base.denominator.mul_int(mm2_per_m2)
  Thrust {
    force: @force.mul(scale).add(@weight.mul(base.one)),
    moment_x: @moment_x.mul(scale).add(@weight.mul(base.x)),
    moment_y: @moment_y.mul(scale).add(@weight.mul(base.y)),
    denominator: @denominator.mul(scale),
  }
}

pub fn Thrust.kilonewtons(self) -> Fraction {
  claim result.ratio() == @ratios().0

  Fraction { numerator: @force, denominator: @denominator }
}

// Returns where a downward force stands, or none if the force is zero or upward.
pub fn Thrust.resultant(self) -> Point? {
  claim (result is not none) == (@force.value() > 0)
  claim if result is some(point) {
    point.ratios().0.equals(@ratios().1.over(@ratios().0))
      and point.ratios().1.equals(@ratios().2.over(@ratios().0))
  }

  if @force.sign() <= 0 { return none }
  Point(@moment_x, @moment_y, @force)
}
