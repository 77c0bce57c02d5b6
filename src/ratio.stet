// Schoolbook arithmetic on fractions, in which claims write their formulas. None of it runs.

pub spec data Ratio { above: Int, below: Int }

pub spec fn Ratio.equals(self, other: Ratio) -> Bool {
  @below != 0 and other.below != 0 and @above * other.below == other.above * @below
}

pub spec fn Ratio.is_negative(self) -> Bool { @below > 0 and @above < 0 }

pub spec fn Ratio.is_at_most(self, other: Ratio) -> Bool {
  @below > 0 and other.below > 0 and @above * other.below <= other.above * @below
}

pub spec fn Ratio.negated(self) -> Ratio { Ratio { above: -@above, below: @below } }

pub spec fn Ratio.plus(self, other: Ratio) -> Ratio {
  Ratio { above: @above * other.below + other.above * @below, below: @below * other.below }
}

pub spec fn Ratio.minus(self, other: Ratio) -> Ratio {
  Ratio { above: @above * other.below - other.above * @below, below: @below * other.below }
}

pub spec fn Ratio.times(self, other: Ratio) -> Ratio {
  Ratio { above: @above * other.above, below: @below * other.below }
}

pub spec fn Ratio.over(self, other: Ratio) -> Ratio {
  Ratio { above: @above * other.below, below: @below * other.above }
}

pub spec fn whole(number: Int) -> Ratio { Ratio { above: number, below: 1 } }

pub proof fn order_carries_over(a: Ratio, b: Ratio, c: Ratio) {
  claim if a.is_at_most(b) and b.is_at_most(c) { a.is_at_most(c) }
}

pub proof fn equals_add_up(a: Ratio, b: Ratio, same_a: Ratio, same_b: Ratio) {
  require a.equals(same_a), b.equals(same_b)
  claim a.plus(b).equals(same_a.plus(same_b))
}

pub proof fn factor_cancels(ratio: Ratio, factor: Int, above: Int, below: Int) {
  require factor > 0, above * (ratio.below * factor) == ratio.above * factor * below
  claim above * ratio.below == ratio.above * below
}

// The ratio is this many parts of the given size.
pub spec fn Ratio.counts(self, parts: Int, size: Int) -> Bool {
  @equals(Ratio { above: parts, below: size })
}

pub proof fn parts_add(a: Ratio, b: Ratio, a_parts: Int, b_parts: Int, size: Int) {
  require a.counts(a_parts, size), b.counts(b_parts, size)
  claim a.plus(b).counts(a_parts + b_parts, size)
  claim a.minus(b).counts(a_parts - b_parts, size)
}

pub proof fn parts_multiply(a: Ratio, b: Ratio, a_parts: Int, b_parts: Int, size: Int) {
  require a.counts(a_parts, size), b.counts(b_parts, size)
  claim a.times(b).counts(a_parts * b_parts, size * size)
}
