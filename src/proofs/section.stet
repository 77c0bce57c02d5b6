// Why the triangles add up to the textbook's sums.
part of section

spec fn Section.is_term_of(self, edge: Edge) -> Bool {
  every integrand: Integrand { @integral(integrand).equals(textbook_term(edge, integrand)) }
}

spec fn Section.is_sum_of(self, a: Section, b: Section) -> Bool {
  every integrand: Integrand {
    @integral(integrand).equals(a.integral(integrand).plus(b.integral(integrand)))
  }
}

proof fn one_more_triangle(total: Section, next: Section, sum: Section, edges: [Edge], at: Int) {
  require 0 <= at < edges.size, total.integrates(edges[..at])
  require next.is_term_of(edges[at]), sum.is_sum_of(total, next)

  claim sum.integrates(edges[..at + 1])

  prove every integrand: Integrand {
    sum.integral(integrand).equals(textbook_sum(edges[..at + 1], integrand))
  } by {
    before = textbook_sum(edges[..at], integrand)
    term = textbook_term(edges[at], integrand)
    equals_add_up(total.integral(integrand), next.integral(integrand), before, term)
  }
}

proof fn common_denominator(sum: Ratio, a: Ratio, b: Ratio, a_scale: Int, b_scale: Int) {
  require a.below > 0, b.below > 0, sum.below > 0
  require sum.below == a.below * a_scale, sum.below == b.below * b_scale
  require sum.above == a.above * a_scale + b.above * b_scale

  claim sum.equals(a.plus(b))
}

proof fn parallel_axes(uv: Int, u: Int, v: Int, one: Int, below: Int) {
  spec area = Ratio { above: one, below }
  spec shift =
    area.times(Ratio { above: u, below }.over(area)).times(Ratio { above: v, below }.over(area))

  claim if one != 0 and below != 0 {
    Ratio { above: uv * one - u * v, below: one * below }.equals(
      Ratio { above: uv, below }.minus(shift)
    )
  }

  central = Ratio { above: uv, below }.minus(shift)
  prove central.above == (uv * one - u * v) * one * below * below * below
  prove central.below == below * below * below * below * one * one
  prove (uv * one - u * v) * central.below == central.above * (one * below)
}

// `triangle` multiplies a term above and below by `spare`, so that all six have one denominator.
proof fn term_in_parts(
  term: Ratio,
  cross: Ratio,
  weight: Ratio,
  divisor: Int,
  same_cross: Ratio,
  same_weight: Ratio,
  spare: Int,
) {
  require cross.equals(same_cross), weight.equals(same_weight), divisor > 0, term.below != 0
  require term.above == same_cross.above * same_weight.above * spare
  require term.below == same_cross.below * same_weight.below * divisor * spare

  claim term.equals(cross.times(weight).over(whole(divisor)))
}

proof fn square_in_parts(a: Ratio, b: Ratio, u0: Int, u1: Int, s: Int) {
  require a.counts(u0, s), b.counts(u1, s)
  claim a.times(a).plus(a.times(b)).plus(b.times(b)).counts(u0 * u0 + u0 * u1 + u1 * u1, s * s)

  parts_add(a.times(a).plus(a.times(b)), b.times(b), u0 * u0 + u0 * u1, u1 * u1, s * s)
}

proof fn triangle_is_term(
  term: Section,
  edge: Edge,
  x0: Int,
  y0: Int,
  x1: Int,
  y1: Int,
  s: Int,
  twice_area: Int,
) {
  spec from = edge.from.ratios()
  spec to = edge.to.ratios()

  require from.0.counts(x0, s), from.1.counts(y0, s), to.0.counts(x1, s), to.1.counts(y1, s)
  require twice_area == x0 * y1 - x1 * y0
  require term.denominator.value() == s * s * s * s * 24
  require term.one.value() == twice_area * s * s * 12
  require term.x.value() == twice_area * (x0 + x1) * s * 4
  require term.y.value() == twice_area * (y0 + y1) * s * 4
  require term.xx.value() == twice_area * (x0 * x0 + x0 * x1 + x1 * x1) * 2
  require term.yy.value() == twice_area * (y0 * y0 + y0 * y1 + y1 * y1) * 2
  require term.xy.value() == twice_area * (2 * (x0 * y0 + x1 * y1) + x0 * y1 + x1 * y0)

  claim term.is_term_of(edge)

  rising = from.0.times(to.1)
  falling = to.0.times(from.1)
  cross = rising.minus(falling)
  area = Ratio { above: twice_area, below: s * s }
  parts_multiply(from.0, to.1, x0, y1, s)
  parts_multiply(to.0, from.1, x1, y0, s)
  parts_add(rising, falling, x0 * y1, x1 * y0, s * s)
  prove term.integral(:one).equals(textbook_term(edge, :one)) by {
    term_in_parts(term.integral(:one), cross, whole(1), 2, area, whole(1), 12 * s * s)
  }

  prove term.integral(:x).equals(textbook_term(edge, :x)) by {
    parts_add(from.0, to.0, x0, x1, s)
    same = Ratio { above: x0 + x1, below: s }
    term_in_parts(term.integral(:x), cross, from.0.plus(to.0), 6, area, same, 4 * s)
  }

  prove term.integral(:y).equals(textbook_term(edge, :y)) by {
    parts_add(from.1, to.1, y0, y1, s)
    same = Ratio { above: y0 + y1, below: s }
    term_in_parts(term.integral(:y), cross, from.1.plus(to.1), 6, area, same, 4 * s)
  }

  prove term.integral(:xx).equals(textbook_term(edge, :xx)) by {
    square_in_parts(from.0, to.0, x0, x1, s)
    weight = from.0.times(from.0).plus(from.0.times(to.0)).plus(to.0.times(to.0))
    same = Ratio { above: x0 * x0 + x0 * x1 + x1 * x1, below: s * s }
    term_in_parts(term.integral(:xx), cross, weight, 12, area, same, 2)
    unfold textbook_term(edge, :xx)
  }

  prove term.integral(:yy).equals(textbook_term(edge, :yy)) by {
    square_in_parts(from.1, to.1, y0, y1, s)
    weight = from.1.times(from.1).plus(from.1.times(to.1)).plus(to.1.times(to.1))
    same = Ratio { above: y0 * y0 + y0 * y1 + y1 * y1, below: s * s }
    term_in_parts(term.integral(:yy), cross, weight, 12, area, same, 2)
  }

  prove term.integral(:xy).equals(textbook_term(edge, :xy)) by {
    parts_add(from.0.times(from.1), to.0.times(to.1), x0 * y0, x1 * y1, s * s)
    ends = from.0.times(from.1).plus(to.0.times(to.1)).times(whole(2))
    parts = 2 * (x0 * y0 + x1 * y1)
    parts_add(ends, rising, parts, x0 * y1, s * s)
    parts_add(ends.plus(rising), falling, parts + x0 * y1, x1 * y0, s * s)
    same = Ratio { above: parts + x0 * y1 + x1 * y0, below: s * s }
    term_in_parts(term.integral(:xy), cross, ends.plus(rising).plus(falling), 24, area, same, 1)
  }
}
