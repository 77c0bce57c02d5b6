// Why no point is outside the hull. The lower half answers for the lines that face up, and the
// upper half for those that face down.
part of hull

spec fn leads(a: Point, b: Point, rising: Bool) -> Bool {
  if rising { not b.precedes(a) } else { not a.precedes(b) }
}

spec fn is_swept(points: [Point], rising: Bool) -> Bool {
  every j in 0..points.size {
    every i in 0..j { leads(points[i], points[j], rising) }
  }
}

spec fn faces(line: Vector, rising: Bool) -> Bool {
  if rising { line.y >= 0 } else { line.y <= 0 }
}

spec fn bounds(chain: [Point], points: [Point], rising: Bool) -> Bool {
  opaque
  every line: Vector {
    if faces(line, rising) and keeps(line, chain) { keeps(line, points) }
  }
}

// The chain can stand in for the first `at` points.
spec fn is_part_way(chain: [Point], points: [Point], at: Int, rising: Bool) -> Bool {
  0 <= at <= points.size
    and (if at == 0 { chain.size == 0 } else { chain.size > 0 and chain[0] == points[0] })
    and (every corner in chain { points.has(corner) })
    and is_swept(chain + points[at..], rising)
    and bounds(chain + points[at..], points, rising)
}

// The middle point is on or above the segment that joins the other two, so a line that faces up and
// keeps both of them keeps it too. The same holds upside down.
proof fn middle_is_kept(line: Vector, first: Point, middle: Point, last: Point, rising: Bool) {
  require leads(first, middle, rising), leads(middle, last, rising), turn(first, middle, last) <= 0
  require faces(line, rising), line.dot(first.vector()) >= 0, line.dot(last.vector()) >= 0

  claim line.dot(middle.vector()) >= 0

  a = first.vector()
  b = middle.vector()
  c = last.vector()
  way = if rising { 1 } else { -1 }
  before = a.cross(b)
  beyond = b.cross(c)
  prove before.y * way >= 0 and (before.y != 0 or before.x * way <= 0)
  prove beyond.y * way >= 0 and (beyond.y != 0 or beyond.x * way <= 0)
  between(line, a, b, c, way)
}

proof fn between(line: Vector, a: Vector, b: Vector, c: Vector, way: Int) {
  spec before = a.cross(b)
  spec beyond = b.cross(c)

  require way == 1 or way == -1, a.z > 0, b.z > 0, c.z > 0, volume(a, b, c) <= 0
  require before.y * way >= 0 and (before.y != 0 or before.x * way <= 0)
  require beyond.y * way >= 0 and (beyond.y != 0 or beyond.x * way <= 0)
  require line.y * way >= 0, line.dot(a) >= 0, line.dot(c) >= 0

  claim line.dot(b) >= 0

  across = a.cross(c)
  prove across.y * b.z == before.y * c.z + beyond.y * a.z
  if before.y != 0 or beyond.y != 0 {
    // The line's sum at b blends those at a and c, and grows with b's height above their segment.
    prove across.y * line.dot(b)
      == beyond.y * line.dot(a) + before.y * line.dot(c) - line.y * volume(a, b, c)
    blend_is_kept(
      across.y * way,
      beyond.y * way,
      before.y * way,
      line.dot(a),
      line.dot(c),
      line.y * way,
      -volume(a, b, c),
      line.dot(b),
    )
  } else {
    // All three are on one upright line.
    prove line.dot(b) * a.z - line.dot(a) * b.z == line.x * before.y - line.y * before.x
  }
}

proof fn blend_is_kept(
  total: Int,
  u: Int,
  v: Int,
  at_u: Int,
  at_v: Int,
  slope: Int,
  rise: Int,
  height: Int,
) {
  require total > 0, u >= 0, v >= 0, at_u >= 0, at_v >= 0, slope >= 0, rise >= 0
  require total * height == u * at_u + v * at_v + slope * rise

  claim height >= 0
}

proof fn drop_last(chain: [Point], points: [Point], at: Int, rising: Bool) {
  require is_part_way(chain, points, at, rising), at < points.size, chain.size >= 2
  require turn(chain[chain.size - 2], chain[chain.size - 1], points[at]) <= 0

  claim is_part_way(chain[..chain.size - 1], points, at, rising)

  last = chain.size - 1
  with_it = chain + points[at..]
  without_it = chain[..last] + points[at..]
  prove every line: Vector {
    if faces(line, rising) and keeps(line, without_it) { keeps(line, points) }
  } by {
    middle_is_kept(line, with_it[last - 1], with_it[last], with_it[last + 1], rising)
    prove keeps(line, with_it)
  }
}

proof fn add_next(chain: [Point], points: [Point], at: Int, rising: Bool) {
  require is_part_way(chain, points, at, rising), at < points.size
  claim is_part_way(chain + [points[at]], points, at + 1, rising)
}
