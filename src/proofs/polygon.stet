// Why the way that the corners are listed makes no difference.
part of polygon

spec fn is_leftmost(corners: [Point], at: Int) -> Bool {
  0 <= at < corners.size and every i in 0..corners.size { not corners[i].precedes(corners[at]) }
}

// The same corners the other way round, from the same first one.
spec fn mirrored(corners: [Point]) -> [Point] {
  require corners.size > 0

  [corners[0]] + corners[1..].reversed()
}

spec fn oriented(corners: [Point]) -> [Point] {
  require corners.size >= 3

  last = corners[corners.size - 1]
  bend = turn(corners[0], corners[1], last)
  if bend < 0 or (bend == 0 and last.precedes(corners[1])) { mirrored(corners) } else { corners }
}

spec fn is_standard_listing(listed: [Point], corners: [Point]) -> Bool {
  corners.size >= 3 and any first in 0..corners.size {
    is_leftmost(corners, first) and listed == oriented(rotated(corners, first))
  }
}

// Where a corner of `rotated(corners, first)` was in `corners`.
spec fn shifted(at: Int, first: Int, size: Int) -> Int {
  if at + first < size { at + first } else { at + first - size }
}

proof fn swapping_reverses_turn(a: Point, b: Point, c: Point) {
  claim turn(b, a, c) == -turn(a, b, c)
  claim turn(a, c, b) == -turn(a, b, c)
}

proof fn rotation_keeps_sides(corners: [Point], first: Int) {
  require 0 <= first < corners.size

  spec before = sides_of(corners)
  spec moved = sides_of(rotated(corners, first))
  claim every side in moved { before.has(side) }
  claim every side in before { moved.has(side) }

  size = corners.size
  prove every at in 0..size { before[at] == moved[shifted(at, size - first, size)] }
}

proof fn mirror_keeps_sides(corners: [Point]) {
  require corners.size > 0
  claim have_same_sides(mirrored(corners), corners)

  size = corners.size
  before = sides_of(corners)
  moved = sides_of(mirrored(corners))
  prove every at in 0..size { moved[at].flipped() == before[size - 1 - at] }
}

proof fn meeting_carries_over(one: [Point], other: [Point]) {
  require has_sides_of(one, other)
  claim if meets_itself(other) { meets_itself(one) }

  prove every side in sides_of(other) {
    every second in sides_of(other) {
      if side.runs_through(second.from) or side.runs_through(second.to) or side.crosses(second) {
        meets_itself(one)
      }
    }
  } by {
    swapping_reverses_turn(side.from, side.to, second.from)
    swapping_reverses_turn(side.from, side.to, second.to)
    swapping_reverses_turn(second.from, second.to, side.from)
    swapping_reverses_turn(second.from, second.to, side.to)
  }
}

proof fn same_sides_meet_alike(one: [Point], other: [Point]) {
  require have_same_sides(one, other)
  claim meets_itself(one) == meets_itself(other)

  meeting_carries_over(one, other)
}

proof fn reversal_is_a_mirror(corners: [Point]) {
  require corners.size > 0
  claim corners.reversed() == mirrored(rotated(corners, corners.size - 1))
}

proof fn relisting_keeps_simplicity(corners: [Point], relisted: [Point], first: Int) {
  require 0 <= first < corners.size
  require relisted == rotated(corners, first) or relisted == rotated(corners, first).reversed()

  claim is_simple(corners) == is_simple(relisted)

  turned = rotated(corners, first)
  prove are_apart(corners) == are_apart(relisted)

  rotation_keeps_sides(corners, first)
  same_sides_meet_alike(corners, turned)
  further = rotated(turned, turned.size - 1)
  rotation_keeps_sides(turned, turned.size - 1)
  same_sides_meet_alike(turned, further)
  reversal_is_a_mirror(turned)
  mirror_keeps_sides(further)
}

// Neither listing's leftmost corner precedes the other's, so they're the same corner.
proof fn leftmost_ignores_start(corners: [Point], first: Int, i: Int, j: Int) {
  require 0 <= first < corners.size, are_apart(corners)
  require is_leftmost(corners, i), is_leftmost(rotated(corners, first), j)

  claim rotated(corners, i) == rotated(rotated(corners, first), j)
}

proof fn leftmost_of_reversed(corners: [Point], at: Int) {
  require is_leftmost(corners.reversed(), at)

  claim is_leftmost(corners, corners.size - 1 - at)
  claim rotated(corners.reversed(), at) == mirrored(rotated(corners, corners.size - 1 - at))
}

proof fn orienting_ignores_direction(corners: [Point], first: Int) {
  require 0 <= first < corners.size, corners.size >= 3, are_apart(corners)
  claim oriented(mirrored(rotated(corners, first))) == oriented(rotated(corners, first))

  size = corners.size
  listed = rotated(corners, first)
  swapping_reverses_turn(listed[0], listed[1], listed[size - 1])
}

proof fn standard_listing_is_unique(
  corners: [Point],
  relisted: [Point],
  first: Int,
  one: [Point],
  other: [Point],
) {
  require 0 <= first < corners.size, are_apart(corners)
  require relisted == rotated(corners, first) or relisted == rotated(corners, first).reversed()
  require is_standard_listing(one, corners), is_standard_listing(other, relisted)

  claim one == other

  prove every i in 0..corners.size {
    every j in 0..corners.size {
      if is_leftmost(corners, i) and is_leftmost(relisted, j) {
        oriented(rotated(corners, i)) == oriented(rotated(relisted, j))
      }
    }
  } by {
    if relisted == rotated(corners, first) {
      leftmost_ignores_start(corners, first, i, j)
    } else {
      leftmost_of_reversed(rotated(corners, first), j)
      leftmost_ignores_start(corners, first, i, corners.size - 1 - j)
      orienting_ignores_direction(corners, i)
    }
  }
}
