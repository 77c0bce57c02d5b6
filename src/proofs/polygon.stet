// Why the corner that's listed first makes no difference.
part of polygon

proof fn leftmost_ignores_start(corners: [Point], relisted: [Point], first: Size) {
  require first < corners.size and relisted == corners[first..] + corners[..first]
  require are_apart(corners)

  claim if from_leftmost(corners) returns one and from_leftmost(relisted) returns other {
    one == other
  }

  // Neither listing's leftmost corner precedes the other's, so they're the same corner.
  if find_leftmost(corners) returns i and find_leftmost(relisted) returns j {
    size = corners.size
    i_relisted = if i >= first { i - first } else { i - first + size }
    j_original = if j + first < size { j + first } else { j + first - size }
    prove relisted[i_relisted] == corners[i]
    prove relisted[j] == corners[j_original]
    prove not corners[i].precedes(corners[j_original])
    prove not corners[j_original].precedes(corners[i])
    prove i == j_original
    prove corners[i..] + corners[..i] == relisted[j..] + relisted[..j]
  }
}
