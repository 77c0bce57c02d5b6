import ./helpers { Sketch, number, points, shape }
import ./region { Region }

fn cut_under(outline: Str, ends: Str, depth: Str) -> Polygon {
  [one, other] = points(ends) else panic("not two points")
  (first, second) = each((one, other), (other, one))
  Undercut { one: first, other: second, depth: number(depth) }.rectangle(
    shape(outline).whole_sides()
  )
}

test "it reaches in under each side, whichever way round the outline goes" {
  outline = each("0,0 6,0 6,4 0,4", "6,4 6,1 6,0 3,0 0,0 0,2 0,4")
  (ends, corners) = each(
    ("1,0 5,0", "1,0 5,0 5,0.5 1,0.5"),
    ("6,0 6,4", "6,0 6,4 5.5,4 5.5,0"),
    ("6,4 1/3,4", "6,4 1/3,4 1/3,3.5 6,3.5"),
    ("0,2 0,3", "0,2 0,3 0.5,3 0.5,2"),
  )
  expect cut_under(outline, ends, "0.5") == shape(corners)
}

test "its depth is square to a slanting side, and may go right through" {
  expect cut_under("0,0 4,0 0,3", "4,0 0,3", "10") == shape("4,0 0,3 -6,-5 -2,-8")
  expect cut_under("0,0 12,5 0,5", "1,5/12 6,2.5", "1")
    == shape("1,5/12 6,2.5 73/13,89/26 8/13,209/156")
}

// The sides at y = 4 are in line, and the footing's center is in the notch between them.
const notched = "0,0 6,0 6,4 5,4 5,1 1,1 1,4 0,4"

test "in a notch it reaches under the footing, and not toward the center" {
  expect cut_under(notched, "1,1 1,4", "1/2") == shape("1,1 1,4 0.5,4 0.5,1")
  expect cut_under(notched, "2,1 4,1", "1/2") == shape("2,1 4,1 4,0.5 2,0.5")
}

test "both points have to be on one side" {
  ends = each("0,0 6,4", "0,1 1,0", "0,4 6,4", "1,4 5,4", "0,1 5,1", "0,0 6.001,0", "1,0 2,0.001")
  expect cut_under(notched, ends, "1") fails :off_side
}

test "the points have to differ" {
  expect cut_under(notched, "1,0 2/2,0.0", "1") fails :same_points
}

test "corners that would be irrational are never rounded" {
  (outline, ends) = each(
    ("0,0 4,0 0,4", "4,0 0,4"),
    ("0,0 4,0 0,3.000000000000000000001", "4,0 0,3.000000000000000000001"),
    ("0,0 100000000000000000000,1 0,1", "0,0 100000000000000000000,1"),
  )
  expect cut_under(outline, ends, "1") fails :inexact
}

// One that went outward would let every load pass as if nothing had been washed away.
test "an undercut always takes ground, and no level or upright side refuses one" (sketch: Sketch) {
  outline = sketch.polygon() else return
  for edge in outline.edges() {
    undercut = Undercut { one: edge.from, other: edge.to, depth: number("1/1000") }
    rectangle = undercut.rectangle(outline.whole_sides()) catch :inexact {
      expect not edge.line().a.is_zero() and not edge.line().b.is_zero()
      continue
    }

    expect Region.difference([outline], [rectangle]).corners()
      != Region.difference([outline], []).corners()
  }
}
