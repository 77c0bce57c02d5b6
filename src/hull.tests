import ./geometry { in_order }
import ./helpers { points }

fn hull_of(text: Str) -> List<Point> { convex_hull(in_order(points(text))) }

test "points inside the hull or along its sides are left out" {
  expect hull_of("0,0 0,1 0,2 1,0 1,1 1,2 2,0 2,1 2,2") == points("0,0 2,0 2,2 0,2")
}

test "one point may hide several before it" {
  expect hull_of("0,0 1,-1 2,-1.5 3,-1.7 4,-20 5,0") == points("0,0 4,-20 5,0")
}
