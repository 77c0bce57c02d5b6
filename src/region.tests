import ./helpers { Site, cut, point, points }
import ./section { Section }

const square = "0,0 6,0 6,6 0,6"

test "a point on a straight side isn't a corner" {
  expect cut("0,0 3,0 6,0 6,6 0,6", []).corners() == points("0,0 0,6 6,0 6,6")
}

test "a hole adds its corners" {
  expect cut(square, ["1,1 2,1 1,2"]).corners() == points("0,0 0,6 1,1 1,2 2,1 6,0 6,6")
}

test "a cut across a corner leaves new ones at exact points" {
  expect cut(square, ["-1,2 2,-2 -5,-5"]).corners() == points("0,2/3 0,6 1/2,0 6,0 6,6")
}

test "a cut that shares the outline's edges leaves no sliver along them" {
  expect cut(square, ["0,0 2,0 2,6 0,6"]).corners() == points("2,0 2,6 6,0 6,6")
}

test "cuts that meet, overlap or repeat act as one" {
  second = each("1,0 2,0 2,6 1,6", "0.5,-1 2,-1 2,7 0.5,7")
  expect cut(square, ["0,0 1,0 1,6 0,6", second, second]).corners() == points("2,0 2,6 6,0 6,6")
}

test "a channel splits the region in two" {
  expect cut(square, ["2,-1 3,-1 3,7 2,7"]).corners() == points("0,0 0,6 2,0 2,6 3,0 3,6 6,0 6,6")
}

test "a cut that misses or only touches the outline changes nothing" {
  outside = each("7,7 8,7 8,8", "6,2 8,2 8,4 6,4", "6,3 8,2 8,4", "6,6 8,6 8,8")
  expect cut(square, [outside]) == cut(square, [])
}

test "cuts may leave nothing" {
  expect cut(square, [square]).is_empty()
  expect cut(square, ["-9,-9 30,-9 -9,30"]).is_empty()
  expect cut(square, ["0,0 6,0 6,6", "0,0 6,6 0,6"]).is_empty()
}

test "a region's edges join up" (site: Site) {
  edges = site.region().edges
  for edge in edges {
    expect edges.count(other => other.from == edge.to) == edges.count(other => other.to == edge.to)
  }
}

test "the check that edges join up notices one that's missing, doubled or backward" {
  edges = cut(square, ["1,1 2,1 1,2"]).edges
  at = each(0..7)
  others = edges[..at] + edges[at + 1..]
  expect join_up(others + [edges[at]])
  expect not join_up(others)
  expect not join_up(edges + [edges[at]])
  expect not join_up(others + [Edge { from: edges[at].to, to: edges[at].from }])
}

// Counts the edges that go up on the point's right, less those that go down.
fn winding(edges: [Edge], probe: Point) -> Int {
  edges.sum(edge => {
    rise = Int(is_above(edge.to, probe)) - Int(is_above(edge.from, probe))
    if edge.line().side(probe) == rise { rise } else { 0 }
  })
}

fn is_above(corner: Point, probe: Point) -> Bool {
  corner.coordinates().1.compare(probe.coordinates().1) > 0
}

test "the edges go once around the ground that's left, and around nothing else" (site: Site) {
  edges = site.region().edges
  kept = site.kept().flat_map(polygon => polygon.edges())
  removed = site.removed().flat_map(polygon => polygon.edges())
  for x in 0..12 {
    for y in 0..12 {
      // These offsets keep it off every line between two pegs.
      probe = point("{x * 101 + 37}/202,{y * 103 + 59}/206")
      is_left = winding(kept, probe) != 0 and winding(removed, probe) == 0
      expect winding(edges, probe) == Int(is_left)
    }
  }
}

test "wedges that meet at a point keep their areas" {
  gaps = ["3,3 6,3 6,6", "3,3 3,6 0,6 0,3", "3,3 0,0 3,0"]
  region = cut(square, gaps)
  expect Section.of(region).area().exact() == "18"
}
