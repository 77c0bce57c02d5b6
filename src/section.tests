import ./helpers { Peg, Sketch, cut, point }

fn properties(region: Region) -> Text {
  section = Section.of(region)
  moments = [section.ixx(), section.iyy(), section.ixy()].map(moment => moment.exact()).join(" ")
  "{section.area().exact()} {section.center().exact()} {moments}"
}

test "a rectangle has b h³ / 12" {
  expect properties(cut("0,0 6000,0 6000,4000 0,4000", []))
    == "24000000 (3000, 2000) 32000000000000 72000000000000 0"
}

test "a right triangle has b h³ / 36, and a product of -b² h² / 72" {
  expect properties(cut("0,0 0,2 1,0", [])) == "1 (1/3, 2/3) 2/9 1/18 -1/18"
  expect properties(cut("0,0 1/2,0 0,1/3", [])) == "1/12 (1/6, 1/9) 1/1944 1/864 -1/2592"
}

test "a hole is subtracted" {
  expect properties(cut("-2,-2 2,-2 2,2 -2,2", ["-1,-1 1,-1 1,1 -1,1"])) == "12 (0, 0) 20 20 0"
}

test "nothing is lost far from the origin" {
  far = "0".repeat(30)
  expect properties(cut("1{far}0,0 1{far}1,0 1{far}0,2", [])) == "1 (3{far}1/3, 2/3) 2/9 1/18 -1/18"
}

fn reduced(above: Int, below: Int) -> Text {
  Fraction { numerator: Integer.from_int(above), denominator: Integer.from_int(below) }.exact()
}

test "cutting out rectangles agrees with counting the squares that are left" (
  diagonals: [(Peg, Peg); 4],
) {
  boxes = diagonals.filter(((a, b)) => a.x != b.x and a.y != b.y)

  // These are twice the middle of each unit square, to keep them whole.
  var middles = List<(Int, Int)>()
  for x in 0..6 {
    for y in 0..6 {
      is_cut = boxes.any(((a, b)) => (a.x <= x) != (b.x <= x) and (a.y <= y) != (b.y <= y))
      if not is_cut { middles.push((2 * x + 1, 2 * y + 1)) }
    }
  }

  cuts = boxes.map(((a, b)) => "{a.x},{a.y} {b.x},{a.y} {b.x},{b.y} {a.x},{b.y}")
  region = cut("0,0 6,0 6,6 0,6", cuts.map(corners => corners[..]))
  n = middles.size
  expect region.is_empty() == (n == 0)
  if n == 0 { return }

  sum_x = middles.sum(((x, _)) => x)
  sum_y = middles.sum(((_, y)) => y)
  center = point("{sum_x}/{2 * n},{sum_y}/{2 * n}").exact()
  offsets = middles.map(((x, y)) => (n * x - sum_x, n * y - sum_y))
  ixx = reduced(offsets.sum(((_, y)) => 3 * y * y + n * n), 12 * n * n)
  iyy = reduced(offsets.sum(((x, _)) => 3 * x * x + n * n), 12 * n * n)
  ixy = reduced(offsets.sum(((x, y)) => x * y), 4 * n * n)
  expect properties(region) == "{n} {center} {ixx} {iyy} {ixy}"
}

test "two polygons cover the same ground whichever is cut out of the other" (a: Sketch, b: Sketch) {
  first = a.polygon() else return
  second = b.polygon() else return
  both = Section.of(Region.difference([first, second], []))
  for (whole, trimmed) in [(first, second), (second, first)] {
    var total = Section.of(Region.difference([whole], []))
    rest = Region.difference([trimmed], [whole])
    if not rest.is_empty() { total = total.plus(Section.of(rest)) }

    expect total.area().exact() == both.area().exact()
    expect total.center() == both.center()
    expect total.ixy().exact() == both.ixy().exact()
  }
}
