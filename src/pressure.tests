import ./action { Action }
import ./helpers { Site, cut, force, moments, point, points }

fn pressures(outline: Str, load: Str) -> Text {
  pressure = Pressure.under(Section.of(cut(outline, [])), point(load))
  points(outline).map(corner => pressure.at(corner).exact()).join(" ")
}

test "a rectangle has 1 ± 6 e / b ± 6 f / h at its corners" {
  expect pressures("0,0 6,0 6,4 0,4", "4,2") == "0 2 2 0"
  expect pressures("0,0 6,0 6,4 0,4", "4,3") == "-3/2 1/2 7/2 3/2"
}

test "a triangle's product of inertia tilts the plane" {
  expect pressures("0,0 8,0 0,4", "4,1") == "0 3 0"
  expect pressures("0,0 8,0 0,4", "8,0") == "-3 9 -3"
}

test "a centered load presses evenly" (site: Site) {
  region = site.region()
  if region.is_empty() { return }
  section = Section.of(region)
  pressure = Pressure.under(section, section.center())
  for corner in region.corners() { expect pressure.at(corner).exact() == "1" }
}

test "integrals that no real ground has are caught" {
  real = Section.of(cut("0,0 6,0 6,4 0,4", []))
  expect can_bear_loads(real)
  no_area = Section { ..real, one: Integer.from_int(0) }
  no_determinant = Section { ..real, xx: real.xy, yy: real.xy, x: real.y }
  expect not can_bear_loads(each(no_area, no_determinant))
}

fn kilopascals_under(action: Action) -> Text {
  pad = "0,0 6000,0 6000,4000 0,4000"
  section = Section.of(cut(pad, []))
  pressure = Pressure.resisting(section, action.on(section))
  points(pad).map(corner => pressure.at(corner).exact()).join(" ")
}

test "a rectangle has V / A ± M / W at its corners, whichever way the force acts" {
  expect kilopascals_under(force("3600", "3500,2000")) == "75 225 225 75"
  expect kilopascals_under(force("-3600", "3500,2000")) == "-75 -225 -225 -75"
  expect kilopascals_under(moments("240", "16")) == "-11 9 11 -9"
  expect kilopascals_under(Action.nothing()) == "0 0 0 0"
}
