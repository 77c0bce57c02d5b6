// Why Cramer's rule balances the load.
part of pressure

proof fn cramer(u: Vector, v: Vector, w: Vector, t: Vector, k: Int, a: Int, b: Int, c: Int) {
  require a == volume(t, v, w) * k, b == volume(u, t, w) * k, c == volume(u, v, t) * k

  claim a * u.x + b * v.x + c * w.x == volume(u, v, w) * k * t.x
  claim a * u.y + b * v.y + c * w.y == volume(u, v, w) * k * t.y
  claim a * u.z + b * v.z + c * w.z == volume(u, v, w) * k * t.z
}

proof fn solution_balances(pressure: Pressure, section: Section, load: Point) {
  spec u = values(section.xx, section.xy, section.x)
  spec v = values(section.xy, section.yy, section.y)
  spec w = values(section.x, section.y, section.one)
  spec t = values(load.x, load.y, load.scale)

  require pressure.a.value() == volume(t, v, w) * w.z
  require pressure.b.value() == volume(u, t, w) * w.z
  require pressure.c.value() == volume(u, v, t) * w.z
  require pressure.denominator.value() == volume(u, v, w) * t.z

  claim pressure.balances(section, load)

  cramer(u, v, w, t, w.z, pressure.a.value(), pressure.b.value(), pressure.c.value())
}

proof fn scaling_keeps_sign(plane: Vector, scaled: Vector, factor: Int, point: Vector) {
  require factor > 0
  require scaled == Vector { x: plane.x * factor, y: plane.y * factor, z: plane.z * factor }

  claim (scaled.dot(point) >= 0) == (plane.dot(point) >= 0)
}

proof fn centered_solution(u: Vector, v: Vector, w: Vector, t: Vector) {
  require t.x * w.z == w.x * t.z, t.y * w.z == w.y * t.z, t.z > 0, w.z > 0, volume(u, v, w) > 0

  claim volume(t, v, w) == 0 and volume(u, t, w) == 0 and volume(u, v, t) > 0

  prove volume(u, v, t) * w.z == volume(u, v, w) * t.z
}
