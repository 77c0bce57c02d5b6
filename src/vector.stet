// The algebra that claims use for points and lines. Its numbers are exact, and none of it runs.

// The point (x / z, y / z), or the line that has these three coefficients.
pub spec data Vector { x: Int, y: Int, z: Int }

pub spec fn Vector.dot(self, other: Vector) -> Int { @x * other.x + @y * other.y + @z * other.z }

pub spec fn Vector.cross(self, other: Vector) -> Vector {
  Vector {
    x: @y * other.z - @z * other.y,
    y: @z * other.x - @x * other.z,
    z: @x * other.y - @y * other.x,
  }
}

// The determinant of three columns.
pub spec fn volume(u: Vector, v: Vector, w: Vector) -> Int {
  u.x * (v.y * w.z - v.z * w.y) + u.y * (v.z * w.x - v.x * w.z) + u.z * (v.x * w.y - v.y * w.x)
}

// The two differ only by a positive factor, so no test of a sign can tell them apart.
pub spec fn Vector.is_like(self, other: Vector) -> Bool {
  opaque
  every probe: Vector { @dot(probe).sign() == other.dot(probe).sign() }
}

pub proof fn multiples_are_alike(small: Vector, large: Vector, factor: Int) {
  require factor > 0
  require large == Vector { x: small.x * factor, y: small.y * factor, z: small.z * factor }

  claim small.is_like(large)
}

pub proof fn signs_agree(one: Vector, other: Vector, probe: Vector) {
  require one.is_like(other)
  claim one.dot(probe).sign() == other.dot(probe).sign()
}

// Cramer's rule writes a point in terms of three others, and so a plane's height there too.
pub proof fn heights_blend(plane: Vector, a: Vector, b: Vector, c: Vector, point: Vector) {
  claim volume(a, b, c) * plane.dot(point)
    == volume(b, c, point) * plane.dot(a)
      + volume(c, a, point) * plane.dot(b)
      + volume(a, b, point) * plane.dot(c)
}
