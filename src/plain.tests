// The plain version of the measurements: one triangle at a time, in F64, sharing no code with the
// program.
import vectors { vec3 }
import ./mesh { Triangle, Vector }

pub const z_axis = vec3(0.0, 0.0, 1.0)

fn cross_of(triangle: Triangle) -> Vector {
  (a, b, c) = (triangle.a.to_f64(), triangle.b.to_f64(), triangle.c.to_f64())
  (b - a).cross(c - a)
}

pub fn area(triangle: Triangle) -> F64 { cross_of(triangle).length() / 2.0 }

pub fn degrees_between(a: Vector, b: Vector) -> F64 {
  a.cross(b).length().atan2(a.dot(b)).to_degrees()
}

pub fn lean(triangle: Triangle, direction: Vector) -> F64 {
  90.0 - degrees_between(cross_of(triangle), direction)
}

pub fn overhang(triangles: [Triangle], direction: Vector) -> F64 {
  var total = 0.0
  for triangle in triangles {
    total += area(triangle) * max(0.0, -lean(triangle, direction))
  }

  total
}

// Returns the unit vector that's `tilt` degrees from +Z, and `bearing` degrees around from +X.
pub fn toward(tilt: F64, bearing: F64) -> Vector {
  (down, around) = (tilt.to_radians(), bearing.to_radians())
  vec3(down.sin() * around.cos(), down.sin() * around.sin(), down.cos())
}

// Returns a triangle around `center` with the given unit normal and an area of 1.5.
pub fn facing(normal: Vector, center: Vector = vec3(0.0, 0.0, 0.0)) -> Triangle {
  u = normal.unit_perpendicular() else panic("a normal has a length")
  v = normal.cross(u)
  Triangle { a: (center + u).to_f32(), b: (center + v).to_f32(), c: (center - u - v).to_f32() }
}

// Returns how far the line from the point goes before it has met its last triangle, or else 0.
pub fn cover(triangles: [Triangle], point: Vector, direction: Vector) -> F64 {
  var last = 0.0
  for triangle in triangles {
    c = triangle.c.to_f64()
    (to_a, to_b, to_point) = (triangle.a.to_f64() - c, triangle.b.to_f64() - c, point - c)
    whole = to_a.cross(to_b).dot(direction)
    of_a = to_point.cross(to_b).dot(direction) / whole
    of_b = to_a.cross(to_point).dot(direction) / whole
    if of_a >= 0.0 and of_b >= 0.0 and of_a + of_b <= 1.0 {
      last = max(last, -to_a.cross(to_b).dot(to_point) / whole)
    }
  }

  last
}
