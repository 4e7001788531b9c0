// Points and triangles. Lengths are in millimeters.
import vectors { Vec3, vec3 }

// A position as mesh files store it. Geometry is worked out in F64, where no product of a few
// finite F32s can overflow.
pub type Point = Vec3<F32>
pub type Vector = Vec3<F64>

// The corners run counterclockwise, seen from outside the tooth.
pub data Triangle { a: Point, b: Point, c: Point }

pub fn Triangle.corners(self) -> [Point; 3] { [@a, @b, @c] }

// Returns the vector that points out of the tooth, and whose length is the triangle's area.
pub inline fn Triangle.area_vector(self) -> Vector {
  a = @a.to_f64()
  (@b.to_f64() - a).cross(@c.to_f64() - a) * 0.5
}

pub fn Triangle.area(self) -> F64 { @area_vector().length() }

pub inline fn Triangle.has_area(self) -> Bool { @area_vector().length_squared() > 0.0 }

// Returns the outward unit normal, or none if the corners are in a line.
pub fn Triangle.normal(self) -> Vector? { @area_vector().normalize() }

pub inline fn Triangle.center(self) -> Vector { (@a.to_f64() + @b.to_f64() + @c.to_f64()) / 3.0 }

// Appends three little-endian floats, which is how STL and PLY files both store a point.
pub fn put_point(edit bytes: List<u8>, point: Point) {
  for coordinate in [point.x, point.y, point.z] { bytes.put_le32(coordinate.bits()) }
}

pub inline fn point_at(numbers: [F32], at: Size) -> Point {
  vec3(numbers[at], numbers[at + 1], numbers[at + 2])
}

pub inline fn load_point(bytes: [u8], at: Size) -> Point {
  vec3(
    F32.from_bits(bytes.load_le32(at)),
    F32.from_bits(bytes.load_le32(at + 4)),
    F32.from_bits(bytes.load_le32(at + 8)),
  )
}

test "a triangle's area, normal and center" {
  floor = Triangle { a: vec3(0, 0, 1), b: vec3(3, 0, 1), c: vec3(0, 6, 1) }
  expect floor.area() == 9.0
  expect floor.normal() == vec3(0.0, 0.0, 1.0)
  expect floor.center() == vec3(1.0, 2.0, 1.0)
  expect Triangle { ..floor, c: vec3(6, 0, 1) }.normal() is none
}
