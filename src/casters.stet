// Triangles as they're seen from above, where up is the direction that the crown comes off.
import vectors { vec2, vec3 }
import ./cells { Place, Ramp }
import ./frame { Frame }
import ./mesh { Triangle }

// Lengths under this, in millimeters, are only the rounding of F64s.
pub const hair = 1e-11

// A triangle that casts a shadow. Its corners run counterclockwise, whichever way it faces.
pub data Caster { corners: [Place; 3], height: Ramp }

// Returns none if it's seen edge on.
pub fn Caster.of(triangle: Triangle, frame: Frame) -> Caster? {
  var a = frame.of(triangle.a.to_f64())
  var b = frame.of(triangle.b.to_f64())
  var c = frame.of(triangle.c.to_f64())

  // Measuring from a very distant corner would round the other two together.
  if b.length_squared() < a.length_squared() { swap(edit a, edit b) }
  if c.length_squared() < a.length_squared() { swap(edit a, edit c) }

  normal = (b - a).cross(c - a)
  if normal.z.abs() <= hair * ((b - a).xy().length() + (c - a).xy().length()) { return none }
  if normal.z < 0.0 { swap(edit b, edit c) }
  slope = normal.xy() / -normal.z
  Caster {
    corners: [a.xy(), b.xy(), c.xy()],
    height: Ramp { slope, base: a.z - slope.dot(a.xy()) },
  }
}

// Returns the line of one side, whose value is the distance inward.
pub inline fn Caster.side(self, k: Size) -> Ramp {
  (from, to) = (@corners[k], @corners[(k + 1) % 3])
  slope = (to - from).perpendicular() / (to - from).length()
  Ramp {
    slope,
    base: -slope.dot(if from.length_squared() < to.length_squared() { from } else { to }),
  }
}

test "a triangle casts the same shadow whichever way it faces, and none if it's edge on" {
  frame = Frame { east: vec3(1, 0, 0), north: vec3(0, 1, 0), up: vec3(0, 0, 1) }
  roof = Triangle { a: vec3(0, 0, 1), b: vec3(4, 0, 3), c: vec3(0, 3, 1) }
  caster = Caster.of(each(roof, Triangle { a: roof.b, b: roof.a, c: roof.c }), frame)
    else panic("it's seen from above")
  expect caster.height.at(vec2(1.0, 1.0)) == 1.5
  expect caster.side(each(0..3)).at(vec2(1.0, 1.0)).is_near(1.0, 1e-12)
  expect Caster.of(Triangle { ..roof, c: vec3(1, 0, 9) }, frame) is none
}
