// Coordinates in which some direction is up.
import vectors { vec3 }
import ./mesh { Vector }

// Three unit vectors at right angles, which serve as X, Y and Z.
pub data Frame { east: Vector, north: Vector, up: Vector }

pub inline fn Frame.new(up: Vector) -> Frame {
  east = up.unit_perpendicular() else panic("up is a unit vector")
  Frame { east, north: up.cross(east), up }
}

// Returns the point's place as x and y, and its height as z.
pub inline fn Frame.of(self, point: Vector) -> Vector {
  vec3(point.dot(@east), point.dot(@north), point.dot(@up))
}
