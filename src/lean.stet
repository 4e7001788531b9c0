// Measures the lean of many triangles at once, with SIMD.
//
// A direction is a unit vector along which the crown comes off. A triangle's lean is its angle to
// that direction, in degrees: 0 for a parallel wall, 90 for a surface that faces the crown, and
// negative for an overhang.
import math { pi }
import vectors { Vec3 }
import ./mesh { Triangle, Vector }

const lanes = 16

// Unit normals and areas, with one triangle in each lane.
data Block { x: [F32; lanes], y: [F32; lanes], z: [F32; lanes], area: [F64; lanes] }

// The triangles of a mesh that have an area, in their order.
pub type Surface { blocks: List<Block>, size: Size }

// How well a crown would slide along one direction.
pub data Fit {
  overhang: F64,    // the sum of each overhang's angle times its area
  least_lean: F64,  // the lean of the worst triangle
} where overhang >= 0.0  // This rules out a NaN, which no other Fit could beat.

pub fn Surface.new(triangles: [Triangle]) -> Surface {
  var blocks = List<Block>(), size = 0
  for triangle in triangles {
    normal = (triangle.normal() else continue).to_f32()
    lane = size % lanes
    if lane == 0 {
      // Spare lanes repeat a real normal with no area, so they change neither part of a Fit.
      blocks.push(Block {
        x: [normal.x; lanes],
        y: [normal.y; lanes],
        z: [normal.z; lanes],
        area: [0.0; lanes],
      })
    }

    edit block = blocks[size / lanes]
    block.x[lane] = normal.x
    block.y[lane] = normal.y
    block.z[lane] = normal.z
    block.area[lane] = triangle.area()
    size += 1
  }

  Surface { blocks, size }
}

// Returns the arcsine in radians, for a sine from 0 to 0.5. The coefficients are those of Cephes.
inline fn small_arcsine(sine: F32, squared: F32) -> F32 {
  var series = squared.mul_add(4.2163199048e-2, 2.4181311049e-2)
  series = series.mul_add(squared, 4.5470025998e-2)
  series = series.mul_add(squared, 7.4953002686e-2)
  series = series.mul_add(squared, 1.6666752422e-1)
  (series * squared).mul_add(sine, sine)
}

// Returns the lean of one lane's normal. Each `if` only chooses a value, so that it vectorizes.
inline fn lean_of(x: F32, y: F32, z: F32, direction: Vec3<F32>) -> F32 {
  sine = x.mul_add(direction.x, y.mul_add(direction.y, z * direction.z))

  // Near 90 degrees the sine hardly changes, and an F32 of it would be off by 0.03 degrees. There
  // the angle comes from the chord between the normal and the nearer end of the direction.
  back = F32(1).copysign(-sine)
  dx = back.mul_add(direction.x, x)
  dy = back.mul_add(direction.y, y)
  dz = back.mul_add(direction.z, z)
  half_chord_squared = dx.mul_add(dx, dy.mul_add(dy, dz * dz)) * 0.25

  is_small = sine.abs() <= 0.5
  squared = if is_small { sine * sine } else { half_chord_squared }
  half_chord = half_chord_squared.sqrt()
  degrees = small_arcsine(if is_small { sine.abs() } else { half_chord }, squared) * F32(180 / pi)
  from_chord = degrees.mul_add(-2.0, 90.0)
  (if is_small { degrees } else { from_chord }).copysign(sine)
}

// Returns the lean of each triangle that has an area.
pub simd fn Surface.leans(self, direction: Vector) -> List<F32> {
  along = direction.to_f32()
  var leans = List<F32>()
  for block in @blocks {
    var row = [F32(0); lanes]
    for k in 0..lanes { row[k] = lean_of(block.x[k], block.y[k], block.z[k], along) }
    leans.extend(row)
  }

  leans.truncate(@size)
  leans
}

pub simd fn Surface.fit(self, direction: Vector) -> Fit {
  along = direction.to_f32()
  var overhang = [0.0; lanes], least = [F32(90); lanes]
  for block in @blocks {
    var depth = [F32(0); lanes]
    for k in 0..lanes {
      lean = lean_of(block.x[k], block.y[k], block.z[k], along)
      least[k] = if lean < least[k] { lean } else { least[k] }
      depth[k] = if lean < 0.0 { -lean } else { 0.0 }
    }

    for k in 0..lanes {
      overhang[k] = F64(depth[k]).mul_add(block.area[k], overhang[k])
    }
  }

  var fit = Fit { overhang: 0.0, least_lean: 90.0 }
  for k in 0..lanes {
    fit.overhang += overhang[k]
    fit.least_lean = min(fit.least_lean, F64(least[k]))
  }

  fit
}
