// Measures the lean of many triangles at once, with SIMD.
//
// A direction is a unit vector along which the crown comes off. A triangle's lean is its angle to
// that direction, in degrees: 0 for a parallel wall, 90 for a surface that faces the crown, and
// negative for an overhang.
part building
part narrowing
part fitting
part rough
part contents
part overhangs
part proofs/caps
part proofs/dealing
part proofs/packing
part proofs/surfaces

import masks
import math { pi }
import parallel
import vectors { Vec3, vec3 }
import ./batch { Batch, Bundle, Lane, Marks, lanes, least_of, lesser, sum_of }
import ./mesh { Triangle, Vector }
import ./runs { Runs }
import ./tiling { Span, end_of, is_tiled, spans_of }

// A triangle is only ruled out by this much of a sine, which is several times a lean's error.
const sine_tolerance = 1e-4

// So many blocks are measured side by side, since each step has to wait for the one before it. A
// surface's strips hold whole groups.
const group_size = 4

// Unit normals and areas, with one triangle in each lane. An empty lane's x is NaN, which is never
// less than anything, and so changes neither part of a Fit.
data Block { x: [F32; lanes], y: [F32; lanes], z: [F32; lanes], area: [F64; lanes] }

const empty_block = Block {
  x: [F32.nan(); lanes],
  y: [F32(0); lanes],
  z: [F32(0); lanes],
  area: [0.0; lanes],
}

// Triangles that have an area. They're kept in strips that each fit a core's cache.
pub type Surface {
  strips: List<List<Block>>,
  // It only has the triangles that matter to a direction that's in all of these.
  caps: List<Cap>,
  // All that it was made of, or none if too many were ruled out, which a survey proves they aren't.
  pub readonly source: ProofOnly<List<Triangle>?>,
}
  // Ruling triangles out has lost no overhang, for any direction that it covers.
  claim if @source is some(triangles) {
    are_units(facets_of(triangles)) and every along: Vec3<F32> {
      if are_around(@caps, along) { has_overhangs_of(@strips, facets_of(triangles), along) }
    }
  }

// Whether the Fit has the overhang that comes of measuring every triangle, to the last bit.
pub spec fn Surface.is_exact(self, fit: Fit, direction: Vector) -> Bool {
  if @source is some(triangles) { identical(fit.overhang, overhang_of(triangles, direction)) }
}

fn Surface.covers(self, direction: Vec3<F32>) -> Bool {
  claim result == are_around(@caps, direction)

  @caps.all(cap => cap.has(direction))
}

// How well a crown would slide along one direction.
pub data Fit {
  overhang: F64,    // the sum of each overhang's angle times its area
  least_lean: F64,  // the lean of the worst triangle
} where overhang >= 0.0 and not least_lean.is_nan()  // No other Fit could beat a NaN.

// One triangle's unit normal and area, and the lane of a block that it goes in.
data Facet { x: F32, y: F32, z: F32, lane: u32 where it < lanes = 0, area: F64 }

inline fn Facet.in_lane(self, k: Lane) -> Facet { Facet { ..self, lane: u32(k) } }

inline fn Facet.sine(self, direction: Vec3<F32>) -> F32 { sine_of(@x, @y, @z, direction) }

inline fn is_in_unit_cube(vector: Vec3<F32>) -> Bool {
  (vector.x.abs() <= 1.0) & (vector.y.abs() <= 1.0) & (vector.z.abs() <= 1.0)
}

// Whether the normal is no longer than rounding can make a unit vector.
inline fn Facet.is_unit(self) -> Bool {
  normal = vec3(@x, @y, @z)
  is_in_unit_cube(normal) & (@sine(normal) <= 1.000001)
}

inline fn Facet.of(triangle: Triangle) -> Facet {
  vector = triangle.area_vector()
  area = vector.length()
  normal = (vector * (1.0 / area)).to_f32()
  Facet { x: normal.x, y: normal.y, z: normal.z, area }
}

inline fn Block.facet(self, k: Lane) -> Facet {
  Facet { x: @x[k], y: @y[k], z: @z[k], lane: u32(k), area: @area[k] }
}

inline fn Block.put(edit self, facet: Facet) {
  k = facet.lane
  (@x[k], @y[k], @z[k], @area[k]) = (facet.x, facet.y, facet.z, facet.area)
}

// Is `Facet.of`, with its arithmetic kept out of the prover's way.
spec fn facet_of(triangle: Triangle) -> Facet {
  opaque

  Facet.of(triangle)
}

// A triangle with no area leaves its lane empty.
inline fn Block.of(bundle: Bundle) -> Block {
  claim every k in 0..lanes {
    identical(result.facet(k), facet_of(bundle.triangle(k)).in_lane(k))
  }

  var block = empty_block
  for k in 0..lanes {
    Facet { x, y, z, area, .. } = Facet.of(bundle.triangle(k))
    (block.x[k], block.y[k], block.z[k], block.area[k]) = (x, y, z, area)
  }

  block
}

// Returns the arcsine in radians, for a sine from -0.5 to 0.5. The coefficients are those of
// Cephes.
inline fn small_arcsine(sine: F32, squared: F32) -> F32 {
  var series = squared.mul_add(4.2163199048e-2, 2.4181311049e-2)
  series = series.mul_add(squared, 4.5470025998e-2)
  series = series.mul_add(squared, 7.4953002686e-2)
  series = series.mul_add(squared, 1.6666752422e-1)
  (series * squared).mul_add(sine, sine)
}

inline fn sine_of(x: F32, y: F32, z: F32, direction: Vec3<F32>) -> F32 {
  x.mul_add(direction.x, y.mul_add(direction.y, z * direction.z))
}

// Returns the lean of one lane's normal. Each `if` only chooses a value, so that it vectorizes.
inline fn lean_of(x: F32, y: F32, z: F32, direction: Vec3<F32>) -> F32 {
  sine = sine_of(x, y, z, direction)

  // Near 90 degrees the sine hardly changes, and an F32 of it would be off by 0.03 degrees. There
  // the angle comes from the chord between the normal and the nearer end of the direction.
  back = F32(1).copysign(-sine)
  dx = back.mul_add(direction.x, x)
  dy = back.mul_add(direction.y, y)
  dz = back.mul_add(direction.z, z)
  half_chord_squared = dx.mul_add(dx, dy.mul_add(dy, dz * dz)) * 0.25

  is_small = sine.abs() <= 0.5
  squared = if is_small { sine * sine } else { half_chord_squared }
  half_chord = half_chord_squared.sqrt()
  degrees = small_arcsine(if is_small { sine.abs() } else { half_chord }, squared) * F32(180 / pi)
  from_chord = degrees.mul_add(-2.0, 90.0)
  (if is_small { degrees } else { from_chord }).copysign(sine)
}

// The lean and the area of each triangle of a bundle. One with no area has a lean of NaN.
pub data Measures { lean: [F32; lanes], area: [F64; lanes] }

pub spec fn area_of(triangle: Triangle) -> F64 { facet_of(triangle).area }

pub spec fn degrees_of(triangle: Triangle, direction: Vector) -> F32 {
  opaque

  facet = facet_of(triangle)
  lean_of(facet.x, facet.y, facet.z, direction.to_f32())
}

pub inline fn measure(bundle: Bundle, direction: Vector) -> Measures {
  claim every k in 0..lanes { identical(result.area[k], area_of(bundle.triangle(k))) }
  claim every k in 0..lanes {
    identical(result.lean[k], degrees_of(bundle.triangle(k), direction))
  }

  block = Block.of(bundle)
  along = direction.to_f32()
  var lean = [F32(0); lanes]
  for k in 0..lanes { lean[k] = lean_of(block.x[k], block.y[k], block.z[k], along) }

  Measures { lean, area: block.area }
}
