// Why a triangle that's ruled out for a cap can't matter anywhere in it, even with rounding.
part of lean

// Anywhere in the cap, a triangle that's ruled out doesn't overhang, and has a greater sine than
// the known wall, which is kept.
pub proof fn ruled_out_is_harmless(
  triangle: Triangle,
  wall: Triangle,
  cap: Cap,
  direction: Vec3<F32>,
) {
  spec (facet, known, center) = (facet_of(triangle), facet_of(wall), cap.center.to_f32())
  spec cutoff = cap.cutoff(known.sine(center))

  require facet.is_unit(), known.is_unit(), cap.has(direction)

  claim known.sine(center) < cutoff
  claim facet.sine(center) < cutoff
    or (facet.sine(direction) > 0.0 and facet.sine(direction) > known.sine(direction))

  sine_moves_little(facet, cap, direction)
  sine_moves_little(known, cap, direction)
  cutoff_leaves_room(cap, known.sine(center))
}

// Whatever sine was taken as known, no overhang is ruled out.
proof fn overhang_is_kept(facet: Facet, cap: Cap, known_sine: F32, direction: Vec3<F32>) {
  require cap.has(direction)
  claim if facet.is_unit() and facet.overhangs(direction) {
    facet.sine(cap.center.to_f32()) < cap.cutoff(known_sine)
  }

  cutoff_leaves_room(cap, known_sine)
  if facet.is_unit() { sine_moves_little(facet, cap, direction) }
}

proof fn cutoff_leaves_room(cap: Cap, known_sine: F32) {
  claim cap.radius + 9e-5 <= F64(cap.cutoff(known_sine)) <= 9.0
  claim if known_sine.abs() <= 4.0 {
    F64(known_sine) + 2.0 * cap.radius + 9e-5 <= F64(cap.cutoff(known_sine))
  }
}

proof fn sine_moves_little(facet: Facet, cap: Cap, direction: Vec3<F32>) {
  spec change = F64(facet.sine(cap.center.to_f32())) - F64(facet.sine(direction))

  require facet.is_unit(), cap.has(direction)

  claim change.abs() <= cap.radius + 2e-5
  claim facet.sine(cap.center.to_f32()).abs() <= 4.0 and facet.sine(direction).abs() <= 4.0

  normal = vec3(facet.x, facet.y, facet.z).to_f64()
  step = cap.center.to_f32().to_f64() - direction.to_f64()
  dot_is_at_most_length(normal, step)
  prove (change - normal.dot(step)).abs() <= 2e-6
}

// This is the Cauchy-Schwarz inequality.
proof fn dot_is_at_most_length(unit: Vector, step: Vector) {
  require unit.x.abs() <= 1.0, unit.y.abs() <= 1.0, unit.z.abs() <= 1.0
  require step.x.abs() <= 2.0, step.y.abs() <= 2.0, step.z.abs() <= 2.0
  require unit.length_squared() <= 1.000002
  claim unit.dot(step).abs() <= step.length() + 1e-5

  (dot, cross) = (unit.dot(step), unit.cross(step))

  // This turns the identity below into the inequality.
  prove cross.dot(cross) >= 0.0

  // This is Lagrange's identity, but for rounding.
  prove (dot * dot + cross.dot(cross) - unit.dot(unit) * step.dot(step)).abs() <= 5e-13
  roots_in_order(dot, step.length())
}

proof fn roots_in_order(small: F64, large: F64) {
  require small.abs() <= 7.0, 0.0 <= large <= 4.0, small * small <= large * large * 1.000002 + 1e-11
  claim small.abs() <= large + 1e-5

  if small.abs() > large + 1e-5 {
    prove (small.abs() - large - 9e-6) * (small.abs() + large + 9e-6) >= 0.0
  }
}
