import random
import sim
import ./mesh { Point, Triangle }
import ./plain { z_axis }
import ./sample { Tooth }

fn expect_agreement(points: [Point], triangles: [Triangle]) {
  rim = Rim(points, z_axis) catch _ { return }
  lower = Sieve(rim).mark_lower(Batch.of(triangles))
  for i, triangle in triangles { expect lower.has(i) == rim.is_lower(triangle) }
}

test "it agrees with the plain version on the sample" {
  tooth = Tooth { detail: 37 }
  expect_agreement(tooth.rim(), tooth.triangles())
}

test "it agrees with the plain version on any finite triangles" (triangles: List<Triangle>) {
  finite = triangles.filter(each => each.corners().all(corner => corner.is_finite()))
  expect_agreement((Tooth { detail: 16 }).rim(), finite)
}

test "it agrees with the plain version close to all kinds of rim" (seed: u16) {
  var rng = random.new(seed)
  size = sim.one_of([3, 4, 17, 100, 512, 513])
  (scallop, jitter) = (sim.one_of([0.0, 0.002, 1.5]), sim.one_of([0.0, 0.003, 0.05]))
  (scale, away) = (sim.one_of([1.0, 1.0, 1e-3, 1e25]), sim.one_of([0.0, 300.0]))
  points = List.filled_by(size, i => {
    around = 360.0 * F64(i) / F64(size)
    rise = scallop * (2.0 * around).to_radians().cos() + jitter * rng.float()
    (
      (plain.toward(90.0, around) * (4.0 + jitter * rng.float()) + vec3(away, 0.0, rise)) * scale
    ).to_f32()
  })

  // These are on either side of the level tolerance, and as far in as the middle of the tooth.
  triangles = List.filled_by(40, _ => {
    sideways =
      plain.toward(90.0, 360.0 * rng.float()) * (rng.choice([0.0, 1e-3, 0.3, 4.0]) else 0.0)
    rise = (rng.choice([0.0, 0.001, 0.0011, 0.02, 1.0]) else 0.0) * F64(2 * rng.below(2) - 1)
    center = points[rng.below(size)].to_f64() + sideways * scale + z_axis * rise
    plain.facing(plain.toward(180.0 * rng.float(), 0.0), center)
  })

  expect_agreement(points, triangles)
}

test "it agrees with the plain version along a rim's one long, steep segment" {
  // The rim climbs for five sixths of the way around. Its drop is at either end of an arc, or
  // inside.
  (size, drop_at, climb) = (48, each(0, 15, 16, 20, 47), each(3.0, -3.0))
  points = List.filled_by(size, i => {
    share = F64((i + size - drop_at - 1) % size) / F64(size)
    (plain.toward(90.0, 300.0 * share) * 4.0 + z_axis * climb * share).to_f32()
  })

  closed = if drop_at == size - 1 { points + [points[0]] } else { points }
  expect Rim(closed, z_axis) succeeds
  (start, end) = (points[drop_at].to_f64(), points[(drop_at + 1) % size].to_f64())
  triangles = List.filled_by(40, i => {
    plain.facing(z_axis, start.mix(end, F64(i) / 40.0) + z_axis * (0.1 * F64(i % 2) - 0.05))
  })

  expect_agreement(closed, triangles)
}

test "a triangle that's as near to a higher part of the rim as to a lower one" {
  ramp: List<Point> = [vec3(-4, -4, -1), vec3(4, -4, 1), vec3(4, 4, -1), vec3(-4, 4, 1)]
  nudge = each(0.0, 1e-6, -1e-6, 1e-3)
  expect_agreement(ramp, [plain.facing(z_axis, vec3(2.0 + nudge, 2.0, 0.0))])
}
