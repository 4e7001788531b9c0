import ./lathe { flipped }
import ./mesh { Triangle }
import ./mesh_file { Mesh }
import ./plain { z_axis }
import ./sample { Tooth }
import ./search { Cone }
import ./sides { Sides }
import ./sieve { Sieve }
import ./survey { Survey }
import ./whole { facing_by_height }

fn round_rim() -> Rim { Rim(lathe.circle(3.0, 0.0, 12), z_axis) }

// The rim parts the surface, if it can.
fn facing_by_sides(triangles: [Triangle], rim: Rim) -> Facing {
  Sides(Mesh.of(copy triangles), Sieve(rim)).facing
}

test "by height, the sample is accepted one way out and refused the other" {
  tooth = Tooth { detail: 32 }
  rim = Rim(tooth.rim(), z_axis)
  expect not facing_by_height(tooth.triangles(), rim).is_inside_out
  expect facing_by_height(flipped(tooth.triangles()), rim).is_inside_out
}

test "a narrow tooth with a flat shoulder is refused when it's inside out" {
  peg = lathe.round([(3.0, 0.0), (2.0, 0.0), (2.3, 5.0), (0.0, 5.0)], 12)
  expect facing_by_height(flipped(peg), round_rim()).is_inside_out
}

test "whatever its shape, a tooth is accepted one way out and refused the other" {
  (foot, slope) = (each(1.2, 2.0, 3.0), each(-0.2, 0.0, 0.3))
  (flare, height) = (each(-0.4, 0.0, 0.3), each(2.0, 7.0))
  hole = each(0.0, 0.9, 1.0) * (foot + flare)
  profile: lathe.Profile = [
    (0.0, -3.0),
    (3.0, 0.0),
    (foot, slope),
    (foot + flare, height),
    (hole, height),
  ]
  (triangles, rim) = (lathe.round(profile, 12), round_rim())
  expect not facing_by_height(triangles, rim).is_inside_out
  expect facing_by_height(flipped(triangles), rim).is_inside_out
  expect not facing_by_sides(triangles, rim).is_inside_out
  expect facing_by_sides(flipped(triangles), rim).is_inside_out

  // Either way, there's something to survey.
  (tooth, cone) = (Mesh.of(copy triangles), Cone { axis: z_axis, max_tilt: 0.0 })
  expect whole.surveyed(triangles, rim, cone) succeeds
  expect Survey(tooth, Sides(tooth, Sieve(rim)).gray, rim, cone, 10.0) succeeds
}
