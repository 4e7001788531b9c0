import vectors { vec3 }
import ./mesh { Triangle }
import ./plain { z_axis }
import ./unskipped
import ./whole

// Returns walls that stand all around `axis`, each with a lean of `taper` degrees.
fn walls_around(axis: Vector, taper: F64) -> List<Triangle> {
  cone = Cone { axis, max_tilt: 0.0 }
  List.filled_by(9, i => {
    plain.facing(cone.direction(Tilt { degrees: 90.0 - taper, bearing: tau * F64(i) / 9.0 }))
  })
}

fn search_in(triangles: [Triangle], max_tilt: MaxTilt, axis: Vector = z_axis) -> Search {
  find_direction(whole.surface(triangles), Cone { axis, max_tilt })
}

test "it finds the middle of tapered walls, and the only way along parallel ones" {
  true_axis = plain.toward(each(0.0, 3.3, 14.9), each(17.0, 250.0))
  search = search_in(walls_around(true_axis, each(0.0, 0.1, 6.0)), 15.0)
  expect plain.degrees_between(search.direction(), true_axis) < 0.01
}

test "a tooth that leans too far gets the edge of the cone, on its own side" {
  search = search_in(walls_around(plain.toward(25.0, 110.0), 3.0), 10.0)
  expect plain.degrees_between(search.direction(), z_axis).is_near(10.0, 1e-9)
  expect plain.degrees_between(search.direction(), plain.toward(10.0, 110.0)) < 1.5
}

test "with no tilt permitted, only the axis is tried" {
  search = search_in(walls_around(plain.toward(5.0, 0.0), 3.0), 0.0)
  expect search.tried.size == 1
  expect search.direction() == z_axis
}

test "a large overhang outweighs several small ones" {
  small = plain.facing(plain.toward(92.0, 180.0))
  wall = plain.facing(plain.toward(92.0, 0.0))
  large = Triangle { a: wall.a * 3, b: wall.b * 3, c: wall.c * 3 }
  direction = search_in([small, small, small, large], 15.0).direction()
  expect plain.lean(large, direction) > -0.01
}

type WholeTilt = Int where 0 <= it <= 90
type Wall { tilt: Int where 60 <= it <= 120, bearing: Int where 0 <= it < 360 }

test "by the plain version, the direction is permitted and no trial beats it" (
  walls: List<Wall>,
  limit: WholeTilt,
  axis_tilt: u8,
) {
  triangles =
    walls.first_items(12).map(w => plain.facing(plain.toward(F64(w.tilt), F64(w.bearing))))
  axis = plain.toward(F64(axis_tilt), 200.0)
  search = search_in(triangles, F64(limit), axis)
  expect search.direction().length().is_near(1.0, 1e-12)
  expect plain.degrees_between(search.direction(), axis) <= F64(limit) + 1e-9
  expect search.tried.has(search.best)

  chosen = plain.overhang(triangles, search.direction())
  rounding = 0.001 * 1.5 * F64(triangles.size)
  for trial in search.tried {
    expect chosen <= plain.overhang(triangles, search.cone.direction(trial.tilt)) + rounding
  }
}

test "refining does as well as a grid with ten times the trials" {
  seed = F64(each(0..8))
  triangles = List.filled_by(40, i => {
    bearing = 9.0 * F64(i)
    lean = 2.0 + 7.0 * (bearing.to_radians() + seed).cos() + 5.0 * (F64(i * i) + seed).sin()
    plain.facing(plain.toward(90.0 - lean, bearing))
  })

  surface = whole.surface(triangles)
  best = search_in(triangles, 15.0).best.fit.overhang
  for ring in 0..=60 {
    for bearing in 0..360 by 2 {
      expect best <= surface.fit(plain.toward(F64(ring) / 4.0, F64(bearing))).overhang + 0.001
    }
  }
}

test "no trial is recorded as worse than it is, and the first of the best is chosen" (
  size: u8,
  limit: WholeTilt,
) {
  triangles = unskipped.any_walls(size % 50)
  search = search_in(triangles, F64(limit))
  var best = search.tried[0]
  for trial in search.tried {
    exact = unskipped.fit(triangles, search.cone.direction(trial.tilt))
    expect trial.fit.overhang <= exact.overhang and trial.fit.least_lean >= exact.least_lean
    if is_better(exact, best.fit) { best = Trial { ..trial, fit: exact } }
  }

  expect search.best == best
  expect search.tried[0].fit == unskipped.fit(triangles, z_axis)

  // The circles follow the sweep's 468 trials, and are all measured exactly.
  for trial in search.tried[min(469, search.tried.size)..] {
    expect trial.fit == unskipped.fit(triangles, search.cone.direction(trial.tilt))
  }
}

fn preferring(
  direction: Vector,
  triangles: [Triangle],
  max_tilt: MaxTilt,
  axis: Vector = z_axis,
) -> Search {
  choose_direction(whole.surface(triangles), Cone { axis, max_tilt }, direction)
}

test "a preferred direction wins a tie, though its least lean is worse" {
  (walls, mine) = (walls_around(z_axis, 6.0), plain.toward(5.0, 70.0))
  (without, search) = (search_in(walls, 15.0), preferring(mine, walls, 15.0))
  expect search.preference == Preference { trial: search.best, outcome: :taken }
  expect search.direction() == mine and search.tried == without.tried + [search.best]
  expect search.best.fit.least_lean < without.best.fit.least_lean
}

test "a preferred direction loses by an overhang that would be printed as 0.000" {
  walls = [plain.facing(plain.toward(84.0, 180.0))]
  search = preferring(plain.toward(6.0001, 0.0), walls, 15.0)
  expect search.preference is some(Preference { trial, outcome: :more_overhang })
    and trial.fit.overhang < 0.0005
  expect search.best == search_in(walls, 15.0).best
}

test "a preferred direction that runs exactly between two parallel walls is taken" {
  (a, b, c) = (vec3(F32(0), 0, 0), vec3(F32(1), 0, 0), vec3(F32(0), 0, 1))
  mine = plain.toward(F64(each(-14..15)), 0.0)
  search = preferring(mine, [Triangle { a, b, c }, Triangle { a, b: c, c: b }], 15.0)
  expect search.direction() == mine and search.best.fit.overhang == 0.0
}

test "around any axis, a preferred direction is taken on the cone's edge, and not just past it" (
  limit: WholeTilt,
  axis_tilt: u8,
  bearing: u8,
) {
  cone = Cone { axis: plain.toward(F64(axis_tilt), 200.0), max_tilt: F64(limit) }
  for (beyond, outcome) in [(0.0, Outcome.taken), (1e-10, Outcome.too_tilted)] {
    mine = cone.direction(Tilt { degrees: cone.max_tilt + beyond, bearing: F64(bearing) })
    search = preferring(mine, [plain.facing(mine)], cone.max_tilt, cone.axis)
    expect search.preference?.outcome == outcome
    expect (cone.direction(search.best.tilt) - search.direction()).length() < 1e-14
  }
}
