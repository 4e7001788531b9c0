import sim
import vectors { vec3 }
import ./mesh { Triangle }
import ./plain { z_axis }
import ./unskipped
import ./whole

const tolerance = 0.001  // degrees

fn expect_agreement(triangles: [Triangle], direction: Vector) {
  surface = whole.surface(triangles)
  measured = triangles.filter(triangle => plain.area(triangle) > 0.0)
  leans = whole.leans(triangles, direction)
  expect leans.size == measured.size

  var area = 0.0, least = 90.0
  for i, triangle in measured {
    expected = plain.lean(triangle, direction)
    expect (F64(leans[i]) - expected).abs() <= tolerance
    area += plain.area(triangle)
    least = min(least, expected)
  }

  fit = surface.fit(direction)
  hopeful = surface.hopeful_fits([direction])[0]
  expect hopeful.overhang <= fit.overhang and hopeful.least_lean >= fit.least_lean
  expect (fit.overhang - plain.overhang(measured, direction)).abs() <= tolerance * area
  expect (fit.least_lean - least).abs() <= tolerance
}

test "an overhang counts as its angle times its area" {
  walls = [95.0, 110.0, 80.0].map(tilt => plain.facing(plain.toward(tilt, 30.0)))
  fit = whole.surface(walls).fit(z_axis)
  expect fit.overhang.is_near((5.0 + 20.0) * 1.5, 0.001)
  expect fit.least_lean.is_near(-20.0, 0.001)
}

test "a parallel wall has no overhang at all" {
  wall = Triangle { a: vec3(0, 0, 0), b: vec3(3, 7, 0), c: vec3(3, 7, 5) }
  expect whole.surface([wall]).fit(z_axis) == Fit { overhang: 0.0, least_lean: 0.0 }
}

test "SIMD agrees with the plain version on any finite triangles" (
  triangles: List<Triangle>,
  tilt: u8,
  bearing: u16,
) {
  finite = triangles.filter(t => t.a.is_finite() and t.b.is_finite() and t.c.is_finite())
  expect_agreement(finite, plain.toward(F64(tilt), F64(bearing)))
}

test "SIMD agrees with the plain version at every tenth of a degree" {
  triangles = List.filled_by(3600, i => plain.facing(plain.toward(F64(i) / 10.0, 40.0)))
  expect_agreement(triangles, plain.toward(each(0.0, 12.345), 40.0))
}

test "SIMD agrees with the plain version where the sine is nearly 1" {
  pole = each(37.0, 217.0)
  triangles = List.filled_by(200, i => plain.facing(plain.toward(pole + F64(i) / 1000.0, 40.0)))
  expect_agreement(triangles, plain.toward(37.0, 40.0))
}

test "spare lanes in the last block change nothing" {
  size = each(0..=2 * lanes + 1)
  triangles = List.filled_by(size, i => plain.facing(plain.toward(20.0 + 3.0 * F64(i), 0.0)))
  expect_agreement(triangles, plain.toward(10.0, 70.0))
}

test "ruling triangles out changes no bit of a Fit" (size: u8, degrees: u8) {
  triangles = unskipped.any_walls(size)
  radius = F64(degrees % 10).powi(2) / 2.0
  directions = List.filled_by(50, i => plain.toward(radius * F64(i % 8) / 7.0, F64(i * 29)))
  expected = directions.map(direction => unskipped.fit(triangles, direction))
  surface = whole.surface(triangles)
  expect surface.fits(directions) == expected

  cap = Cap { center: directions[0], radius: radius.to_radians() }
  near = surface.within(cap, expected[0].least_lean)
  expect directions.map(direction => near.fit(direction)) == expected
}

test "a block has the very normals and areas that its triangles do" (triangles: List<Triangle>) {
  finite = triangles.filter(t => t.a.is_finite() and t.b.is_finite() and t.c.is_finite())
  blocks = Batch.of(finite).bundles.map(bundle => Block.of(bundle))
  for i, triangle in finite {
    (block, k) = (blocks[i / lanes], i % lanes)
    expect block.area[k] == triangle.area()
    if triangle.normal() is some(normal) {
      expect vec3(block.x[k], block.y[k], block.z[k]) == normal.to_f32()
    } else {
      expect block.x[k].is_nan()
    }
  }
}

test "each of many directions gets its own hopeful Fit, which is never worse than its true one" (
  size: u8,
) {
  // The largest have strips of several runs.
  surface = whole.surface(
    unskipped.any_walls(Int(size) * sim.one_of([1, 1, 15])),
    strip_size: sim.one_of([37, 4096]),
  )
  directions =
    List.filled_by(1 + Sim.below(11), _ => plain.toward(F64(Sim.below(91)), F64(Sim.below(360))))
  for i, hopeful in surface.hopeful_fits(directions) {
    fit = surface.fit(directions[i])
    expect hopeful == surface.hopeful_fits([directions[i]])[0]
    expect hopeful.overhang <= fit.overhang and hopeful.least_lean >= fit.least_lean
  }
}

test "a hopeful Fit isn't too high where sines and angles agree, and only rounding differs" {
  (tilt, scale) =
    (90.0 + each(1e-5, 1e-3, 0.05), F32(each(1e-21, 3e-21, 1e-20, 1e-19, 1e-9, 1.0, 1e4, 1e30)))
  wall = plain.facing(plain.toward(tilt, 0.0))
  scaled = Triangle { a: wall.a * scale, b: wall.b * scale, c: wall.c * scale }
  surface = whole.surface(List.filled(4000, scaled), strip_size: 4096)
  expect surface.hopeful_fits([z_axis])[0].overhang <= surface.fit(z_axis).overhang
}

test "a hopeful Fit is close for a shallow overhang" {
  walls = List.filled_by(2000, i => plain.facing(plain.toward(92.0, F64(i))))
  hopeful = whole.surface(walls).hopeful_fits([z_axis])[0]
  expect 0.999 * 6000.0 < hopeful.overhang < 6000.0
  expect -2.0 < hopeful.least_lean < -1.99
}

test "a narrowed surface covers its cap up to the edge, and no further" {
  cap = Cap { center: plain.toward(0.0, 0.0), radius: 2.0.to_radians() }
  near = whole.surface([plain.facing(plain.toward(84.0, 0.0))]).within(cap, 6.0)
  expect near.fit(plain.toward(2.0, 180.0)).least_lean.is_near(4.0, 0.001)
  expect not near.covers(plain.toward(2.01, 180.0).to_f32())
}
