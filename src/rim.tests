import random
import sim
import vectors { vec3 }
import ./plain { z_axis }

// A point on a wall of radius 4, at some height over a rim that rises and dips by 1.
fn by_saddle(degrees: F64, height: F64) -> Vector {
  around = degrees.to_radians()
  vec3(4.0 * around.cos(), 4.0 * around.sin(), (2.0 * around).cos() + height)
}

fn saddle() -> List<Point> {
  List.filled_by(120, i => by_saddle(3.0 * F64(i), 0.0).to_f32())
}

fn square() -> List<Point> { [vec3(0, 0, 2), vec3(5, 0, 2), vec3(5, 5, 2), vec3(0, 5, 2)] }

test "lower follows a rim that rises and dips, whichever way its points run" {
  rim = Rim.new(if each(true, false) { saddle() } else { saddle().reversed() }, z_axis)
  for degrees in 0..360 by 7 {
    outward = plain.toward(90.0, F64(degrees))
    for height in [-5.0, -0.5, -0.02, 0.02, 0.5, 5.0] {
      expect rim.is_lower(plain.facing(outward, by_saddle(F64(degrees), height))) == (height < 0.0)
    }
  }
}

test "for an upper tooth, lower is toward its root" {
  rim = Rim.new(saddle(), -z_axis)
  expect rim.is_lower(plain.facing(z_axis, by_saddle(10.0, 0.5)))
  expect not rim.is_lower(plain.facing(z_axis, by_saddle(10.0, -0.5)))
}

test "level with the rim, a shoulder counts as higher and a base as lower" {
  rim = Rim.new(square(), z_axis)
  center = vec3(1.0, 1.0, each(1.9995, 2.0, 2.0005))
  expect not rim.is_lower(plain.facing(z_axis, center))
  expect rim.is_lower(plain.facing(-z_axis, center))
}

test "a rim may repeat its first point" {
  rim = Rim.new(square() + [square()[0]], z_axis)
  expect rim.area == 25.0
  expect rim.offset_to(vec3(-1.0, -1.0, 2.0)) == vec3(-1.0, -1.0, 0.0)
}

test "skipping distant arcs finds the same distance as walking the whole rim" (
  x: i8,
  y: i8,
  z: i8,
) {
  point = vec3(F64(x), F64(y), F64(z) / 4.0) / 20.0
  points = saddle()
  var walked = F64.infinity()
  for i, start in points {
    end = points[(i + 1) % points.size].to_f64()
    for step in 0..50 {
      walked = min(walked, (point - start.to_f64().mix(end, F64(step) / 50.0)).length())
    }
  }

  expect walked - 0.003 <= Rim.new(points, z_axis).offset_to(point).length() <= walked + 1e-9
}

test "a rim that can't end a crown is refused" {
  expect Rim.new(square()[..2], z_axis) fails :too_few_points
  expect Rim.new([vec3(1, 1, 1), vec3(1, 1, 1), vec3(1, 1, 1)], z_axis) fails :not_a_loop
  expect Rim.new([vec3(0, 0, 0), vec3(1, 1, 0), vec3(2, 2, 0)], z_axis) fails :not_a_loop
  expect Rim.new(List.filled_by(120, i => saddle()[i * 47 % 120]), z_axis) fails :not_a_loop
  expect Rim.new(square(), vec3(0.0, 1.0, 0.0)) fails :along_the_axis
}

// Three sides of an oblong, in steps of at most `step`. Its ends are `apart`.
fn horseshoe(step: F64, apart: F64) -> List<Point> {
  left = List.filled_by(6, i => vec3(20.1, 10.3 - step * F64(i), 0.0))
  right = left.reversed().map(point => point + vec3(apart, 0.0, 0.0))
  (left + [left[5].mix(right[0], 1.0 / 3.0), left[5].mix(right[0], 2.0 / 3.0)] + right).map(
    point => point.to_f32()
  )
}

test "a rim's ends may be 1 mm apart, or twice its longest step, and no more" {
  (step, apart) = each((0.4, 1.0), (0.5, 1.0), (0.6, 1.2), (0.7, 1.4), (1.1, 2.2))
  expect Rim.new(horseshoe(step, apart), z_axis) succeeds
  expect Rim.new(horseshoe(step, apart + 0.0001), z_axis) fails EndsApart { .. }
}

test "a rim with two points swapped, or that goes around twice, is refused" {
  var swapped = saddle()
  swapped.swap(0, 40)
  expect Rim.new(each(swapped, saddle() + saddle()), z_axis) fails :not_a_loop
}

type Disorder = shuffle | swap | move | reverse_run | repeat_run

test "however its points are ordered, a rim that's accepted follows the tooth once around" (
  seed: u16,
  disorder: Disorder,
) {
  var rng = random.new(seed)
  size = sim.one_of([6, 12, 20, 120, 700])
  var points = List.filled_by(size, i => by_saddle(360.0 * F64(i) / F64(size), 0.0).to_f32())
  ordered = Rim.new(points, z_axis)
  (i, j) = (rng.below(size), rng.below(size))
  match disorder {
    :shuffle => rng.shuffle(edit points)
    :swap => points.swap(i, j)
    :move => {
      moved = points.remove(i)
      points.insert(j, moved)
    }
    :reverse_run => points[min(i, j)..max(i, j)].reverse()
    :repeat_run => points.append(copy points[..i + 1])
  }

  rim = Rim.new(points, z_axis) catch _ { return }
  expect 0.85 < rim.area / ordered.area < 1.05
  for at, point in points {
    middle = point.to_f64().mix(points[(at + 1) % points.size].to_f64(), 0.5)
    expect ordered.offset_to(middle).length() < 1.0
  }
}

test "a rim that's in order is accepted, though it's narrow, dented, stepped or shaky" (seed: u16) {
  var rng = random.new(seed)
  size = sim.one_of([12, 100, 800])
  (width, dent) = (sim.one_of([0.4, 1.0]), sim.one_of([0.0, 0.5]))
  (step, shake) = (sim.one_of([0.0, 3.0]), sim.one_of([0.0, 0.1]))
  points = List.filled_by(size + sim.one_of([0, 1]), i => {
    around = 2.0 * pi * F64(i) / F64(size)
    radius = 5.0 * (1.0 - dent * around.sin().powi(8))
    height = (2.0 * around).cos() - if 2.7 < around < 3.6 { step } else { 0.0 }
    exact = vec3(radius * around.cos(), width * radius * around.sin(), height)
    (exact + vec3(rng.float(), rng.float(), rng.float()) * shake).to_f32()
  })

  expect Rim.new(points, z_axis) succeeds
}
