import random
import sim
import vectors { vec3 }
import ./lathe
import ./made_up
import ./mesh { Point, Triangle }
import ./mesh_file { Mesh }
import ./plain { z_axis }
import ./sieve { Sieve }
import ./welded { Welded }
import ./whole

// The depths are measured, unless they're given.
fn seating_of(triangles: [Triangle], points: [Point], given: List<F32>? = none) -> Seating {
  (tooth, rim) = (Mesh.of(copy triangles), Rim(points, z_axis))
  (found, joined) = (Sides(tooth, Sieve(rim)), Welded.of(tooth))
  var measured = Depths(joined, found.gray, z_axis, whole.allowance(0.125))
  if given is some(mm) { measured.mm = mm }
  Seating(Edges(joined), measured, found, rim)
}

fn distance_to_loop(points: [Point], point: Vector) -> F64 {
  var least = F64.infinity()
  for i, start in points {
    (span, offset) =
      (points[(i + 1) % points.size].to_f64() - start.to_f64(), point - start.to_f64())
    least =
      min(least, (offset - span * (offset.dot(span) / span.dot(span)).clamp(0.0, 1.0)).length())
  }

  least
}

fn share_an_edge(a: Triangle, b: Triangle) -> Bool {
  a.corners().count(corner => b.corners().has(corner)) >= 2
}

// Takes the deepest triangle that's left, and all that can be reached from it.
fn plain_undercuts(tooth: made_up.Tooth, mm: [F32]) -> List<Undercut> {
  var left = List.filled_by(mm.size, i => i).filter(i => mm[i] > 0.125), all = List<Undercut>()
  while left.find_max_by(i => mm[i]) is some(at) {
    deepest = left.remove(at)
    var waiting: List<Int> = [deepest], area = 0.0, from_rim = F64.infinity()
    while waiting.pop() is some(i) {
      triangle = tooth.triangles[i]
      area += plain.area(triangle)
      from_rim = min(from_rim, distance_to_loop(tooth.rim, triangle.center()))
      waiting.append(left.filter(j => share_an_edge(triangle, tooth.triangles[j])))
      left.retain(j => not waiting.has(j))
    }

    all.push(Undercut {
      deepest,
      depth: mm[deepest],
      place: tooth.triangles[deepest].center(),
      area,
      from_rim,
    })
  }

  all
}

test "whichever triangles are deep, each is in one undercut, as a plain search finds them" (
  seed: u16,
  is_fused: Bool,
) {
  tooth = made_up.any_tooth(seed, is_fused)
  var rng = random.new(seed)
  share = sim.one_of([0.002, 0.02, 0.5])
  mm = tooth.triangles.map(t => if t.has_area() and rng.chance(share) {
    F32(rng.below(6)) / 8.0
  } else {
    0.0
  })

  (seating, expected) = (seating_of(tooth.triangles, tooth.rim, mm), plain_undercuts(tooth, mm))
  expect seating.undercuts.size == expected.size
  for i, undercut in seating.undercuts {
    Undercut { area, from_rim, .. } = expected[i]
    expect Undercut { ..undercut, area, from_rim } == expected[i]
    expect undercut.area.is_near(area, 1e-9) and undercut.from_rim.is_near(from_rim, 1e-9)
  }
}

test "of a symmetric tooth's equal depths, the first triangle's wins" (seed: u16) {
  var triangles = lathe.square_tooth([(4, 0), (3, 0.5), (2.55, 3.5), (2.85, 4.5), (2.5, 6.5)])
  var rng = random.new(seed)
  rng.shuffle(edit triangles)
  deepest = triangles.filter(triangle => triangle.center().z.is_near(3.833, 0.001))
  expect deepest.size == 4
  expect seating_of(triangles, lathe.square(4, 0)).undercuts.map(undercut => undercut.place)
    == deepest.map(triangle => triangle.center())
}

test "an undercut that's just 0.5 mm from the rim is at it" {
  (z, verdict) = each((1.5, Verdict.at_the_rim), (1.501, Verdict.block_out))
  triangles = lathe.square_tooth([(4, 0), (4, F32(z)), (4.5, 3)])
  expect seating_of(triangles, lathe.square(4, 0)).verdict() == verdict
}

test "a border makes it unsure just if it's judged, and its middle is over 0.5 mm from the rim" {
  (crown, points) = (lathe.square_tooth([(4, 0), (3, 5)]), lathe.square(4, 0))
  expect seating_of(crown, points).is_sure
  expect seating_of(lathe.square_gum() + crown, points).is_sure

  line = Triangle { a: vec3(0, 0, 6), b: vec3(0, 0, 7), c: vec3(0, 0, 8) }
  scrap = Triangle { a: vec3(4, -1, 0.25), b: vec3(4, 1, 0.25), c: vec3(4, 0, 0.75) }
  expect seating_of(crown + [line, scrap], points).is_sure
  expect not seating_of(crown + [Triangle { ..scrap, c: vec3(4, 0, 0.751) }], points).is_sure
}

test "an edge that's shared with a copy, or with a triangle of no area, isn't a hole" {
  points = lathe.square(4, 0)
  crown = lathe.square_tooth([(4, 0), (3, 5)])
  (holed, Triangle { a, b, c }) = (crown[..9], crown[9])
  lines = [Triangle { a, b, c: b }, Triangle { a: b, b: c, c }, Triangle { a: c, b: a, c: a }]
  expect not seating_of(holed, points).is_sure
  expect seating_of(holed + holed, points).is_sure
  expect seating_of(holed + lines, points).is_sure
}

test "it's unsure if everything went by height, though there's no hole" {
  // A second skin joins the root to the wall, around the outside of the rim.
  tooth = lathe.square_root() + lathe.square_tooth([(4, 0), (3, 2), (2.5, 5)])
  bridge = lathe.skin([lathe.square(3, -3), lathe.square(5, 0), lathe.square(3, 2)])
  expect not seating_of(tooth + bridge, lathe.square(4, 0)).is_sure
}
