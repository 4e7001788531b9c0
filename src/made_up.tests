// Makes up teeth of many shapes, for which it's known what the crown covers.
//
// Each has an upright collar from -1 to 0. The rim runs along its top edge, or across it.
import random
import sim
import vectors { vec3 }
import ./lathe { Profile }
import ./mesh { Point, Triangle }
import ./plain { z_axis }
import ./rim { Rim }

pub type Side = crown | other | either

pub data Tooth { triangles: List<Triangle>, sides: List<Side>, rim: List<Point> }

fn any_root() -> Profile {
  match Sim.below(5) {
    0 => []
    1 => [(0.0, -6.0), (3.0, -6.0), (4.0, -1.0)]
    2 => [(7.0, 8.0), (5.5, 1.0), (5.0, -2.0), (4.0, -1.0)]  // Gum, which is higher than the top.
    3 => [(2.5, 9.0), (6.0, 6.0), (5.5, -2.0), (4.0, -1.0)]  // Neighbors, which lean over the top.
    else => [(0.0, -0.9), (2.0, -0.9), (3.0, -6.0), (4.0, -1.0)]  // A hollow model.
  }
}

fn any_crown() -> Profile {
  wall: Profile = [(4.0, 0.0), (2.75, sim.one_of([-0.5, 0.0, 0.4])), (3.0, 0.6), (2.5, 5.0)]
  top: Profile = match Sim.below(3) {
    0 => []
    1 => [(0.0, 5.0)]
    else => [(1.2, 5.0), (1.0, -1.0), (1.2, -5.0), (0.0, -5.0)]
  }

  wall + top
}

// If it's fused, a strip joins the foot of the collar to the crown's wall.
pub fn any_tooth(seed: Int, is_fused: Bool) -> Tooth {
  var rng = random.new(seed)
  (around, rows) = (sim.one_of([4, 7, 16]), sim.one_of([1, 2, 3]))
  var root = any_root()
  if is_fused and root.is_empty() { root = [(4.0, -1.0)] }
  level = if root.is_empty() { 0.0 } else { sim.one_of([0.0, -0.2, -0.5, -0.8]) }

  crown = lathe.circles(any_crown(), around, rows)
  var known = lathe.skin(crown).map(triangle => (triangle, Side.crown))
  if not root.is_empty() {
    for triangle in lathe.round(root, around, rows) { known.push((triangle, :other)) }
    collar = lathe.circles([(4.0, -1.0), (4.0, 0.0)], around, rows)
    for triangle in lathe.skin(collar) {
      over = triangle.center().z - level
      known.push(
        (triangle, if over > 0.1 { :crown } else if over < -0.1 { :other } else { :either })
      )
    }

    if is_fused {
      (foot, wall, outside) = (collar[0], crown[2 * rows], lathe.circle(5.0, 0.0, around))
      strip = lathe.quad([foot[0], foot[1], outside[1], outside[0]])
        + lathe.quad([outside[0], outside[1], wall[1], wall[0]])
      for triangle in strip { known.push((triangle, :either)) }
    }
  }

  // A scan may have a hole or a repeated triangle anywhere, even under the rim.
  rng.shuffle(edit known)
  if not is_fused and Sim.below(2) == 0 { _ = known.pop() }
  for _ in 0..Sim.below(3) { known.push(known[rng.below(known.size)]) }

  var points = lathe.circle(4.0 + sim.one_of([0.0, 0.15]), level, around)
  if Sim.below(2) == 0 { points.reverse() }
  scallop = F32(sim.one_of([0.0, 0.02]))
  Tooth {
    triangles: lathe.moved(known.map(each => each.0), point => scalloped(point, scallop)),
    sides: known.map(each => each.1),
    rim: points.map(point => scalloped(point, scallop)),
  }
}

// Returns a tooth and its rim. It has a cavity of any width, and holes of any size that are over
// 0.3 mm from the rim.
pub fn any_holed_tooth(seed: Int) -> (List<Triangle>, List<Point>) {
  var rng = random.new(seed)
  (around, rows) = (sim.one_of([4, 7, 16]), sim.one_of([1, 2, 3]))
  (height, cavity) = (sim.one_of([0.5, 1.0, 4.0]), sim.one_of([1.0, 3.0, 3.5]))
  floor = -6.0 * rng.float()
  crown: Profile = [(4.0, 0.0), (3.8, 0.3), (3.6, height), (cavity - 0.3, height), (cavity, floor)]
  root: Profile = match Sim.below(3) {
    0 => []
    1 => [(0.0, -7.0), (3.5, -7.0), (4.0, 0.0)]
    else => [(7.0, 1.0), (5.0, -2.0), (4.0, -1.0), (4.0, 0.0)]
  }

  var triangles = lathe.round(crown + [(0.0, floor)], around, rows)
  band = 2 * around * rows
  var inner = triangles.split_off(band)
  inner.truncate(band * (2 + rng.below(3)))
  hole = vec3(0.0, 0.0, height) + any_offset(edit rng) * 4.0
  reach = 4.0 * rng.float()
  triangles.append(inner.filter(triangle => (triangle.center() - hole).length() > reach))

  // A trimmed mesh may be so ragged that the rim only meets its tips.
  if root.is_empty() and rows > 1 and Sim.below(2) == 0 {
    for i in 0..around { _ = triangles.remove(i) }
  }

  if not root.is_empty() { triangles.append(lathe.round(root, around, rows)) }

  var points = lathe.circle(4.0 + sim.one_of([0.0, 0.15]), 0.0, around)
  if Sim.below(2) == 0 { points.reverse() }
  (triangles, points)
}

// From the rim inward. Some have nothing that's higher than the rim.
fn any_stump() -> Profile {
  match Sim.below(6) {
    0 => [(4.0, 0.0), (3.0, 0.4), (2.5, 5.0), (0.0, 5.0)]
    1 => [(4.0, 0.0), (3.0, 0.2), (3.1, 0.8), (0.0, 0.8)]
    2 => [(4.0, 0.0), (3.0, 0.5), (2.7, 3.0), (1.5, 3.0), (1.2, 0.0), (1.6, -2.5), (0.0, -2.5)]
    3 => [(4.0, 0.0), (0.0, -0.5)]
    4 => [(4.0, 0.0), (1.5, -0.3), (1.9, -3.0), (0.0, -3.0)]
    else => [(4.0, 0.0), (2.6, -0.3), (2.8, -3.0)]
  }
}

// Gum from its border in to the last ring of `inner`, perhaps with a neighbor on its +X side. That
// stands upright or leans over the rim, and the scan may have missed its top.
fn any_gum(inner: Profile, around: Size) -> List<Triangle> {
  level = sim.one_of([-1.0, 1.0])
  (height, reach) = (sim.one_of([0.0, 7.0, 7.0]), sim.one_of([4.8, 3.0]))
  var rings = [9.0, 8.5, 4.8, 4.7].map(radius => lathe.circle(radius, level, around))[..].list()
  for i in 0..around {
    if height == 0.0 or min(i, around - i) > around / 8 { continue }
    rings[1][i] = lathe.circle(8.5, height, around)[i]
    rings[2][i] = lathe.circle(reach, height, around)[i]
  }

  lathe.skin(rings[sim.one_of([0, 2])..] + lathe.circles(inner, around))
}

// The tooth is joined to its root, or parted from it by a seam, or is a die in a loose socket.
pub type Setting = joined | seam | socket

// A stump or a hollow on a root, which is closed or goes on into gum. The whole scene may slope.
pub fn any_scene(seed: Int, setting: Setting) -> Tooth {
  var rng = random.new(seed)
  (around, rows) = (sim.one_of([8, 16]), sim.one_of([1, 2]))
  var stump = any_stump()
  if setting == :seam { stump[0] = (3.98, 0.01) }
  crown = lathe.round(stump, around, rows)
  root = lathe.round([(0.0, -5.0), (3.0, -5.0), (4.0, 0.0)], around, rows)
  other = if setting == :socket {
    // Its mouth is level with the rim, or higher.
    mouth: Profile = if Sim.below(2) == 0 { [] } else { [(4.2, 0.6)] }
    root + any_gum(mouth + [(4.1, 0.0), (3.1, -5.1), (0.0, -5.1)], around)
  } else if Sim.below(4) == 0 {
    root
  } else {
    any_gum([(4.5, -1.0), (3.75, -1.0), (4.0, 0.0)], around)
  }

  var known = crown.map(each => (each, Side.crown)) + other.map(each => (each, Side.other))
  rng.shuffle(edit known)
  var points = lathe.circle(
    if setting == :joined { 4.0 } else { sim.one_of([3.98, 4.04, 4.06, 4.2]) },
    0.0,
    around,
  )
  if Sim.below(2) == 0 { points.reverse() }
  slope = F32(sim.one_of([0.0, 0.3, 0.45, -0.3]))
  Tooth {
    triangles: lathe.moved(known.map(each => each.0), point => lathe.sloped(point, slope)),
    sides: known.map(each => each.1),
    rim: points.map(point => lathe.sloped(point, slope)),
  }
}

// Whether the crown's side rises clear of the rim.
pub fn Tooth.has_stump(self) -> Bool {
  rim = Rim(@rim, z_axis)
  crown = List.filled_by(@sides.size, i => i).filter(i => @sides[i] == :crown)
  crown.any(i => @triangles[i].center().dot(rim.up) > rim.highest + 0.1)
}

fn scalloped(p: Point, depth: F32) -> Point {
  vec3(p.x, p.y, p.z + depth * (p.x * p.x - p.y * p.y))
}

// Each coordinate is from -1 to 1.
pub fn any_offset(edit rng: random.Rng) -> mesh.Vector {
  vec3(rng.float() - 0.5, rng.float() - 0.5, rng.float() - 0.5) * 2.0
}

// Returns loose triangles around the origin, which face any way and may pass through each other.
pub fn scraps(edit rng: random.Rng, count: Size, size: F64) -> List<Triangle> {
  List.filled_by(count, _ => {
    center = any_offset(edit rng)
    corners = List.filled_by(3, _ => (center + any_offset(edit rng) * size).to_f32())
    Triangle { a: corners[0], b: corners[1], c: corners[2] }
  })
}
