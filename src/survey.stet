// Surveys a tooth: chooses the direction from what's above the rim, and classes every triangle.
//
// The mesh is never needed whole. `load(first, size)` returns a batch of its triangles, and patches
// of it can be measured on different cores.
import masks
import ./batch { Batch, Marks, batch_size, lanes }
import ./classes { MaxTaper, Position, position_of }
import ./lean { Strip, Surface }
import ./rim { Rim }
import ./search { Cone, Search, find_direction }
import ./sieve { Sieve }

const sample_count = 8

pub table Problem | message: Str {
  nothing_above   | "the mesh has no surface above the rim"
  inside_out      | "the triangles above the rim face into the tooth, so flip the mesh's normals"
}

// What's needed to measure any patch of a mesh.
pub type Plan {
  sieve: Sieve,
  cone: Cone,
  mesh_size: Size,
  patch_size: Size where it > 0 and it % lanes == 0,
  known_lean: F64 = 90.0,  // from the axis, of some triangle that's above the rim
}

// What a run of the mesh's triangles adds to a survey.
pub type Patch { strip: Strip, below: Marks = Marks {}, covered: F64 = 0.0, stray_area: F64 = 0.0 }

pub type Survey {
  pub readonly search: Search,
  pub readonly mesh_size: Size,
  pub readonly stray_area: F64,  // how much of the surface above the rim is far outside it
  below: Marks,
  max_taper: MaxTaper,
}

// Looks at a few triangles first, since one steep wall rules out all that face the crown.
pub fn Plan.new<E>(
  take rim: Rim,
  cone: Cone,
  mesh_size: Size,
  load: fn(Size, Size) -> Batch fails E,
  patch_size: Size = 8 * batch_size,
) -> Plan {
  var plan = Plan { sieve: Sieve(rim), cone, mesh_size, patch_size }
  var sample = Strip(cone.cap(), plan.known_lean, 0)
  for i in 0..sample_count {
    first = mesh_size * i / sample_count
    few = load(first, min(lanes, mesh_size - first))
    sample.add(few, plan.sieve.below(few))
  }

  plan.known_lean = Surface.join([sample]).fit(cone.axis).least_lean
  plan
}

// Returns the index of each patch's first triangle.
pub fn Plan.patch_starts(self) -> List<Size> {
  List.filled_by(@mesh_size.ceil_div(@patch_size), i => i * @patch_size)
}

pub fn Plan.measure<E>(self, start: Size, load: fn(Size, Size) -> Batch fails E) -> Patch {
  end = min(start + @patch_size, @mesh_size)
  var patch = Patch { strip: Strip(@cone.cap(), @known_lean, end - start) }
  for first in start..end by batch_size {
    triangles = load(first, min(batch_size, end - first))
    below = @sieve.below(triangles)
    patch.strip.add(triangles, below)
    patch.add_areas(triangles, below, @sieve.rim)
    patch.below.bits.extend(below.bits)
  }

  patch
}

simd fn Patch.add_areas(edit self, triangles: Batch, below: Marks, rim: Rim) {
  var covered = [0.0; lanes]
  for b, bundle in triangles.bundles {
    above = triangles.used_lanes(b) & ~below.bits[b]
    if above == 0 { continue }
    for k in 0..lanes {
      seen_from_above = bundle.triangle(k).area_vector().dot(rim.up)
      covered[k] += if (above >> k) & 1 == 1 { seen_from_above } else { 0.0 }
    }

    var strays = u64(above & masks.bitmask_x16(k => rim.is_far_from(bundle.triangle(k))))
    while strays != 0 {
      @stray_area += bundle.triangle(masks.first_set_bit(strays)).area()
      strays = masks.clear_first_set_bit(strays)
    }
  }

  for part in covered { @covered += part }
}

// `patches` has one for each of the plan's starts, in order.
pub fn Survey.new(plan: Plan, take patches: List<Patch>, max_taper: MaxTaper) -> Survey {
  if patches.all(patch => patch.strip.size == 0) { fail Problem.nothing_above }

  var strips = List<Strip>(), below = Marks {}, covered = 0.0, stray_area = 0.0
  for patch in take patches {
    below.bits.extend(patch.below.bits)
    covered += patch.covered
    stray_area += patch.stray_area
    strips.push(take patch.strip)
  }

  // The area vectors of a surface that caps the rim add up to the rim's own, whatever its shape. If
  // they point the other way, every good wall would look like an overhang.
  if covered < -plan.sieve.rim.area / 2.0 { fail Problem.inside_out }

  search = find_direction(Surface.join(strips), plan.cone)
  Survey { search, mesh_size: plan.mesh_size, stray_area, below, max_taper }
}

// The class and the area of each triangle of a bundle.
pub data Verdicts { class: [Position; lanes], area: [F64; lanes] }

// `first` is where the batch starts in the mesh.
pub simd fn Survey.judge(self, first: Size, triangles: Batch) -> List<Verdicts> {
  require first % lanes == 0

  // Each triangle has one class.
  claim result.size == triangles.bundles.size

  direction = @search.direction()
  var verdicts = List<Verdicts>()
  verdicts.reserve(triangles.bundles.size)
  for b, bundle in triangles.bundles {
    below = @below.bits[first / lanes + b]
    measures = lean.measure(bundle, direction)
    var class = [Position(0); lanes]
    for k in 0..lanes {
      class[k] =
        position_of((below >> k) & 1 == 1, measures.area[k], F64(measures.lean[k]), @max_taper)
    }

    verdicts.push(Verdicts { class, area: measures.area })
  }

  verdicts
}
