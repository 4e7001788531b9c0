// Surveys a tooth: chooses the direction from what isn't gray, and classes every triangle.
//
// It reads the mesh a batch at a time, and measures patches of it on different cores.
part proofs/patches

import cores
import masks
import ./batch { Batch, Marks, batch_size, lanes }
import ./classes { Class, MaxTaper, Position, class_of_lean, position_of, with_depth }
import ./depths { Depths }
import ./lean { Cap, Strip, Surface }
import ./mesh { Triangle, Vector }
import ./mesh_file { Mesh }
import ./rim { Rim }
import ./search { Cone, Search, choose_direction }
import ./tiling { Span, end_of, is_tiled, spans_of }

const sample_count = 8
pub const usual_patch_size = 8 * batch_size

// No triangle that has an area is left, once the gray ones are set aside.
pub type NothingToJudge {}

// What's needed to measure any patch of a mesh.
type Plan {
  gray: read Marks,
  rim: read Rim,
  cone: Cone,
  preferred: Vector?,
  cap: Cap,  // all the directions that may be measured
  strip_size: Size,
  known_sine: F32 = 1.0,  // from the axis, of some triangle that isn't gray
}
  claim identical(@cap.center, @cone.axis)

// What a run of the mesh's triangles adds to a survey.
type Patch { strip: Strip, stray_area: F64 = 0.0 }

pub type Survey {
  pub readonly search: Search,
  pub readonly mesh_size: Size,
  pub readonly stray_area: F64,  // how much of the judged surface is far outside the rim
  pub readonly max_taper: MaxTaper,
  pub readonly depths: Depths? = none,
  gray: Marks,
}

// From here on, the classes go by depth too.
pub fn Survey.add_depths(edit self, take measured: Depths) {
  require measured.mm.size == @mesh_size

  // The search stays as it was, and so does what's gray.
  claim identical(self, Survey { ..old self, depths: old measured })
  claim every index: Int, triangle: Triangle {
    (@class_of(index, triangle) == :gray) == ((old self).class_of(index, triangle) == :gray)
  }

  @depths = measured
}

// Whether it differs from `earlier` only in its depths, so that it has the same search, and the
// same triangles are gray.
pub spec fn Survey.is_deepened(self, earlier: Survey) -> Bool {
  identical(self, Survey { ..earlier, depths: @depths }) and every index: Int, triangle: Triangle {
    (@class_of(index, triangle) == :gray) == (earlier.class_of(index, triangle) == :gray)
  }
}

// The one class of the triangle that's at `index` in the mesh.
pub spec fn Survey.class_of(self, index: Int, triangle: Triangle) -> Class {
  by_lean = @class_by_lean(index, triangle)
  if @depths is some(measured) { with_depth(by_lean, measured.is_deep(index)) } else { by_lean }
}

spec fn Survey.class_by_lean(self, index: Int, triangle: Triangle) -> Class {
  if @gray.is_set(index) { return :gray }
  if not (lean.area_of(triangle) > 0.0) { return :no_area }
  class_of_lean(F64(lean.degrees_of(triangle, @search.direction())), @max_taper)
}

// A judged triangle is red or purple just if it's deeper than the allowance, and no allowance makes
// an overhang look like a wall.
pub proof fn nothing_deep_looks_safe(surveyed: Survey, index: Size, triangle: Triangle) {
  spec class = surveyed.class_of(index, triangle)

  require surveyed.class_of(index, triangle) != :gray and lean.area_of(triangle) > 0.0

  claim if surveyed.depths is some(measured) and index < measured.mm.size {
    (class is :overhang | :in_shadow) == (F64(measured.mm[index]) > measured.allowance.mm)
  }

  claim if F64(lean.degrees_of(triangle, surveyed.search.direction())) < -0.01 {
    class is :overhang | :slight_overhang
  }
}

// Returns the triangles from `start` up to `end` that aren't marked as gray.
spec fn not_gray_in(all: [Triangle], gray: Marks, start: Int, end: Int) -> [Triangle] {
  if not (0 <= start < end <= all.size) { return [] }
  earlier = not_gray_in(all, gray, start, end - 1)
  if gray.is_set(end - 1) { earlier } else { earlier + [all[end - 1]] }
}

pub spec fn not_gray(all: [Triangle], gray: Marks) -> [Triangle] {
  not_gray_in(all, gray, 0, all.size)
}

// Whether the search saw these triangles, and nothing else of the mesh.
pub spec fn Survey.has_searched(
  self,
  triangles: [Triangle],
  cone: Cone,
  preferred: Vector?,
  patch_size: Size,
) -> Bool {
  @search.surface.is_made_of(triangles, cone.cap_with(preferred), patch_size / 2)
    and known_search(@search.surface, cone, preferred) is some(search)
    and identical(@search, search)
}

// To a proof, this is none if the call would panic.
fn known_search(surface: Surface, cone: Cone, preferred: Vector?) -> Search? {
  choose_direction(surface, cone, preferred)
}

// Two meshes that are alike but for what's gray get the same direction, and the same trials, to the
// last bit. Any number of triangles may be gray, anywhere in either.
pub proof fn nothing_gray_matters(
  a: Survey,
  mesh_a: [Triangle],
  gray_a: Marks,
  b: Survey,
  mesh_b: [Triangle],
  gray_b: Marks,
  cone: Cone,
  preferred: Vector?,
) {
  require a.has_searched(not_gray(mesh_a, gray_a), cone, preferred, usual_patch_size)
  require b.has_searched(not_gray(mesh_b, gray_b), cone, preferred, usual_patch_size)
  require identical(not_gray(mesh_a, gray_a), not_gray(mesh_b, gray_b))
  claim identical(a.search, b.search)

  lean.one_surface(
    a.search.surface,
    b.search.surface,
    not_gray(mesh_a, gray_a),
    cone.cap_with(preferred),
    usual_patch_size / 2,
  )
}

// Naming a direction never leaves more overhang than a survey without it has.
// - One that isn't permitted is never taken, but fewer triangles are ruled out for it. That the
//   search then finds the same direction is only tested.
pub proof fn preferring_adds_no_overhang(
  named: Survey,
  unnamed: Survey,
  triangles: [Triangle],
  cone: Cone,
  preferred: Vector,
) {
  require named.has_searched(triangles, cone, preferred, usual_patch_size)
  require unnamed.has_searched(triangles, cone, none, usual_patch_size)
  require named.search.preference is some(mine) and 0.0 <= mine.trial.tilt.degrees <= cone.max_tilt
  claim lean.overhang_of(triangles, named.search.direction())
    <= lean.overhang_of(triangles, unnamed.search.direction())

  lean.one_surface(
    named.search.surface,
    unnamed.search.surface,
    triangles,
    cone.cap(),
    usual_patch_size / 2,
  )
}

// Looks at a few triangles first, since one steep wall rules out all that face the crown.
fn Plan.new(
  gray: Marks,
  rim: Rim,
  cone: Cone,
  preferred: Vector?,
  strip_size: Size,
  tooth: Mesh,
) -> Plan {
  claim if succeeds {
    identical(result, Plan {
      gray,
      rim,
      cone,
      preferred,
      cap: cone.cap_with(preferred),
      strip_size,
      known_sine: result.known_sine,
    })
  }

  claim every all: List<Triangle> {
    if succeeds and tooth.holds(all) { is_known_sine(result.known_sine, all, gray, cone) }
  }

  var plan = Plan { gray, rim, cone, preferred, cap: cone.cap_with(preferred), strip_size }
  var sample = Strip(plan.cap, plan.known_sine, 0)
  for i in 0..sample_count {
    invariant sample.is_for(plan.cap, 1.0)
    invariant every all: List<Triangle> {
      if tooth.holds(all) { is_known_sine(sample.least_sine, all, gray, cone) }
    }

    first = tooth.size * i / sample_count / lanes * lanes
    size = min(lanes, tooth.size - first)
    (few, left_out) = (tooth.batch(first, size), gray.part(first, size))
    spec searched = left_out.unmarked(few.triangles())
    prove every all: List<Triangle> {
      if tooth.holds(all) {
        is_known_sine(lean.least_sine_of(searched, cone.axis.to_f32()), all, gray, cone)
      }
    } by {
      unmarked_are_not_gray(left_out, all, gray, first, size)
      known_from_part(all, first, first + size, gray, cone)
    }

    proof lean.least_sine_of_both(sample.triangles, searched, cone.axis.to_f32())
    sample.add(few, left_out)
  }

  plan.known_sine = sample.least_sine
  plan
}

fn Plan.measure(self, tooth: Mesh, span: Span) -> Patch {
  require span.start <= span.end <= tooth.size

  claim every all: List<Triangle> {
    if succeeds and tooth.holds(all) { @is_patch_of(result, span, all) }
  }

  Span { start, end } = span
  var patch = Patch { strip: Strip(@cap, @known_sine, end - start) }, first = start
  while first < end {
    invariant every all: List<Triangle> {
      if tooth.holds(all) {
        identical(patch.strip.triangles, not_gray_in(all, @gray, start, first))
      }
    }

    invariant patch.strip.is_for(@cap, @known_sine)

    size = min(batch_size, end - first)
    triangles = tooth.batch(first, size)
    gray = @gray.part(first, size)
    prove every all: List<Triangle> {
      if tooth.holds(all) {
        identical(
          not_gray_in(all, @gray, start, first + size),
          not_gray_in(all, @gray, start, first) + gray.unmarked(triangles.triangles()),
        )
      }
    } by {
      unmarked_are_not_gray(gray, all, @gray, first, size)
      not_gray_in_two(all, start, first, first + size, @gray)
    }

    patch.strip.add(triangles, gray)
    patch.add_strays(triangles, gray, @rim)
    first += size
  }

  patch
}

simd fn Patch.add_strays(edit self, triangles: Batch, gray: Marks, rim: Rim) {
  for b, bundle in triangles.bundles {
    searched = triangles.used_lanes(b) & ~gray.bits[b]
    if searched == 0 { continue }
    var strays = u64(searched & masks.bitmask_x16(k => rim.is_far_from(bundle.triangle(k))))
    while strays != 0 {
      @stray_area += bundle.triangle(masks.first_set_bit(strays)).area()
      strays = masks.clear_first_set_bit(strays)
    }
  }
}

pub fn Survey.new(
  tooth: Mesh,
  gray: Marks,
  rim: Rim,
  cone: Cone,
  max_taper: MaxTaper,
  preferred: Vector? = none,
  patch_size: Size = usual_patch_size,
) -> Survey {
  require patch_size > 0 and patch_size % lanes == 0

  claim if succeeds {
    result.mesh_size == tooth.size and identical(result.max_taper, max_taper)
  }

  claim if succeeds {
    identical(result.search.cone, cone) and result.depths is none
  }

  // The search's claims about overhangs are about all of the triangles that aren't gray.
  claim every all: List<Triangle> {
    if succeeds and tooth.holds(all) {
      result.search.surface.source is some(source) and identical(source, not_gray(all, gray))
    }
  }

  // The search sees the triangles that aren't gray, and nothing else of the mesh.
  claim every all: List<Triangle> {
    if succeeds and tooth.holds(all) {
      result.has_searched(not_gray(all, gray), cone, preferred, patch_size)
    }
  }

  // A triangle of the mesh is classed as gray just if it's marked so.
  claim every all: List<Triangle> {
    if succeeds and tooth.holds(all) {
      every i in 0..all.size { (result.class_of(i, all[i]) == :gray) == gray.is_set(i) }
    }
  }

  // About half of a patch is usually kept.
  plan = Plan(gray, rim, cone, preferred, patch_size / 2, tooth)
  spans = spans_of(tooth.size, patch_size)
  Survey.join(plan, plan.measure_all(tooth, spans), spans, tooth.size, max_taper)
}

fn Plan.measure_all(self, tooth: Mesh, spans: [Span]) -> List<Patch> {
  claim if succeeds { result.size == spans.size }
  claim every all: List<Triangle> {
    if succeeds and tooth.holds(all) {
      every i in 0..spans.size { @is_patch_of(result[i], spans[i], all) }
    }
  }

  cores.map(spans, span => @measure(tooth, span))
}

fn Survey.join(
  plan: Plan,
  take patches: List<Patch>,
  spans: [Span],
  mesh_size: Size,
  max_taper: MaxTaper,
) -> Survey {
  claim if succeeds {
    result.mesh_size == mesh_size and identical(result.max_taper, max_taper)
  }

  claim if succeeds { identical(result.gray, plan.gray) and result.depths is none }

  claim every all: List<Triangle> {
    if succeeds
        and plan.are_patches_of(patches, spans, all)
        and is_known_sine(plan.known_sine, all, plan.gray, plan.cone) {
      result.search.surface.is_made_of(not_gray(all, plan.gray), plan.cap, plan.strip_size)
    }
  }

  claim if succeeds {
    known_search(result.search.surface, plan.cone, plan.preferred) is some(found)
      and identical(result.search, found)
  }

  claim if succeeds { identical(result.search.cone, plan.cone) }

  if patches.all(patch => patch.strip.size == 0) { fail NothingToJudge {} }

  var strips = List<Strip>(), stray_area = 0.0
  for i, patch in take patches {
    invariant every all: List<Triangle> {
      if plan.are_patches_of(old patches, spans, all) {
        identical(lean.triangles_of(strips), not_gray_in(all, plan.gray, 0, end_of(spans, i)))
          and strips.all(strip => strip.is_for(plan.cap, plan.known_sine))
      }
    }

    prove every all: List<Triangle> {
      if plan.are_patches_of(old patches, spans, all) {
        identical(
          not_gray_in(all, plan.gray, 0, end_of(spans, i + 1)),
          lean.triangles_of(strips) + patch.strip.triangles,
        )
      }
    } by {
      not_gray_in_two(all, 0, end_of(spans, i), end_of(spans, i + 1), plan.gray)
    }

    stray_area += patch.stray_area
    strips.push(take patch.strip)
  }

  surface = Surface.join(strips, plan.cap, plan.strip_size)
  search = choose_direction(surface, plan.cone, plan.preferred)
  Survey { search, mesh_size, stray_area, gray: plan.gray, max_taper }
}

// The class and the area of each triangle of a bundle.
pub data ClassedBundle { class: [Position; lanes], area: [F64; lanes] }

// `first` is where the batch starts in the mesh.
pub simd fn Survey.judge(self, first: Size, triangles: Batch) -> List<ClassedBundle> {
  require first % lanes == 0

  // Each triangle gets its one class.
  claim result.size == triangles.bundles.size
  claim every b in 0..result.size {
    every k in 0..lanes {
      Int(result[b].class[k])
        == Int(@class_of(first + b * lanes + k, triangles.bundles[b].triangle(k)))
    }
  }

  direction = @search.direction()
  var classed = List<ClassedBundle>()
  classed.reserve(triangles.bundles.size)
  for b, bundle in triangles.bundles {
    gray = @gray.bits[first / lanes + b]
    measures = lean.measure(bundle, direction)
    var class = [Position(0); lanes]
    for k in 0..lanes {
      class[k] =
        position_of((gray >> k) & 1 == 1, measures.area[k], F64(measures.lean[k]), @max_taper)
    }

    if @depths is some(measured) {
      for k in 0..lanes {
        class[k] =
          u32(Int(with_depth(Class.all[class[k]], measured.is_deep(first + b * lanes + k))))
      }
    }

    classed.push(ClassedBundle { class, area: measures.area })
  }

  classed
}
