// Surveys a tooth: chooses the direction from what's above the rim, and classes every triangle.
//
// The mesh is never needed whole. It's read a batch at a time, and patches of it are measured on
// different cores.
import cores
import masks
import ./batch { Batch, Marks, batch_size, lanes }
import ./classes { Class, MaxTaper, Position, class_of_lean, position_of }
import ./lean { Strip, Surface }
import ./mesh { Triangle }
import ./mesh_file { Mesh }
import ./rim { Rim }
import ./search { Cone, Search, find_direction }
import ./sieve { Sieve }

const sample_count = 8

pub table Problem | message: Str {
  nothing_above   | "the mesh has no surface above the rim"
  inside_out      | "the triangles above the rim face into the tooth, so flip the mesh's normals"
}

// What's needed to measure any patch of a mesh.
type Plan {
  sieve: read Sieve,
  cone: Cone,
  strip_size: Size,
  known_sine: F32 = 1.0,  // from the axis, of some triangle that's above the rim
}

// What a run of the mesh's triangles adds to a survey.
type Patch { strip: Strip, below: Marks = Marks {}, covered: F64 = 0.0, stray_area: F64 = 0.0 }

pub type Survey {
  pub readonly search: Search,
  pub readonly mesh_size: Size,
  pub readonly stray_area: F64,  // how much of the surface above the rim is far outside it
  below: Marks,
  max_taper: MaxTaper,
}

// The one class of the triangle that's at `index` in the mesh.
pub spec fn Survey.class_of(self, index: Int, triangle: Triangle) -> Class {
  if @below.is_set(index) { return :below_rim }
  if not (lean.area_of(triangle) > 0.0) { return :no_area }
  class_of_lean(F64(lean.degrees_of(triangle, @search.direction())), @max_taper)
}

spec fn are_marks_of(marks: Marks, triangles: [Triangle], sieve: Sieve) -> Bool {
  triangles.size <= marks.bits.size * lanes < triangles.size + lanes
    and every i in 0..triangles.size { marks.is_set(i) == sieve.is_below(triangles[i]) }
}

// Looks at a few triangles first, since one steep wall rules out all that face the crown.
fn Plan.new(sieve: Sieve, cone: Cone, strip_size: Size, tooth: Mesh) -> Plan {
  var plan = Plan { sieve, cone, strip_size }
  var sample = Strip(cone.cap(), plan.known_sine, 0)
  for i in 0..sample_count {
    first = tooth.size * i / sample_count
    few = tooth.batch(first, min(lanes, tooth.size - first))
    sample.add(few, plan.sieve.below(few))
  }

  plan.known_sine = sample.least_sine
  plan
}

fn Plan.measure(self, tooth: Mesh, span: Span) -> Patch {
  require span.start <= span.end <= tooth.size

  claim every all: List<Triangle> {
    if succeeds and tooth.holds(all) { @is_patch_of(result, span, all) }
  }

  Span { start, end } = span
  var patch = Patch { strip: Strip(@cone.cap(), @known_sine, end - start) }, first = start
  while first < end {
    invariant start <= first <= end, first == end or (first - start) % lanes == 0
    invariant every all: List<Triangle> {
      if tooth.holds(all) { are_marks_of(patch.below, all[start..first], @sieve) }
    }

    size = min(batch_size, end - first)
    triangles = tooth.batch(first, size)
    below = @sieve.below(triangles)
    patch.strip.add(triangles, below)
    patch.add_areas(triangles, below, @sieve.rim)
    patch.below.extend(below)
    first += size
  }

  patch
}

simd fn Patch.add_areas(edit self, triangles: Batch, below: Marks, rim: Rim) {
  var covered = [0.0; lanes]
  for b, bundle in triangles.bundles {
    above = triangles.used_lanes(b) & ~below.bits[b]
    if above == 0 { continue }
    for k in 0..lanes {
      seen_from_above = bundle.triangle(k).area_vector().dot(rim.up)
      covered[k] += if (above >> k) & 1 == 1 { seen_from_above } else { 0.0 }
    }

    var strays = u64(above & masks.bitmask_x16(k => rim.is_far_from(bundle.triangle(k))))
    while strays != 0 {
      @stray_area += bundle.triangle(masks.first_set_bit(strays)).area()
      strays = masks.clear_first_set_bit(strays)
    }
  }

  for part in covered { @covered += part }
}

pub fn Survey.new(
  tooth: Mesh,
  sieve: Sieve,
  cone: Cone,
  max_taper: MaxTaper,
  patch_size: Size = 8 * batch_size,
) -> Survey {
  require patch_size > 0 and patch_size % lanes == 0

  claim if succeeds {
    result.mesh_size == tooth.size and identical(result.max_taper, max_taper)
  }

  // A triangle of the mesh is classed below the rim just if it is below the rim.
  claim every all: List<Triangle> {
    if succeeds and tooth.holds(all) {
      every i in 0..all.size {
        (result.class_of(i, all[i]) == :below_rim) == sieve.is_below(all[i])
      }
    }
  }

  // About half of a patch is usually kept.
  plan = Plan(sieve, cone, patch_size / 2, tooth)
  spans = spans_of(tooth.size, patch_size)
  Survey.join(plan, plan.measure_all(tooth, spans), spans, tooth.size, max_taper)
}

fn Plan.measure_all(self, tooth: Mesh, spans: [Span]) -> List<Patch> {
  claim if succeeds { result.size == spans.size }
  claim every all: List<Triangle> {
    if succeeds and tooth.holds(all) {
      every i in 0..spans.size { @is_patch_of(result[i], spans[i], all) }
    }
  }

  cores.map(spans, span => @measure(tooth, span))
}

spec fn Plan.is_patch_of(self, patch: Patch, span: Span, all: [Triangle]) -> Bool {
  opaque

  span.start <= span.end <= all.size
    and are_marks_of(patch.below, all[span.start..span.end], @sieve)
}

data Span { start: Size, end: Size }

// Whether the spans follow each other from 0 to `size`, and each starts a bundle.
spec fn is_tiled(size: Int, spans: [Span]) -> Bool {
  size == end_of(spans, spans.size) and every i in 0..spans.size {
    spans[i].start == end_of(spans, i)
      and spans[i].start % lanes == 0
      and spans[i].start <= spans[i].end <= size
  }
}

spec fn end_of(spans: [Span], count: Int) -> Int {
  if 0 < count <= spans.size { spans[count - 1].end } else { 0 }
}

spec fn Plan.are_patches_of(self, patches: [Patch], spans: [Span], all: [Triangle]) -> Bool {
  patches.size == spans.size
    and is_tiled(all.size, spans)
    and every i in 0..spans.size { @is_patch_of(patches[i], spans[i], all) }
}

fn spans_of(size: Size, span_size: Size) -> List<Span> {
  proved require span_size % lanes == 0
  claim is_tiled(size, result)

  var spans = List<Span>(), start: Size = 0
  while start < size {
    invariant is_tiled(start, spans), start <= size, start == size or start % lanes == 0

    end = min(start + span_size, size)
    spans.push(Span { start, end })
    start = end
  }

  spans
}

fn Survey.join(
  plan: Plan,
  take patches: List<Patch>,
  spans: [Span],
  mesh_size: Size,
  max_taper: MaxTaper,
) -> Survey {
  claim if succeeds {
    result.mesh_size == mesh_size and identical(result.max_taper, max_taper)
  }

  claim every all: List<Triangle> {
    if succeeds and plan.are_patches_of(patches, spans, all) {
      are_marks_of(result.below, all, plan.sieve)
    }
  }

  if patches.all(patch => patch.strip.size == 0) { fail Problem.nothing_above }

  var strips = List<Strip>(), below = Marks {}, covered = 0.0, stray_area = 0.0
  for i, patch in take patches {
    invariant every all: List<Triangle> {
      if plan.are_patches_of(old patches, spans, all) {
        are_marks_of(below, all[..end_of(spans, i)], plan.sieve)
      }
    }

    below.extend(patch.below)
    covered += patch.covered
    stray_area += patch.stray_area
    strips.push(take patch.strip)
  }

  // The area vectors of a surface that caps the rim add up to the rim's own, whatever its shape. If
  // they point the other way, every good wall would look like an overhang.
  if covered < -plan.sieve.rim.area / 2.0 { fail Problem.inside_out }

  search = find_direction(Surface.join(strips, plan.cone.cap(), plan.strip_size), plan.cone)
  Survey { search, mesh_size, stray_area, below, max_taper }
}

// The class and the area of each triangle of a bundle.
pub data Verdicts { class: [Position; lanes], area: [F64; lanes] }

// `first` is where the batch starts in the mesh.
pub simd fn Survey.judge(self, first: Size, triangles: Batch) -> List<Verdicts> {
  require first % lanes == 0

  // Each triangle gets its one class.
  claim result.size == triangles.bundles.size
  claim every b in 0..result.size {
    every k in 0..lanes {
      Int(result[b].class[k])
        == Int(@class_of(first + b * lanes + k, triangles.bundles[b].triangle(k)))
    }
  }

  direction = @search.direction()
  var verdicts = List<Verdicts>()
  verdicts.reserve(triangles.bundles.size)
  for b, bundle in triangles.bundles {
    invariant verdicts.size == b
    invariant every done in 0..b {
      every k in 0..lanes {
        Int(verdicts[done].class[k])
          == Int(@class_of(first + done * lanes + k, triangles.bundles[done].triangle(k)))
      }
    }

    below = @below.bits[first / lanes + b]
    measures = lean.measure(bundle, direction)
    var class = [Position(0); lanes]
    for k in 0..lanes {
      invariant every j in 0..k {
        Int(class[j]) == Int(@class_of(first + b * lanes + j, bundle.triangle(j)))
      }

      prove @below.is_set(first + b * lanes + k) == ((below >> k) & 1 == 1)
      class[k] =
        position_of((below >> k) & 1 == 1, measures.area[k], F64(measures.lean[k]), @max_taper)
    }

    verdicts.push(Verdicts { class, area: measures.area })
  }

  verdicts
}
