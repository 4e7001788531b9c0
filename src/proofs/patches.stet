// What's true of a plan and its patches, on the way to the claims of `Survey.new`.
part of survey

// Whether the spans follow each other from 0 to `size`, and each starts a bundle.
spec fn is_tiled(size: Int, spans: [Span]) -> Bool {
  size == end_of(spans, spans.size) and every i in 0..spans.size {
    spans[i].start == end_of(spans, i)
      and spans[i].start % lanes == 0
      and spans[i].start <= spans[i].end <= size
  }
}

spec fn end_of(spans: [Span], count: Int) -> Int {
  if 0 < count <= spans.size { spans[count - 1].end } else { 0 }
}

spec fn are_marks_of(marks: Marks, triangles: [Triangle], sieve: Sieve) -> Bool {
  triangles.size <= marks.bits.size * lanes < triangles.size + lanes
    and every i in 0..triangles.size { marks.is_set(i) == sieve.is_below(triangles[i]) }
}

spec fn Plan.is_patch_of(self, patch: Patch, span: Span, all: [Triangle]) -> Bool {
  opaque

  span.start <= span.end <= all.size
    and are_marks_of(patch.below, all[span.start..span.end], @sieve)
    and identical(patch.strip.triangles, above_rim(all[span.start..span.end], @sieve))
    and patch.strip.is_for(@cone.cap(), @known_sine)
}

spec fn Plan.are_patches_of(self, patches: [Patch], spans: [Span], all: [Triangle]) -> Bool {
  patches.size == spans.size
    and is_tiled(all.size, spans)
    and every i in 0..spans.size { @is_patch_of(patches[i], spans[i], all) }
}

// Whether a triangle above the rim has this sine from the axis or less, so that it's safe to rule
// others out by it.
spec fn is_known_sine(sine: F32, all: [Triangle], sieve: Sieve, cone: Cone) -> Bool {
  lean.least_sine_of(above_rim(all, sieve), cone.axis.to_f32()) <= sine <= 1.0
}

proof fn unmarked_are_above(marks: Marks, triangles: [Triangle], sieve: Sieve) {
  require every i in 0..triangles.size { marks.is_set(i) == sieve.is_below(triangles[i]) }
  claim identical(marks.unmarked(triangles), above_rim(triangles, sieve))

  if triangles.size > 0 {
    unmarked_are_above(marks, triangles[..triangles.size - 1], sieve)
  }
}

proof fn above_in_two(all: [Triangle], start: Int, middle: Int, end: Int, sieve: Sieve) {
  claim if 0 <= start <= middle <= end <= all.size {
    identical(
      above_rim(all[start..end], sieve),
      above_rim(all[start..middle], sieve) + above_rim(all[middle..end], sieve),
    )
  }
}

proof fn known_from_part(all: [Triangle], start: Int, end: Int, sieve: Sieve, cone: Cone) {
  claim if 0 <= start <= end <= all.size {
    is_known_sine(
      lean.least_sine_of(above_rim(all[start..end], sieve), cone.axis.to_f32()),
      all,
      sieve,
      cone,
    )
  }

  if 0 <= start <= end <= all.size {
    above_in_two(all, 0, end, all.size, sieve)
    axis = cone.axis.to_f32()
    lean.least_sine_of_both(above_rim(all[..start], sieve), above_rim(all[start..end], sieve), axis)
    lean.least_sine_of_both(above_rim(all[..end], sieve), above_rim(all[end..], sieve), axis)
  }
}
