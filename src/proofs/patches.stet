// What's true of a plan and its patches, on the way to the claims of `Survey.new`.
part of survey

spec fn Plan.is_patch_of(self, patch: Patch, span: Span, all: [Triangle]) -> Bool {
  opaque

  span.start <= span.end <= all.size
    and identical(patch.strip.triangles, above_in(all, @below, span.start, span.end))
    and patch.strip.is_for(@cap, @known_sine)
}

spec fn Plan.are_patches_of(self, patches: [Patch], spans: [Span], all: [Triangle]) -> Bool {
  patches.size == spans.size
    and is_tiled(all.size, spans)
    and every i in 0..spans.size { @is_patch_of(patches[i], spans[i], all) }
}

// Whether a triangle above the rim has this sine from the axis or less, so that it's safe to rule
// others out by it.
spec fn is_known_sine(sine: F32, all: [Triangle], below: Marks, cone: Cone) -> Bool {
  lean.least_sine_of(above_rim(all, below), cone.axis.to_f32()) <= sine <= 1.0
}

proof fn unmarked_are_above(part: Marks, all: [Triangle], below: Marks, first: Size, size: Size) {
  require first + size <= all.size, every i in 0..size { part.is_set(i) == below.is_set(first + i) }
  claim identical(
    part.unmarked(all[first..first + size]),
    above_in(all, below, first, first + size),
  )

  if size > 0 { unmarked_are_above(part, all, below, first, size - 1) }
}

proof fn above_in_two(all: [Triangle], start: Int, middle: Int, end: Int, below: Marks) {
  claim if 0 <= start <= middle <= end <= all.size {
    identical(
      above_in(all, below, start, end),
      above_in(all, below, start, middle) + above_in(all, below, middle, end),
    )
  }

  if 0 <= middle < end { above_in_two(all, start, middle, end - 1, below) }
}

proof fn known_from_part(all: [Triangle], start: Int, end: Int, below: Marks, cone: Cone) {
  claim if 0 <= start <= end <= all.size {
    is_known_sine(
      lean.least_sine_of(above_in(all, below, start, end), cone.axis.to_f32()),
      all,
      below,
      cone,
    )
  }

  if 0 <= start <= end <= all.size {
    above_in_two(all, 0, start, end, below)
    above_in_two(all, 0, end, all.size, below)
    axis = cone.axis.to_f32()
    lean.least_sine_of_both(above_in(all, below, 0, start), above_in(all, below, start, end), axis)
    lean.least_sine_of_both(above_in(all, below, 0, end), above_in(all, below, end, all.size), axis)
  }
}
