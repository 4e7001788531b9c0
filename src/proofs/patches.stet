// What's true of a plan and its patches, on the way to the claims of `Survey.new`.
part of survey

spec fn Plan.is_patch_of(self, patch: Patch, span: Span, all: [Triangle]) -> Bool {
  opaque

  span.start <= span.end <= all.size
    and identical(patch.strip.triangles, not_gray_in(all, @gray, span.start, span.end))
    and patch.strip.is_for(@cap, @known_sine)
}

spec fn Plan.are_patches_of(self, patches: [Patch], spans: [Span], all: [Triangle]) -> Bool {
  patches.size == spans.size
    and is_tiled(all.size, spans)
    and every i in 0..spans.size { @is_patch_of(patches[i], spans[i], all) }
}

// Whether a triangle that isn't gray has this sine from the axis or less, so that it's safe to rule
// others out by it.
spec fn is_known_sine(sine: F32, all: [Triangle], gray: Marks, cone: Cone) -> Bool {
  lean.least_sine_of(not_gray(all, gray), cone.axis.to_f32()) <= sine <= 1.0
}

proof fn unmarked_are_not_gray(part: Marks, all: [Triangle], gray: Marks, first: Size, size: Size) {
  require first + size <= all.size, every i in 0..size { part.is_set(i) == gray.is_set(first + i) }
  claim identical(
    part.unmarked(all[first..first + size]),
    not_gray_in(all, gray, first, first + size),
  )

  if size > 0 { unmarked_are_not_gray(part, all, gray, first, size - 1) }
}

proof fn not_gray_in_two(all: [Triangle], start: Int, middle: Int, end: Int, gray: Marks) {
  claim if 0 <= start <= middle <= end <= all.size {
    identical(
      not_gray_in(all, gray, start, end),
      not_gray_in(all, gray, start, middle) + not_gray_in(all, gray, middle, end),
    )
  }

  if 0 <= middle < end { not_gray_in_two(all, start, middle, end - 1, gray) }
}

proof fn known_from_part(all: [Triangle], start: Int, end: Int, gray: Marks, cone: Cone) {
  claim if 0 <= start <= end <= all.size {
    is_known_sine(
      lean.least_sine_of(not_gray_in(all, gray, start, end), cone.axis.to_f32()),
      all,
      gray,
      cone,
    )
  }

  if 0 <= start <= end <= all.size {
    not_gray_in_two(all, 0, start, end, gray)
    not_gray_in_two(all, 0, end, all.size, gray)
    axis = cone.axis.to_f32()
    lean.least_sine_of_both(
      not_gray_in(all, gray, 0, start),
      not_gray_in(all, gray, start, end),
      axis,
    )
    lean.least_sine_of_both(
      not_gray_in(all, gray, 0, end),
      not_gray_in(all, gray, end, all.size),
      axis,
    )
  }
}
