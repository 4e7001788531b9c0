// Why a surface has the overhangs of all the triangles that it was made of.
part of lean

spec fn are_around(caps: [Cap], along: Vec3<F32>) -> Bool {
  every cap in caps { cap.has(along) }
}

spec fn has_overhangs_of(strips: [List<Block>], facets: [Facet], along: Vec3<F32>) -> Bool {
  every k in 0..lanes {
    identical(overhangs_in_all(strips, k, along), overhangs_among(facets, k, along))
  }
}

spec fn is_narrowed(
  blocks: [Block],
  strips: [List<Block>],
  center: Vec3<F32>,
  cutoff: F32,
) -> Bool {
  every along: Vec3<F32> {
    if every strip in strips { spares_overhangs(strip, center, cutoff, along) } {
      every k in 0..lanes {
        identical(overhangs_in(blocks, k, along), overhangs_in_all(strips, k, along))
      }
    }
  }
}

proof fn same_overhang(strips: [List<Block>], facets: [Facet], along: Vec3<F32>, end: Size) {
  require has_overhangs_of(strips, facets, along)
  claim identical(overhang_of_strips(strips, along, end), overhang_of_lanes(facets, along, end))

  if end > 0 { same_overhang(strips, facets, along, end - 1) }
}

proof fn units_in_parts(parts: [Strip]) {
  claim are_units(facets_of(triangles_of(parts)))

  if parts.last() is some(last) {
    units_in_parts(parts[..parts.size - 1])
    facets_of_both(triangles_of(parts[..parts.size - 1]), last.triangles)
  }
}

proof fn kept_overhangs(facets: [Facet], cap: Cap, known_sine: F32, k: Lane, along: Vec3<F32>) {
  spec kept = under(facets, cap.center.to_f32(), cap.cutoff(known_sine))

  require are_units(facets), cap.has(along)

  claim identical(overhangs_among(kept, k, along), overhangs_among(facets, k, along))

  if facets.last() is some(last) {
    kept_overhangs(facets[..facets.size - 1], cap, known_sine, k, along)
    overhang_is_kept(last, cap, known_sine, along)
  }
}

proof fn packed_overhangs(
  strips: [List<Block>],
  facets: [Facet],
  strip_size: Size,
  count: Int,
  k: Lane,
  along: Vec3<F32>,
) {
  spec end = min(count * strip_size, facets.size)

  require are_strips_of(strips, facets, strip_size), 0 <= count <= strips.size

  claim identical(
    overhangs_in_all(strips[..count], k, along),
    overhangs_among(facets[..end], k, along),
  )

  if count > 0 {
    first = (count - 1) * strip_size
    packed_overhangs(strips, facets, strip_size, count - 1, k, along)
    prove is_strip_of(strips[count - 1], facets, first, strip_size)
  }
}

proof fn new_strips(
  strips: [List<Block>],
  facets: [Facet],
  cap: Cap,
  known_sine: F32,
  strip_size: Size,
  along: Vec3<F32>,
) {
  spec kept = under(facets, cap.center.to_f32(), cap.cutoff(known_sine))

  require are_units(facets), cap.has(along), are_strips_of(strips, kept, strip_size)

  claim has_overhangs_of(strips, facets, along)

  prove every k in 0..lanes {
    identical(overhangs_in_all(strips, k, along), overhangs_among(facets, k, along))
  } by {
    packed_overhangs(strips, kept, strip_size, strips.size, k, along)
    kept_overhangs(facets, cap, known_sine, k, along)
  }
}

// If the cutoff spares the overhangs in a lane's list, it spares those in its blocks.
proof fn listed_are_spared(
  blocks: [Block],
  center: Vec3<F32>,
  cutoff: F32,
  k: Lane,
  along: Vec3<F32>,
) {
  require every facet in overhangs_in(blocks, k, along) { facet.sine(center) < cutoff }
  claim every block in blocks {
    if block.facet(k).overhangs(along) { block.facet(k).sine(center) < cutoff }
  }

  if blocks.size > 0 {
    listed_are_spared(blocks[..blocks.size - 1], center, cutoff, k, along)
  }
}

proof fn all_listed_are_spared(
  strips: [List<Block>],
  center: Vec3<F32>,
  cutoff: F32,
  along: Vec3<F32>,
) {
  require every k in 0..lanes {
    every facet in overhangs_in_all(strips, k, along) { facet.sine(center) < cutoff }
  }

  claim every strip in strips { spares_overhangs(strip, center, cutoff, along) }

  if strips.last() is some(last) {
    all_listed_are_spared(strips[..strips.size - 1], center, cutoff, along)
    prove every k in 0..lanes {
      every block in last {
        if block.facet(k).overhangs(along) { block.facet(k).sine(center) < cutoff }
      }
    } by {
      listed_are_spared(last, center, cutoff, k, along)
    }
  }
}

proof fn overhangs_in_two(
  strips: [List<Block>],
  middle: Size,
  end: Size,
  k: Lane,
  along: Vec3<F32>,
) {
  require middle <= end <= strips.size
  claim identical(
    overhangs_in_all(strips[..end], k, along),
    overhangs_in_all(strips[..middle], k, along) + overhangs_in_all(strips[middle..end], k, along),
  )

  if middle < end { overhangs_in_two(strips, middle, end - 1, k, along) }
}

proof fn narrowed_strips(
  narrow: [List<Block>],
  wide: [List<Block>],
  spans: [Span],
  facets: [Facet],
  cap: Cap,
  known_sine: F32,
  along: Vec3<F32>,
) {
  spec (center, cutoff) = (cap.center.to_f32(), cap.cutoff(known_sine))

  require is_tiled(wide.size, spans), narrow.size == spans.size
  require every i, strip in narrow {
    is_narrowed(strip, wide[spans[i].start..spans[i].end], center, cutoff)
  }

  require are_units(facets), cap.has(along), has_overhangs_of(wide, facets, along)

  claim has_overhangs_of(narrow, facets, along)

  prove every facet in facets {
    if facet.overhangs(along) { facet.sine(center) < cutoff }
  } by {
    overhang_is_kept(facet, cap, known_sine, along)
  }

  all_listed_are_spared(wide, center, cutoff, along)
  prove every k in 0..lanes {
    identical(overhangs_in_all(narrow, k, along), overhangs_in_all(wide, k, along))
  } by {
    prove every i, strip in narrow {
      identical(
        overhangs_in(strip, k, along),
        overhangs_in_all(wide[spans[i].start..spans[i].end], k, along),
      )
    }

    same_in_spans(narrow, wide, spans, narrow.size, k, along)
  }
}

proof fn same_in_spans(
  narrow: [List<Block>],
  wide: [List<Block>],
  spans: [Span],
  count: Int,
  k: Lane,
  along: Vec3<F32>,
) {
  require is_tiled(wide.size, spans), 0 <= count <= narrow.size, narrow.size == spans.size
  require every i, strip in narrow {
    identical(
      overhangs_in(strip, k, along),
      overhangs_in_all(wide[spans[i].start..spans[i].end], k, along),
    )
  }

  claim identical(
    overhangs_in_all(narrow[..count], k, along),
    overhangs_in_all(wide[..end_of(spans, count)], k, along),
  )

  if count > 0 {
    same_in_spans(narrow, wide, spans, count - 1, k, along)
    overhangs_in_two(wide, spans[count - 1].start, spans[count - 1].end, k, along)
  }
}
