// What a surface holds, in terms of plain lists.
part of lean

// Deals out the triangles that have an area to the lanes in turn.
spec fn facets_of(triangles: [Triangle]) -> [Facet] {
  last = triangles.last() else return []
  earlier = facets_of(triangles[..triangles.size - 1])
  if area_of(last) > 0.0 {
    earlier + [facet_of(last).in_lane(earlier.size % lanes)]
  } else {
    earlier
  }
}

spec fn are_units(facets: [Facet]) -> Bool {
  every facet in facets { facet.is_unit() }
}

spec fn turned(facets: [Facet], turn: Lane) -> [Facet] {
  facets.map(facet => facet.in_lane((turn + facet.lane) % lanes))
}

spec fn under(facets: [Facet], direction: Vec3<F32>, cutoff: F32) -> [Facet] {
  facets.filter(facet => facet.sine(direction) < cutoff)
}

// Returns the sine of the worst wall's lean, or 1 if there's none.
pub spec fn least_sine_of(triangles: [Triangle], direction: Vec3<F32>) -> F32 {
  claim result <= 1.0

  last = triangles.last() else return 1.0
  earlier = least_sine_of(triangles[..triangles.size - 1], direction)
  if area_of(last) > 0.0 { lesser(facet_of(last).sine(direction), earlier) } else { earlier }
}

spec fn what_matters(triangles: [Triangle], cap: Cap) -> [Facet] {
  center = cap.center.to_f32()
  under(facets_of(triangles), center, cap.cutoff(least_sine_of(triangles, center)))
}

pub spec fn triangles_of(parts: [Strip]) -> [Triangle] {
  last = parts.last() else return []
  triangles_of(parts[..parts.size - 1]) + last.triangles
}

// Whether the strip rules out just what a wall with this sine allows.
pub spec fn Strip.is_for(self, cap: Cap, known_sine: F32) -> Bool {
  identical(@center, cap.center.to_f32()) and identical(@cutoff, cap.cutoff(known_sine))
}

spec fn are_strips_of(strips: [List<Block>], facets: [Facet], strip_size: Size) -> Bool {
  strip_size > 0
    and strips.size == facets.size.ceil_div(strip_size)
    and every i in 0..strips.size { is_strip_of(strips[i], facets, i * strip_size, strip_size) }
}

spec fn is_strip_of(strip: [Block], facets: [Facet], first: Int, strip_size: Size) -> Bool {
  end = min(first + strip_size, facets.size)
  0 <= first <= end <= first + (1 << 48)
    and known_pack(facets[first..end]) is some(blocks)
    and identical(strip, blocks)
}

// To a proof, this is none if the call would panic.
fn known_pack(facets: [Facet]) -> List<Block>? { pack(facets) }

pub spec fn Surface.is_made_of(self, triangles: [Triangle], cap: Cap, strip_size: Size) -> Bool {
  @source is some(source)
    and identical(source, triangles)
    and identical(@caps, [cap])
    and are_strips_of(@strips, what_matters(triangles, cap), strip_size)
}

// The triangles decide every bit of the surface that's made of them.
pub proof fn one_surface(
  a: Surface,
  b: Surface,
  triangles: [Triangle],
  cap: Cap,
  strip_size: Size,
) {
  require a.is_made_of(triangles, cap, strip_size), b.is_made_of(triangles, cap, strip_size)
  claim identical(a, b)
}
