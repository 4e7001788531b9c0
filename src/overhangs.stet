// What a direction's overhang is, as a plain sum.
part of lean

// The sum of each overhanging triangle's angle times its area. Rounding depends on the order, which
// is a lane at a time.
pub spec fn overhang_of(triangles: [Triangle], direction: Vector) -> F64 {
  opaque

  overhang_of_lanes(facets_of(triangles), direction.to_f32(), lanes)
}

spec fn overhang_of_lanes(facets: [Facet], along: Vec3<F32>, end: Int) -> F64 {
  if not (0 < end <= lanes) { return 0.0 }
  overhang_of_lanes(facets, along, end - 1)
    - weigh(0.0, overhangs_among(facets, end - 1, along), along)
}

// Adds each facet's lean times its area to `start`, in order.
spec fn weigh(start: F64, facets: [Facet], along: Vec3<F32>) -> F64 {
  last = facets.last() else return start
  F64(last.lean(along)).mul_add(last.area, weigh(start, facets[..facets.size - 1], along))
}

spec fn Facet.lean(self, along: Vec3<F32>) -> F32 {
  opaque

  steep_lean(@x, @y, @z, along, @sine(along))
}

spec fn Facet.overhangs(self, along: Vec3<F32>) -> Bool { not @x.is_nan() and @sine(along) < 0.0 }

spec fn overhangs_among(facets: [Facet], k: Lane, along: Vec3<F32>) -> [Facet] {
  facets.filter(facet => facet.lane == k and facet.overhangs(along))
}

spec fn overhangs_in(blocks: [Block], k: Lane, along: Vec3<F32>) -> [Facet] {
  last = blocks.last() else return []
  earlier = overhangs_in(blocks[..blocks.size - 1], k, along)
  if last.facet(k).overhangs(along) { earlier + [last.facet(k)] } else { earlier }
}

spec fn overhangs_in_all(strips: [List<Block>], k: Lane, along: Vec3<F32>) -> [Facet] {
  last = strips.last() else return []
  overhangs_in_all(strips[..strips.size - 1], k, along) + overhangs_in(last, k, along)
}

// Returns the overhang of the lanes before `end`.
spec fn overhang_of_strips(strips: [List<Block>], along: Vec3<F32>, end: Int) -> F64 {
  if not (0 < end <= lanes) { return 0.0 }
  overhang_of_strips(strips, along, end - 1)
    - weigh(0.0, overhangs_in_all(strips, end - 1, along), along)
}

spec fn Tally.has_weighed(self, strips: [List<Block>], direction: Vector) -> Bool {
  identical(@along, direction.to_f32()) and every k in 0..lanes {
    identical(@leans_by_area[k], weigh(0.0, overhangs_in_all(strips, k, @along), @along))
  }
}

spec fn has_added(
  before: [F64; lanes],
  after: [F64; lanes],
  blocks: [Block],
  along: Vec3<F32>,
) -> Bool {
  every k in 0..lanes {
    identical(after[k], weigh(before[k], overhangs_in(blocks, k, along), along))
  }
}

proof fn weigh_both(start: F64, a: [Facet], b: [Facet], along: Vec3<F32>) {
  claim identical(weigh(start, a + b, along), weigh(weigh(start, a, along), b, along))

  if b.size > 0 { weigh_both(start, a, b[..b.size - 1], along) }
}

proof fn overhangs_in_both(a: [Block], b: [Block], k: Lane, along: Vec3<F32>) {
  claim identical(
    overhangs_in(a + b, k, along),
    overhangs_in(a, k, along) + overhangs_in(b, k, along),
  )

  if b.size > 0 { overhangs_in_both(a, b[..b.size - 1], k, along) }
}

proof fn no_overhangs(blocks: [Block], k: Lane, along: Vec3<F32>) {
  require every block in blocks { not block.facet(k).overhangs(along) }
  claim overhangs_in(blocks, k, along).size == 0
}

proof fn added_both(
  start: [F64; lanes],
  middle: [F64; lanes],
  end: [F64; lanes],
  a: [Block],
  b: [Block],
  along: Vec3<F32>,
) {
  require has_added(start, middle, a, along), has_added(middle, end, b, along)
  claim has_added(start, end, a + b, along)

  prove every k in 0..lanes {
    identical(end[k], weigh(start[k], overhangs_in(a + b, k, along), along))
  } by {
    overhangs_in_both(a, b, k, along)
    weigh_both(start[k], overhangs_in(a, k, along), overhangs_in(b, k, along), along)
  }
}
