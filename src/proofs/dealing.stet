// Why dealing out a mesh a bundle and a run at a time gives what dealing it whole would.
part of lean

pub proof fn least_sine_of_both(a: [Triangle], b: [Triangle], direction: Vec3<F32>) {
  claim identical(
    least_sine_of(a + b, direction),
    lesser(least_sine_of(b, direction), least_sine_of(a, direction)),
  )

  if b.size > 0 { least_sine_of_both(a, b[..b.size - 1], direction) }
}

proof fn facets_of_both(a: [Triangle], b: [Triangle]) {
  claim identical(facets_of(a + b), facets_of(a) + turned(facets_of(b), facets_of(a).size % lanes))

  if b.size > 0 { facets_of_both(a, b[..b.size - 1]) }
}

// Ruling some facets out early changes nothing, if they'd have been ruled out later.
proof fn ruled_out_twice(facets: [Facet], center: Vec3<F32>, early: F32, late: F32, turn: Lane) {
  require late <= early
  claim identical(
    turned(under(under(facets, center, early), center, late), turn),
    under(turned(facets, turn), center, late),
  )

  if facets.size > 0 {
    ruled_out_twice(facets[..facets.size - 1], center, early, late, turn)
  }
}

proof fn cutoff_rises(cap: Cap, low: F32, high: F32) {
  require low <= high <= 1.0
  claim cap.cutoff(low) <= cap.cutoff(high)
}

// Returns the triangles of the `chosen` lanes that come before `end`.
spec fn chosen_of(bundle: Bundle, chosen: u16, end: Int) -> [Triangle] {
  claim if chosen == 0 { result.size == 0 }

  if not (0 < end <= lanes) { return [] }
  earlier = chosen_of(bundle, chosen, end - 1)
  if has_bit(chosen, end - 1) { earlier + [bundle.triangle(end - 1)] } else { earlier }
}

proof fn unmarked_lanes(batch: Batch, marks: Marks, b: Size, chosen: u16, end: Size) {
  require b < batch.bundles.size, b < marks.bits.size, end <= lanes
  require every k in 0..lanes {
    has_bit(chosen, k) == (b * lanes + k < batch.size and not has_bit(marks.bits[b], k))
  }

  claim identical(
    marks.unmarked(batch.triangles()[..min(b * lanes + end, batch.size)]),
    marks.unmarked(batch.triangles()[..b * lanes]) + chosen_of(batch.bundles[b], chosen, end),
  )

  if end > 0 { unmarked_lanes(batch, marks, b, chosen, end - 1) }
}

proof fn one_more(done: [Triangle], next: Triangle, center: Vec3<F32>, cutoff: F32) {
  spec facet = facet_of(next).in_lane(facets_of(done).size % lanes)
  spec kept = under(facets_of(done), center, cutoff)
  claim identical(
    under(facets_of(done + [next]), center, cutoff),
    if facet.area > 0.0 and facet.sine(center) < cutoff { kept + [facet] } else { kept },
  )
}

spec fn have_kept_enough(parts: [Strip], center: Vec3<F32>, cutoff: F32) -> Bool {
  every part in parts { identical(part.center, center) and cutoff <= part.cutoff }
}

spec fn turn_after(parts: [Strip]) -> Lane { facets_of(triangles_of(parts)).size % lanes }

proof fn settled_parts(
  parts: [Strip],
  lists: [List<Facet>],
  center: Vec3<F32>,
  cutoff: F32,
  end: Size,
) {
  require end <= parts.size, lists.size == parts.size, have_kept_enough(parts, center, cutoff)
  require every i in 0..parts.size {
    identical(lists[i], turned(under(parts[i].kept, center, cutoff), turn_after(parts[..i])))
  }

  claim identical(
    lists[..end].flat_map(list => list),
    under(facets_of(triangles_of(parts[..end])), center, cutoff),
  )

  if end > 0 {
    (earlier, last) = (parts[..end - 1], parts[end - 1])
    settled_parts(parts, lists, center, cutoff, end - 1)
    facets_of_both(triangles_of(earlier), last.triangles)
    ruled_out_twice(facets_of(last.triangles), center, last.cutoff, cutoff, turn_after(earlier))
  }
}
