// Builds a surface from runs of a mesh, which different cores can measure.
//
// Where the runs end, and what was known when they were measured, both depend on the gray
// triangles. Joining them leaves no trace of either.
part of lean

// What may matter in a cap, of one run of a surface's triangles.
pub type Strip {
  center: Vec3<F32>,
  cutoff: F32,
  kept: List<Facet> = [],
  pub readonly size: Size = 0,  // how many triangles had an area, whether they were kept or not
  pub readonly least_sine: F32 = 1.0,  // of all those, at the center
  pub readonly triangles: ProofOnly<List<Triangle>> = proof_only([]),
}
  claim @size == facets_of(@triangles).size
  claim identical(@kept, under(facets_of(@triangles), @center, @cutoff))
  claim are_units(facets_of(@triangles))
  claim identical(@least_sine, least_sine_of(@triangles, @center))

pub fn Strip.new(cap: Cap, known_sine: F32, most_triangles: Size) -> Strip {
  claim result.is_for(cap, known_sine) and result.triangles.size == 0

  var strip = Strip { center: cap.center.to_f32(), cutoff: cap.cutoff(known_sine) }
  strip.kept.reserve(most_triangles)
  strip
}

// Deals out the batch's triangles to the lanes in turn, but for those that are `left_out`.
pub simd fn Strip.add(edit self, batch: Batch, left_out: Marks) {
  claim identical(@triangles, old @triangles + left_out.unmarked(batch.triangles()))
  claim identical(@center, old @center) and identical(@cutoff, old @cutoff)

  var row = [empty_block.facet(0); lanes]
  for b, bundle in batch.bundles {
    invariant identical(
      @triangles,
      old @triangles + left_out.unmarked(batch.triangles()[..min(b * lanes, batch.size)]),
    )

    chosen = batch.used_lanes(b) & ~left_out.bits[b]
    proof unmarked_lanes(batch, left_out, b, chosen, lanes)
    if chosen != 0 { @deal(bundle, chosen, edit row) }
  }
}

// Deals out the triangles of the `chosen` lanes. `row` is scratch space.
inline fn Strip.deal(edit self, bundle: Bundle, chosen: u16, edit row: [Facet; lanes]) {
  claim identical(@triangles, old @triangles + chosen_of(bundle, chosen, lanes))
  claim identical(@center, old @center) and identical(@cutoff, old @cutoff)

  block = Block.of(bundle)
  wanted = chosen & masks.bitmask_x16(k => block.area[k] > 0.0)
  prove every k in 0..lanes {
    has_bit(wanted, k) == (has_bit(chosen, k) and block.area[k] > 0.0)
  }

  units = masks.bitmask_x16(k => block.facet(k).is_unit())
  if wanted & ~units != 0 { panic("a finite triangle with an area has a unit normal") }
  prove every k in 0..lanes {
    if has_bit(wanted, k) { has_bit(units, k) }
  }

  sine = block.sines(wanted, @center)

  // Every lane is stored, and the next one overwrites it unless it's kept.
  var count: Size = 0, size = @size, least = @least_sine
  for k in 0..lanes {
    spec done = @triangles + chosen_of(bundle, chosen, k)

    invariant count <= k and size == facets_of(done).size
    invariant identical(@kept + row[..count], under(facets_of(done), @center, @cutoff))
    invariant are_units(facets_of(done))
    invariant identical(least, least_sine_of(done, @center))

    proof one_more(done, bundle.triangle(k), @center, @cutoff)
    prove identical(block.facet(k), facet_of(bundle.triangle(k)).in_lane(k))
    prove identical(
      @triangles + chosen_of(bundle, chosen, k + 1),
      if has_bit(chosen, k) { done + [bundle.triangle(k)] } else { done },
    )
    row[count] = block.facet(k).in_lane(size % lanes)
    count += Int(sine[k] < @cutoff)
    size += Int((wanted >> k) & 1)
    least = lesser(sine[k], least)
  }

  @kept.extend(row[..count])
  (@size, @least_sine) = (size, least)
  @triangles = proof_only(@triangles + chosen_of(bundle, chosen, lanes))
}

// A lane that isn't `wanted` gets NaN.
inline fn Block.sines(self, wanted: u16, direction: Vec3<F32>) -> [F32; lanes] {
  claim every k in 0..lanes {
    identical(result[k], if has_bit(wanted, k) { @facet(k).sine(direction) } else { F32.nan() })
  }

  var sine = [F32(0); lanes]
  for k in 0..lanes {
    own = sine_of(@x[k], @y[k], @z[k], direction)
    sine[k] = if (wanted >> k) & 1 == 1 { own } else { F32.nan() }
  }

  sine
}

// Keeps the facets whose sine is under `cutoff`, and moves each on by `turn` lanes.
simd fn settle(edit facets: List<Facet>, center: Vec3<F32>, cutoff: F32, turn: Lane) {
  claim identical(facets, turned(under(old facets, center, cutoff), turn))

  var count: Size = 0
  for i in 0..facets.size {
    invariant every j in i..facets.size { identical(facets[j], (old facets)[j]) }
    invariant identical(facets[..count], turned(under((old facets)[..i], center, cutoff), turn))

    facet = facets[i]
    facets[count] = facet.in_lane((turn + facet.lane) % lanes)
    count += Int(facet.sine(center) < cutoff)
  }

  facets.truncate(count)
}

// Returns how many of the facets the fullest lane has.
fn height_of(facets: [Facet]) -> Size {
  var heights = [Size(0); lanes], tallest: Size = 0
  for facet in facets { heights[facet.lane] += 1 }
  for height in heights { tallest = max(tallest, height) }
  tallest
}

// Stacks each facet in its lane.
fn pack(facets: [Facet]) -> List<Block> {
  claim every along: Vec3<F32> {
    every k in 0..lanes {
      identical(overhangs_in(result, k, along), overhangs_among(facets, k, along))
    }
  }

  var packer = Packer {}
  packer.make_room(height_of(facets))
  for i, facet in facets {
    invariant every along: Vec3<F32> {
      every k in 0..lanes {
        identical(overhangs_in(packer.blocks, k, along), overhangs_among(facets[..i], k, along))
      }
    }

    packer.put(facet)
  }

  take packer.blocks
}

// Rules out all that the worst wall allows, turns each part's lanes so that the dealing goes on
// where the last part left off, and cuts what's left into new strips.
pub fn Surface.join(take parts: List<Strip>, cap: Cap, strip_size: Size) -> Surface {
  // It makes no difference which wall was known, if that was no worse than the worst of these.
  spec all = triangles_of(old parts)
  claim every known: F32 {
    if least_sine_of(all, cap.center.to_f32()) <= known <= 1.0
        and parts.all(part => part.is_for(cap, known)) {
      result.is_made_of(all, cap, strip_size)
    }
  }

  center = cap.center.to_f32()
  var least = F32(1)
  for i, part in parts {
    invariant if parts.all(each => identical(each.center, center)) {
      identical(least, least_sine_of(triangles_of(parts[..i]), center))
    }

    proof least_sine_of_both(triangles_of(parts[..i]), part.triangles, center)
    least = lesser(part.least_sine, least)
  }

  prove every known: F32 {
    if least <= known <= 1.0 { cap.cutoff(least) <= cap.cutoff(known) }
  } by {
    cutoff_rises(cap, least, known)
  }

  cutoff = cap.cutoff(least)
  spec is_whole = have_kept_enough(parts, center, cutoff)
  strips = strips_of(settle_all(parts, center, cutoff), strip_size)
  proof units_in_parts(old parts)
  prove every along: Vec3<F32> {
    if is_whole and cap.has(along) { has_overhangs_of(strips, facets_of(all), along) }
  } by {
    new_strips(strips, facets_of(all), cap, least, strip_size, along)
  }

  Surface { strips, caps: [cap], source: proof_only(if is_whole { all } else { none }) }
}

fn settle_all(take parts: List<Strip>, center: Vec3<F32>, cutoff: F32) -> Runs<Facet> {
  claim if have_kept_enough(parts, center, cutoff) {
    identical(result.joined, under(facets_of(triangles_of(parts)), center, cutoff))
  }

  var lists = List<List<Facet>>(), turns = List<Lane>(), size: Size = 0
  for i, part in take parts {
    invariant lists.size == i and turns.size == i
    invariant size == facets_of(triangles_of((old parts)[..i])).size
    invariant every j in 0..i { turns[j] == turn_after((old parts)[..j]) }

    proof facets_of_both(triangles_of((old parts)[..i]), part.triangles)
    turns.push(size % lanes)
    size += part.size
    lists.push(take part.kept)
  }

  lists.parallel_each((i, edit list) => {
    invariant lists.size == turns.size

    settle(edit list, center, cutoff, turns[i])
  })

  proof if have_kept_enough(old parts, center, cutoff) {
    settled_parts(old parts, lists, center, cutoff, lists.size)
  }

  Runs.of(lists)
}

fn strips_of(facets: Runs<Facet>, strip_size: Size) -> List<List<Block>> {
  claim are_strips_of(result, facets.joined, strip_size)

  parallel.filled_by(
    facets.size().ceil_div(strip_size),
    i => strip_of(facets, i * strip_size, strip_size),
  )
}

fn strip_of(facets: Runs<Facet>, first: Size, strip_size: Size) -> List<Block> {
  require first < facets.size() and strip_size > 0
  claim is_strip_of(result, facets.joined, first, strip_size)

  pack(facets.part(first, min(strip_size, facets.size() - first)))
}
