// Builds a surface from runs of a mesh, which different cores can measure.
//
// Where the runs end, and what was known when they were measured, both depend on the triangles
// below the rim. Joining them leaves no trace of either.
part of lean

// What may matter in a cap, of one run of a surface's triangles.
pub type Strip {
  center: Vec3<F32>,
  cutoff: F32,
  kept: List<Facet> = [],
  pub readonly size: Size = 0,  // how many triangles had an area, whether they were kept or not
  pub readonly least_sine: F32 = 1.0,  // of all those, at the center
}

pub fn Strip.new(cap: Cap, known_sine: F32, most_triangles: Size) -> Strip {
  var strip = Strip { center: cap.center.to_f32(), cutoff: cap.cutoff(known_sine) }
  strip.kept.reserve(most_triangles)
  strip
}

// Deals out the batch's triangles to the lanes in turn, but for those that are `left_out`.
pub simd fn Strip.add(edit self, batch: Batch, left_out: Marks) {
  var row = [empty_block.facet(0); lanes]
  for b, bundle in batch.bundles {
    if left_out.bits[b] == 0xffff { continue }
    block = Block.of(bundle)
    @deal(block, masks.bitmask_x16(k => block.area[k] > 0.0) & ~left_out.bits[b], edit row)
  }
}

// `row` is scratch space.
inline fn Strip.deal(edit self, block: Block, wanted: u16, edit row: [Facet; lanes]) {
  var sine = [F32(0); lanes]
  for k in 0..lanes {
    own = sine_of(block.x[k], block.y[k], block.z[k], @center)
    sine[k] = if (wanted >> k) & 1 == 1 { own } else { F32.nan() }
  }

  // Every lane is stored, and the next one overwrites it unless it's kept.
  var count: Size = 0, size = @size, least = @least_sine
  for k in 0..lanes {
    row[count] = block.facet(k).in_lane(size % lanes)
    count += Int(sine[k] < @cutoff)
    size += Int((wanted >> k) & 1)
    least = lesser(sine[k], least)
  }

  @kept.extend(row[..count])
  (@size, @least_sine) = (size, least)
}

// Keeps the facets whose sine is under `cutoff`, and moves each on by `turn` lanes.
simd fn settle(edit facets: List<Facet>, center: Vec3<F32>, cutoff: F32, turn: Lane) {
  var count: Size = 0
  for i in 0..facets.size {
    facet = facets[i]
    facets[count] = facet.in_lane((turn + facet.lane) % lanes)
    count += Int(facet.sine(center) < cutoff)
  }

  facets.truncate(count)
}

// Returns how many of the facets the fullest lane has.
fn height_of(facets: [Facet]) -> Size {
  var heights = [Size(0); lanes], tallest: Size = 0
  for facet in facets { heights[facet.lane] += 1 }
  for height in heights { tallest = max(tallest, height) }
  tallest
}

fn pack(facets: [Facet]) -> List<Block> {
  var blocks = List.filled(height_of(facets).round_up(group_size), empty_block)
  var heights = [Size(0); lanes]
  for facet in facets {
    blocks[heights[facet.lane]].put(facet)
    heights[facet.lane] += 1
  }

  blocks
}

// Rules out all that the worst wall allows, turns each part's lanes so that the dealing goes on
// where the last part left off, and cuts what's left into new strips.
pub fn Surface.join(take parts: List<Strip>, cap: Cap, strip_size: Size) -> Surface {
  var lists = List<List<Facet>>(), turns = List<Lane>(), size: Size = 0, least = F32(1)
  for part in take parts {
    turns.push(size % lanes)
    size += part.size
    least = lesser(part.least_sine, least)
    lists.push(take part.kept)
  }

  (center, cutoff) = (cap.center.to_f32(), cap.cutoff(least))
  lists.parallel_each((i, edit list) => settle(edit list, center, cutoff, turns[i]))
  Surface { strips: strips_of(Runs.of(lists), strip_size) }
}

fn strips_of(facets: Runs<Facet>, strip_size: Size) -> List<List<Block>> {
  parallel.filled_by(facets.size().ceil_div(strip_size), i => {
    first = i * strip_size
    pack(facets.part(first, min(strip_size, facets.size() - first)))
  })
}
