// Narrows a surface to the triangles that matter to some directions.
//
// Only a triangle that overhangs, or has the least lean, affects a direction's Fit. A lean's sine
// changes by no more than the direction moves, so measuring one direction rules out most triangles
// for all those near it. The rest keep their lanes and their order, and so each Fit is the same, to
// the last bit, as if nothing had been ruled out.
part of lean

// The directions that are at most `radius` from `center`, in a straight line.
pub data Cap { center: Vector, radius: F64 where 0.0 <= it <= 2.0 }

pub fn Cap.holds(self, other: Cap) -> Bool {
  (other.center - @center).length() + other.radius <= @radius
}

// This allows for rounding the direction and the center to F32.
fn Cap.has(self, direction: Vec3<F32>) -> Bool {
  center = @center.to_f32()
  is_in_unit_cube(center)
    and is_in_unit_cube(direction)
    and (center.to_f64() - direction.to_f64()).length() <= @radius + 1e-6
}

// Gathers triangles into fewer blocks. Each lane fills up by itself, to its own height.
type Packer { blocks: List<Block> = [], heights: [Size; lanes] = [0; lanes] }
  claim every k in 0..lanes {
    @heights[k] <= @blocks.size
      and every row in @heights[k]..@blocks.size { @blocks[row].x[k].is_nan() }
  }

inline fn Packer.make_room(edit self, height: Size) {
  claim every along: Vec3<F32> {
    every k in 0..lanes {
      identical(overhangs_in(@blocks, k, along), overhangs_in(old @blocks, k, along))
    }
  }

  spec before = @blocks
  @blocks.grow_to(height.round_up(group_size), empty_block)
  prove every along: Vec3<F32> {
    every k in 0..lanes {
      identical(overhangs_in(@blocks, k, along), overhangs_in(before, k, along))
    }
  } by {
    empty_from(@blocks, before.size, k, along)
  }
}

inline fn Packer.put(edit self, facet: Facet) {
  claim every along: Vec3<F32> {
    every k in 0..lanes {
      identical(
        overhangs_in(@blocks, k, along),
        overhangs_in(old @blocks, k, along) + overhangs_among([facet], k, along),
      )
    }
  }

  spec before = @blocks
  row = @heights[facet.lane]
  @blocks[row].put(facet)
  @heights[facet.lane] = row + 1
  prove every along: Vec3<F32> {
    every k in 0..lanes {
      identical(
        overhangs_in(@blocks, k, along),
        overhangs_in(before, k, along) + overhangs_among([facet], k, along),
      )
    }
  } by {
    one_put(before, @blocks, row, facet, k, along)
  }
}

// Returns a bit for each of a lane's blocks, which is set if its sine is under `cutoff`.
inline fn bits_under(run: [Block], center: Vec3<F32>, cutoff: F32) -> [u64; lanes] {
  require run.size <= 64
  claim every k in 0..lanes { are_bits_under(result[k], run, k, center, cutoff) }

  var kept = [u64(0); lanes]
  for row, block in run {
    bit = u64(1) << row
    for k in 0..lanes {
      kept[k] |= if block.facet(k).sine(center) < cutoff { bit } else { 0 }
    }
  }

  kept
}

inline fn Packer.add_lane(edit self, run: [Block], k: Lane, kept: u64) {
  claim every along: Vec3<F32> {
    if has_every_overhang(kept, run, k, along) {
      has_added_lane(old @blocks, @blocks, run, k, along)
    }
  }

  var left = kept
  spec var from = 0
  while left != 0 {
    invariant 0 <= from <= run.size
    invariant every row in 0..64 { has_bit(left, row) == (row >= from and has_bit(kept, row)) }
    invariant every along: Vec3<F32> {
      if has_every_overhang(kept, run, k, along) {
        has_added_lane(old @blocks, @blocks, run[..from], k, along)
      }
    }

    next = masks.first_set_bit(left)
    proof none_passed_over(kept, run, from, min(next, run.size), k)
    @put(run[next].facet(k))
    left = masks.clear_first_set_bit(left)
    spec from = next + 1
  }

  proof none_passed_over(kept, run, from, run.size, k)
}

inline fn Packer.add_run(edit self, run: [Block], center: Vec3<F32>, cutoff: F32) {
  claim every along: Vec3<F32> {
    if spares_overhangs(run, center, cutoff, along) {
      has_added_lanes(old @blocks, @blocks, run, lanes, along)
    }
  }

  kept = bits_under(run, center, cutoff)
  var tallest: Size = 0
  for k in 0..lanes { tallest = max(tallest, @heights[k] + kept[k].count_ones()) }
  @make_room(tallest)
  for k in 0..lanes {
    invariant every along: Vec3<F32> {
      if spares_overhangs(run, center, cutoff, along) {
        has_added_lanes(old @blocks, @blocks, run, k, along)
      }
    }

    @add_lane(run, k, kept[k])
  }
}

// Adds the triangles whose lean from `center` has a sine under `cutoff`.
simd fn Packer.add(edit self, blocks: [Block], center: Vec3<F32>, cutoff: F32) {
  claim every along: Vec3<F32> {
    if spares_overhangs(blocks, center, cutoff, along) {
      has_added_lanes(old @blocks, @blocks, blocks, lanes, along)
    }
  }

  var first: Size = 0
  while first < blocks.size {
    end = min(first + 64, blocks.size)
    proof next_run(blocks, first, end, center, cutoff)
    @add_run(blocks[first..end], center, cutoff)
    first = end
  }
}

// Returns a sine at the cap's center, above which a triangle doesn't matter anywhere in the cap.
// `known_sine` is that of any one of the surface's triangles there, or else 1. The less it is, the
// more are ruled out.
fn Cap.cutoff(self, known_sine: F32) -> F32 {
  // No sine is near these limits, which only give the proofs a range.
  sine = if known_sine < -4.0 { -4.0 } else { lesser(known_sine, 4.0) }
  most_known_sine = F64(sine) + @radius
  F32(max(most_known_sine, 0.0) + @radius + sine_tolerance)
}

fn narrowed(strips: [List<Block>], center: Vec3<F32>, cutoff: F32) -> List<Block> {
  claim is_narrowed(result, strips, center, cutoff)

  var packer = Packer {}
  for blocks in strips { packer.add(blocks, center, cutoff) }

  take packer.blocks
}

// Returns a part of the surface that has the same Fit as the whole for each direction in `cap`.
// `known_lean` is that of any one of its triangles, at the cap's center.
pub fn Surface.within(self, cap: Cap, known_lean: F64) -> Surface {
  claim identical(result.source, @source)

  known_sine = F32(known_lean.to_radians().sin())
  (center, cutoff) = (cap.center.to_f32(), cap.cutoff(known_sine))
  spans = spans_of(@strips.size, max(@strips.size / 8, 1))
  strips = parallel.map(spans, span => narrowed(@strips[span.start..span.end], center, cutoff))

  proof if @source is some(triangles) {
    prove every along: Vec3<F32> {
      if are_around(@caps, along) and cap.has(along) {
        has_overhangs_of(strips, facets_of(triangles), along)
      }
    } by {
      narrowed_strips(strips, @strips, spans, facets_of(triangles), cap, known_sine, along)
    }
  }

  Surface { strips, caps: (copy @caps) + [cap], source: @source }
}
