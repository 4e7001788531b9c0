// Narrows a surface to the triangles that matter to some directions.
//
// Only a triangle that overhangs, or has the least lean, affects a direction's Fit. A lean's sine
// changes by no more than the direction moves, so measuring one direction rules out most triangles
// for all those near it. The rest keep their lanes and their order, and so each Fit is the same, to
// the last bit, as if nothing had been ruled out.
part of lean

// The directions that are at most `radius` from `center`, in a straight line.
pub data Cap { center: Vector, radius: F64 where 0.0 <= it <= 2.0 }

pub fn Cap.holds(self, other: Cap) -> Bool {
  (other.center - @center).length() + other.radius <= @radius
}

// This allows for rounding the direction and the center to F32.
fn Cap.has(self, direction: Vec3<F32>) -> Bool {
  center = @center.to_f32()
  is_in_unit_cube(center)
    and is_in_unit_cube(direction)
    and (center.to_f64() - direction.to_f64()).length() <= @radius + 1e-6
}

// Gathers triangles into fewer blocks. Each lane fills up by itself, to its own height.
type Packer { blocks: List<Block> = [], heights: [Size; lanes] = [0; lanes] }

// Adds the triangles whose lean from `center` has a sine under `cutoff`.
simd fn Packer.add(edit self, blocks: [Block], center: Vec3<F32>, cutoff: F32) {
  for run in blocks.chunks(64) {
    // Each lane has a bit for each block of the run.
    var kept = [u64(0); lanes], bit: u64 = 1
    for block in run {
      for k in 0..lanes {
        kept[k] |= if sine_of(block.x[k], block.y[k], block.z[k], center) < cutoff {
          bit
        } else {
          0
        }
      }

      bit = bit <<% 1
    }

    var tallest = 0
    for k in 0..lanes { tallest = max(tallest, @heights[k] + kept[k].count_ones()) }
    @blocks.grow_to(tallest.round_up(group_size), empty_block)
    edit packed = @blocks[..]
    for k in 0..lanes {
      var left = kept[k], height = @heights[k]
      while left != 0 {
        block = run[masks.first_set_bit(left)]
        edit to = packed[height]
        (to.x[k], to.y[k], to.z[k], to.area[k]) =
          (block.x[k], block.y[k], block.z[k], block.area[k])
        left = masks.clear_first_set_bit(left)
        height += 1
      }

      @heights[k] = height
    }
  }
}

// Returns a sine at the cap's center, above which a triangle doesn't matter anywhere in the cap.
// `known_sine` is that of any one of the surface's triangles there, or else 1. The less it is, the
// more are ruled out.
fn Cap.cutoff(self, known_sine: F32) -> F32 {
  // No sine is near these limits, which only give the proofs a range.
  sine = if known_sine < -4.0 { -4.0 } else { lesser(known_sine, 4.0) }
  most_known_sine = F64(sine) + @radius
  F32(max(most_known_sine, 0.0) + @radius + margin)
}

// Returns a part of the surface that has the same Fit as the whole for each direction in `cap`.
pub fn Surface.within(self, cap: Cap, known_lean: F64) -> Surface {
  cutoff = cap.cutoff(F32(known_lean.to_radians().sin()))
  shares = @strips.chunks(max(@strips.size / 8, 1)).list()
  strips = parallel.map(shares, run => {
    var packer = Packer {}
    for blocks in run { packer.add(blocks, cap.center.to_f32(), cutoff) }
    take packer.blocks
  })

  Surface { strips, caps: (copy @caps) + [cap] }
}
