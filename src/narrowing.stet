// Builds a surface, and narrows it to the triangles that matter to some directions.
//
// Only a triangle that overhangs, or has the least lean, affects a direction's Fit. A lean's sine
// changes by no more than the direction moves, so measuring one direction rules out most triangles
// for all those near it. The rest keep their lanes and their order, and so each Fit is the same, to
// the last bit, as if nothing had been ruled out.
part of lean

// The directions that are at most `radius` from `center`, in a straight line.
pub data Cap { center: Vector, radius: F64 }

pub fn Cap.holds(self, other: Cap) -> Bool {
  (other.center - @center).length() + other.radius <= @radius
}

// Gathers triangles into fewer blocks. Each lane fills up by itself, to its own height.
type Packer { blocks: List<Block> = [], heights: [Size; lanes] = [0; lanes] }

// Adds the triangles whose lean from `center` has a sine under `cutoff`.
simd fn Packer.add(edit self, blocks: [Block], center: Vec3<F32>, cutoff: F32) {
  for run in blocks.chunks(64) {
    // Each lane has a bit for each block of the run.
    var kept = [u64(0); lanes], bit: u64 = 1
    for block in run {
      for k in 0..lanes {
        kept[k] |= if sine_of(block.x[k], block.y[k], block.z[k], center) < cutoff {
          bit
        } else {
          0
        }
      }

      bit = bit <<% 1
    }

    var tallest = 0
    for k in 0..lanes { tallest = max(tallest, @heights[k] + kept[k].count_ones()) }
    @blocks.grow_to(tallest.round_up(group_size), empty_block)
    edit packed = @blocks[..]
    for k in 0..lanes {
      var left = kept[k], height = @heights[k]
      while left != 0 {
        block = run[masks.first_set_bit(left)]
        edit to = packed[height]
        (to.x[k], to.y[k], to.z[k], to.area[k]) =
          (block.x[k], block.y[k], block.z[k], block.area[k])
        left = masks.clear_first_set_bit(left)
        height += 1
      }

      @heights[k] = height
    }
  }
}

// Returns a sine at the cap's center, above which a triangle doesn't matter anywhere in the cap.
// `known_lean` is that of any one of the surface's triangles there, or else 90. The less it is, the
// more are ruled out. The center has to be a unit vector.
fn Cap.cutoff(self, known_lean: F64) -> F32 {
  most_known_sine = known_lean.to_radians().sin() + @radius
  F32(max(most_known_sine, 0.0) + @radius + margin)
}

// What matters in a cap, of one run of a surface's triangles.
pub type Strip {
  center: Vec3<F32>,
  cutoff: F32,
  packer: Packer = Packer {},
  pub readonly size: Size = 0,  // how many triangles had an area, whether they matter or not
}

pub fn Strip.new(cap: Cap, known_lean: F64, most_triangles: Size) -> Strip {
  var strip = Strip { center: cap.center.to_f32(), cutoff: cap.cutoff(known_lean) }
  strip.packer.blocks.reserve(most_triangles.ceil_div(lanes))
  strip
}

// Fills in a block for each bundle, and a bit for each triangle that has an area and isn't left
// out.
simd fn blocks_of(batch: Batch, left_out: Marks, edit blocks: [Block], edit wanted: [u16]) {
  for b, bundle in batch.bundles {
    if left_out.bits[b] == 0xffff { continue }
    block = Block.of(bundle)
    wanted[b] = masks.bitmask_x16(k => block.area[k] > 0.0) & ~left_out.bits[b]
    blocks[b] = block
  }
}

// Deals out the batch's triangles to the lanes in turn, but for those that are `left_out`.
pub fn Strip.add(edit self, batch: Batch, left_out: Marks) {
  // The triangles move down in place, from the second block on.
  var blocks = List.filled(batch.bundles.size + 1, empty_block)
  var wanted = List.filled(batch.bundles.size, u16(0))
  blocks_of(batch, left_out, edit blocks[1..], edit wanted)
  start = @size % lanes
  var at: Size = start
  for b, bits in wanted {
    var left = u64(bits)
    while left != 0 {
      k = masks.first_set_bit(left)
      (x, y, z, area) =
        (blocks[b + 1].x[k], blocks[b + 1].y[k], blocks[b + 1].z[k], blocks[b + 1].area[k])
      edit to = blocks[at / lanes]
      lane = at % lanes
      (to.x[lane], to.y[lane], to.z[lane], to.area[lane]) = (x, y, z, area)
      left = masks.clear_first_set_bit(left)
      at += 1
    }
  }

  blocks[at / lanes].x[at % lanes..].fill(F32.nan())
  @size += at - start
  @packer.add(blocks[..at.ceil_div(lanes)], @center, @cutoff)
}

simd fn turn_lanes(edit blocks: [Block], by_lanes: batch.Lane) {
  for edit block in blocks {
    before = copy block
    for k in 0..lanes {
      from = (k + lanes - by_lanes) & (lanes - 1)
      (block.x[k], block.y[k], block.z[k]) = (before.x[from], before.y[from], before.z[from])
    }

    for k in 0..lanes {
      block.area[k] = before.area[(k + lanes - by_lanes) & (lanes - 1)]
    }
  }
}

// Turns each strip's lanes, so that the dealing goes on where the last strip left off.
pub fn Surface.join(take parts: List<Strip>) -> Surface {
  var strips = List<List<Block>>(), turns = List<batch.Lane>(), size: Size = 0
  for part in take parts {
    turns.push(size % lanes)
    size += part.size
    strips.push(take part.packer.blocks)
  }

  strips.parallel_each((i, edit blocks) => turn_lanes(edit blocks, turns[i]))
  Surface { strips }
}

// Returns a part of the surface that has the same Fit as the whole for each direction in `cap`.
pub fn Surface.within(self, cap: Cap, known_lean: F64) -> Surface {
  cutoff = cap.cutoff(known_lean)
  runs = @strips.chunks(max(@strips.size / 8, 1)).list()
  strips = parallel.map(runs, run => {
    var packer = Packer {}
    for blocks in run { packer.add(blocks, cap.center.to_f32(), cutoff) }
    take packer.blocks
  })

  Surface { strips }
}
