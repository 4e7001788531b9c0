// Measures the lean of many triangles at once, with SIMD.
//
// A direction is a unit vector along which the crown comes off. A triangle's lean is its angle to
// that direction, in degrees: 0 for a parallel wall, 90 for a surface that faces the crown, and
// negative for an overhang.
//
// Only a triangle that overhangs, or has the least lean, affects a direction's Fit. A lean's sine
// changes by no more than the direction moves, so measuring one direction rules out most triangles
// for all those near it. The rest keep their lanes and their order, and so each Fit is the same, to
// the last bit, as if nothing had been ruled out.
import hint
import masks
import math { pi }
import parallel
import vectors { Vec3 }
import ./batch { Batch, Bundle, Marks, lanes, least_of, lesser, sum_of }
import ./mesh { Vector }

// A triangle is only ruled out by this much of a sine, which is several times a lean's error.
const margin = 1e-4

// So many blocks are measured side by side, since each step has to wait for the one before it. A
// surface's strips hold whole groups.
const group_size = 4

// Unit normals and areas, with one triangle in each lane. An empty lane's x is NaN, which is never
// less than anything, and so changes neither part of a Fit.
data Block { x: [F32; lanes], y: [F32; lanes], z: [F32; lanes], area: [F64; lanes] }

const empty_block = Block {
  x: [F32.nan(); lanes],
  y: [F32(0); lanes],
  z: [F32(0); lanes],
  area: [0.0; lanes],
}

// The directions that are at most `radius` from `center`, in a straight line.
pub data Cap { center: Vector, radius: F64 }

// Triangles that have an area. They're kept in strips that each fit a core's cache.
pub type Surface { strips: List<List<Block>> }

// How well a crown would slide along one direction.
pub data Fit {
  overhang: F64,    // the sum of each overhang's angle times its area
  least_lean: F64,  // the lean of the worst triangle
} where overhang >= 0.0  // This rules out a NaN, which no other Fit could beat.

pub fn Cap.holds(self, other: Cap) -> Bool {
  (other.center - @center).length() + other.radius <= @radius
}

// A triangle with no area leaves its lane empty.
inline fn Block.of(bundle: Bundle) -> Block {
  var block = empty_block
  for k in 0..lanes {
    vector = bundle.triangle(k).area_vector()
    area = vector.length()
    normal = (vector * (1.0 / area)).to_f32()
    (block.x[k], block.y[k], block.z[k], block.area[k]) = (normal.x, normal.y, normal.z, area)
  }

  block
}

// Returns the arcsine in radians, for a sine from -0.5 to 0.5. The coefficients are those of
// Cephes.
inline fn small_arcsine(sine: F32, squared: F32) -> F32 {
  var series = squared.mul_add(4.2163199048e-2, 2.4181311049e-2)
  series = series.mul_add(squared, 4.5470025998e-2)
  series = series.mul_add(squared, 7.4953002686e-2)
  series = series.mul_add(squared, 1.6666752422e-1)
  (series * squared).mul_add(sine, sine)
}

inline fn sine_of(x: F32, y: F32, z: F32, direction: Vec3<F32>) -> F32 {
  x.mul_add(direction.x, y.mul_add(direction.y, z * direction.z))
}

// Returns the lean of one lane's normal. Each `if` only chooses a value, so that it vectorizes.
inline fn lean_of(x: F32, y: F32, z: F32, direction: Vec3<F32>) -> F32 {
  sine = sine_of(x, y, z, direction)

  // Near 90 degrees the sine hardly changes, and an F32 of it would be off by 0.03 degrees. There
  // the angle comes from the chord between the normal and the nearer end of the direction.
  back = F32(1).copysign(-sine)
  dx = back.mul_add(direction.x, x)
  dy = back.mul_add(direction.y, y)
  dz = back.mul_add(direction.z, z)
  half_chord_squared = dx.mul_add(dx, dy.mul_add(dy, dz * dz)) * 0.25

  is_small = sine.abs() <= 0.5
  squared = if is_small { sine * sine } else { half_chord_squared }
  half_chord = half_chord_squared.sqrt()
  degrees = small_arcsine(if is_small { sine.abs() } else { half_chord }, squared) * F32(180 / pi)
  from_chord = degrees.mul_add(-2.0, 90.0)
  (if is_small { degrees } else { from_chord }).copysign(sine)
}

// The lean and the area of each triangle of a bundle. One with no area has a lean of NaN.
pub data Measures { lean: [F32; lanes], area: [F64; lanes] }

pub inline fn measure(bundle: Bundle, direction: Vector) -> Measures {
  block = Block.of(bundle)
  along = direction.to_f32()
  var lean = [F32(0); lanes]
  for k in 0..lanes { lean[k] = lean_of(block.x[k], block.y[k], block.z[k], along) }
  Measures { lean, area: block.area }
}

// Returns a sine above which a triangle neither overhangs nor leans less than `least_lean`. It
// relies on the sine of a positive angle being less than its radians.
inline fn cutoff_for(least_lean: F32) -> F32 {
  (if least_lean > 0.0 { least_lean } else { 0.0 }) * F32(pi / 180) + F32(margin)
}

// Gathers triangles into fewer blocks. Each lane fills up by itself, to its own height.
type Packer { blocks: List<Block> = [], heights: [Size; lanes] = [0; lanes] }

// Adds the triangles whose lean from `center` has a sine under `cutoff`.
simd fn Packer.add(edit self, blocks: [Block], center: Vec3<F32>, cutoff: F32) {
  for run in blocks.chunks(64) {
    // Each lane has a bit for each block of the run.
    var kept = [u64(0); lanes], bit: u64 = 1
    for block in run {
      for k in 0..lanes {
        kept[k] |= if sine_of(block.x[k], block.y[k], block.z[k], center) < cutoff {
          bit
        } else {
          0
        }
      }

      bit = bit <<% 1
    }

    var tallest = 0
    for k in 0..lanes { tallest = max(tallest, @heights[k] + kept[k].count_ones()) }
    @blocks.grow_to(tallest.round_up(group_size), empty_block)
    edit packed = @blocks[..]
    for k in 0..lanes {
      var left = kept[k], height = @heights[k]
      while left != 0 {
        block = run[masks.first_set_bit(left)]
        edit to = packed[height]
        (to.x[k], to.y[k], to.z[k], to.area[k]) =
          (block.x[k], block.y[k], block.z[k], block.area[k])
        left = masks.clear_first_set_bit(left)
        height += 1
      }

      @heights[k] = height
    }
  }
}

// Returns a sine at the cap's center, above which a triangle doesn't matter anywhere in the cap.
// `known_lean` is that of any one of the surface's triangles there, or else 90. The less it is, the
// more are ruled out. The center has to be a unit vector.
fn Cap.cutoff(self, known_lean: F64) -> F32 {
  most_known_sine = known_lean.to_radians().sin() + @radius
  F32(max(most_known_sine, 0.0) + @radius + margin)
}

// What matters in a cap, of one run of a surface's triangles.
pub type Strip {
  center: Vec3<F32>,
  cutoff: F32,
  packer: Packer = Packer {},
  pub readonly size: Size = 0,  // how many triangles had an area, whether they matter or not
}

pub fn Strip.new(cap: Cap, known_lean: F64, most_triangles: Size) -> Strip {
  var strip = Strip { center: cap.center.to_f32(), cutoff: cap.cutoff(known_lean) }
  strip.packer.blocks.reserve(most_triangles.ceil_div(lanes))
  strip
}

// Fills in a block for each bundle, and a bit for each triangle that has an area and isn't left
// out.
simd fn blocks_of(batch: Batch, left_out: Marks, edit blocks: [Block], edit wanted: [u16]) {
  for b, bundle in batch.bundles {
    if left_out.bits[b] == 0xffff { continue }
    block = Block.of(bundle)
    wanted[b] = masks.bitmask_x16(k => block.area[k] > 0.0) & ~left_out.bits[b]
    blocks[b] = block
  }
}

// Deals out the batch's triangles to the lanes in turn, but for those that are `left_out`.
pub fn Strip.add(edit self, batch: Batch, left_out: Marks) {
  // The triangles move down in place, from the second block on.
  var blocks = List.filled(batch.bundles.size + 1, empty_block)
  var wanted = List.filled(batch.bundles.size, u16(0))
  blocks_of(batch, left_out, edit blocks[1..], edit wanted)
  start = @size % lanes
  var at: Size = start
  for b, bits in wanted {
    var left = u64(bits)
    while left != 0 {
      k = masks.first_set_bit(left) % lanes
      (x, y, z, area) =
        (blocks[b + 1].x[k], blocks[b + 1].y[k], blocks[b + 1].z[k], blocks[b + 1].area[k])
      edit to = blocks[at / lanes]
      lane = at % lanes
      (to.x[lane], to.y[lane], to.z[lane], to.area[lane]) = (x, y, z, area)
      left = masks.clear_first_set_bit(left)
      at += 1
    }
  }

  blocks[at / lanes].x[at % lanes..].fill(F32.nan())
  @size += at - start
  @packer.add(blocks[..at.ceil_div(lanes)], @center, @cutoff)
}

simd fn turn_lanes(edit blocks: [Block], by_lanes: batch.Lane) {
  for edit block in blocks {
    before = copy block
    for k in 0..lanes {
      from = (k + lanes - by_lanes) & (lanes - 1)
      (block.x[k], block.y[k], block.z[k]) = (before.x[from], before.y[from], before.z[from])
    }

    for k in 0..lanes {
      block.area[k] = before.area[(k + lanes - by_lanes) & (lanes - 1)]
    }
  }
}

// Turns each strip's lanes, so that the dealing goes on where the last strip left off.
pub fn Surface.join(take parts: List<Strip>) -> Surface {
  var strips = List<List<Block>>(), turns = List<batch.Lane>(), size: Size = 0
  for part in take parts {
    turns.push(size % lanes)
    size += part.size
    strips.push(take part.packer.blocks)
  }

  strips.parallel_each((i, edit blocks) => turn_lanes(edit blocks, turns[i]))
  Surface { strips }
}

// Returns a part of the surface that has the same Fit as the whole for each direction in `cap`.
pub fn Surface.within(self, cap: Cap, known_lean: F64) -> Surface {
  cutoff = cap.cutoff(known_lean)
  runs = @strips.chunks(max(@strips.size / 8, 1)).list()
  strips = parallel.map(runs, run => {
    var packer = Packer {}
    for blocks in run { packer.add(blocks, cap.center.to_f32(), cutoff) }
    take packer.blocks
  })

  Surface { strips }
}

// A Fit that's being added up, lane by lane.
data Tally {
  along: Vec3<F32>,
  leans_by_area: [F64; lanes] = [0.0; lanes],  // of the overhangs, and so never positive
  least_lean: [F32; lanes] = [F32(90); lanes],
}

// This is the same as `lean_of` up to a sine of 0.5. Above that it's too small, but over 29
// degrees.
inline fn gentle_lean(sine: F32) -> F32 { small_arcsine(sine, sine * sine) * F32(180 / pi) }

// Is `lean_of` for a sine under -0.5, and otherwise `gentle_lean`.
inline fn steep_lean(x: F32, y: F32, z: F32, direction: Vec3<F32>, sine: F32) -> F32 {
  (dx, dy, dz) = (x + direction.x, y + direction.y, z + direction.z)
  half_chord_squared = dx.mul_add(dx, dy.mul_add(dy, dz * dz)) * 0.25
  half_chord = half_chord_squared.sqrt()
  is_steep = sine < -0.5
  squared = if is_steep { half_chord_squared } else { sine * sine }
  degrees = small_arcsine(if is_steep { half_chord } else { sine }, squared) * F32(180 / pi)
  from_chord = degrees.mul_add(2.0, -90.0)
  if is_steep { from_chord } else { degrees }
}

simd fn Tally.add(edit self, blocks: [Block]) {
  along = @along
  var total = @leans_by_area, least = @least_lean, cutoff = [F32(0); lanes]
  for k in 0..lanes { cutoff[k] = cutoff_for(least[k]) }
  for first in 0..blocks.size by group_size {
    group = blocks[first..][..group_size]
    var sine = [[F32(0); lanes]; group_size], lowest = [F32(1); lanes]
    for g in 0..group_size {
      for k in 0..lanes {
        sine[g][k] = sine_of(group[g].x[k], group[g].y[k], group[g].z[k], along)
        lowest[k] = lesser(sine[g][k], lowest[k])
      }
    }

    if masks.bitmask_x16(k => lowest[k] < cutoff[k]) == 0 { continue }
    var lean = [[F32(0); lanes]; group_size]
    if masks.bitmask_x16(k => lowest[k] < -0.5) == 0 {
      for k in 0..lanes {
        for g in 0..group_size { lean[g][k] = gentle_lean(sine[g][k]) }
      }
    } else {
      for k in 0..lanes {
        for g in 0..group_size {
          lean[g][k] = steep_lean(group[g].x[k], group[g].y[k], group[g].z[k], along, sine[g][k])
        }
      }
    }

    for g in 0..group_size {
      var under = [F32(0); lanes]
      for k in 0..lanes {
        (least[k], under[k]) = (lesser(lean[g][k], least[k]), lesser(lean[g][k], 0.0))
      }

      for k in 0..lanes { total[k] = F64(under[k]).mul_add(group[g].area[k], total[k]) }
    }
  }

  (@leans_by_area, @least_lean) = (total, least)
}

simd fn Surface.least_lean(self, along: Vec3<F32>) -> F32 {
  var least = [F32(90); lanes]
  for blocks in @strips {
    for block in blocks {
      for k in 0..lanes {
        least[k] = lesser(lean_of(block.x[k], block.y[k], block.z[k], along), least[k])
      }
    }
  }

  least_of(least)
}

fn Surface.fit_of(self, tally: Tally) -> Fit {
  var overhang = 0.0
  for part in tally.leans_by_area { overhang -= part }

  // Only a surface with no walls has a least lean that `gentle_lean` may have got wrong.
  least = least_of(tally.least_lean)
  Fit { overhang, least_lean: F64(if least < 29.0 { least } else { @least_lean(tally.along) }) }
}

// Takes one strip at a time, so that it stays in the cache for every direction.
fn Surface.few_fits(self, directions: [Vector]) -> List<Fit> {
  var tallies = directions.map(direction => Tally { along: direction.to_f32() })
  for blocks in @strips {
    for edit tally in tallies { tally.add(blocks) }
  }

  tallies.map(tally => @fit_of(tally))
}

pub fn Surface.fit(self, direction: Vector) -> Fit { @few_fits([direction])[0] }

pub fn Surface.fits(self, directions: [Vector]) -> List<Fit> {
  shares = directions.chunks(max(directions.size.ceil_div(4), 1)).list()
  parallel.map(shares, share => @few_fits(share)).flatten()
}

// A measure of one direction that takes each lean's sine for its angle.
data Rough { sines_by_area: F64 = 0.0, least_sine: F32 = 1.0 }

// So many directions share each load of a block.
const rough_group = 4

// A run of so many blocks stays in the nearest cache, and an F32 can add it up.
const rough_run = 96

// Counting less of a vast area keeps a sum finite, and only makes it more hopeful.
simd fn round_areas(run: [Block], edit areas: [[F32; lanes]]) {
  hint.no_inline()
  for b, block in run {
    var row = [F32(0); lanes]
    for k in 0..lanes { row[k] = lesser(F32(block.area[k]), 1e9) }
    areas[b] = row
  }
}

// A Rough for each direction of a group, lane by lane.
data RoughRows { total: [[F32; lanes]; rough_group], least: [[F32; lanes]; rough_group] }

// Adding up the lanes here would cost this function its version for AVX-512.
simd fn rough_rows(
  run: [Block],
  areas: [[F32; lanes]],
  group: [Vec3<F32>; rough_group],
) -> RoughRows {
  require areas.size >= run.size

  hint.no_inline()
  var total = [[F32(0); lanes]; rough_group], least = [[F32(1); lanes]; rough_group]
  for b, block in run {
    for d in 0..rough_group {
      for k in 0..lanes {
        sine = sine_of(block.x[k], block.y[k], block.z[k], group[d])
        total[d][k] = lesser(sine, 0.0).mul_add(areas[b][k], total[d][k])
        least[d][k] = lesser(sine, least[d][k])
      }
    }
  }

  RoughRows { total, least }
}

simd fn rough_measures(blocks: [Block], groups: [[Vec3<F32>; rough_group]]) -> List<Rough> {
  var roughs = List.filled(groups.size * rough_group, Rough {})
  var areas = List.filled(rough_run, [F32(0); lanes])
  for run in blocks.chunks(rough_run) {
    round_areas(run, edit areas)
    for g, group in groups {
      rows = rough_rows(run, areas, group)
      for d in 0..rough_group {
        rough = Rough {
          sines_by_area: F64(sum_of(rows.total[d])),
          least_sine: least_of(rows.least[d]),
        }

        roughs[g * rough_group + d].add(rough)
      }
    }
  }

  roughs
}

inline fn Rough.add(edit self, other: Rough) {
  @sines_by_area += other.sines_by_area
  @least_sine = lesser(other.least_sine, @least_sine)
}

// Returns a Fit for each direction that's at least as good as its true one, in both parts, and a
// third of the work. That's because a sine is never larger than its angle.
pub fn Surface.hopeful_fits(self, directions: [Vector]) -> List<Fit> {
  groups = directions.chunks(rough_group).map(few => {
    var group = [few[0].to_f32(); rough_group]
    for d, direction in few { group[d] = direction.to_f32() }
    group
  })

  parts = parallel.map(@strips, blocks => rough_measures(blocks, groups))
  List.filled_by(directions.size, i => {
    var rough = Rough {}
    for part in parts { rough.add(part[i]) }

    // The sum may have been rounded up, by a share of itself or by F32's least steps.
    Fit {
      overhang: max(-rough.sines_by_area.to_degrees() * (1.0 - 2e-5) - 1e-20, 0.0),
      least_lean: min(F64(rough.least_sine) + margin, 1.0).asin().to_degrees(),
    }
  })
}
