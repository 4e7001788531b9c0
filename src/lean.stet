// Measures the lean of many triangles at once, with SIMD.
//
// A direction is a unit vector along which the crown comes off. A triangle's lean is its angle to
// that direction, in degrees: 0 for a parallel wall, 90 for a surface that faces the crown, and
// negative for an overhang.
//
// Only a triangle that overhangs, or has the least lean, affects a direction's Fit. A lean's sine
// changes by no more than the direction moves, so measuring one direction rules out most triangles
// for all those near it. The rest keep their lanes and their order, and so each Fit is the same, to
// the last bit, as if nothing had been ruled out.
import masks
import math { pi }
import parallel
import vectors { Vec3 }
import ./batch { Batch, Bundle, Marks, lanes }
import ./mesh { Vector }

// A triangle is only ruled out by this much of a sine, which is several times a lean's error.
const margin = 1e-4

// More directions than this are split into clusters, which each rule out triangles for themselves.
const max_cluster = 48

// Unit normals and areas, with one triangle in each lane. An empty lane's x is NaN, which is never
// less than anything, and so changes neither part of a Fit.
data Block { x: [F32; lanes], y: [F32; lanes], z: [F32; lanes], area: [F64; lanes] }

const empty_block = Block {
  x: [F32.nan(); lanes],
  y: [F32(0); lanes],
  z: [F32(0); lanes],
  area: [0.0; lanes],
}

// The directions that are at most `radius` from `center`, in a straight line.
pub data Cap { center: Vector, radius: F64 }

// Triangles that have an area. They're kept in strips that each fit a core's cache.
pub type Surface { strips: List<List<Block>> }

// How well a crown would slide along one direction.
pub data Fit {
  overhang: F64,    // the sum of each overhang's angle times its area
  least_lean: F64,  // the lean of the worst triangle
} where overhang >= 0.0  // This rules out a NaN, which no other Fit could beat.

fn Cap.around(center: Vector, directions: [Vector]) -> Cap {
  var squared = 0.0
  for direction in directions {
    squared = max(squared, (direction - center).length_squared())
  }

  Cap { center, radius: squared.sqrt() }
}

pub fn Cap.holds(self, other: Cap) -> Bool {
  (other.center - @center).length() + other.radius <= @radius
}

// A triangle with no area leaves its lane empty.
inline fn Block.of(bundle: Bundle) -> Block {
  var block = empty_block
  for k in 0..lanes {
    vector = bundle.triangle(k).area_vector()
    area = vector.length()
    normal = (vector * (1.0 / area)).to_f32()
    (block.x[k], block.y[k], block.z[k], block.area[k]) = (normal.x, normal.y, normal.z, area)
  }

  block
}

// Returns the arcsine in radians, for a sine from -0.5 to 0.5. The coefficients are those of
// Cephes.
inline fn small_arcsine(sine: F32, squared: F32) -> F32 {
  var series = squared.mul_add(4.2163199048e-2, 2.4181311049e-2)
  series = series.mul_add(squared, 4.5470025998e-2)
  series = series.mul_add(squared, 7.4953002686e-2)
  series = series.mul_add(squared, 1.6666752422e-1)
  (series * squared).mul_add(sine, sine)
}

inline fn sine_of(x: F32, y: F32, z: F32, direction: Vec3<F32>) -> F32 {
  x.mul_add(direction.x, y.mul_add(direction.y, z * direction.z))
}

// Returns the lean of one lane's normal. Each `if` only chooses a value, so that it vectorizes.
inline fn lean_of(x: F32, y: F32, z: F32, direction: Vec3<F32>) -> F32 {
  sine = sine_of(x, y, z, direction)

  // Near 90 degrees the sine hardly changes, and an F32 of it would be off by 0.03 degrees. There
  // the angle comes from the chord between the normal and the nearer end of the direction.
  back = F32(1).copysign(-sine)
  dx = back.mul_add(direction.x, x)
  dy = back.mul_add(direction.y, y)
  dz = back.mul_add(direction.z, z)
  half_chord_squared = dx.mul_add(dx, dy.mul_add(dy, dz * dz)) * 0.25

  is_small = sine.abs() <= 0.5
  squared = if is_small { sine * sine } else { half_chord_squared }
  half_chord = half_chord_squared.sqrt()
  degrees = small_arcsine(if is_small { sine.abs() } else { half_chord }, squared) * F32(180 / pi)
  from_chord = degrees.mul_add(-2.0, 90.0)
  (if is_small { degrees } else { from_chord }).copysign(sine)
}

// The lean and the area of each triangle of a bundle. One with no area has a lean of NaN.
pub data Measures { lean: [F32; lanes], area: [F64; lanes] }

pub inline fn measure(bundle: Bundle, direction: Vector) -> Measures {
  block = Block.of(bundle)
  along = direction.to_f32()
  var lean = [F32(0); lanes]
  for k in 0..lanes { lean[k] = lean_of(block.x[k], block.y[k], block.z[k], along) }
  Measures { lean, area: block.area }
}

// Returns a sine above which a triangle neither overhangs nor leans less than `least_lean`. It
// relies on the sine of a positive angle being less than its radians.
inline fn cutoff_for(least_lean: F64) -> F64 { max(least_lean, 0.0) * (pi / 180) + margin }

// Gathers triangles into fewer blocks. Each lane fills up by itself, to its own height.
type Packer { blocks: List<Block> = [], heights: [Size; lanes] = [0; lanes] }

// Adds the triangles whose lean from `center` has a sine under `cutoff`.
simd fn Packer.add(edit self, blocks: [Block], center: Vec3<F32>, cutoff: F32) {
  for run in blocks.chunks(64) {
    // Each lane has a bit for each block of the run.
    var kept = [u64(0); lanes], bit: u64 = 1
    for block in run {
      for k in 0..lanes {
        kept[k] |= if sine_of(block.x[k], block.y[k], block.z[k], center) < cutoff {
          bit
        } else {
          0
        }
      }

      bit = bit <<% 1
    }

    var tallest = 0
    for k in 0..lanes { tallest = max(tallest, @heights[k] + kept[k].count_ones()) }
    @blocks.grow_to(tallest, empty_block)
    edit packed = @blocks[..]
    for k in 0..lanes {
      var left = kept[k], height = @heights[k]
      while left != 0 {
        block = run[masks.first_set_bit(left)]
        edit to = packed[height]
        (to.x[k], to.y[k], to.z[k], to.area[k]) =
          (block.x[k], block.y[k], block.z[k], block.area[k])
        left = masks.clear_first_set_bit(left)
        height += 1
      }

      @heights[k] = height
    }
  }
}

fn Packer.clear(edit self) {
  @blocks.clear()
  @heights = [0; lanes]
}

// Returns a sine at the cap's center, above which a triangle doesn't matter anywhere in the cap.
// `known_lean` is that of any one of the surface's triangles there, or else 90. The less it is, the
// more are ruled out. The center has to be a unit vector.
fn Cap.cutoff(self, known_lean: F64) -> F32 {
  most_known_sine = known_lean.to_radians().sin() + @radius
  F32(max(most_known_sine, 0.0) + @radius + margin)
}

// What matters in a cap, of one run of a surface's triangles.
pub type Strip {
  center: Vec3<F32>,
  cutoff: F32,
  packer: Packer = Packer {},
  pub readonly size: Size = 0,  // how many triangles had an area, whether they matter or not
}

pub fn Strip.new(cap: Cap, known_lean: F64, most_triangles: Size) -> Strip {
  var strip = Strip { center: cap.center.to_f32(), cutoff: cap.cutoff(known_lean) }
  strip.packer.blocks.reserve(most_triangles.ceil_div(lanes))
  strip
}

// Deals out the batch's triangles to the lanes in turn, but for those that are `left_out`.
pub simd fn Strip.add(edit self, batch: Batch, left_out: Marks) {
  var blocks = List.filled(batch.bundles.size + 2, empty_block)
  start = @size % lanes
  var at: Size = start
  for b, bundle in batch.bundles {
    if left_out.bits[b] == 0xffff { continue }
    block = Block.of(bundle)
    wanted = masks.bitmask_x16(k => block.area[k] > 0.0) & ~left_out.bits[b]

    // Every lane is stored, and the next one overwrites it unless it's wanted.
    for k in 0..lanes {
      edit to = blocks[at / lanes]
      lane = at % lanes
      (to.x[lane], to.y[lane], to.z[lane], to.area[lane]) =
        (block.x[k], block.y[k], block.z[k], block.area[k])
      at += Int((wanted >> k) & 1)
    }
  }

  blocks[at / lanes].x[at % lanes] = F32.nan()
  @size += at - start
  @packer.add(blocks[..at.ceil_div(lanes)], @center, @cutoff)
}

simd fn turn_lanes(edit blocks: [Block], by_lanes: batch.Lane) {
  for edit block in blocks {
    before = copy block
    for k in 0..lanes {
      from = (k + lanes - by_lanes) & (lanes - 1)
      (block.x[k], block.y[k], block.z[k]) = (before.x[from], before.y[from], before.z[from])
    }

    for k in 0..lanes {
      block.area[k] = before.area[(k + lanes - by_lanes) & (lanes - 1)]
    }
  }
}

// Turns each strip's lanes, so that the dealing goes on where the last strip left off.
pub fn Surface.join(take parts: List<Strip>) -> Surface {
  var strips = List<List<Block>>(), turns = List<batch.Lane>(), size: Size = 0
  for part in take parts {
    turns.push(size % lanes)
    size += part.size
    strips.push(take part.packer.blocks)
  }

  strips.parallel_each((i, edit blocks) => turn_lanes(edit blocks, turns[i]))
  Surface { strips }
}

// Returns a part of the surface that has the same Fit as the whole for each direction in `cap`.
pub fn Surface.within(self, cap: Cap, known_lean: F64) -> Surface {
  cutoff = cap.cutoff(known_lean)
  runs = @strips.chunks(max(@strips.size / 8, 1)).list()
  strips = parallel.map(runs, run => {
    var packer = Packer {}
    packer.blocks.reserve(run.sum(blocks => blocks.size))
    for blocks in run { packer.add(blocks, cap.center.to_f32(), cutoff) }
    take packer.blocks
  })

  Surface { strips }
}

// A Fit that's being added up.
data Tally { along: Vec3<F32>, overhang: [F64; lanes] = [0.0; lanes], least_lean: F32 = 90.0 }

simd fn Tally.add(edit self, blocks: [Block]) {
  along = @along
  cutoff = F32(cutoff_for(F64(@least_lean)))

  // The short formula is exact up to a sine of 0.5, and gives at least 30 degrees for any above it.
  short_from = if cutoff <= 0.5 { F32(-0.5) } else { F32(2) }
  var overhang = @overhang, least = [@least_lean; lanes]
  for block in blocks {
    var sine = [F32(0); lanes], lean = [F32(0); lanes], depth = [F32(0); lanes]
    for k in 0..lanes { sine[k] = sine_of(block.x[k], block.y[k], block.z[k], along) }
    if masks.bitmask_x16(k => sine[k] < cutoff) == 0 { continue }

    if masks.bitmask_x16(k => sine[k] < short_from) == 0 {
      for k in 0..lanes {
        lean[k] = small_arcsine(sine[k], sine[k] * sine[k]) * F32(180 / pi)
      }
    } else {
      for k in 0..lanes { lean[k] = lean_of(block.x[k], block.y[k], block.z[k], along) }
    }

    for k in 0..lanes {
      least[k] = if lean[k] < least[k] { lean[k] } else { least[k] }
      depth[k] = if lean[k] < 0.0 { -lean[k] } else { 0.0 }
    }

    for k in 0..lanes {
      overhang[k] = F64(depth[k]).mul_add(block.area[k], overhang[k])
    }
  }

  @overhang = overhang
  for lean in least {
    @least_lean = if lean < @least_lean { lean } else { @least_lean }
  }
}

fn Tally.fit(self) -> Fit {
  var overhang = 0.0
  for part in @overhang { overhang += part }
  Fit { overhang, least_lean: F64(@least_lean) }
}

pub fn Surface.fit(self, direction: Vector) -> Fit {
  var tally = Tally { along: direction.to_f32() }
  for blocks in @strips { tally.add(blocks) }
  tally.fit()
}

// Narrows one strip at a time, so that what's left of it stays in the cache for every direction.
fn Surface.cluster_fits(self, directions: [Vector]) -> List<Fit> {
  (low, high) = bounds(directions)
  cap = Cap.around((low + high) * 0.5, directions)
  var tallies = directions.map(direction => Tally { along: direction.to_f32() }), packer = Packer {}
  for blocks in @strips {
    var least_lean = F32(0)
    for tally in tallies { least_lean = max(least_lean, tally.least_lean) }
    packer.clear()
    packer.add(blocks, cap.center.to_f32(), F32(cutoff_for(F64(least_lean)) + cap.radius))
    for edit tally in tallies { tally.add(packer.blocks) }
  }

  tallies.map(tally => tally.fit())
}

fn bounds(directions: [Vector]) -> (Vector, Vector) {
  var low = directions[0], high = directions[0]
  for direction in directions { (low, high) = (low.min(direction), high.max(direction)) }
  (low, high)
}

// Halves the directions at `indexes` across their widest side, until each part is small.
fn clusters(directions: [Vector], take indexes: List<Int>) -> List<List<Int>> {
  if indexes.size <= max_cluster { return [indexes] }
  (low, high) = bounds(indexes.map(i => directions[i]))
  widest = (high - low).dominant_axis()
  middle = (low + high).component(widest) * 0.5
  lower = indexes.filter(i => directions[i].component(widest) < middle)
  upper = indexes.filter(i => not (directions[i].component(widest) < middle))
  if lower.is_empty() or upper.is_empty() { return [indexes] }
  clusters(directions, lower) + clusters(directions, upper)
}

pub fn Surface.fits(self, directions: [Vector]) -> List<Fit> {
  if directions.size <= max_cluster { return parallel.map(directions, each => @fit(each)) }

  parts = clusters(directions, List.filled_by(directions.size, i => i))
  var fits = List.filled(directions.size, Fit { overhang: 0.0, least_lean: 90.0 })
  for p, found in parallel.map(parts, part => @cluster_fits(part.map(i => directions[i]))) {
    for i, fit in found { fits[parts[p][i]] = fit }
  }

  fits
}
