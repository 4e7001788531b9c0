// A run of a mesh's triangles, laid out for SIMD.
import vectors { vec3 }
import ./mesh { Point, Triangle, load_point }

pub const lanes = 16

// How many triangles are worked on at once. So few stay in a core's nearest caches.
pub const batch_size = 1024

pub type Lane = Int where 0 <= it < lanes

// One triangle in each lane, with a row for each coordinate of each corner.
pub data Bundle { rows: [[F32; lanes]; 9] }

// The last bundle's spare lanes hold triangles with no area.
pub type Batch { pub readonly bundles: List<Bundle>, pub readonly size: Size }
  claim @size <= @bundles.size * lanes < @size + lanes

// A yes or no for each triangle of a run, with a bit for each lane of each bundle.
pub data Marks { bits: List<u16> = [] }

// Returns `b` if either is NaN, which takes one instruction where `min` takes several.
pub inline fn lesser(a: F32, b: F32) -> F32 {
  if a < b { a } else { b }
}

pub inline fn least_of(row: [F32; lanes]) -> F32 {
  var eight = [F32(0); 8], four = [F32(0); 4]
  for k in 0..8 { eight[k] = lesser(row[k], row[k + 8]) }
  for k in 0..4 { four[k] = lesser(eight[k], eight[k + 4]) }
  lesser(lesser(four[0], four[2]), lesser(four[1], four[3]))
}

pub inline fn sum_of(row: [F32; lanes]) -> F32 {
  var eight = [F32(0); 8], four = [F32(0); 4]
  for k in 0..8 { eight[k] = row[k] + row[k + 8] }
  for k in 0..4 { four[k] = eight[k] + eight[k + 4] }
  (four[0] + four[2]) + (four[1] + four[3])
}

pub inline fn Marks.has(self, i: Size) -> Bool { (@bits[i / lanes] >> (i % lanes)) & 1 == 1 }

// Is `has`, for any number.
pub spec fn Marks.is_set(self, i: Int) -> Bool {
  0 <= i < @bits.size * lanes and has_bit(@bits[i / lanes], i % lanes)
}

pub spec fn Marks.unmarked(self, triangles: [Triangle]) -> [Triangle] {
  last = triangles.last() else return []
  earlier = @unmarked(triangles[..triangles.size - 1])
  if @is_set(triangles.size - 1) { earlier } else { earlier + [last] }
}

pub inline fn Marks.add(edit self, i: Size, is_marked: Bool) {
  claim @bits.size == old @bits.size
  claim every j in 0..@bits.size * lanes {
    @is_set(j) == ((old self).is_set(j) or (j == i and is_marked))
  }

  @bits[i / lanes] |= u16(is_marked) << (i % lanes)
}

pub fn Marks.extend(edit self, more: Marks) {
  claim @bits.size == old @bits.size + more.bits.size
  claim every i in 0..@bits.size * lanes {
    @is_set(i)
      == if i < old @bits.size * lanes {
        (old self).is_set(i)
      } else {
        more.is_set(i - old @bits.size * lanes)
      }
  }

  @bits.extend(more.bits)
}

// Returns the marks of the run of `size` triangles that starts at `first`.
pub fn Marks.part(self, first: Size, size: Size) -> Marks {
  require first % lanes == 0
  claim every i in 0..size { result.is_set(i) == @is_set(first + i) }

  Marks { bits: copy @bits[first / lanes..][..size.ceil_div(lanes)] }
}

pub inline fn Bundle.corner(self, corner: Int, k: Lane) -> Point {
  require 0 <= corner < 3

  vec3(@rows[3 * corner][k], @rows[3 * corner + 1][k], @rows[3 * corner + 2][k])
}

pub inline fn Bundle.triangle(self, k: Lane) -> Triangle {
  Triangle { a: @corner(0, k), b: @corner(1, k), c: @corner(2, k) }
}

inline fn Bundle.put(edit self, k: Lane, triangle: Triangle) {
  (@rows[0][k], @rows[1][k], @rows[2][k]) = (triangle.a.x, triangle.a.y, triangle.a.z)
  (@rows[3][k], @rows[4][k], @rows[5][k]) = (triangle.b.x, triangle.b.y, triangle.b.z)
  (@rows[6][k], @rows[7][k], @rows[8][k]) = (triangle.c.x, triangle.c.y, triangle.c.z)
}

// Returns the rows as columns. Each round zips the first half of the rows with the second.
pub inline fn transposed<T: Plain>(rows: [[T; lanes]; lanes]) -> [[T; lanes]; lanes] {
  zipped(zipped(zipped(zipped(rows))))
}

inline fn zipped<T: Plain>(rows: [[T; lanes]; lanes]) -> [[T; lanes]; lanes] {
  var out = rows
  for r in 0..lanes {
    for k in 0..lanes {
      from = r % 2 * 8 + k / 2
      out[r][k] = if k % 2 == 0 { rows[r / 2][from] } else { rows[r / 2 + 8][from] }
    }
  }

  out
}

fn empty_bundles(triangles: Size) -> List<Bundle> {
  List.filled(triangles.ceil_div(lanes), Bundle { rows: [[F32(0); lanes]; 9] })
}

pub inline fn Batch.filled_by(size: Size, triangle_at: fn(Size) -> Triangle) -> Batch {
  var bundles = empty_bundles(size)
  for i in 0..size { bundles[i / lanes].put(i % lanes, triangle_at(i)) }
  Batch { bundles, size }
}

// Takes a triangle from each record, which has its corners as nine little-endian floats at
// `offset`.
pub fn Batch.of_records(records: [u8], record_size: Size, offset: Size) -> Batch {
  require record_size <= 4 * lanes

  size = records.size / record_size
  var bundles = empty_bundles(size)

  // A whole row is loaded for each triangle, which those at the very end have no room for.
  whole = max(records.size - offset - 4 * lanes + record_size, 0) / record_size / lanes
  load_bundles(edit bundles[..whole], records, record_size, offset)
  for i in whole * lanes..size {
    corners = records[i * record_size + offset..]
    (a, b, c) = (load_point(corners, 0), load_point(corners, 12), load_point(corners, 24))
    bundles[i / lanes].put(i % lanes, Triangle { a, b, c })
  }

  Batch { bundles, size }
}

simd fn load_bundles(edit bundles: [Bundle], records: [u8], record_size: Size, offset: Size) {
  for b, edit bundle in bundles {
    var triangles = [[F32(0); lanes]; lanes]
    for t in 0..lanes {
      row = records[(b * lanes + t) * record_size + offset..][..4 * lanes]
      for k in 0..lanes { triangles[t][k] = F32.from_bits(row.load_le32(4 * k)) }
    }

    columns = transposed(triangles)
    for r in 0..9 { bundle.rows[r] = columns[r] }
  }
}

pub fn Batch.of(triangles: [Triangle]) -> Batch {
  Batch.filled_by(triangles.size, i => triangles[i])
}

pub inline fn Batch.triangle(self, i: Size) -> Triangle { @bundles[i / lanes].triangle(i % lanes) }

pub spec fn Batch.triangles(self) -> [Triangle] {
  opaque

  claim result.size == @size
  claim every i in 0..@size {
    identical(result[i], @bundles[i / lanes].triangle(i % lanes))
  }

  range_list(0, @size).map(i => @bundles[i / lanes].triangle(i % lanes))
}

pub simd fn Batch.is_finite(self) -> Bool {
  // Zero times anything else is NaN.
  var zeros = [F32(0); lanes]
  for bundle in @bundles {
    for k in 0..lanes {
      var zero = F32(0)
      for row in 0..9 { zero = bundle.rows[row][k].mul_add(0.0, zero) }
      zeros[k] += zero
    }
  }

  zeros.all(zero => zero == 0.0)
}

// Returns a bit for each lane that comes before lane `end`, which may be out of range.
pub inline fn lanes_before(end: Int) -> u16 {
  claim every k in 0..lanes { has_bit(result, k) == (k < end) }

  u16((1 << end.clamp(0, lanes)) - 1)
}

// Returns a bit for each lane of a bundle that holds one of the batch's triangles.
pub inline fn Batch.used_lanes(self, bundle: Size) -> u16 { lanes_before(@size - bundle * lanes) }

test "a batch holds its triangles in order" (triangles: List<Triangle>) {
  finite = triangles.filter(each => each.corners().all(corner => corner.is_finite()))
  batch = Batch.of(finite)
  expect List.filled_by(batch.size, i => batch.triangle(i)) == finite
}
