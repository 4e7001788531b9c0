// A whole mesh in which corners at equal coordinates are one vertex, whatever its file said.
import cores
import ./batch { Batch, batch_size }
import ./indexed { Face }
import ./mesh { Point, Triangle }
import ./mesh_file { Mesh }
import ./tiling { spans_of }

const corners_ahead = 24  // How far ahead a slot is fetched into the cache.
const free_slot = u32.max_value()

// The faces are the mesh's triangles, in their order.
pub type Welded { pub readonly points: List<Point> = [], pub readonly faces: List<Face> = [] }

pub inline fn Welded.triangle(self, index: Size) -> Triangle {
  face = @faces[index]
  Triangle { a: @points[face[0]], b: @points[face[1]], c: @points[face[2]] }
}

data Corner { point: Point, hash: u32 }

inline fn Corner.new(given: Point) -> Corner {
  point = given + Point.zero()  // This turns -0 into 0.
  across = ((u64(point.x.bits()) << 32) | u64(point.y.bits())) *% 0x9e37_79b9_7f4a_7c15
  mixed = (across ^ (across >> 29) ^ u64(point.z.bits())) *% 0xbf58_476d_1ce4_e5b9
  Corner { point, hash: u32(mixed >> 32) }
}

fn corners_of(triangles: Batch) -> List<Corner> {
  var corners = List<Corner>()
  corners.reserve(3 * triangles.size)
  for i in 0..triangles.size {
    Triangle { a, b, c } = triangles.triangle(i)
    corners.extend([Corner(a), Corner(b), Corner(c)])
  }

  corners
}

// `slots` is a hash table of the vertices' numbers, which takes far less memory than a Map.
type Welder { welded: Welded, slots: List<u32> }

// A mesh usually has half as many vertices as triangles.
fn Welder.new(triangles: Size) -> Welder {
  var welded = Welded {}
  welded.faces.reserve(triangles)
  welded.points.reserve(triangles)
  Welder { welded, slots: List.filled(triangles + triangles / 2, free_slot) }
}

inline fn Welder.first_slot(self, corner: Corner) -> Size {
  Size((u64(corner.hash) * u64(@slots.size)) >> 32)
}

// Returns the slot that has the corner's vertex, or else the free one where it belongs.
inline fn Welder.slot_of(self, corner: Corner) -> Size {
  var at = @first_slot(corner)
  while @slots[at] != free_slot and @welded.points[@slots[at]] != corner.point {
    at = if at + 1 < @slots.size { at + 1 } else { 0 }
  }

  at
}

// Keeps the table at most half full, with so many more vertices.
fn Welder.make_room(edit self, more: Size) {
  needed = 2 * (@welded.points.size + more)
  if needed <= @slots.size { return }
  @slots = List.filled(2 * needed, free_slot)
  for vertex in 0..@welded.points.size {
    at = @slot_of(Corner(@welded.points[vertex]))
    @slots[at] = u32(vertex)
  }
}

inline fn Welder.vertex_of(edit self, corners: [Corner], i: Size) -> u32 {
  if corners.get(i + corners_ahead) is some(later) { @slots.prefetch(@first_slot(later)) }
  at = @slot_of(corners[i])
  if @slots[at] == free_slot {
    @slots[at] = u32(@welded.points.size)
    @welded.points.push(corners[i].point)
  }

  @slots[at]
}

fn Welder.add(edit self, corners: [Corner]) {
  @make_room(corners.size)
  for i in 0..corners.size by 3 {
    a = @vertex_of(corners, i)
    b = @vertex_of(corners, i + 1)
    c = @vertex_of(corners, i + 2)
    @welded.faces.push([a, b, c])
  }
}

pub fn Welded.of(tooth: Mesh) -> Frozen<Welded> {
  welder = cores.fold(
    spans_of(tooth.size, 2 * batch_size),
    :in_order,
    Welder(tooth.size),
    span => corners_of(tooth.batch(span.start, span.size())),
    (edit so_far, take corners) => so_far.add(corners),
  )

  Frozen.of(take welder.welded)
}

test "it has the same triangles, and each point once" (steps: List<[i8; 9]>, copies: u8) {
  few = steps.map(step => {
    numbers = step.map(n => F32(n % 3).copysign(F32(n)))  // Some are -0.
    Triangle {
      a: mesh.point_at(numbers, 0),
      b: mesh.point_at(numbers, 3),
      c: mesh.point_at(numbers, 6),
    }
  })

  triangles = few.flat_map(triangle => List.filled(Int(copies), triangle))
  welded = Welded.of(Mesh.of(triangles))
  expect List.filled_by(welded.faces.size, i => welded.triangle(i)) == triangles
  expect welded.points.all(point => welded.points.count(other => other == point) == 1)
}
