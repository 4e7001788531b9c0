import vectors { vec3 }
import ./mesh { Point, Triangle }
import ./mesh_file { Mesh }

fn point(n: u8) -> Point { vec3(F32(n % 5), F32(n % 5 * (n % 5)), 0) }

fn welded_of(faces: [[u8; 3]]) -> Frozen<Welded> {
  Welded.of(Mesh.of(faces.map(f => Triangle { a: point(f[0]), b: point(f[1]), c: point(f[2]) })))
}

test "a ring has just the half-edges that join the same two points, in order" (
  faces: List<[u8; 3]>,
) {
  welded = welded_of(faces)
  edges = Edges(welded)
  ends = faces.flat_map(f => List.filled_by(3, k => (point(f[k]), point(f[(k + 1) % 3]))))
  for half, (a, b) in ends {
    expected = List
      .filled_by(ends.size, i => (half + i) % ends.size)
      .filter(i => i == half or (a != b and (ends[i] == (a, b) or ends[i] == (b, a))))
    expect edges.ring(half).map(each => Int(each)) == expected
  }
}

test "repeated triangles and corners add no sheet" {
  welded = welded_of([[0, 1, 2], [1, 0, 2], [0, 1, 1], [1, 0, 3]])
  expect Edges(welded).sheets(0) == [0, 9]
  expect Edges(welded).sheets(1) == [1]
}
