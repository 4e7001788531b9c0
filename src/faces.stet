// Builds triangles from a list of vertices and faces that index it, as OBJ and PLY files have.
import ./mesh { Point, Triangle, Vector }
import ./reading { Problem }

// Trying a fan takes a step for each corner, so trying them all would take minutes on a huge face.
const max_fans = 256

pub data Builder { vertices: List<Point> = [], triangles: List<Triangle> = [] }

// Returns the triangle at `step` of the fan that spreads from the corner `apex`.
fn blade(corners: [Point], apex: Int, step: Int) -> Triangle {
  Triangle {
    a: corners[apex],
    b: corners[(apex + step) % corners.size],
    c: corners[(apex + step + 1) % corners.size],
  }
}

// A fan from the wrong corner of a concave face folds over, and would show a false overhang.
fn is_folded(corners: [Point], apex: Int, whole: Vector) -> Bool {
  // Corners that are in a line, but for rounding, may fold a sliver this small.
  allowance = 1e-6 * whole.length_squared()
  for step in 1..corners.size - 1 {
    if blade(corners, apex, step).area_vector().dot(whole) < -allowance { return true }
  }

  false
}

// The indexes count from 0.
pub fn Builder.add_face(edit self, indexes: [Int]) {
  if indexes.size < 3 or indexes.any(index => not (0 <= index < @vertices.size)) {
    fail Problem.bad_face
  }

  if indexes is [a, b, c] {
    @triangles.push(Triangle { a: @vertices[a], b: @vertices[b], c: @vertices[c] })
    return
  }

  corners = indexes.map(index => @vertices[index])
  var whole = Vector.zero()
  for step in 1..corners.size - 1 { whole += blade(corners, 0, step).area_vector() }
  for apex in 0..corners.size by corners.size.ceil_div(max_fans) {
    if is_folded(corners, apex, whole) { continue }
    for step in 1..corners.size - 1 { @triangles.push(blade(corners, apex, step)) }
    return
  }

  fail Problem.concave_face
}
