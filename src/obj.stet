// Reads the vertices and faces of an OBJ file, and passes over its textures, groups and the like.
import ./faces { Builder }
import ./mesh { Triangle }
import ./reading { Error, Problem }

// A corner is written as 7, 7/2, 7//3 or 7/2/3. It counts from 1, or back from -1.
fn vertex_index(corner: [u8], vertex_count: Size) -> Int {
  number = corner.cut('/').0.to_int() else fail Problem.bad_face
  if number < 0 { vertex_count + number } else { number - 1 }
}

pub fn read(text: [u8]) -> List<Triangle> {
  if text.has(0) { fail Error { problem: :not_text } }

  var builder = Builder {}
  reading.each_line(text, words => {
    if words[0] == "v" {
      // A scanner may put a color after the position.
      builder.vertices.push(reading.parse_point(words[1..].first_items(3)))
    } else if words[0] == "f" {
      builder.add_face(words[1..].map(corner => vertex_index(corner, builder.vertices.size)))
    }
  })

  take builder.triangles
}
