// Reads the vertices and faces of an OBJ file, and passes over its textures, groups and the like.
import ./faces { Builder }
import ./mesh { Point, Triangle }
import ./reading { Error, Problem }
import ./scanning { Cursor }
import ./indexed { Face }

// A corner is written as 7, 7/2, 7//3 or 7/2/3. It counts from 1, or back from -1.
fn vertex_index(corner: [u8], vertex_count: Size) -> Int {
  number = corner.cut('/').0.to_int() else fail Problem.bad_face
  if number < 0 { vertex_count + number } else { number - 1 }
}

pub fn read(text: [u8]) -> List<Triangle> {
  if text.has(0) { fail Error { problem: :not_text } }

  var builder = Builder {}
  reading.each_line(text, words => {
    if words[0] == "v" {
      // A scanner may put a color after the position.
      builder.vertices.push(reading.parse_point(words[1..].first_items(3)))
    } else if words[0] == "f" {
      builder.add_face(words[1..].map(corner => vertex_index(corner, builder.vertices.size)))
    }
  })

  take builder.triangles
}

// The vertices and triangles of some lines of a file.
pub data Excerpt {
  points: List<Point> = [],
  faces: List<Face> = [],
  needs: Int = 0,  // how many vertices have to come before these lines
}

// Returns the corner's number, or 0 unless it's up to 8 digits.
inline fn take_corner(edit cursor: Cursor) -> u32 {
  cursor.skip_blanks()
  (number, _) = cursor.take_digits()
  if cursor.byte() == '/' {
    while cursor.byte() > '#' { cursor.at += 1 }
  }

  if cursor.is_at_space() { u32(number) } else { 0 }
}

// Reads the lines that begin from `start` up to `end`. Returns none unless they're valid, and each
// face is a triangle that counts its vertices from the first.
pub simd fn scan(text: [u8], start: Size, end: Size) -> Excerpt? {
  var excerpt = Excerpt {}, cursor = Cursor(text, start)
  while cursor.at < end {
    cursor.skip_blanks()
    kind = cursor.byte()
    if (kind == 'v' or kind == 'f')
        and (text[cursor.at + 1].is_space() or text[cursor.at + 1] == '#') {
      cursor.at += 1
      if kind == 'v' {
        point = cursor.take_point()
        if not point.is_finite() { return none }
        excerpt.points.push(point)
      } else {
        (a, b, c) = (take_corner(edit cursor), take_corner(edit cursor), take_corner(edit cursor))
        cursor.skip_blanks()
        if min(a, min(b, c)) == 0 or cursor.byte() != '\n' { return none }
        excerpt.needs = max(excerpt.needs, Int(max(a, max(b, c))) - excerpt.points.size)
        excerpt.faces.push([a - 1, b - 1, c - 1])
      }
    }

    cursor.skip_line()
    cursor.at += 1
  }

  excerpt
}
