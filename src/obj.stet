// Reads the vertices and faces of an OBJ file, and passes over its textures, groups and the like.
import ./faces { Builder }
import ./mesh { Point, Triangle }
import ./reading { Error, Problem }
import ./scanning { Words }
import ./indexed { Face }

// A corner is written as 7, 7/2, 7//3 or 7/2/3. It counts from 1, or back from -1.
fn vertex_index(corner: [u8], vertex_count: Size) -> Int {
  number = corner.cut('/').0.to_int() else fail Problem.bad_face
  if number < 0 { vertex_count + number } else { number - 1 }
}

pub fn read(text: [u8]) -> List<Triangle> {
  if text.has(0) { fail Error { problem: :not_text } }

  var builder = Builder {}
  reading.each_line(text, words => {
    if words[0] == "v" {
      // A scanner may put a color after the position.
      builder.vertices.push(reading.parse_point(words[1..].first_items(3)))
    } else if words[0] == "f" {
      builder.add_face(words[1..].map(corner => vertex_index(corner, builder.vertices.size)))
    }
  })

  take builder.triangles
}

// The vertices and triangles of some lines of a file.
pub data Excerpt {
  points: List<Point>,
  faces: List<Face>,
  needs: Int,  // how many vertices have to come before these lines
}

// Returns the corner's number, or 0 unless it's up to 8 digits and no comment follows it.
inline fn take_corner(edit words: Words) -> u32 {
  (number, size) = words.leading_digits()
  if size == 0 { return 0 }
  var end = size
  if words.byte(end) == '/' {
    while words.byte(end) > '#' { end += 1 }
  }

  is_whole_word = words.byte(end).is_space()
  words.skip()
  if is_whole_word { number } else { 0 }
}

// Reads the lines that begin from `start` up to `end`. Returns none unless they're valid, and each
// face is a triangle that counts its vertices from the first.
pub fn scan(text: [u8], start: Size, end: Size) -> Excerpt? {
  var words = Words(text, start), line = start
  var coordinates = List<u32>(), found = List<Face>(), needs = 0
  coordinates.reserve(text.size / 8)
  found.reserve(text.size / 12)
  while line < end and not words.is_at_end() {
    kind = words.byte(0)
    if (kind == 'v' or kind == 'f') and (words.byte(1).is_space() or words.byte(1) == '#') {
      if words.byte(1) == '#' { return none }
      words.skip()
      if kind == 'v' {
        if not words.take_three(edit coordinates) { return none }
      } else {
        (a, b, c) = (take_corner(edit words), take_corner(edit words), take_corner(edit words))
        if min(a, min(b, c)) == 0 or not words.is_at_newline() { return none }
        needs = max(needs, Int(max(a, max(b, c))) - coordinates.size / 3)
        found.push([a - 1, b - 1, c - 1])
      }
    }

    words.skip_line()
    line = words.offset() + 1
    words.skip()
  }

  numbers = try scanning.numbers_at(text, coordinates)
  Excerpt {
    points: List.filled_by(numbers.size / 3, i => mesh.point_at(numbers, 3 * i)),
    faces: List.filled_by(found.size, i => found[i]),  // This has no room to spare.
    needs,
  }
}
