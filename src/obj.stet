// Reads the vertices and faces of an OBJ file, and passes over its textures, groups and the like.
import ./faces { Builder }
import ./mesh { Point, Triangle }
import ./reading { Error, Problem }
import ./scanning { Words }
import ./indexed { Face }

// The statements that hold no part of a surface. Any other may be a damaged vertex or face.
const harmless_keywords: List<Text> = [
  "g", "o", "s", "usemtl", "mtllib", "usemap", "maplib", "mg", "lod", "bevel", "c_interp",
  "d_interp", "shadow_obj", "trace_obj", "vc", "vp", "p", "l", "cstype", "deg", "bmat", "step",
  "curv", "curv2", "parm", "ctech", "end",
]

fn is_harmless(keyword: [u8]) -> Bool { harmless_keywords.any(each => keyword == each) }

// A weight or a color may follow a vertex's position. Two numbers are neither.
inline fn may_follow_position(count: Int) -> Bool { count != 2 }

// A `vn` or `vt` line with more words than this has run into the next line.
const max_vector_words = 4

// A corner is written as 7, 7/2, 7//3 or 7/2/3. It counts from 1, or back from -1.
fn vertex_index(corner: [u8], vertex_count: Size) -> Int {
  number = corner.cut('/').0.to_int() else fail Problem.bad_face
  if number < 0 { vertex_count + number } else { number - 1 }
}

fn parse_vertex(words: [[u8]]) -> Point {
  point = reading.parse_point(words.first_items(3))
  are_numbers = words[3..].all(word => (word.to_float() else word.to_inf_or_nan()) is not none)
  if not (are_numbers and may_follow_position(words.size - 3)) { fail Problem.bad_obj_line }
  point
}

pub fn read(text: [u8]) -> List<Triangle> {
  if text.has(0) { fail Error { problem: :not_text } }

  var builder = Builder {}
  reading.each_line(text, words => {
    if words[0] == "v" {
      builder.vertices.push(parse_vertex(words[1..]))
    } else if words[0] == "f" {
      builder.add_face(words[1..].map(corner => vertex_index(corner, builder.vertices.size)))
    } else if words[0] == "vn" or words[0] == "vt" {
      if words.size > max_vector_words { fail Problem.bad_obj_line }
    } else if not is_harmless(words[0]) {
      fail Problem.bad_obj_line
    }
  })

  take builder.triangles
}

// The vertices and triangles of some lines of a file.
pub data Excerpt {
  points: List<Point>,
  faces: List<Face>,
  needs: Int,  // how many vertices have to come before these lines
}

// Returns the corner's number, or 0 unless it's up to 8 digits and no comment follows it.
inline fn take_corner(edit words: Words) -> u32 {
  (number, size) = words.leading_digits()
  if size == 0 { return 0 }
  var end = size
  if words.byte(end) == '/' {
    while words.byte(end) > '#' { end += 1 }
  }

  is_whole_word = words.byte(end).is_space()
  words.skip()
  if is_whole_word { number } else { 0 }
}

// Reads the lines that begin from `start` up to `end`. Returns none unless they're valid, and each
// face is a triangle that counts its vertices from the first.
pub fn scan(text: [u8], start: Size, end: Size) -> Excerpt? {
  var words = Words(text, start), line = start
  var coordinates = List<u32>(), extras = List<u32>(), found = List<Face>(), needs = 0
  coordinates.reserve(text.size / 8)
  found.reserve(text.size / 12)
  while line < end and not words.is_at_end() {
    kind = words.byte(0)
    if (kind == 'v' or kind == 'f') and words.byte(1).is_space() {
      words.skip()
      if kind == 'v' {
        if not words.take_three(edit coordinates) { return none }
        if not may_follow_position(words.take_rest(edit extras)) { return none }
      } else {
        (a, b, c) = (take_corner(edit words), take_corner(edit words), take_corner(edit words))
        if min(a, min(b, c)) == 0 or not words.is_at_newline() { return none }
        needs = max(needs, Int(max(a, max(b, c))) - coordinates.size / 3)
        found.push([a - 1, b - 1, c - 1])
      }
    } else if kind == 'v' and (words.byte(1) is 'n' | 't') and words.byte(2).is_space() {
      if words.skip_line() > max_vector_words { return none }
    } else if kind != '#' and kind != '\n' {
      if not is_harmless(try text[words.offset()..].words().first()) { return none }
    }

    _ = words.skip_line()
    line = words.offset() + 1
    words.skip()
  }

  _ = try scanning.numbers_at(text, extras)
  numbers = try scanning.numbers_at(text, coordinates)
  Excerpt {
    points: List.filled_by(numbers.size / 3, i => mesh.point_at(numbers, 3 * i)),
    faces: List.filled_by(found.size, i => found[i]),  // This has no room to spare.
    needs,
  }
}
