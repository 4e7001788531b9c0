// What the readers of mesh and rim files share.
import vectors { vec3 }
import ./mesh { Point }

pub table Problem | message: Str {
  bad_point       | "expected a point, as three finite numbers"
  bad_stl_size    | "its size isn't that of a binary STL file with that many triangles"
  bad_stl_line    | "this isn't the line that comes next in an STL file"
  bad_obj_line    | "this isn't a line of an OBJ mesh"
  ply_strips      | "it has triangle strips, so export the mesh as triangles"
  bad_face        | "a face needs at least 3 corners, each a vertex that came before it"
  concave_face    | "a face is too concave to split, so export the mesh as triangles"
  bad_ply_header  | "its header isn't that of a PLY mesh"
  bad_number      | "it has a number, a size or an index that isn't valid"
  extra_data      | "it holds more than its header says"
  not_text        | "it isn't a text file"
  unknown_format  | "a mesh's name has to end in .stl, .obj or .ply"
  cut_short       | "the file ends too soon"
  second_loop     | "a rim file can hold only one loop"
}

pub data Error { problem: Problem, line: Int? = none }

pub fn Error.message(self) -> Text {
  if @line is some(line) { "line {line}: {@problem.message}" } else { @problem.message }
}

// Returns the size of the byte-order mark, if there is one.
pub fn text_start(text: [u8]) -> Size {
  byte_order_mark: [u8; 3] = [0xef, 0xbb, 0xbf]
  if text.starts_with(byte_order_mark) { byte_order_mark.size } else { 0 }
}

// Passes on the words of each line that has any, and adds the line's number to a failure.
// Whatever follows a # is a comment. A line ends at LF or CR, but only LFs are counted.
pub fn each_line(text: [u8], handle: fn([[u8]]) fails Problem) {
  var words = List<[u8]>(), number = 0
  for line in text[text_start(text)..].split('\n') {
    number += 1
    for part in line.split('\r') {
      words.clear()
      for word in part.cut('#').0.words() { words.push(word) }
      if words.is_empty() { continue }
      handle(words) catch problem { fail Error { problem, line: number } }
    }
  }
}

pub fn finite_point(x: F32, y: F32, z: F32) -> Point {
  point = vec3(x, y, z)
  if not point.is_finite() { fail Problem.bad_point }
  point
}

fn parse_coordinate(word: [u8]) -> F32 { word.to_f32() else fail Problem.bad_point }

pub fn parse_point(words: [[u8]]) -> Point {
  [x, y, z] = words else fail Problem.bad_point
  finite_point(parse_coordinate(x), parse_coordinate(y), parse_coordinate(z))
}
