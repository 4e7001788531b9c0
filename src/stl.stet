// Reads STL files, binary or text, and writes binary ones. Stored normals are often zero or stale,
// so only the order of the corners says which way a triangle faces.
import ./batch { Batch }
import ./mesh { Point, Triangle, load_point }
import ./reading { Error, Problem }
import ./scanning { Words }

const title_size = 80
pub const header_size = title_size + 4
pub const record_size = 50

// Returns how many triangles a binary file has, or none if it isn't one. Many binary files also
// begin with "solid", so their size is what tells them apart.
pub fn record_count(head: [u8], file_size: Int) -> Size? {
  count = Int(try head.le32(title_size))
  if file_size == header_size + count * record_size { count } else { none }
}

pub fn read(bytes: [u8]) -> List<Triangle> {
  if record_count(bytes, bytes.size) is not none {
    return read_records(bytes[header_size..]) catch problem { fail Error { problem } }
  }

  if bytes.has(0) or not is_titled_solid(bytes) { fail Error { problem: :bad_stl_size } }
  read_text(bytes)
}

fn is_titled_solid(bytes: [u8]) -> Bool {
  bytes.first_items(title_size).lower_ascii().contains("solid")
}

fn point_at(record: [u8], at: Size) -> Point {
  point = load_point(record, at)
  reading.finite_point(point.x, point.y, point.z)
}

fn read_records(records: [u8]) -> List<Triangle> {
  records.chunks(record_size).map(record => {
    Triangle { a: point_at(record, 12), b: point_at(record, 24), c: point_at(record, 36) }
  })
}

// Returns none if a corner isn't finite.
pub fn batch_of(records: [u8]) -> Batch? {
  triangles = Batch.of_records(records, record_size, offset: 12)
  if triangles.is_finite() { triangles } else { none }
}

// The words that begin the lines of one triangle.
const facet_lines: List<Text> = [
  "facet", "outer", "vertex", "vertex", "vertex", "endloop", "endfacet",
]

// The longest of those lines is "facet normal x y z". A longer one could hide a whole triangle.
const max_line_words = 5

fn read_text(text: [u8]) -> List<Triangle> {
  var triangles = List<Triangle>(), corners = List<Point>(), is_in_solid = false, step = 0
  reading.each_line(text, words => {
    if step == 0 and words[0].equals_no_case_ascii(if is_in_solid { "endsolid" } else { "solid" }) {
      is_in_solid = not is_in_solid
      return
    }

    expected = facet_lines[step]
    if not (is_in_solid and words[0].equals_no_case_ascii(expected)) { fail Problem.bad_stl_line }
    if expected == "vertex" { corners.push(reading.parse_point(words[1..])) }
    if words.size > max_line_words { fail Problem.bad_stl_line }
    if corners is [a, b, c] {
      triangles.push(Triangle { a, b, c })
      corners.clear()
    }

    step = (step + 1) % facet_lines.size
  })

  if is_in_solid { fail Error { problem: :cut_short } }
  triangles
}

// Some triangles of a text file. The offsets let a reader check that none were passed over.
pub data Excerpt {
  triangles: List<Triangle>,
  from: Size,
  to: Size,       // where the next triangle begins, or else the text ends
  is_last: Bool,  // whether the text ended after a whole solid
}

// Passes over the line and any blank ones after it, if it begins with the keyword.
inline fn take_line(edit words: Words, keyword: Str, has_name: Bool = false) -> Bool {
  if not words.is_at(keyword) { return false }
  if words.skip_line() > max_line_words and not has_name { fail Problem.bad_stl_line }
  words.skip_newlines()
  true
}

// Passes over a triangle from its second line, and notes where its coordinates are.
inline fn take_triangle(edit words: Words, edit coordinates: List<u32>) -> Bool {
  if not take_line(edit words, "outer") { return false }
  for _ in 0..3 {
    if not words.is_at("vertex") { return false }
    words.skip()
    if not (words.take_three(edit coordinates) and words.is_at_newline()) { return false }
    words.skip_newlines()
  }

  take_line(edit words, "endloop") and take_line(edit words, "endfacet")
}

// Reads the triangles that begin by `end`, in a share of a text file. Unless it's the first share,
// that starts at the first one after its first byte, and there may be none.
pub fn scan(text: [u8], end: Size, is_first: Bool) -> Excerpt? {
  var words = Words(text, if is_first { reading.text_start(text) } else { 0 })
  if is_first {
    words.skip_newlines()
    if not (is_titled_solid(text) and take_line(edit words, "solid", has_name: true)) {
      fail Problem.bad_stl_line
    }
  } else {
    while words.offset() == 0 or not words.is_at("facet") {
      if words.is_at_end() { return none }
      words.skip()
    }

    if words.offset() > end { return none }
  }

  from = words.offset()
  var coordinates = List<u32>(), is_last = false
  coordinates.reserve(text.size / 16)
  while not is_last and not (words.offset() > end and words.is_at("facet")) {
    if take_line(edit words, "facet") {
      if not take_triangle(edit words, edit coordinates) { fail Problem.bad_stl_line }
    } else {
      if not take_line(edit words, "endsolid", has_name: true) { fail Problem.bad_stl_line }
      is_last = not take_line(edit words, "solid", has_name: true)
    }
  }

  numbers = scanning.numbers_at(text, coordinates) else fail Problem.bad_point
  triangles = List.filled_by(numbers.size / 9, i => Triangle {
    a: mesh.point_at(numbers, 9 * i),
    b: mesh.point_at(numbers, 9 * i + 3),
    c: mesh.point_at(numbers, 9 * i + 6),
  })

  Excerpt { triangles, from, to: words.offset(), is_last }
}

pub fn write(triangles: [Triangle]) -> List<u8> {
  var bytes = copy "crownseat".pad_end(title_size).bytes
  bytes.put_le32(u32(triangles.size))
  for triangle in triangles {
    mesh.put_point(edit bytes, triangle.area_vector().normalize_or_zero().to_f32())
    for corner in triangle.corners() { mesh.put_point(edit bytes, corner) }
    bytes.put_le16(0)
  }

  bytes
}
