// Reads STL files, binary or text, and writes binary ones. Stored normals are often zero or stale,
// so only the order of the corners says which way a triangle faces.
import ./batch { Batch }
import ./mesh { Point, Triangle, load_point }
import ./reading { Error, Problem }
import ./scanning { Cursor }

const title_size = 80
pub const header_size = title_size + 4
pub const record_size = 50

// Returns how many triangles a binary file has, or none if it isn't one. Many binary files also
// begin with "solid", so their size is what tells them apart.
pub fn record_count(head: [u8], file_size: Int) -> Size? {
  count = Int(try head.le32(title_size))
  if file_size == header_size + count * record_size { count } else { none }
}

pub fn read(bytes: [u8]) -> List<Triangle> {
  if record_count(bytes, bytes.size) is not none {
    return read_records(bytes[header_size..]) catch problem { fail Error { problem } }
  }

  if bytes.has(0) or not is_titled_solid(bytes) { fail Error { problem: :bad_stl_size } }
  read_text(bytes)
}

fn is_titled_solid(bytes: [u8]) -> Bool {
  bytes.first_items(title_size).lower_ascii().contains("solid")
}

fn point_at(record: [u8], at: Size) -> Point {
  point = load_point(record, at)
  reading.finite_point(point.x, point.y, point.z)
}

fn read_records(records: [u8]) -> List<Triangle> {
  records.chunks(record_size).map(record => {
    Triangle { a: point_at(record, 12), b: point_at(record, 24), c: point_at(record, 36) }
  })
}

// Returns none if a corner isn't finite.
pub fn batch_of(records: [u8]) -> Batch? {
  triangles = Batch.of_records(records, record_size, offset: 12)
  if triangles.is_finite() { triangles } else { none }
}

// The words that begin the lines of one triangle.
const facet_lines: List<Text> = [
  "facet", "outer", "vertex", "vertex", "vertex", "endloop", "endfacet",
]

fn read_text(text: [u8]) -> List<Triangle> {
  var triangles = List<Triangle>(), corners = List<Point>(), is_in_solid = false, step = 0
  reading.each_line(text, words => {
    if step == 0 and words[0].equals_no_case_ascii(if is_in_solid { "endsolid" } else { "solid" }) {
      is_in_solid = not is_in_solid
      return
    }

    expected = facet_lines[step]
    if not (is_in_solid and words[0].equals_no_case_ascii(expected)) { fail Problem.bad_stl_line }
    if expected == "vertex" { corners.push(reading.parse_point(words[1..])) }
    if corners is [a, b, c] {
      triangles.push(Triangle { a, b, c })
      corners.clear()
    }

    step = (step + 1) % facet_lines.size
  })

  if is_in_solid { fail Error { problem: :cut_short } }
  triangles
}

// Some triangles of a text file. The offsets let a reader check that none were passed over.
pub data Excerpt {
  triangles: List<Triangle> = [],
  from: Size,
  to: Size = 0,           // where the next triangle begins, or else the text ends
  is_last: Bool = false,  // whether the text ended after a whole solid
}

// Passes over the next line that isn't blank, if it begins with the keyword.
inline fn take_line(edit cursor: Cursor, keyword: Str) -> Bool {
  cursor.skip_spaces()
  if not cursor.take_keyword(keyword) { return false }
  cursor.skip_line()
  true
}

// Reads a triangle from after its first line.
inline fn take_triangle(edit cursor: Cursor) -> Triangle? {
  if not take_line(edit cursor, "outer") { return none }
  var corners = [Point.zero(); 3]
  for edit corner in corners {
    cursor.skip_spaces()
    if not cursor.take_keyword("vertex") { return none }
    corner = cursor.take_point()
    cursor.skip_blanks()
    if not corner.is_finite() or cursor.byte() != '\n' { return none }
  }

  if not (take_line(edit cursor, "endloop") and take_line(edit cursor, "endfacet")) { return none }
  Triangle { a: corners[0], b: corners[1], c: corners[2] }
}

// Returns where the first triangle begins, in a file's first share, if the file is text.
pub fn first_facet(text: [u8]) -> Size? {
  var cursor = Cursor(text, reading.text_start(text))
  if not is_titled_solid(text) or not take_line(edit cursor, "solid") { return none }
  cursor.skip_spaces()
  cursor.at
}

// Returns where a triangle seems to begin, after the text's first byte and by `end`.
pub fn next_facet(text: [u8], end: Size) -> Size? {
  for at in 1..=end {
    var cursor = Cursor(text, at)
    if text[at - 1].is_space() and cursor.take_keyword("facet") { return at }
  }

  none
}

// Reads the triangles that begin from `from` to `end`. Returns none unless they're valid.
pub simd fn scan(text: [u8], from: Size, end: Size) -> Excerpt? {
  var excerpt = Excerpt { from }, cursor = Cursor(text, from)
  loop {
    excerpt.to = cursor.at
    if take_line(edit cursor, "facet") {
      if excerpt.to > end { return excerpt }
      excerpt.triangles.push(try take_triangle(edit cursor))
    } else if not take_line(edit cursor, "endsolid") {
      return none
    } else if not take_line(edit cursor, "solid") {
      return Excerpt { ..excerpt, to: cursor.at, is_last: true }
    }

    cursor.skip_spaces()
  }
}

pub fn write(triangles: [Triangle]) -> List<u8> {
  var bytes = copy "crownseat".pad_end(title_size).bytes
  bytes.put_le32(u32(triangles.size))
  for triangle in triangles {
    mesh.put_point(edit bytes, triangle.area_vector().normalize_or_zero().to_f32())
    for corner in triangle.corners() { mesh.put_point(edit bytes, corner) }
    bytes.put_le16(0)
  }

  bytes
}
