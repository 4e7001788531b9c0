// Reads STL files, binary or text, and writes binary ones. Stored normals are often zero or stale,
// so only the order of the corners says which way a triangle faces.
import ./batch { Batch }
import ./mesh { Point, Triangle, load_point }
import ./reading { Error, Problem }

const title_size = 80
pub const header_size = title_size + 4
pub const record_size = 50

// Returns how many triangles a binary file has, or none if it isn't one. Many binary files also
// begin with "solid", so their size is what tells them apart.
pub fn record_count(head: [u8], file_size: Int) -> Size? {
  count = Int(try head.le32(title_size))
  if file_size == header_size + count * record_size { count } else { none }
}

pub fn read(bytes: [u8]) -> List<Triangle> {
  if record_count(bytes, bytes.size) is not none {
    return read_records(bytes[header_size..]) catch problem { fail Error { problem } }
  }

  is_text = not bytes.has(0) and bytes.first_items(title_size).lower_ascii().contains("solid")
  if not is_text { fail Error { problem: :bad_stl_size } }
  read_text(bytes)
}

fn point_at(record: [u8], at: Size) -> Point {
  point = load_point(record, at)
  reading.finite_point(point.x, point.y, point.z)
}

fn read_records(records: [u8]) -> List<Triangle> {
  records.chunks(record_size).map(record => {
    Triangle { a: point_at(record, 12), b: point_at(record, 24), c: point_at(record, 36) }
  })
}

// Returns none if a corner isn't finite.
pub fn batch_of(records: [u8]) -> Batch? {
  triangles = Batch.filled_by(records.size / record_size, i => {
    record = records[i * record_size..][..record_size]
    Triangle { a: load_point(record, 12), b: load_point(record, 24), c: load_point(record, 36) }
  })

  if triangles.is_finite() { triangles } else { none }
}

// The words that begin the lines of one triangle.
const facet_lines: List<Text> = [
  "facet", "outer", "vertex", "vertex", "vertex", "endloop", "endfacet",
]

fn read_text(text: [u8]) -> List<Triangle> {
  var triangles = List<Triangle>(), corners = List<Point>(), is_in_solid = false, step = 0
  reading.each_line(text, words => {
    if step == 0 and words[0].equals_no_case_ascii(if is_in_solid { "endsolid" } else { "solid" }) {
      is_in_solid = not is_in_solid
      return
    }

    expected = facet_lines[step]
    if not (is_in_solid and words[0].equals_no_case_ascii(expected)) { fail Problem.bad_stl_line }
    if expected == "vertex" { corners.push(reading.parse_point(words[1..])) }
    if corners is [a, b, c] {
      triangles.push(Triangle { a, b, c })
      corners.clear()
    }

    step = (step + 1) % facet_lines.size
  })

  if is_in_solid { fail Error { problem: :cut_short } }
  triangles
}

pub fn write(triangles: [Triangle]) -> List<u8> {
  var bytes = copy "crownseat".pad_end(title_size).bytes
  bytes.put_le32(u32(triangles.size))
  for triangle in triangles {
    mesh.put_point(edit bytes, triangle.area_vector().normalize_or_zero().to_f32())
    for corner in triangle.corners() { mesh.put_point(edit bytes, corner) }
    bytes.put_le16(0)
  }

  bytes
}
