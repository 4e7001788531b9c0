// Reads the vertices and faces of a PLY file, as text or binary, and passes over all else in it.
import vectors { vec3 }
import ./batch { Batch }
import ./faces { Builder }
import ./mesh { Point, Triangle }
import ./reading { Error, Problem }
import ./indexed { Vertices }

type Format = ascii | binary_little_endian | binary_big_endian

table Scalar | old_name: Str | size: Size {
  int8       | "char"        | 1
  uint8      | "uchar"       | 1
  int16      | "short"       | 2
  uint16     | "ushort"      | 2
  int32      | "int"         | 4
  uint32     | "uint"        | 4
  float32    | "float"       | 4
  float64    | "double"      | 8
}

// What a property means to this program.
type Role = x | y | z | corners | unused

// A list has a `count`, which is the type of the size that comes before its items.
data Property { role: Role, count: Scalar?, scalar: Scalar }
data Element { name: Text, size: Int, properties: List<Property> = [] }
data Header { format: Format, elements: List<Element> }

fn parse_scalar(word: Str) -> Scalar {
  Scalar.all.first_where(scalar => word == scalar.name or word == scalar.old_name)
    else fail Problem.bad_ply_header
}

fn Element.add_property(edit self, words: [Str]) {
  property = match words {
    ["list", count, scalar, name] => {
      is_corners = @name == "face" and (name == "vertex_indices" or name == "vertex_index")
      role: Role = if is_corners { :corners } else { :unused }
      Property { role, count: parse_scalar(count), scalar: parse_scalar(scalar) }
    }
    [scalar, name] => {
      role: Role = match name {
        "x" => :x
        "y" => :y
        "z" => :z
        else => :unused
      }

      Property { role, count: none, scalar: parse_scalar(scalar) }
    }
    else => fail Problem.bad_ply_header
  }

  if property.role != :unused and @properties.any(other => other.role == property.role) {
    fail Problem.bad_ply_header
  }

  @properties.push(property)
}

fn parse_header(text: [u8]) -> Header {
  var format: Format? = none, elements = List<Element>()
  reading.each_line(text, raw_words => {
    // A comment may be in any encoding.
    if raw_words[0] == "comment" or raw_words[0] == "obj_info" { return }

    words = raw_words.map(word => word.utf8() else fail Problem.bad_ply_header)
    match words {
      ["ply"] => {}
      ["format", name, "1.0"] => format = Format.from_name(name) else fail Problem.bad_ply_header
      ["element", name, digits] => {
        size = digits.parse_digits(10) else fail Problem.bad_ply_header
        if name == "tristrips" and size > 0 { fail Problem.ply_strips }
        elements.push(Element { name, size })
      }
      ["property", ..] if not elements.is_empty() =>
        elements[elements.size - 1].add_property(words[1..])
      else => fail Problem.bad_ply_header
    }
  })

  for name in ["vertex", "face"] {
    if elements.count(element => element.name == name) != 1 {
      fail Error { problem: :bad_ply_header }
    }
  }

  Header { format: format else fail Error { problem: :bad_ply_header }, elements }
}

// The numbers after the header. An F64 holds a number of any PLY type exactly.
type Body { format: Format, bytes: [u8], at: Size = 0 }

const spaces = ascii_set(" \t")
const blank = ascii_set(" \t\r\n")

fn Body.next_word(edit self) -> F64 {
  start = @bytes.skip(@at, blank)
  if start == @bytes.size { fail Problem.cut_short }
  @at = start + @bytes[start..].find_in_or_end(blank)

  // Scanners write "nan" for a normal that they don't know, and that's no reason to refuse a file.
  word = @bytes[start..@at]
  word.to_float() else word.to_inf_or_nan() else fail Problem.bad_number
}

fn Body.next(edit self, scalar: Scalar) -> F64 {
  if @format == :ascii { return @next_word() }

  if @bytes.size - @at < scalar.size { fail Problem.cut_short }
  var bits: u64 = 0
  for i in 0..scalar.size {
    place = if @format == :binary_big_endian { scalar.size - 1 - i } else { i }
    bits |= u64(@bytes[@at + i]) << (8 * place)
  }

  @at += scalar.size
  match scalar {
    :int8 => F64(i8.wrap(bits))
    :int16 => F64(i16.wrap(bits))
    :int32 => F64(i32.wrap(bits))
    :uint8 | :uint16 | :uint32 => F64(bits)
    :float32 => F64(F32.from_bits(u32(bits)))
    :float64 => F64.from_bits(bits)
  }
}

// Reads a list's size or a vertex's index.
fn Body.next_whole(edit self, scalar: Scalar) -> Int {
  number = @next(scalar)
  if number != number.floor() { fail Problem.bad_number }
  number.to_int(0) else fail Problem.bad_number
}

// A text file has a line for each record. Otherwise a missing number would shift all that follow.
fn Body.end_record(self) {
  if @format == :ascii
      and @bytes.get(@bytes.skip(@at, spaces)) is some(next)
      and not blank.has(next) {
    fail Problem.extra_data
  }
}

fn Body.read_element(edit self, element: Element, edit builder: Builder) {
  // Such an element takes no room, so the file's size wouldn't limit the loop below.
  if element.properties.is_empty() and element.size > 0 { fail Problem.bad_ply_header }

  // A coordinate that the header leaves out stays NaN, and so the point is refused.
  var x = F32.nan(), y = F32.nan(), z = F32.nan(), corners = List<Int>()
  for _ in 0..element.size {
    corners.clear()
    for property in element.properties {
      size = if property.count is some(count) { @next_whole(count) } else { 1 }
      for _ in 0..size {
        match property.role {
          :x => x = F32(@next(property.scalar))
          :y => y = F32(@next(property.scalar))
          :z => z = F32(@next(property.scalar))
          :corners => corners.push(@next_whole(property.scalar))
          :unused => _ = @next(property.scalar)
        }
      }
    }

    @end_record()
    if element.name == "vertex" { builder.vertices.push(reading.finite_point(x, y, z)) }
    if element.name == "face" { builder.add_face(corners) }
  }
}

// Returns the header, and whatever comes after it.
fn split(bytes: [u8]) -> (Header, [u8]) {
  if not bytes.starts_with("ply") { fail Error { problem: :bad_ply_header } }
  (header_text, some(rest)) = bytes.cut_bytes("\nend_header")
    else fail Error { problem: :cut_short }
  (line_end, some(numbers)) = rest.cut('\n') else fail Error { problem: :cut_short }
  if not line_end.trim().is_empty() { fail Error { problem: :bad_ply_header } }
  (parse_header(header_text), numbers)
}

pub fn read(bytes: [u8]) -> List<Triangle> {
  (header, numbers) = split(bytes)
  var body = Body { format: header.format, bytes: numbers }, builder = Builder {}
  for element in header.elements {
    body.read_element(element, edit builder) catch problem { fail Error { problem } }
  }

  if numbers.skip(body.at, blank) < numbers.size { fail Error { problem: :extra_data } }
  take builder.triangles
}

// Records of one size, and where they start in a file.
pub data Section { at: Size, count: Size, record_size: Size }

// The usual binary file: little-endian vertices with floats for positions, and then triangles.
pub type Layout {
  pub readonly vertices: Section,
  pub readonly faces: Section,
  position_at: [Size; 3],
  corners_at: Size,
}

// A list is taken to hold three items, which `Layout.batch_of` checks.
fn Property.size(self) -> Size {
  if @count is some(count) { count.size + 3 * @scalar.size } else { @scalar.size }
}

// Returns where the one property with that role is in a record, if it's of the usual type.
fn Element.offset_of(self, role: Role, count: Scalar?, scalars: [Scalar]) -> Size? {
  [found] = @properties.filter(property => property.role == role) else return none
  if found.count != count or not scalars.has(found.scalar) { return none }
  @properties[..try @properties.find(found)].sum(property => property.size())
}

fn Element.section_at(self, at: Size, file_size: Size) -> Section? {
  if @properties.any(property => property.count is not none and property.role == :unused) {
    return none
  }

  record_size = @properties.sum(property => property.size())
  if record_size == 0 or @size > (file_size - at) / record_size { return none }
  Section { at, count: @size, record_size }
}

pub fn Section.start_of(self, record: Size) -> Size { @at + record * @record_size }

// Returns none for any other kind of file. `head` is the start of the file.
pub fn Layout.of_file(head: [u8], file_size: Size) -> Layout? {
  (header, numbers) = split(head) catch _ { return none }
  [vertex, face] = header.elements else return none
  if header.format != :binary_little_endian or vertex.name != "vertex" or face.name != "face" {
    return none
  }

  vertex_section = try vertex.section_at(head.size - numbers.size, file_size)
  face_section = try face.section_at(vertex_section.start_of(vertex.size), file_size)
  if face_section.start_of(face.size) != file_size { return none }
  Layout {
    vertices: vertex_section,
    faces: face_section,
    position_at: [
      try vertex.offset_of(:x, none, [:float32]),
      try vertex.offset_of(:y, none, [:float32]),
      try vertex.offset_of(:z, none, [:float32]),
    ],
    corners_at: try face.offset_of(:corners, :uint8, [:int32, :uint32]),
  }
}

// Returns none if a point isn't finite.
pub fn Layout.points_of(self, records: [u8]) -> List<Point>? {
  size = @vertices.record_size
  [x, y, z] = @position_at
  points = List.filled_by(records.size / size, i => {
    record = records[i * size..][..size]
    vec3(
      F32.from_bits(record.load_le32(x)),
      F32.from_bits(record.load_le32(y)),
      F32.from_bits(record.load_le32(z)),
    )
  })

  if points.all(point => point.is_finite()) { points } else { none }
}

// Returns none unless each face is a triangle of those vertices.
pub fn Layout.batch_of(self, records: [u8], points: Vertices) -> Batch? {
  size = @faces.record_size
  var is_valid = true
  corners = List.filled_by(records.size / size, i => {
    list = records[i * size + @corners_at..][..13]
    face = [list.load_le32(1), list.load_le32(5), list.load_le32(9)]

    // An index of 2^31 or more may be a negative one.
    is_valid &= (list[0] == 3) & (max(face[0], max(face[1], face[2])) < min(points.size, 1 << 31))
    face
  })

  if is_valid { points.batch_of(corners) } else { none }
}
