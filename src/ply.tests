import vectors { vec3 }

const triangle = Triangle { a: vec3(0, -1, 1), b: vec3(2.5, 0, 1), c: vec3(0, 3, -2) }

fn header(format: Str) -> Text {
  """
    ply
    format {format} 1.0
    comment it ends at end_header
    element vertex 3
    property double x
    property short y
    property float32 z
    property uchar quality
    element face 1
    property list uchar int vertex_indices
    property list uint8 float texcoord
    element edge 1
    property int vertex1
    end_header

    """
}

fn text_file() -> Text {
  header("ascii") + "0 -1 1 9\n2.5 0 1 nan\n0 3 -2 9\n3 0 1 2 1 0.5\n7\n"
}

fn binary_file(format: Format) -> List<u8> {
  var fields = List<List<u8>>()
  for corner in triangle.corners() {
    fields.push(copy F64(corner.x).bits().le_bytes()[..])
    fields.push(copy u16.wrap(corner.y.to_int_clamped()).le_bytes()[..])
    fields.push(copy corner.z.bits().le_bytes()[..])
    fields.push([9])
  }

  fields.append([[3], [0, 0, 0, 0], [1, 0, 0, 0], [2, 0, 0, 0], [1], [0, 0, 0, 63], [7, 0, 0, 0]])
  var bytes = header(format.name).into_bytes()
  for field in fields {
    bytes.extend(if format == :binary_big_endian { field.reversed() } else { field })
  }

  bytes
}

test "every format gives the same triangle, whatever else the file holds" {
  expect read(text_file()) == [triangle]
  expect read(text_file().replace("\n", "\r\n")) == [triangle]
  expect read(binary_file(:binary_little_endian)) == [triangle]
  expect read(binary_file(:binary_big_endian)) == [triangle]
}

test "a file that's cut short anywhere is refused" {
  binary = binary_file(:binary_little_endian)
  for size in 3..binary.size {
    expect read(binary[..size]) fails Error { problem: :cut_short, .. }
  }

  for size in 0..text_file().size - 1 { expect read(text_file()[..size]) fails Error { .. } }
}

table Damage     | from: Str        | to: Str                                      | problem: Problem {
  format         | "ascii"          | "utf8"                                       | :bad_ply_header
  scalar         | "double"         | "quad"                                       | :bad_ply_header
  endless        | "element edge"   | "element void 999999999999999\nelement edge" | :bad_ply_header
  huge_count     | "edge 1"         | "edge 999999999999999"                       | :cut_short
  small_count    | "face 1"         | "face 0"                                     | :extra_data
  no_z           | "float32 z"      | "float32 w"                                  | :bad_point
  too_far        | "2.5"            | "1e300"                                      | :bad_point
  no_corners     | "vertex_indices" | "other"                                      | :bad_face
  large_index    | "3 0 1 2"        | "3 0 1 3"                                    | :bad_face
  negative_index | "3 0 1 2"        | "3 0 1 -1"                                   | :bad_number
  fraction       | "3 0 1 2"        | "3 0 1 1.5"                                  | :bad_number
}

test "a damaged file is refused" {
  damage = each(Damage.all)
  _ = read(text_file().replace(damage.from, damage.to)) catch e {
    expect e.problem == damage.problem
    return
  }

  panic("it was accepted")
}

test "a file is refused unless each corner and face is read from its own place" {
  changed = each(
    text_file().replace("0 -1 1 9\n2.5 0 1 nan", "0 -1 1\n2.5 0 1 9 9"),
    text_file().replace("uchar quality", "uchar x"),
    text_file().replace("element edge", "element tristrips"),
  )

  expect read(changed) fails Error { .. }
}
