import vectors { vec3 }

const triangle = Triangle { a: vec3(0, 0, 1), b: vec3(2.5, 0, 1), c: vec3(0, -30, 1) }

const text = """
  solid tooth 36
    facet normal 0 0 0
      outer loop
        vertex 0 0 1
        vertex 2.5 0 1
        vertex 0.0 -3.0E+001 1
      endloop
    endfacet
  endsolid tooth 36
  """

test "text is read in either case, with one solid or several" {
  expect read(text) == [triangle]
  expect read(text.upper_ascii().replace("\n", "\r\n")) == [triangle]
  expect read("{text}\n{text}\n") == [triangle, triangle]
}

test "a binary file reads back as it was written" (triangles: List<Triangle>) {
  finite = triangles.filter(each => each.corners().all(corner => corner.is_finite()))
  expect read(write(finite)) == finite
}

test "a binary file may begin as text does" {
  var bytes = write([triangle])
  bytes[..6].copy_from("solid ")
  expect read(bytes) == [triangle]
  expect read(bytes[..bytes.size - 1]) fails Error { problem: :bad_stl_size, .. }
}

test "a file that's cut short anywhere is refused" {
  binary = write([triangle, triangle])
  for size in 0..binary.size { expect read(binary[..size]) fails Error { .. } }
  for size in 0..text.size - "d tooth 36".size + 1 { expect read(text[..size]) fails Error { .. } }
}

test "a corner that's missing, extra or not finite is refused" {
  expect read(text.replace("vertex 0 0 1", "")) fails Error { problem: :bad_stl_line, line: 7 }
  expect read(text.replace("endloop", "vertex 1 1 1")) fails Error {
    problem: :bad_stl_line,
    line: 7,
  }

  expect read(text.replace("2.5", "inf")) fails Error { problem: :bad_point, line: 5 }
  expect read(write([Triangle { ..triangle, b: vec3(F32.nan(), 0, 0) }])) fails Error {
    problem: :bad_point,
    ..,
  }
}

test "a triangle isn't passed over as the end of another's line" {
  facet = text.lines()[1..8].join(" ")
  expect read(text.replace("endfacet", "endfacet {facet}")) fails Error { line: 8, .. }
}
