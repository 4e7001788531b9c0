import vectors { vec3 }

const vertices = "# a scan\nmtllib x.mtl\nv 0 0 1\nv 2 0 1 0.9 0.8 0.7\nvn 0 0 1\nv 0 3 1\n"

test "every way of writing a corner names the same triangle" {
  face = each("1 2 3", "1/4 2/5 3/6", "1//1 2//1 3//1", "-3/1/1 -2/1/1 -1/1/1")
  expect read("{vertices}f {face}\n")
    == [Triangle { a: vec3(0, 0, 1), b: vec3(2, 0, 1), c: vec3(0, 3, 1) }]
}

test "a concave face is split without folding, whichever corner it starts at" {
  face = each("1 2 3 4", "2 3 4 1", "3 4 1 2", "4 1 2 3")
  triangles = read("v 0 0 0\nv 4 0 0\nv 1 1 0\nv 0 4 0\nf {face}")
  expect triangles.map(triangle => triangle.area_vector().z) == [2.0, 2.0]
}

test "a face that no fan can split is refused" {
  u_shape =
    ["0 0", "3 0", "3 3", "2 3", "2 1", "1 1", "1 3", "0 3"].map(xy => "v {xy} 0\n").join("")
  expect read("{u_shape}f 1 2 3 4 5 6 7 8") fails Error { problem: :concave_face, line: 9 }
}

test "a damaged file is refused" {
  face = each("1 2", "0 1 2", "1 2 4", "1 2 -4", "1 2 x", "1 2 -9223372036854775808")
  expect read("{vertices}f {face}\n") fails Error { problem: :bad_face, line: 7 }
  expect read("v 1 2\n") fails Error { problem: :bad_point, line: 1 }
  expect read("{vertices}\u{0}\u{0}") fails Error { problem: :not_text, .. }
}

test "a line that may hold a face is never passed over" {
  line =
    each("f1 2 3", "F 1 2 3", "1 2 3", "vn 0 0 1f 1 2 3", "v 0 0 0 f 1 2 3", "surf 0 1 0 1 1 2 3")
  expect read("{vertices}{line}\n") fails Error { line: 7, .. }
}

test "a comment ends at a carriage return" {
  expect read("{vertices}# a wall\rf 1 2 3\n").size == 1
}

test "what exporters write beside the faces is passed over" {
  line = each(
    "o tooth 36",
    "g",
    "s off",
    "usemtl a",
    "vt 0 1",
    "l 1 2",
    "v 1 1 1 1",
    "v 1 1 1 0 nan 0 1",
  )
  expect read("{vertices}{line}\r\r\nf 1 2 3\n") == read("{vertices}f 1 2 3\n")
}
