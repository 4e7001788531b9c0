import sim
import system { FakeDisk }
import tasks
import vectors { vec3 }
import ./broken
import ./reading
import ./sample { Tooth }

with Fs, Disk, FileInfo, FileControl = FakeDisk.new()

const tooth = (Tooth { detail: 16 }).triangles()[..50].list()

// Returns none if the file is left to the plain reader.
fn triangles_in(name: Str, bytes: [u8], stride: Size = 1000) -> List<Triangle>? {
  Fs.files["mesh"] = bytes
  {
    opened = open("mesh", name, stride)
    var all = List<Triangle>()
    for first in 0..opened.size by 19 {
      part = opened.batch(first, min(19, opened.size - first))
      for i in 0..part.size { all.push(part.triangle(i)) }
    }

    some(all)
  } catch NeedsPlainReader(_) {
    none
  }
}

test "a binary STL file gives what the plain reader does" (triangles: List<Triangle>) {
  bytes = stl.write(triangles)
  expect triangles_in("a.STL", bytes) == (some(stl.read(bytes)) catch _ { none })
}

test "a damaged binary STL file is left to the plain reader" {
  bytes = stl.write(tooth)
  expect triangles_in("a.stl", bytes) == tooth
  expect triangles_in("a.stl", bytes[..each(0, 83, bytes.size - 1)]) is none
  far = Triangle { ..tooth[0], c: vec3(0, 0, each(F32.infinity(), F32.nan())) }
  expect triangles_in("a.stl", stl.write(tooth + [far])) is none
}

test "a file that changes while it's in use is noticed" {
  io.save("mesh", stl.write(tooth))
  opened = open("mesh", "a.stl")
  expect opened.batch(0, 1).triangle(0) == tooth[0]
  _ = tasks.sleep(1s)
  io.open_to_write("mesh").write_at(100, [1])
  expect opened.batch(0, 1) fails NeedsPlainReader {}
}

// Changes, adds or removes a byte, or cuts the file short.
fn damaged(bytes: [u8]) -> List<u8> {
  var changed = copy bytes
  at = Sim.below(bytes.size)
  byte: u8 = sim.one_of([0, 3, 4, 11, 127, 255, ' ', '\n', '\r', '#', '/', '-', '.', 'e', '0', '9'])
  match Sim.below(7) {
    0 | 1 | 2 => changed[at] = byte
    3 | 4 => changed.insert(at, byte)
    5 => _ = changed.remove(at)
    else => changed.truncate(at)
  }

  changed
}

// Whatever isn't left to the plain reader has to come out as it would from there.
fn expect_agreement(name: Str, bytes: [u8], read: fn([u8]) -> List<Triangle> fails reading.Error) {
  stride = sim.one_of([7, 40, 41, 300, 5000])
  expect triangles_in(name, bytes, stride) == read(bytes)
  for _ in 0..20 {
    changed = damaged(bytes)
    if triangles_in(name, changed, stride) is some(triangles) { expect triangles == read(changed) }
  }
}

fn ply_file(triangles: [Triangle], has_extras: Bool, index_type: Str = "int") -> List<u8> {
  extra = if has_extras { "property uchar quality\n" } else { "" }
  var bytes = concat([
    "ply\nformat binary_little_endian 1.0\nelement vertex {3 * triangles.size}\n{extra}",
    "property float x\nproperty float y\nproperty float z\n{extra}element face {triangles.size}\n",
    "{extra}property list uchar {index_type} vertex_indices\n{extra}end_header\n",
  ])

  filler: List<u8> = if has_extras { [200] } else { [] }
  for triangle in triangles {
    for corner in triangle.corners() {
      bytes.extend(filler)
      mesh.put_point(edit bytes, corner)
      bytes.extend(filler)
    }
  }

  for i in reverse 0..triangles.size {
    bytes.extend(filler + [3])
    for corner in 0..3 { bytes.put_le32(u32(3 * i + corner)) }
    bytes.extend(filler)
  }

  bytes
}

test "a binary PLY file gives what the plain reader does" (size: u8, has_extras: Bool) {
  bytes = ply_file(tooth[..size % 20], has_extras, sim.one_of(["int", "uint"]))
  expect_agreement("a.ply", bytes, each => ply.read(each))
}

test "a PLY file may have several pages of vertices" {
  many = tooth.repeat(page_size / 3 / tooth.size + 1)
  expect triangles_in("a.ply", ply_file(many, false)) == many.reversed()
}

test "an unusual PLY file is left to the plain reader" {
  (usual, unusual) = each(
    ("little", "big"),
    ("float y", "int y"),
    ("uchar int", "uchar float"),
    ("uchar quality", "list uchar uchar quality"),
  )

  expect triangles_in("a.ply", ply_file(tooth, true).replace(usual, unusual)) is none
}

fn any_blank() -> Text { sim.one_of([" ", " ", " ", "\t", "  "]) }

fn point_text(point: Point) -> Text {
  [point.x, point.y, point.z]
    .map(x => any_blank() + sim.one_of(["{x}", x.to_fixed(6), "{x}e-01"]))
    .join("")
}

test "an OBJ file gives what the plain reader does" (size: u8) {
  var lines = List<Text>()
  for i, triangle in tooth[..size % 6] {
    for corner in triangle.corners() {
      lines.push(sim.one_of(["v", " v"]) + point_text(corner) + sim.one_of(["", " 0.9 0.8 0.7"]))
      lines.push(sim.one_of(["", "vn 0 0 1", "# f 1 2 3", "usemtl {"long".repeat(20)}"]))
    }

    corners = List.filled_by(
      3,
      _ => "{any_blank()}{1 + Sim.below(3 * i + 3)}{sim.one_of(["", "/1", "//2"])}",
    )
    lines.push("f" + corners.join(""))
  }

  text = sim.one_of(["", "\u{feff}"])
    + lines.join(sim.one_of(["\n", "\r\n"]))
    + sim.one_of(["\n#", " ", "\n"])
  expect_agreement("a.obj", text, each => obj.read(each))
}

test "an unusual or damaged OBJ file is left to the plain reader" {
  line =
    each("f 1 2 3 1", "f -1 -2 -3", "f 1 2 4", "f 0 1 2", "f#", "v 1 2", "#".repeat(2 * overlap))
  text = "v 0 0 0\nv 1 0 0\nv 0 1 0\n{line}\nv 0 0 1\n"
  expect triangles_in("a.obj", text, each(9, 1000)) is none
}

fn stl_text(triangles: [Triangle]) -> Text {
  var lines: List<Text> = ["solid tooth 36"]
  for triangle in triangles {
    if Sim.below(8) == 0 { lines.append(["endsolid", "", "solid"]) }
    lines.append(["facet normal 0 0 {"0".repeat(sim.one_of([1, 70]))}", "outer loop"])
    for corner in triangle.corners() { lines.push("vertex" + point_text(corner)) }
    lines.append(["endloop", "endfacet"])
  }

  lines.push("endsolid tooth 36")
  lines.join(sim.one_of(["\n", "\r\n", " \n\n\t  "])) + sim.one_of(["", "\n"])
}

test "a text STL file gives what the plain reader does" (size: u8, is_upper: Bool) {
  text = stl_text(tooth[..size % 4])
  expect_agreement(
    "a.stl",
    if is_upper { text.upper_ascii() } else { text },
    each => stl.read(each),
  )
}

test "an unusual or damaged text STL file is left to the plain reader" {
  facet = "facet\nouter\nvertex 0 0 0\nvertex 1 0 0\nvertex 0 1 0\nendloop\nendfacet\n"
  text = each(
    "solid\n# a comment\n{facet}endsolid",
    "solid\n{facet}{facet}",
    "solid\n{facet}endsolid\n{facet}",
    "solid\n{facet}endsolid\nsolid\n",
    "solid\n{facet}endsolid\n{" ".repeat(2 * overlap)}more",
    "solid\n{facet}{facet.replace("0\nendloop", "0 endloop")}endsolid",
    "{" ".repeat(80)}solid\n{facet}endsolid",
  )

  expect triangles_in("a.stl", text, each(50, 1000)) is none
}

fn expect_all_or_nothing(
  name: Str,
  whole: Str,
  versions: [Text],
  read: fn([u8]) -> List<Triangle> fails reading.Error,
) {
  expected = read(whole)
  expect expected.size == 2
  for text in versions {
    for found in [some(read(text)) catch _ { none }, triangles_in(name, text)] {
      if found is some(triangles) and triangles != expected { panic("this was half read:\n{text}") }
    }
  }
}

test "a broken OBJ file is refused or read whole" {
  color = each("", " 0.9 0.8 0.7")
  vertices = ["0 0 1", "2 0 1", "0 3 1", "4 4 4", "5 5 5"].map(xyz => "v {xyz}{color}\n").join("")
  text = "{vertices}vn 0 0 1\nf 1 2 3\nvt 0 1\nf 2/1 4/1 3/1\n"
  expect_all_or_nothing("a.obj", text, broken.versions_of(text), each => obj.read(each))
}

test "a broken STL file is refused or read whole" {
  facet =
    "facet normal 0 0 1\nouter loop\nvertex 0 0 1\nvertex 2 0 1\nvertex 0 3 1\nendloop\nendfacet\n"

  // The first line stays whole, since a solid's name may be any words.
  rest = "{facet}{facet}endsolid\n"
  versions = broken.versions_of(rest).map(text => "solid\n{text}")
  expect_all_or_nothing("a.stl", "solid\n{rest}", versions, each => stl.read(each))
}

test "a broken PLY file is refused or read whole" {
  text = "ply\nformat ascii 1.0\nelement vertex 3\n"
    + "property float x\nproperty float y\nproperty float z\n"
    + "element face 2\nproperty list uchar int vertex_indices\nend_header\n"
    + "0 0 1\n2 0 1\n0 3 1\n3 0 1 2\n3 2 1 0\n"
  expect_all_or_nothing("a.ply", text, broken.versions_of(text), each => ply.read(each))
}
