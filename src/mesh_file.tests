import system { FakeDisk }
import tasks
import vectors { vec3 }
import ./sample { Tooth }

with Fs, Disk, FileInfo, FileControl = FakeDisk.new()

const tooth = (Tooth { detail: 16 }).triangles()[..50].list()

// Returns none if the file is left to the plain reader.
fn triangles_in(name: Str, bytes: [u8]) -> List<Triangle>? {
  Fs.files["mesh"] = bytes
  {
    opened = open("mesh", name)
    var all = List<Triangle>()
    for first in 0..opened.size by 19 {
      part = opened.batch(first, min(19, opened.size - first))
      for i in 0..part.size { all.push(part.triangle(i)) }
    }

    some(all)
  } catch NeedsPlainReader(_) {
    none
  }
}

test "a binary STL file gives what the plain reader does" (triangles: List<Triangle>) {
  bytes = stl.write(triangles)
  expect triangles_in("a.STL", bytes) == (some(stl.read(bytes)) catch _ { none })
}

test "a damaged binary STL file is left to the plain reader" {
  bytes = stl.write(tooth)
  expect triangles_in("a.stl", bytes) == tooth
  expect triangles_in("a.stl", bytes[..each(0, 83, bytes.size - 1)]) is none
  far = Triangle { ..tooth[0], c: vec3(0, 0, each(F32.infinity(), F32.nan())) }
  expect triangles_in("a.stl", stl.write(tooth + [far])) is none
}

test "a file that changes while it's in use is noticed" {
  io.save("mesh", stl.write(tooth))
  opened = open("mesh", "a.stl")
  expect opened.batch(0, 1).triangle(0) == tooth[0]
  _ = tasks.sleep(1s)
  io.open_to_write("mesh").write_at(100, [1])
  expect opened.batch(0, 1) fails NeedsPlainReader {}
}
