import vectors { vec3 }
import ./lathe
import ./mesh_file { Mesh }
import ./plain { z_axis }
import ./sample { Tooth }

test "it finds what trying every triangle does" (x: i8, y: i8, z: i8, extra: List<[i8; 9]>) {
  tooth = Tooth { detail: 16 }
  triangles = tooth.triangles() + extra.map(numbers => {
    n = numbers.map(number => F32(number))
    Triangle { a: mesh.point_at(n, 0), b: mesh.point_at(n, 3), c: mesh.point_at(n, 6) }
  })

  point = vec3(F64(x), F64(y), F64(z)) / 12.0
  var least = F64.infinity()
  for t in triangles.filter(each => each.area() > 0.0) {
    closest = shapes.closest_point_on_triangle(point, t.a.to_f64(), t.b.to_f64(), t.c.to_f64())
    least = min(least, (closest - point).length())
  }

  welded = Welded.of(Mesh.of(triangles))
  found = Locator(welded, Rim(tooth.rim(), z_axis), _ => true).nearest(point)
  expect (found.point - point).length().is_near(least, 1e-12)
}

fn off_the_crown(height: F32, extra: [Triangle] = []) -> OffTheMesh? {
  welded = Welded.of(Mesh.of(lathe.guttered_crown() + extra))
  rim = Rim(lathe.square(4, height), z_axis)
  Locator(welded, rim, _ => true).point_off_the_mesh(rim)
}

expect off_the_crown(0.25) is none
expect off_the_crown(0.2501) is some(off) and off.message().starts_with("point 1 is 0.251 mm away")

test "a rim can't lie on triangles that have no area" {
  lines = lathe.skin([lathe.square(4, 0.5), lathe.square(4, 0.5)])
  expect off_the_crown(0.5, lines) == OffTheMesh { number: 1, distance: 0.5 }
}
