import vectors { vec3 }
import ./lathe
import ./locator { Locator }
import ./mesh { Triangle }
import ./mesh_file { Mesh }
import ./plain { z_axis }
import ./rim { Rim }
import ./welded { Welded }

// The root has 10 triangles, and the crown has 26.
fn parting_with(extra: [Triangle]) -> Parting {
  welded = Welded.of(Mesh.of(lathe.square_root() + lathe.guttered_crown() + extra))
  (edges, rim) = (Edges(welded), Rim(lathe.square(4, 0), z_axis))
  Parting(edges, cut.lay(edges, Locator(welded, rim, _ => true), rim).crossings)
}

test "a tooth has two sides, and what only shares a corner with it is a piece of its own" {
  parting = parting_with([Triangle { a: vec3(2.5, 2.5, 5), b: vec3(9, 9, 0), c: vec3(3, 3, -3) }])
  for i in 0..37 {
    expect (parting.piece_of(i) == parting.piece_of(0)) == (i < 36)
    expect (parting.side_of(i) == parting.side_of(0)) == (i < 10)
    expect (parting.side_of(i) == parting.side_of(10)) == (10 <= i < 36)
    expect parting.is_parted(parting.side_of(i))
  }
}

test "the rim parts all the sheets of an edge that it runs along" {
  floor = lathe.quad(lathe.square(4, 0))
  cuff = lathe.skin([lathe.square(5, 2), lathe.square(4, 0)])
  extra = each(floor, cuff, cuff[..2].list())
  parting = parting_with(extra)
  expect parting.is_parted(parting.side_of(10))
  for i in 0..36 + extra.size {
    expect parting.piece_of(i) == parting.piece_of(0)
    expect (parting.side_of(i) == parting.side_of(10)) == (10 <= i < 36)
  }
}

test "a sheet that leads from the rim or the root to the top leaves the tooth unparted" {
  (low, top) = (each(lathe.square(4, 0), lathe.square(3, -3)), lathe.square(2.5, 5))
  parting = parting_with(lathe.quad([low[0], low[1], top[1], top[0]]))
  expect not parting.is_parted(parting.side_of(10))
}
