import random
import sim
import ./lathe
import ./mesh { Point, Triangle }
import ./mesh_file { Mesh }
import ./plain { z_axis }

// A floor of uneven triangles, which face either way.
fn floor(cells: Size, edit rng: random.Rng) -> List<Triangle> {
  shake = sim.one_of([0.0, 0.4])
  grid = List.filled_by((cells + 1) * (cells + 1), i => {
    (x, y) =
      (F64(i % (cells + 1)) + shake * rng.float(), F64(i / (cells + 1)) + shake * rng.float())
    (vec3(x, y, 0.0) * (8.0 / F64(cells)) - vec3(5.0, 5.0, 0.0)).to_f32()
  })

  var triangles = List<Triangle>()
  for cell in 0..cells * cells {
    at = cell + cell / cells
    pair = lathe.quad([grid[at], grid[at + 1], grid[at + cells + 2], grid[at + cells + 1]])
    triangles.append(if rng.below(4) == 0 { lathe.flipped(pair) } else { pair })
  }

  triangles
}

test "neighbors are cut apart just if the rim encloses one center and not the other" (seed: u16) {
  var rng = random.new(seed)
  triangles = floor(sim.one_of([1, 2, 4, 8, 16]), edit rng)
  (size, turn, radius) =
    (sim.one_of([3, 4, 9]), sim.one_of([0.0, 10.0, 45.0]), sim.one_of([1.0, 1.7]))
  points = List.filled_by(size, i => plain.toward(90.0, turn + 360.0 * F64(i) / F64(size)) * radius)

  // This is positive inside the rim.
  depths = triangles.map(triangle => {
    var least = F64.infinity()
    for i, point in points {
      least = min(least, (points[(i + 1) % size] - point).cross(triangle.center() - point).z)
    }

    least
  })

  welded = Welded.of(Mesh.of(triangles))
  (edges, rim) = (Edges(welded), Rim(points.map(point => point.to_f32()), z_axis))
  found = lay(edges, Locator(welded, rim, _ => true), rim).crossings
  for half in 0..edges.size() {
    other = edges.next(half)
    (here, there) = (depths[half / 3], depths[other / 3])
    if other == half or min(here.abs(), there.abs()) < 1e-5 { continue }
    count = found.count(crossing => crossing.half == half or crossing.half == other)
    expect (count % 2 == 1) == (here * there < 0.0)
  }
}
