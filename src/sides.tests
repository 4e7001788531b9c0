import random
import vectors { vec3 }
import ./lathe { guttered_crown, square, square_gum, square_root }
import ./mesh { Point, Triangle }
import ./plain { z_axis }
import ./sample { Tooth }

fn sides_of(triangles: [Triangle], points: [Point]) -> Sides {
  Sides(Mesh.of(copy triangles), Sieve(Rim(points, z_axis)))
}

fn expect_parted(gray: [Triangle], judged: [Triangle], points: [Point]) {
  found = sides_of(gray + judged, points)
  expect found.is_parted
  for i in 0..gray.size + judged.size { expect found.gray.has(i) == (i < gray.size) }
}

fn expect_by_height(triangles: [Triangle]) {
  (found, rim) = (sides_of(triangles, square(4, 0)), Rim(square(4, 0), z_axis))
  expect not found.is_parted
  for i, triangle in triangles { expect found.gray.has(i) == rim.is_lower(triangle) }
}

// Moves the corners a hair toward the center, so that nothing is joined to it.
fn loosened(triangle: Triangle) -> Triangle {
  lathe.moved([triangle], point => point.mix(triangle.center().to_f32(), 0.001))[0]
}

test "if no triangles are joined, or no piece goes all around, everything goes by height" {
  tooth = square_root() + guttered_crown()
  expect_by_height(tooth.map(loosened))
  east = lathe.moved(tooth.filter(t => t.center().x > 0.0), point => point * 1.001)
  expect_by_height(east + tooth.filter(t => t.center().x <= 0.0))
}

test "gum isn't taken for a trimmed crown" {
  expect_by_height(square_gum() + guttered_crown().map(loosened))
}

test "a crown that isn't joined to its root is trimmed, though the rim is nearer to the root" {
  expect_parted(square_root(), lathe.moved(guttered_crown(), point => point * 0.999), square(4, 0))
}

test "a loose speck that's nearer to the rim than the tooth is leaves the tooth parted" {
  speck = Triangle { a: vec3(4.2, -1, -0.1), b: vec3(4.2, 1, -0.1), c: vec3(4.2, 0, 0.5) }
  expect_parted(square_gum(), guttered_crown() + [speck], square(4.15, 0))
}

test "a loose piece goes by height, though it has more top than the tooth" {
  opposing = lathe.square_tooth([(3.9, 7), (3.9, 30)])
  expect_parted(square_gum(), guttered_crown() + opposing, square(4, 0))
}

test "a crown's side may be all hollow, unless gum could as well be a flaring wall" {
  hollow = lathe.square_tooth([(4, 0), (2, -1)])
  flat_gum = lathe.square_tube([(5, 0.1), (4, 0)])
  expect_parted(each(square_root(), [], square_gum(), flat_gum), hollow, square(4, 0))
  expect_by_height(lathe.square_tube([(4.3, 3), (4, 0)]) + hollow)
}

test "a root isn't taken for a hollow under walls that flare, or with nothing over it" {
  expect_parted(square_root(), lathe.square_tube([(4, 0), (each(4.3, 6), 3)]), square(4, 0))
  expect_by_height(square_root() + each([], lathe.square_tube([(4, 0), (6, 1)])))
}

test "a socket isn't taken for a hollow, though the tooth in it is too far from the rim" {
  die = lathe.moved(each(square_root(), []) + guttered_crown(), point => point * 0.85)
  expect_by_height(lathe.square_tooth([(6, -1), (4, 0), (3, -4)]) + die)
}

test "an opposing tooth leaves a hollow parted" {
  hollow = lathe.square_tooth([(4, 0), (2, -1)])
  expect_parted(square_root(), hollow + lathe.flipped(lathe.quad(square(5, 3))), square(4, 0))
}

test "a scrap that's only joined through the other side is still the crown's" {
  tube = lathe.skin([square(4, -4), square(4, 1)])
  scrap = lathe.quad([vec3(4, -4, 1), vec3(4, 4, 1), vec3(3.5, 3, -4), vec3(3.5, -3, -4)])
  crown = lathe.square_tooth([(4, 1), (3, 5)])[2..].list()
  expect_parted(tube, scrap + crown, square(4, 0))
}

test "a rim of a few points is laid on the surface, though it runs deep under it between them" {
  tooth = Tooth { detail: 32 }
  (triangles, step) = (tooth.triangles(), each(2, 4, 8))
  found = sides_of(triangles, List.filled_by(32 / step, i => tooth.rim()[i * step]))
  expect found.is_parted

  // The base and the root's first two rows, and all from the wall's third row on.
  for i in 0..32 * 7 { expect found.gray.has(i) }
  for i in 32 * 19..triangles.size { expect not found.gray.has(i) }
}

test "holes under the rim move no triangle to the other side" (seed: u16) {
  var rng = random.new(seed)
  tube = lathe.skin(List.filled_by(9, row => lathe.circle(0.5, 0.08 * F64(row - 4), 24)))

  // These holes are no wider than the gaps between them, so nothing comes loose.
  (width, level) = (0.1 + 0.1 * rng.float(), 0.02 * rng.float())
  holes = List.filled_by(3, i => plain.toward(90.0, 120.0 * F64(i) + 20.0 * rng.float()) * 0.5)
  triangles = tube.filter(t => holes.all(hole => (t.center() - hole).length() > width))
  found = sides_of(triangles, lathe.circle(0.51, level, 24))
  expect found.is_parted
  for i, triangle in triangles {
    height = triangle.center().z - level
    if height.abs() > 0.1 { expect found.gray.has(i) == (height < 0.0) }
  }
}

test "a rim that runs inside a sharp ridge parts it, though the nearest slope changes" {
  root = lathe.skin([square(2, -5), square(3, -1), square(4, 0)])
  points: List<Point> = [
    vec3(3.8, -3.8, -0.1),
    vec3(3.8, 3.8, -0.18),
    vec3(-3.8, 3.8, -0.1),
    vec3(-3.8, -3.8, -0.18),
  ]
  expect_parted(root, guttered_crown(), points)
}

fn stub_under_neighbor(folds: Size) -> (List<Triangle>, List<Triangle>) {
  var neighbor = List<Triangle>(), edge: [Point; 2] = [vec3(5.5, 5.5, 1), vec3(5.5, -5.5, 1)]
  for fold in 0..=folds {
    (x, z) = (3.5 - 0.1 * F32(fold), F32(4 + 12 * (fold % 2)))
    neighbor.append(lathe.quad([edge[0], edge[1], vec3(x, -5.5, z), vec3(x, 5.5, z)]))
    edge = [vec3(x, 5.5, z), vec3(x, -5.5, z)]
  }

  (square_gum() + neighbor, lathe.square_tooth([(4, 0), (3, 0.2), (3.1, 1.5)]))
}

test "a neighbor isn't taken for the top, though more of it leans over the rim" {
  (gray, stub) = stub_under_neighbor(each(1, 9))
  expect_parted(gray, stub, square(4, 0))
}

fn socket(mouth: F32) -> List<Triangle> {
  lathe.square_tooth([(5, 2), (mouth, 0.2), (mouth, -1), (3.2, -4)])
}

test "a socket is gray if it's within 0.25 mm of the rim, and otherwise goes by height" {
  expect_parted(square_root() + socket(4.24), guttered_crown(), square(4, 0))
  far = socket(4.26)
  expect_parted(square_root() + far[8..], guttered_crown() + far[..8], square(4, 0))
}

test "a socket that only follows a part of the rim goes by height" {
  half = socket(4.1).filter(t => t.center().x > -1.0)
  expect_parted(
    square_root() + half.filter(t => t.center().z < 0.0),
    guttered_crown() + half.filter(t => t.center().z > 0.0),
    square(4, 0),
  )
}

test "a die is told from its socket though that's flipped, and a root is gray with it" {
  root = lathe.moved(square_root(), point => point * 1.002)
  expect_parted(root + lathe.flipped(socket(4.1)), guttered_crown(), square(each(4, 4.09), 0))
}

test "a root's cut face isn't taken for the top of the stump that stands on it" {
  stump = lathe.square_tooth([(3.98, 0.02), (3, 0.2), (2.5, each(0.5, 4))])
  expect_parted(square_gum() + lathe.quad(square(4, 0)), stump, square(4, 0))
}

test "a second scan of the tooth goes by height, and so does a loose ring or band" {
  larger = lathe.moved(square_root() + guttered_crown(), point => point * 1.02)
  extra = each(larger, lathe.square_tube([(4.1, 0.05), each((4.1, 0.15), (4.3, 2))]))
  rim = Rim(square(4, 0), z_axis)
  expect_parted(
    square_root() + extra.filter(t => rim.is_lower(t)),
    guttered_crown() + extra.filter(t => not rim.is_lower(t)),
    square(4, 0),
  )
}

test "beside an obvious crown, a loose collar goes by height, though the crown hides its foot" {
  collar = lathe.square_tube([(3.72, 0.005), (4, 0.005), (4.1, 0.005), (4.2, 2)])
  expect_parted(square_root(), lathe.clean_crown() + collar, square(4, 0))
}

test "a hollow tooth isn't taken for the socket of a loose band that stands on its rim" {
  band = lathe.square_tube([(3.95, 0.05), (3.8, each(0.6, 3))])
  expect_by_height(square_root() + lathe.square_tooth([(4, 0), (2, -1)]) + band)
}

test "a socket's mouth isn't taken for the tooth, whichever way the mesh faces" {
  crown = each(guttered_crown(), lathe.square_tooth([(4, 0), (2, -1)]))
  (gray, points) =
    (square_root() + lathe.square_tooth([(4.2, 1), (4.1, 0), (3.1, -4)]), square(4.2, 0))
  expect_parted(gray, crown, points)
  expect_parted(lathe.flipped(gray), lathe.flipped(crown), points)
  expect sides_of(lathe.flipped(gray + crown), points).facing == :inward
}

test "a ragged border tells which way its side faces, though the rim only meets its tips" {
  rings = lathe.circles([(4.0, 0.0), (3.9, 1.0), (3.2, 1.0), (3.4, -4.0)], 64)
  var ragged = lathe.skin(rings)
  for i in 0..64 { _ = ragged.remove(i) }
  points = rings[0].map(point => vec3(point.x, point.y, -0.2))
  expect sides_of(ragged, points).facing == :outward
  expect sides_of(lathe.flipped(ragged), points).facing == :inward
}

test "thin walls around a loose core aren't taken for a socket's mouth" {
  tooth = lathe.square_tube([(4, 0), (3.7, 4)]) + lathe.square_tooth([(3.3, 0.5), (3, 0.6)])
  expect sides_of(lathe.flipped(square_root() + tooth), square(4, 0)).facing == :inward
}

test "a neighbor that leans over a hollow isn't taken for the top, though its gum is narrow" {
  neighbor =
    lathe.quad([vec3(4.3, 4.3, -0.5), vec3(4.3, -4.3, -0.5), vec3(1, -3, 9), vec3(1, 3, 9)])
  gum = lathe.square_tube([(4.3, -0.5), (4, 0)])
  expect_parted(gum + neighbor, lathe.square_tooth([(4, 0), (2, -1)]), square(4, 0))
}
