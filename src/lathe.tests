// Makes up teeth from rings, which run counterclockwise and are listed from the root to the top.
import vectors { vec3 }
import ./mesh { Point, Triangle }
import ./plain

// Joins each ring to the next.
pub fn skin(rings: [List<Point>]) -> List<Triangle> {
  var triangles = List<Triangle>()
  for at in 1..rings.size {
    (lower, upper) = (rings[at - 1], rings[at])
    for i in 0..lower.size {
      j = (i + 1) % lower.size
      triangles.append(quad([lower[i], lower[j], upper[j], upper[i]]))
    }
  }

  triangles
}

pub fn quad(corners: [Point]) -> List<Triangle> {
  [a, b, c, d] = corners else panic("a quad has four corners")
  [Triangle { a, b, c }, Triangle { a, b: c, c: d }]
}

pub fn flipped(triangles: [Triangle]) -> List<Triangle> {
  triangles.map(t => Triangle { a: t.a, b: t.c, c: t.b })
}

pub fn moved(triangles: [Triangle], to: fn(Point) -> Point) -> List<Triangle> {
  triangles.map(t => Triangle { a: to(t.a), b: to(t.b), c: to(t.c) })
}

// Lifts each triangle by `step` more than the last, so that no two share an edge.
pub fn unjoined(triangles: [Triangle], step: F32 = 1e-6) -> List<Triangle> {
  List.filled_by(triangles.size, i => moved([triangles[i]], p => p + vec3(0, 0, F32(i) * step))[0])
}

// A level ring of `around` points on a circle, starting at +X.
pub fn circle(radius: F64, z: F64, around: Size) -> List<Point> {
  List.filled_by(around, i => {
    (plain.toward(90.0, 360.0 * F64(i) / F64(around)) * radius + vec3(0.0, 0.0, z)).to_f32()
  })
}

// A radius and a height for each ring of a round shape.
pub type Profile = List<(F64, F64)>

// Returns the profile's rings, with enough between them for so many rows of triangles in each step.
pub fn circles(profile: Profile, around: Size, rows: Size = 1) -> List<List<Point>> {
  List.filled_by((profile.size - 1) * rows + 1, at => {
    (from, to, t) = (profile[at / rows], profile[at.ceil_div(rows)], F64(at % rows) / F64(rows))
    circle(from.0 + (to.0 - from.0) * t, from.1 + (to.1 - from.1) * t, around)
  })
}

// Turns the profile around +Z.
pub fn round(profile: Profile, around: Size, rows: Size = 1) -> List<Triangle> {
  skin(circles(profile, around, rows))
}

pub fn oblong(left: F32, right: F32, half: F32, z: F32) -> List<Point> {
  [vec3(right, -half, z), vec3(right, half, z), vec3(left, half, z), vec3(left, -half, z)]
}

pub fn square(half: F32, z: F32) -> List<Point> { oblong(-half, half, half, z) }

// Joins rings of four corners, and closes the last.
pub fn capped(rings: [List<Point>]) -> List<Triangle> { skin(rings) + quad(rings[rings.size - 1]) }

// Each level has a half width and a height. The top is closed, and the bottom is open.
pub fn square_tooth(levels: [(F32, F32)]) -> List<Triangle> {
  capped(levels.map(((half, z)) => square(half, z)))
}

// As `square_tooth`, with the top open too.
pub fn square_tube(levels: [(F32, F32)]) -> List<Triangle> {
  skin(levels.map(((half, z)) => square(half, z)))
}

// A closed root, up to the rim `square(4, 0)`.
pub fn square_root() -> List<Triangle> {
  flipped(quad(square(3, -3))) + skin([square(3, -3), square(4, 0)])
}

// A crown's side on that rim, with a shoulder and walls that all lean by 6.34 degrees.
pub fn clean_crown() -> List<Triangle> { square_tooth([(4, 0), (3, 0.5), (2.5, 5)]) }

// Its wall at +X overhangs by 6.34 degrees, which a tilt can clear.
pub fn leaning_crown() -> List<Triangle> {
  capped([square(4, 0), square(3, 0.5), oblong(-2, 3.5, 2.75, 5)])
}

// Its shoulder dips behind that rim, and the foot of its wall is undercut.
pub fn guttered_crown() -> List<Triangle> { square_tooth([(4, 0), (2.75, -0.5), (3, 0), (2.5, 5)]) }

// Gum that stands higher than that rim, and the neck of the tooth.
pub fn square_gum() -> List<Triangle> {
  skin([square(5.5, 1), square(5, 0.75), square(4.5, -1), square(3.75, -1), square(4, 0)])
}

pub fn clean_tooth() -> List<Triangle> { square_root() + clean_crown() }

pub fn leaning_tooth() -> List<Triangle> { square_root() + leaning_crown() }

// Each level is a square with a half width, whose side at +X is moved to the second number.
pub fn lopsided_tooth(levels: [(F32, F32, F32)]) -> List<Triangle> {
  rings = [square(4, 0)] + levels.map(((half, right, z)) => oblong(-half, right, half, z))
  square_root() + capped(rings)
}

// Its wall at +X has a ledge, with an undercut 0.2 mm deep along +Z.
pub fn ledged_tooth() -> List<Triangle> {
  lopsided_tooth([(3, 3, 0.5), (2.7, 2.55, 3.5), (2.6, 2.85, 4.5), (2.5, 2.5, 6.5)])
}

// Turns the point around +X, with no rounding.
pub fn turned(point: Point, quarters: Int) -> Point {
  var place = point
  for _ in 0..quarters { (place.y, place.z) = (-place.z, place.y) }
  place
}

pub fn upside_down(triangles: [Triangle]) -> List<Triangle> {
  moved(triangles, point => turned(point, 2))
}

// Lowers what's toward +X, and leaves upright walls upright.
pub fn sloped(point: Point, slope: F32) -> Point {
  vec3(point.x, point.y, point.z - slope * point.x)
}
