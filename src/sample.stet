// Makes up a prepared molar and its rim, for trying the command without a scan.
import math { tau }
import vectors { vec3 }
import ./mesh { Point, Triangle }

// How many points go around the tooth. It has about twice the square of that in triangles.
pub type Detail = Int where 16 <= it <= 2000, "has to be from 16 to 2000"

pub data Tooth {
  lean: F64 = 8.0,         // degrees from +Z toward +X
  is_flawed: Bool = true,  // whether one wall has a hollow, and another tapers too much
  detail: Detail = 160,
}

// The tooth's outline, from the middle of its base to the middle of its top. `scallop` is how far
// a level rises and dips around the tooth, `cusps` is the height of the four cusps, and `rows` is
// the share of the mesh, in sixteenths, that leads up to it.
table Level | radius: F64 | height: F64 | scallop: F64 | cusps: F64 | rows: Int {
  base      | 0.0         | -4.0        | 0.0          | 0.0        | 0
  root      | 3.8         | -4.0        | 0.0          | 0.0        | 1
  rim       | 5.0         | 0.0         | 0.6          | 0.0        | 2
  shoulder  | 4.2         | 0.4         | 0.6          | 0.0        | 1
  wall      | 3.75        | 5.0         | 0.0          | 0.15       | 8
  ridge     | 3.0         | 5.5         | 0.0          | 0.3        | 1
  fissure   | 0.0         | 4.7         | 0.0          | 0.0        | 3
}

// Is 1 where `distance` is 0, and fades to almost nothing at twice the width.
fn bell(distance: F64, width: F64) -> F64 { (-(distance / width).powi(2)).exp() }

// How far the flaws cut into the wall, at a height from 0 (the shoulder) to 1 (the wall's top).
fn flaw_depth(height: F64, around: F64) -> F64 {
  hollow = 0.3 * bell(around - 5.3, 0.35) * bell(height - 0.45, 0.18)
  hollow + 0.7 * bell(around - 4.0, 0.4) * height
}

// Returns the point that's the fraction `t` of the way from one level to the next.
fn Tooth.point(self, from: Level, to: Level, t: F64, around: F64) -> Point {
  var radius = from.radius * (1.0 - t) + to.radius * t
  if @is_flawed and to == :wall { radius -= flaw_depth(t, around) }
  if @is_flawed and to == :ridge { radius -= flaw_depth(1.0, around) * (1.0 - t) }

  x = 1.1 * radius * around.cos()
  z = from.height_at(around) * (1.0 - t) + to.height_at(around) * t
  lean = @lean.to_radians()
  vec3(x * lean.cos() + z * lean.sin(), radius * around.sin(), z * lean.cos() - x * lean.sin())
    .to_f32()
}

fn Level.height_at(self, around: F64) -> F64 {
  @height + @scallop * (2.0 * around).cos() - @cusps * (4.0 * around).cos()
}

fn Tooth.ring(self, from: Level, to: Level, t: F64) -> List<Point> {
  List.filled_by(@detail, i => @point(from, to, t, tau * F64(i) / F64(@detail)))
}

pub fn Tooth.rim(self) -> List<Point> { @ring(:root, :rim, 1.0) }

pub fn Tooth.triangles(self) -> List<Triangle> {
  var triangles = List<Triangle>(), lower = @ring(:base, :root, 0.0)
  for at in 1..Level.all.size {
    (from, to) = (Level.all[at - 1], Level.all[at])
    rows = to.rows * @detail / 16
    for row in 1..=rows {
      upper = @ring(from, to, F64(row) / F64(rows))
      for i in 0..@detail {
        // The first and last rings are each a single point, and need only one of the two triangles.
        j = (i + 1) % @detail
        if lower[i] != lower[j] {
          triangles.push(Triangle { a: lower[i], b: lower[j], c: upper[j] })
        }

        if upper[i] != upper[j] {
          triangles.push(Triangle { a: lower[i], b: upper[j], c: upper[i] })
        }
      }

      lower = upper
    }
  }

  triangles
}

test "the tooth is closed, and faces outward" {
  var opening = mesh.Vector.zero(), volume = 0.0
  for triangle in (Tooth { detail: each(16, 37) }).triangles() {
    opening += triangle.area_vector()
    volume += triangle.area_vector().dot(triangle.center()) / 3.0
  }

  expect opening.length() < 1e-9
  expect 500.0 < volume < 600.0
}
