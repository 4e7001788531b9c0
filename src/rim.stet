// The closed line where the crown ends, and which triangles are lower than it.
//
// A real rim rises and dips around the tooth, so no plane divides the mesh. Each triangle is
// compared with the part of the rim that's nearest to it.
import math { pi }
import ./mesh { Point, Triangle, Vector }

// Heights closer than this, in millimeters, differ only by how the files were rounded.
pub const level_tolerance = 0.001

// The least share that a rim encloses of what a circle of its length would. Shuffled points enclose
// almost nothing, and even an oval that's ten times as long as it's wide encloses a quarter.
const min_roundness = 0.05

// A rim may be up to 60 degrees from square to the axis, and this is that angle's cosine.
const min_level_cosine = 0.5

// A rim is checked for crossings at so many evenly spaced places, about 0.1 mm apart on a tooth.
const station_count = 256

// A shaky line may cross itself, but the loop that it makes has less than this share of its area.
const max_kink_share = 0.01

// A rim's ends may always be so many millimeters apart, however short its steps are.
const max_opening = 1.0

// Lengths closer than this, in millimeters, differ only by how the points were rounded to F32s.
const length_tolerance = 0.00001

pub table Problem | message: Str {
  too_few_points  | "a rim needs at least 3 points"
  not_a_loop      | "the rim's points have to go once around the tooth, in order"
  along_the_axis  | "the rim is over 60 degrees from level, so give the tooth's axis with --axis"
}

// The rim's last point is so far from its first that some may have been lost.
pub data EndsApart { distance: F64 }

pub fn EndsApart.message(self) -> Text {
  shown = max(@distance, max_opening + 0.001)  // It mustn't be rounded down to the limit.
  "the rim's ends are {shown.to_fixed(3)} mm apart, so it may be cut short. If it's whole, close "
    + "it by repeating the first point at the end."
}

data Segment { start: Vector, span: Vector }

// A run of segments and a sphere that holds them, so that a distant run can be skipped.
data Arc { segments: List<Segment>, center: Vector, radius: F64 }

pub type Rim {
  pub readonly up: Vector,  // the unit normal of the loop, on the side of the crown
  pub readonly area: F64,   // what the loop encloses, seen from above
  pub readonly center: Vector,
  pub readonly radius: F64,
  pub readonly lowest: F64,
  pub readonly highest: F64,
  arcs: List<Arc> where it.size > 0,
}

fn Arc.new(segments: [Segment]) -> Arc {
  center = segments[segments.size / 2].start
  var radius = 0.0
  for segment in segments {
    end = segment.start + segment.span
    radius = max(radius, max((segment.start - center).length(), (end - center).length()))
  }

  Arc { segments: copy segments, center, radius }
}

// Returns places along the segments that are `spacing` apart, as they're seen from above.
fn stations_along(segments: [Segment], spacing: F64, up: Vector) -> List<Vector> {
  var stations = List<Vector>(), next = 0.0
  for segment in segments {
    length = segment.span.length()
    while next < length {
      place = segment.start - segments[0].start + segment.span * (next / length)
      stations.push(place - up * place.dot(up))
      next += spacing
    }

    next -= length
  }

  stations
}

// Whether the line meets itself, with a loop of more than `kink_area` on each side of that place.
fn has_two_loops(stations: [Vector], spacing: F64, kink_area: F64) -> Bool {
  // Each is twice the area that the line has swept out, up to that station.
  var swept: List<Vector> = [Vector.zero()]
  for i, station in stations {
    swept.push(swept[i] + station.cross(stations[(i + 1) % stations.size]))
  }

  for j, later in stations {
    for i, earlier in stations[..j] {
      if (later - earlier).length_squared() > spacing * spacing { continue }
      closing = later.cross(earlier)
      between = swept[j] - swept[i] + closing
      rest = swept[stations.size] - between
      if min(between.length(), rest.length()) > 2.0 * kink_area { return true }
    }
  }

  false
}

// The rim's points, joined in order and closed, before it's known that they make a rim.
data Loop {
  segments: List<Segment>,
  steps: List<F64>,  // their lengths, of which the last closes the loop
  enclosed: Vector,  // its normal, with the length of the area inside it
}

fn Loop.new(points: [Point]) -> Loop {
  segments = List.filled_by(points.size, i => {
    start = points[i].to_f64()
    Segment { start, span: points[(i + 1) % points.size].to_f64() - start }
  })

  var enclosed = Vector.zero()
  for segment in segments {
    enclosed += (segment.start - segments[0].start).cross(segment.span) * 0.5
  }

  Loop { steps: segments.map(segment => segment.span.length()), segments, enclosed }
}

fn Loop.length(self) -> F64 { @steps.sum() }

fn Loop.area(self) -> F64 { @enclosed.length() }

// Returns the unit normal that's on the axis's side.
fn Loop.up(self, axis: Vector) -> Vector { @enclosed / @area().copysign(@enclosed.dot(axis)) }

// Returns how far the last point is from the first.
fn Loop.opening(self) -> F64 { @steps[@steps.size - 1] }

fn Loop.seems_cut_short(self) -> Bool {
  @steps[..@steps.size - 1].all(
    step => @opening() > max(max_opening, 2.0 * step) + length_tolerance
  )
}

fn Loop.encloses_too_little(self) -> Bool {
  length = @length()
  @area() <= min_roundness * length * length / (4.0 * pi)
}

fn Loop.crosses_itself(self, up: Vector) -> Bool {
  spacing = @length() / F64(station_count)
  has_two_loops(stations_along(@segments, spacing, up), spacing, max_kink_share * @area())
}

// Fails with the first reason why the points can't end a crown.
fn checked_loop(points: [Point], axis: Vector) -> Loop {
  if points.size < 3 { fail Problem.too_few_points }
  line = Loop(points)
  if line.seems_cut_short() { fail EndsApart { distance: line.opening() } }
  if line.encloses_too_little() { fail Problem.not_a_loop }
  if line.up(axis).dot(axis) < min_level_cosine { fail Problem.along_the_axis }
  if line.crosses_itself(line.up(axis)) { fail Problem.not_a_loop }
  line
}

// The points may run either way around. `axis` is a unit vector that says which side is up.
pub fn Rim.new(points: [Point], axis: Vector) -> Rim {
  line = checked_loop(points, axis)
  (segments, up) = (line.segments, line.up(axis))

  var center = Vector.zero()
  for segment in segments { center += segment.start / F64(segments.size) }

  var radius = 0.0, lowest = F64.infinity(), highest = -F64.infinity()
  for segment in segments {
    radius = max(radius, (segment.start - center).length())
    lowest = min(lowest, segment.start.dot(up))
    highest = max(highest, segment.start.dot(up))
  }

  arcs = segments.chunks(segments.size.isqrt()).map(run => Arc.new(run))
  Rim { up, area: line.area(), center, radius, lowest, highest, arcs }
}

pub fn Rim.points(self) -> List<Vector> {
  @arcs.flat_map(arc => arc.segments.map(segment => segment.start))
}

// Returns the shortest vector from the segment to the point.
fn Segment.offset_to(self, point: Vector) -> Vector {
  from_start = point - @start
  along = from_start.dot(@span)
  if along <= 0.0 { return from_start }  // This also covers a point that was repeated in the rim.
  from_start - @span * min(along / @span.length_squared(), 1.0)
}

// Returns the shortest vector from the rim to the point.
fn Rim.offset_to(self, point: Vector) -> Vector {
  close = @arcs.min_by(arc => (point - arc.center).length_squared()) else panic("a rim has arcs")
  var shortest = point - close.center
  for arc in @arcs {
    if (point - arc.center).length() - arc.radius > shortest.length() { continue }
    for segment in arc.segments {
      offset = segment.offset_to(point)
      if offset.length_squared() < shortest.length_squared() { shortest = offset }
    }
  }

  shortest
}

pub fn Rim.distance_to(self, point: Vector) -> F64 { @offset_to(point).length() }

// Whether the triangle's center is lower than the nearest point of the rim. If it's level with
// that, it counts as higher if it faces up, as a flat shoulder does, and otherwise as lower, as a
// flat base does.
pub fn Rim.is_lower(self, triangle: Triangle) -> Bool {
  center = triangle.center()
  if center.dot(@up) > @highest + level_tolerance { return false }
  if center.dot(@up) < @lowest - level_tolerance { return true }

  height = @offset_to(center).dot(@up)
  if height.abs() > level_tolerance { return height < 0.0 }
  triangle.area_vector().dot(@up) <= 0.0
}

// Whether the triangle, seen from above, is too far outside the rim to be part of the same tooth.
pub inline fn Rim.is_far_from(self, triangle: Triangle) -> Bool {
  (triangle.center() - @center).cross(@up).length() > 2.0 * @radius
}
