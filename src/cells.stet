// Convex cells of a plane, and the columns of space that stand on them.
import vectors { Vec2, vec2 }

pub type Place = Vec2<F64>

// A value that changes evenly over the plane. It serves as a floor's height, and as a line, with a
// positive value on one side of it and a negative one on the other.
pub data Ramp { slope: Place, base: F64 }

pub inline fn Ramp.level(base: F64) -> Ramp { Ramp { slope: Place.zero(), base } }

pub inline fn Ramp.at(self, place: Place) -> F64 { @slope.dot(place) + @base }

pub inline fn Ramp.negated(self) -> Ramp { Ramp { slope: @slope * -1.0, base: -@base } }

// Returns the same ramp, for places that are measured from `origin`.
pub inline fn Ramp.from(self, origin: Place) -> Ramp { Ramp { slope: @slope, base: @at(origin) } }

// The corners run counterclockwise. A cell that has been cut away has none.
pub type Cell { pub readonly corners: List<Place> }

pub fn Cell.between(low: Place, high: Place) -> Cell {
  Cell { corners: [vec2(high.x, low.y), high, vec2(low.x, high.y), low] }
}

// Returns a square around the origin.
pub fn Cell.square(half: F64) -> Cell { Cell.between(vec2(-half, -half), vec2(half, half)) }

inline fn each_side(corners: [Place], visit: fn(Place, Place)) {
  var from = corners.last() else return
  for to in corners {
    visit(from, to)
    from = to
  }
}

// Returns the part where the line's value isn't negative.
pub fn Cell.part_over(self, line: Ramp) -> Cell {
  var corners = List<Place>()
  corners.reserve(@corners.size + 1)
  each_side(@corners, (from, to) => {
    (start, end) = (line.at(from), line.at(to))
    if start * end < 0.0 {
      // Starting from the nearer end keeps a very distant one from rounding the answer away.
      corners.push(
        if start.abs() < end.abs() {
          from.mix(to, start / (start - end))
        } else {
          to.mix(from, end / (end - start))
        }
      )
    }

    if end >= 0.0 { corners.push(to) }
  })

  Cell { corners }
}

pub fn Cell.part_under(self, line: Ramp) -> Cell { @part_over(line.negated()) }

// Is about a long strip's width, and at least a third of any other shape's.
pub fn Cell.breadth(self) -> F64 {
  var twice_area = 0.0, perimeter = 0.0
  each_side(@corners, (from, to) => {
    twice_area += (from - @corners[0]).cross(to - from)
    perimeter += (to - from).length()
  })

  if perimeter > 0.0 { twice_area / perimeter } else { 0.0 }
}

inline fn squared_distance_at(place: Place, floor: Ramp) -> F64 {
  height = floor.at(place)
  place.length_squared() + if height > 0.0 { height * height } else { 0.0 }
}

// Returns `part / whole`, kept from 0 to 1.
inline fn share(part: F64, whole: F64) -> F64 {
  if part <= 0.0 { 0.0 } else if part >= whole { 1.0 } else { part / whole }
}

// Returns the square of the distance from the origin, at height 0, to the space that's over a
// convex shape and above the floor.
pub fn squared_distance(corners: [Place], floor: Ramp) -> F64 {
  // This is the nearest place of the whole plane. If it's outside, the shape's is on a side.
  foot = floor.slope * (-max(floor.base, 0.0) / (1.0 + floor.slope.length_squared()))
  var least = F64.infinity(), has_foot = false
  each_side(corners, (a, b) => {
    (from, to) = if a.length_squared() < b.length_squared() { (a, b) } else { (b, a) }
    span = to - from

    // Counting crossings isn't misled by a side so short that rounding has turned it around.
    if (from.y > foot.y) != (to.y > foot.y)
        and from.x + span.x * ((foot.y - from.y) / span.y) > foot.x {
      has_foot = not has_foot
    }

    var place = from + span * share(-from.dot(span), span.length_squared())
    if floor.at(place) > 0.0 {
      rise = floor.slope.dot(span)
      toward = -from.dot(span) - floor.at(from) * rise
      place = from + span * share(toward, span.length_squared() + rise * rise)
    }

    least = min(least, squared_distance_at(place, floor))
  })

  if has_foot { squared_distance_at(foot, floor) } else { least }
}

test "a line parts a cell, or leaves all of it on one side" {
  (square, line) = (Cell.square(2.0), Ramp { slope: vec2(1.0, 1.0), base: -3.0 })
  expect square.part_over(line).corners == [vec2(2.0, 1.0), vec2(2.0, 2.0), vec2(1.0, 2.0)]
  expect square.part_under(line).corners.size == 5
  expect square.part_over(Ramp.level(1.0)) == square and square.breadth() == 2.0

  nothing = square.part_under(Ramp.level(1.0))
  expect nothing.breadth() == 0.0 and squared_distance(nothing.corners, line) == F64.infinity()
}

test "the distance to a column is that of the nearest of many points in it" (numbers: [i8; 5]) {
  [x, y, rise_x, rise_y, base] = numbers.map(n => F64(n) / 64.0) else panic("there are five")
  floor = Ramp { slope: vec2(rise_x, rise_y), base }
  corners = Cell.square(1.0).corners.map(corner => corner + vec2(x, y))
  var least = F64.infinity()
  for i in -50..=50 {
    for j in -50..=50 {
      place = vec2(x + F64(i) / 50.0, y + F64(j) / 50.0)
      least = min(least, place.length().hypot(max(floor.at(place), 0.0)))
    }
  }

  expect least - 0.045 <= squared_distance(corners, floor).sqrt() <= least + 1e-12
}
