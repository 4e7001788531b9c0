// Lays the rim on the nearest surface, and finds where it cuts the joints between triangles.
//
// Picture a spoke from each triangle's center to the middle of each of its edges. Two neighbors are
// on different sides if the rim crosses the two spokes between them an odd number of times. That
// holds however large the triangles are, and whichever way they face.
import parallel
import vectors { vec3 }
import extra/space/shapes
import ./edges { Edges, HalfEdge }
import ./locator { Locator, Spot }
import ./mesh { Vector }
import ./rim { Rim, level_tolerance }
import ./welded { Welded }

// The rim is laid at stations that are at most this far apart, in millimeters. One that's far
// longer than any tooth's gets `most_stations`, besides its own points.
const usual_spacing = 0.05
const most_stations = 8192.0

// Where the rim runs under a ridge, its nearest surface jumps from one slope to the other. The way
// over may be so many times the jump, which allows for a ridge as sharp as 15 degrees.
const max_detour = 8.0

// The rim crosses this half-edge's spoke, perhaps at the very edge.
pub data Crossing { half: HalfEdge, is_at_edge: Bool }

// A point of a triangle, as the weight of each corner.
type Weights = [F64; 3]

data Station { triangle: Size, point: Vector, weights: Weights }

// A straight part of the rim, within one triangle.
data Stretch { triangle: Size, from: Weights, to: Weights }

fn Station.new(spot: Spot, welded: Welded) -> Station {
  t = welded.triangle(spot.triangle)
  (a, b, c) = (t.a.to_f64(), t.b.to_f64(), t.c.to_f64())

  // In a sliver that's too thin for weights, any will do, since they only decide its own side.
  w = shapes.barycentric(spot.point, a, b, c) else vec3(1.0, 0.0, 0.0)
  Station { triangle: spot.triangle, point: spot.point, weights: [w.x, w.y, w.z] }
}

// The spokes divide a triangle among its corners. Neighbors have to break a tie in the same way.
fn corner_of(weights: Weights, face: [u32; 3]) -> Size {
  var best = 0
  for k in 1..3 {
    if weights[k] > weights[best] or (weights[k] == weights[best] and face[k] > face[best]) {
      best = k
    }
  }

  best
}

fn Stretch.add_crossings(self, welded: Welded, edit found: List<Crossing>) {
  face = welded.faces[@triangle]
  (left, entered) = (corner_of(@from, face), corner_of(@to, face))
  if left == entered { return }

  // Where those two corners weigh the same, it's on their spoke, unless the third weighs more.
  third = 3 - left - entered
  (lead, lag) = (@from[left] - @from[entered], @to[entered] - @to[left])
  share = lead / (lead + lag)
  even = List.filled_by(3, k => @from[k] + (@to[k] - @from[k]) * share)
  if even[third] > even[left] {
    for k in [third, (third + 2) % 3] {
      found.push(Crossing { half: 3 * @triangle + k, is_at_edge: false })
    }
  } else {
    corners = welded.triangle(@triangle).corners().map(corner => corner.to_f64())
    from_edge = (corners[third] - corners[left].mix(corners[entered], 0.5)).length() * even[third]
    found.push(Crossing {
      half: 3 * @triangle + (third + 1) % 3,
      is_at_edge: from_edge <= level_tolerance,
    })
  }
}

// The point of an edge that's least out of the way between two stations. `share` is its weight of
// the edge's higher vertex.
data Gate { point: Vector, share: F64 }

fn Gate.new(edges: Edges, half: HalfEdge, from: Vector, to: Vector) -> Gate {
  (a, b) = edges.ends(half)
  start = edges.welded.points[min(a, b)].to_f64()
  span = edges.welded.points[max(a, b)].to_f64() - start
  (before, after) = ((from - start).cross(span).length(), (to - start).cross(span).length())
  passing = if before > 0.0 { from.mix(to, before / (before + after)) } else { from }
  share = ((passing - start).dot(span) / span.length_squared()).clamp(0.0, 1.0)
  Gate { point: start + span * share, share }
}

fn Gate.weights_in(self, edges: Edges, half: HalfEdge) -> Weights {
  (a, b) = edges.ends(half)
  (low, high) = if a < b { (half % 3, (half + 1) % 3) } else { ((half + 1) % 3, half % 3) }
  var weights = [0.0; 3]
  weights[low] = 1.0 - @share
  weights[high] = @share
  weights
}

// Where a walk ends: at the other station, or at the border of the mesh or of a hole.
type Goal = station | border

// A walk has come so far, to the place where it enters a triangle. All steps but the first have the
// step before, and the stretch that leads from there.
data Step { at: Station, walked: F64, earlier: (Size, Stretch)? }

fn stretches_up_to(steps: [Step], last_step: Size, last: Stretch) -> List<Stretch> {
  var stretches: List<Stretch> = [last], at = last_step
  while steps[at].earlier is some((before, stretch)) {
    stretches.push(stretch)
    at = before
  }

  stretches
}

// Finds a short way from triangle to triangle, by A*. It only goes through points whose distances
// from the two stations add up to `reach` at most.
fn walk(edges: Edges, from: Station, to: Station, goal: Goal, reach: F64) -> List<Stretch>? {
  var steps: List<Step> = [Step { at: from, walked: 0.0, earlier: none }]
  var waiting = Heap<(F64, Size)>(), passed = Set<HalfEdge>(), current: Size = 0
  loop {
    (at, so_far) = (steps[current].at, steps[current].walked)
    if goal == :station and at.triangle == to.triangle {
      return stretches_up_to(steps, current, at.stretch_to(to.weights))
    }

    for half in 3 * at.triangle..3 * at.triangle + 3 {
      (a, b) = edges.ends(half)
      if a == b or passed.has(half) { continue }
      gate = Gate(edges, half, from.point, to.point)
      remaining = (to.point - gate.point).length()
      if (gate.point - from.point).length() + remaining > reach { continue }

      stretch = at.stretch_to(gate.weights_in(edges, half))
      if goal == :border and edges.sheets(half).size <= 1 {
        return stretches_up_to(steps, current, stretch)
      }

      walked = so_far + (gate.point - at.point).length()
      for other in edges.ring(half) {
        passed.add(other)
        if other == half { continue }
        entry = Station {
          triangle: other / 3,
          point: gate.point,
          weights: gate.weights_in(edges, other),
        }

        waiting.push((walked + remaining, steps.size), (x, y) => x.0 < y.0)
        steps.push(Step { at: entry, walked, earlier: (current, stretch) })
      }
    }

    current = (try waiting.pop((x, y) => x.0 < y.0)).1
  }
}

fn Station.distance_to(self, other: Station) -> F64 { (other.point - @point).length() }

fn Station.stretch_to(self, weights: Weights) -> Stretch {
  Stretch { triangle: @triangle, from: @weights, to: weights }
}

// Follows the surface from one station to the next, or else crosses a hole. If there's no way, the
// rim has jumped to some other surface, and the gap that's left keeps it from parting this one.
fn stretches_between(
  edges: Edges,
  surface: Locator,
  from: Station,
  to: Station,
  spacing: F64,
) -> List<Stretch> {
  jump = from.distance_to(to)
  (straight, roundabout) = (jump + spacing, jump * max_detour + spacing)
  if walk(edges, from, to, :station, straight) is some(way) { return way }

  // It's only a hole if there's no surface between them.
  middle = Station(surface.nearest(from.point.mix(to.point, 0.5)), edges.welded)
  if jump > spacing / 8.0 and max(middle.distance_to(from), middle.distance_to(to)) < 0.95 * jump {
    return stretches_between(edges, surface, from, middle, spacing)
      + stretches_between(edges, surface, middle, to, spacing)
  }

  // A way around a hole would cut off some of its border, so that's tried after a way across.
  over_hole(edges, from, to, straight)
    else walk(edges, from, to, :station, roundabout)
    else over_hole(edges, from, to, roundabout)
    else []
}

fn over_hole(edges: Edges, from: Station, to: Station, reach: F64) -> List<Stretch>? {
  (try walk(edges, from, to, :border, reach)) + (try walk(edges, to, from, :border, reach))
}

pub data Cut {
  triangles: List<Size>,      // the one that each station is in
  gaps: List<F64>,            // how far the rim is from each station
  crossings: List<Crossing>,  // each spoke, as often as it's crossed
}

pub fn lay(edges: Edges, surface: Locator, rim: Rim) -> Cut {
  points = rim.points()
  segments = List.filled_by(points.size, i => (points[i], points[(i + 1) % points.size]))
  var length = 0.0, places = List<Vector>()
  for (start, end) in segments { length += (end - start).length() }
  spacing = max(usual_spacing, length / most_stations)
  for (start, end) in segments {
    count = ((end - start).length() / spacing).ceil().to_int() else panic("a rim is finite")
    for i in 0..count { places.push(start.mix(end, F64(i) / F64(count))) }
  }

  stations = parallel.map(places, place => Station(surface.nearest(place), edges.welded))
  ways = parallel.filled_by(stations.size, i => {
    stretches_between(edges, surface, stations[i], stations[(i + 1) % stations.size], spacing)
  })

  var found = List<Crossing>()
  for way in ways {
    for stretch in way { stretch.add_crossings(edges.welded, edit found) }
  }

  gaps = List.filled_by(places.size, i => (stations[i].point - places[i]).length())
  Cut { triangles: stations.map(station => station.triangle), gaps, crossings: found }
}
