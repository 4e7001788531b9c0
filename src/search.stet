// Looks for the direction with the least overhang: first all over the permitted cone, and then in
// ever smaller circles around the best direction so far.
import math { tau }
import parallel
import vectors { Vec2, vec2 }
import ./lean { Fit, Surface }
import ./mesh { Vector }

const sweep_rings = 12
const circle_size = 12
const shrink = 0.8
const finest_step = 0.0005  // degrees
const max_circles = 200
const golden_angle = 2.399963229728653  // Turning each circle by this never repeats a bearing.

pub type MaxTilt = F64 where 0.0 <= it <= 90.0, "has to be from 0 to 90 degrees"

// The permitted directions, which are those within `max_tilt` degrees of a unit vector.
pub data Cone { axis: Vector, max_tilt: MaxTilt }

// A direction, as its angle from the cone's axis, and the way that it tilts in radians around it.
pub data Tilt { degrees: F64, bearing: F64 }

pub data Trial { tilt: Tilt, fit: Fit }

pub type Search {
  pub readonly cone: Cone,
  pub readonly best: Trial,
  pub readonly tried: List<Trial>,
}
  // The best direction is within the permitted tilt, and no trial has less overhang.
  claim 0.0 <= @best.tilt.degrees <= @cone.max_tilt
  claim every trial in @tried { @best.fit.overhang <= trial.fit.overhang }

pub fn Cone.direction(self, tilt: Tilt) -> Vector {
  east = @axis.unit_perpendicular() else panic("the axis is a unit vector")
  sideways = east * tilt.bearing.cos() + @axis.cross(east) * tilt.bearing.sin()
  angle = tilt.degrees.to_radians()
  @axis * angle.cos() + sideways * angle.sin()
}

// The search moves on a flat map of the cone, where a point's distance from the middle is its tilt.
fn on_map(degrees: F64, bearing: F64) -> Vec2<F64> { vec2(bearing.cos(), bearing.sin()) * degrees }

// A point outside the cone gives the nearest one on its edge, so the search can slide along it.
fn Cone.nearest_tilt(self, point: Vec2<F64>) -> Tilt {
  claim 0.0 <= result.degrees <= @max_tilt

  degrees = point.length()
  Tilt {
    degrees: if degrees <= @max_tilt { degrees } else { @max_tilt },
    bearing: point.y.atan2(point.x),
  }
}

// A good preparation has many directions with no overhang. The best of them leaves the most room at
// the worst wall, and so is in the middle of that range and not on its edge.
fn is_better(fit: Fit, than: Fit) -> Bool {
  fit.overhang < than.overhang
    or (fit.overhang == than.overhang and fit.least_lean > than.least_lean)
}

fn Cone.measure(self, surface: Surface, point: Vec2<F64>) -> Trial {
  tilt = @nearest_tilt(point)
  Trial { tilt, fit: surface.fit(@direction(tilt)) }
}

// Returns whether any of the points was better than the best so far.
fn Search.try_all(edit self, surface: Surface, points: [Vec2<F64>]) -> Bool {
  // Every point is recorded, so `tried` can't leave out a better direction.
  claim @tried.size == old @tried.size + points.size

  cone = @cone
  var has_improved = false
  for trial in parallel.map(points, point => cone.measure(surface, point)) {
    if is_better(trial.fit, @best.fit) {
      @best = trial
      has_improved = true
    }

    @tried.push(trial)
  }

  has_improved
}

fn circle(center: Vec2<F64>, radius: F64, size: Size, turn: F64) -> List<Vec2<F64>> {
  List.filled_by(size, i => center + on_map(radius, turn + tau * F64(i) / F64(size)))
}

// The axis is always the first trial.
pub fn find_direction(surface: Surface, cone: Cone) -> Search {
  claim identical(result.cone, cone)

  middle = vec2(0.0, 0.0)
  on_axis = cone.measure(surface, middle)
  var search = Search { cone, best: on_axis, tried: [on_axis] }
  if cone.max_tilt == 0.0 { return search }

  var step = cone.max_tilt / F64(sweep_rings)
  for ring in 1..=sweep_rings {
    _ = search.try_all(surface, circle(middle, step * F64(ring), 6 * ring, 0.0))
  }

  for round in 0..max_circles {
    if step < finest_step { break }
    center = on_map(search.best.tilt.degrees, search.best.tilt.bearing)
    points = circle(center, step, circle_size, golden_angle * F64(round))
    if not search.try_all(surface, points) { step *= shrink }
  }

  search
}

pub fn Search.direction(self) -> Vector { @cone.direction(@best.tilt) }
