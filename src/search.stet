// Looks for the direction with the least overhang: first all over the permitted cone, and then in
// ever smaller circles around the best direction so far.
import math { tau }
import vectors { Vec2, vec2 }
import ./lean { Cap, Fit, Surface }
import ./mesh { Vector }

const sweep_rings = 12
const circle_size = 12
const shrink = 0.8
const finest_step = 0.0005  // degrees
const max_circles = 200
const golden_angle = 2.399963229728653  // Turning each circle by this never repeats a bearing.

// A Focus is this many times as wide as its first circle, so that the next ones have room to move.
const room = 2.2

pub type MaxTilt = F64 where 0.0 <= it <= 90.0, "has to be from 0 to 90 degrees"

// The permitted directions, which are those within `max_tilt` degrees of a unit vector.
pub data Cone { axis: Vector, max_tilt: MaxTilt }

// A direction, as its angle from the cone's axis, and the way that it tilts in radians around it.
pub data Tilt { degrees: F64, bearing: F64 }

// The Fit is exact, unless even a hopeful one showed that another direction is better.
pub data Trial { tilt: Tilt, fit: Fit }

// The part of the surface that matters to the permitted directions in `cap`.
data Focus { cap: Cap, surface: Surface }

pub type Search {
  pub readonly cone: Cone,
  pub readonly best: Trial,
  pub readonly tried: List<Trial>,
}
  // The best direction is within the permitted tilt, and no trial is recorded with less overhang.
  claim 0.0 <= @best.tilt.degrees <= @cone.max_tilt
  claim every trial in @tried { @best.fit.overhang <= trial.fit.overhang }

pub fn Cone.direction(self, tilt: Tilt) -> Vector {
  east = @axis.unit_perpendicular() else panic("the axis is a unit vector")
  sideways = east * tilt.bearing.cos() + @axis.cross(east) * tilt.bearing.sin()
  angle = tilt.degrees.to_radians()
  @axis * angle.cos() + sideways * angle.sin()
}

pub fn Cone.cap(self) -> Cap { Cap { center: @axis, radius: @max_tilt.to_radians() } }

// The search moves on a flat map of the cone, where a point's distance from the middle is its tilt.
fn on_map(degrees: F64, bearing: F64) -> Vec2<F64> { vec2(bearing.cos(), bearing.sin()) * degrees }

// A point outside the cone gives the nearest one on its edge, so the search can slide along it.
fn Cone.nearest_tilt(self, point: Vec2<F64>) -> Tilt {
  claim 0.0 <= result.degrees <= @max_tilt

  degrees = point.length()
  Tilt {
    degrees: if degrees <= @max_tilt { degrees } else { @max_tilt },
    bearing: point.y.atan2(point.x),
  }
}

// A good preparation has many directions with no overhang. The best of them leaves the most room at
// the worst wall, and so is in the middle of that range and not on its edge.
fn is_better(fit: Fit, than: Fit) -> Bool {
  fit.overhang < than.overhang
    or (fit.overhang == than.overhang and fit.least_lean > than.least_lean)
}

// Measures each direction roughly, and then exactly if it might beat both `best` and the others.
fn screened_fits(surface: Surface, directions: [Vector], best: Fit) -> List<Fit> {
  var fits = surface.hopeful_fits(directions), bar = best

  // The most hopeful few go first, since they raise the bar for the rest.
  var order = List.filled_by(fits.size, i => i).filter(i => not is_better(best, fits[i]))
  order.sort_with((i, j) => is_better(fits[i], fits[j]))
  first = order.first_items(4)
  for turn in [first, order[first.size..]] {
    hopeful = turn.filter(i => not is_better(bar, fits[i]))
    for k, fit in surface.fits(hopeful.map(i => directions[i])) {
      fits[hopeful[k]] = fit
      if is_better(fit, bar) { bar = fit }
    }
  }

  fits
}

// Returns whether any of the points was better than the best so far.
fn Search.try_all(edit self, surface: Surface, points: [Vec2<F64>]) -> Bool {
  // Every point is recorded, so `tried` can't leave out a better direction.
  claim @tried.size == old @tried.size + points.size

  cone = @cone
  tilts = points.map(point => cone.nearest_tilt(point))
  directions = tilts.map(tilt => cone.direction(tilt))

  // The directions of one circle are too alike for a rough measure to tell apart.
  fits = if points.size > circle_size {
    screened_fits(surface, directions, @best.fit)
  } else {
    surface.fits(directions)
  }

  var has_improved = false
  for i, tilt in tilts {
    trial = Trial { tilt, fit: fits[i] }
    if is_better(trial.fit, @best.fit) {
      @best = trial
      has_improved = true
    }

    @tried.push(trial)
  }

  has_improved
}

// Returns the directions within `degrees` of the best one. No two are further apart than they are
// on the map, and bringing a point into the cone doesn't take it further from one that's inside.
fn Search.around_best(self, degrees: F64) -> Cap {
  Cap { center: @direction(), radius: degrees.to_radians() }
}

fn Search.focus(self, surface: Surface, degrees: F64) -> Focus {
  cap = @around_best(degrees)
  Focus { cap, surface: surface.within(cap, @best.fit.least_lean) }
}

// Makes `near` hold the next circle, and narrows it once it's much larger than that needs.
fn Search.refocus(self, edit near: Focus, whole: Surface, step: F64) {
  roomy = @around_best(room * step)
  if not near.cap.holds(@around_best(step)) {
    near = @focus(whole, room * step)
  } else if near.cap.radius > 2.5 * roomy.radius and near.cap.holds(roomy) {
    near = @focus(near.surface, room * step)
  }
}

fn circle(center: Vec2<F64>, radius: F64, size: Size, turn: F64) -> List<Vec2<F64>> {
  List.filled_by(size, i => center + on_map(radius, turn + tau * F64(i) / F64(size)))
}

// The axis is always the first trial.
pub fn find_direction(surface: Surface, cone: Cone) -> Search {
  claim identical(result.cone, cone)

  middle = vec2(0.0, 0.0)
  no_tilt = cone.nearest_tilt(middle)
  on_axis = Trial { tilt: no_tilt, fit: surface.fit(cone.direction(no_tilt)) }
  var search = Search { cone, best: on_axis, tried: [on_axis] }
  if cone.max_tilt == 0.0 { return search }

  var step = cone.max_tilt / F64(sweep_rings), sweep = List<Vec2<F64>>()
  for ring in 1..=sweep_rings {
    sweep.append(circle(middle, step * F64(ring), 6 * ring, 0.0))
  }

  _ = search.try_all(surface, sweep)

  var near = search.focus(surface, room * step)
  for round in 0..max_circles {
    if step < finest_step { break }
    search.refocus(edit near, surface, step)
    center = on_map(search.best.tilt.degrees, search.best.tilt.bearing)
    points = circle(center, step, circle_size, golden_angle * F64(round))
    if not search.try_all(near.surface, points) { step *= shrink }
  }

  search
}

pub fn Search.direction(self) -> Vector { @cone.direction(@best.tilt) }
