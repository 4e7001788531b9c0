// Looks for the direction with the least overhang: first all over the permitted cone, and then in
// ever smaller circles around the best direction so far. One that the designer prefers comes last.
import math { tau }
import vectors { Vec2, vec2 }
import ./frame { Frame }
import ./lean { Cap, Fit, Surface }
import ./mesh { Triangle, Vector }

const sweep_rings = 12
const circle_size = 12
const shrink = 0.8
const finest_step = 0.0005  // degrees
const max_circles = 200
const golden_angle = 2.399963229728653  // Turning each circle by this never repeats a bearing.

// A Focus is this many times as wide as its first circle, so that the next ones have room to move.
const room = 2.2

// Working out a direction's tilt adds less than this, in degrees, to one that's on the cone's edge.
const tilt_rounding = 1e-12

pub type MaxTilt = F64 where 0.0 <= it <= 90.0, "has to be from 0 to 90 degrees"

// The permitted directions, which are those within `max_tilt` degrees of a unit vector.
pub data Cone { axis: Vector, max_tilt: MaxTilt }

// A direction, as its angle from the cone's axis, and the way that it tilts in radians around it.
pub data Tilt { degrees: F64, bearing: F64 }

// The Fit is exact, unless even a hopeful one showed that another direction is better.
pub data Trial { tilt: Tilt, direction: Vector, fit: Fit }

pub type Outcome = taken | more_overhang | too_tilted

// The direction that the designer prefers, and what came of it.
pub data Preference { trial: Trial, outcome: Outcome }

// The part of the surface that matters to the permitted directions in `cap`.
data Focus { cap: Cap, surface: Surface }

pub type Search {
  pub readonly cone: Cone,
  pub readonly best: Trial,
  pub readonly tried: List<Trial>,
  pub readonly preference: Preference? = none,
  pub readonly surface: ProofOnly<Surface>,
}
  // The best trial's tilt is permitted, and its direction comes from that tilt. A preferred
  // direction's tilt comes from the direction.
  claim 0.0 <= @best.tilt.degrees <= @cone.max_tilt
  claim if is_taken(@preference) {
    @cone.has_measured(@best.tilt, @best.direction)
  } else {
    @cone.has_aimed(@best.tilt, @best.direction)
  }
  // It's one of the trials, and none has less overhang. Unless it was preferred, no permitted one
  // is recorded as better.
  claim any trial in @tried { identical(trial, @best) }
  claim every trial in @tried { @best.fit.overhang <= trial.fit.overhang }
  claim is_taken(@preference) or every trial in @tried {
    not is_better(trial.fit, @best.fit)
      or identical(@preference, Preference { trial, outcome: :too_tilted })
  }
  // Its overhang is exact. So is every other trial's, unless its own estimate has already lost.
  claim @surface.is_exact(@best.fit, @best.direction)
  claim every trial in @tried {
    @surface.is_exact(trial.fit, trial.direction)
      or (@surface.is_estimate(trial.fit, trial.direction)
        and (is_better(@best.fit, trial.fit) or is_taken(@preference)))
  }

spec fn is_taken(preference: Preference?) -> Bool { preference?.outcome == :taken }

// Over all of the triangles, no direction that was tried has less overhang than the chosen one.
// - That an estimate is never too high is only tested.
pub proof fn no_trial_has_less_overhang(search: Search, triangles: [Triangle], i: Size) {
  require search.surface.source is some(source) and identical(source, triangles)
  require i < search.tried.size

  spec trial = search.tried[i]
  spec overhang = lean.overhang_of(triangles, trial.direction)
  claim lean.overhang_of(triangles, search.best.direction) <= overhang
    or (search.surface.is_estimate(trial.fit, trial.direction)
      and not (trial.fit.overhang <= overhang))
}

spec fn Cone.has_measured(self, tilt: Tilt, direction: Vector) -> Bool {
  opaque

  @known_tilt(direction) is some(measured) and identical(tilt, measured)
}

// To a proof, this is none if the call would panic.
fn Cone.known_tilt(self, direction: Vector) -> Tilt? { @tilt_of(direction) }

spec fn Cone.has_aimed(self, tilt: Tilt, direction: Vector) -> Bool {
  opaque

  @known_direction(tilt) is some(aimed) and identical(direction, aimed)
}

// To a proof, this is none if the call would panic.
fn Cone.known_direction(self, tilt: Tilt) -> Vector? { @direction(tilt) }

// Bearings start at the east of the axis's frame.
pub fn Cone.direction(self, tilt: Tilt) -> Vector {
  Frame { east, north, .. } = Frame(@axis)
  sideways = east * tilt.bearing.cos() + north * tilt.bearing.sin()
  angle = tilt.degrees.to_radians()
  @axis * angle.cos() + sideways * angle.sin()
}

fn Cone.degrees_to(self, direction: Vector) -> F64 {
  degrees = direction.cross(@axis).length().atan2(direction.dot(@axis)).to_degrees()
  if @max_tilt < degrees <= @max_tilt + tilt_rounding { @max_tilt } else { degrees }
}

// The direction may be outside the cone.
fn Cone.tilt_of(self, direction: Vector) -> Tilt {
  Frame { east, north, .. } = Frame(@axis)
  Tilt { degrees: @degrees_to(direction), bearing: direction.dot(north).atan2(direction.dot(east)) }
}

fn Cone.permits(self, direction: Vector) -> Bool { 0.0 <= @degrees_to(direction) <= @max_tilt }

pub fn Cone.cap(self) -> Cap { Cap { center: @axis, radius: @max_tilt.to_radians() } }

// A preferred direction's overhang is reported even if it isn't permitted, and then this holds
// every direction.
pub fn Cone.cap_with(self, preferred: Vector?) -> Cap {
  if preferred is some(direction) and not @permits(direction) {
    return Cap { center: @axis, radius: 2.0 }
  }

  @cap()
}

// The search moves on a flat map of the cone, where a point's distance from the middle is its tilt.
fn on_map(degrees: F64, bearing: F64) -> Vec2<F64> { vec2(bearing.cos(), bearing.sin()) * degrees }

// A point outside the cone gives the nearest one on its edge, so the search can slide along it.
fn Cone.nearest_tilt(self, point: Vec2<F64>) -> Tilt {
  claim 0.0 <= result.degrees <= @max_tilt

  degrees = point.length()
  Tilt {
    degrees: if degrees <= @max_tilt { degrees } else { @max_tilt },
    bearing: point.y.atan2(point.x),
  }
}

// A good preparation has many directions with no overhang. The best of them leaves the most room at
// the worst wall, and so is in the middle of that range and not on its edge.
fn is_better(fit: Fit, than: Fit) -> Bool {
  fit.overhang < than.overhang
    or (fit.overhang == than.overhang and fit.least_lean > than.least_lean)
}

// Measures each direction roughly, and then exactly if it might beat both `best` and the others.
fn screened_fits(surface: Surface, directions: [Vector], best: Fit) -> List<Fit> {
  claim result.size == directions.size
  claim every i, fit in result {
    surface.is_exact(fit, directions[i])
      or (surface.is_estimate(fit, directions[i])
        and (is_better(best, fit) or any other in result { is_better(other, fit) }))
  }

  var fits = surface.hopeful_fits(directions), bar = best

  // The most hopeful few go first, since they raise the bar for the rest.
  first = most_hopeful(fits, best)
  remeasure(edit fits, first, surface, directions)
  for i in first {
    invariant identical(bar, best)
      or any j in first { 0 <= j < fits.size and identical(bar, fits[j]) }

    if is_better(fits[i], bar) { bar = fits[i] }
  }

  rest = unbeaten(fits, bar).filter(i => not first.has(i))
  remeasure(edit fits, rest, surface, directions)
  fits
}

// Returns the indexes of the Fits that `bar` isn't better than.
fn unbeaten(fits: [Fit], bar: Fit) -> List<Int> {
  claim every i in 0..fits.size { result.has(i) == not is_better(bar, fits[i]) }

  List.filled_by(fits.size, i => i).filter(i => not is_better(bar, fits[i]))
}

fn most_hopeful(fits: [Fit], bar: Fit) -> List<Int> {
  var order = unbeaten(fits, bar)
  order.sort_with((i, j) => is_better(fits[i], fits[j]))
  order.truncate(4)
  order
}

fn remeasure(edit fits: [Fit], chosen: [Int], surface: Surface, directions: [Vector]) {
  require fits.size == directions.size
  claim every i, fit in fits {
    if chosen.has(i) { surface.is_exact(fit, directions[i]) } else { identical(fit, (old fits)[i]) }
  }

  for k, exact in surface.fits(chosen.map(i => directions[i])) {
    invariant every i, fit in fits {
      if chosen[..k].has(i) {
        surface.is_exact(fit, directions[i])
      } else {
        identical(fit, (old fits)[i])
      }
    }

    fits[chosen[k]] = exact
  }
}

// Returns whether any of the points was better than the best so far.
fn Search.try_all(edit self, surface: Surface, points: [Vec2<F64>]) -> Bool {
  proved require @preference is none
  proved require identical(surface.source, @surface.source)
  proved require points.size <= circle_size or identical(surface, @surface)

  // Every point is recorded, so `tried` can't leave out a better direction.
  claim @tried.size == old @tried.size + points.size
  claim every i, trial in old @tried { identical(@tried[i], trial) }

  cone = @cone
  tilts = points.map(point => cone.nearest_tilt(point))
  directions = tilts.map(tilt => cone.direction(tilt))
  prove every i, tilt in tilts { cone.has_aimed(tilt, directions[i]) }

  // The directions of one circle are too alike for a rough measure to tell apart.
  fits = if points.size > circle_size {
    screened_fits(surface, directions, @best.fit)
  } else {
    surface.fits(directions)
  }

  @record(List.filled_by(tilts.size, i => Trial {
    tilt: tilts[i],
    direction: directions[i],
    fit: fits[i],
  }))
}

// Returns whether any of the trials was better than the best so far.
fn Search.record(edit self, trials: [Trial]) -> Bool {
  proved require @preference is none
  proved require every trial in trials {
    0.0 <= trial.tilt.degrees <= @cone.max_tilt and @cone.has_aimed(trial.tilt, trial.direction)
  }

  proved require every trial in trials {
    @surface.is_exact(trial.fit, trial.direction)
      or (@surface.is_estimate(trial.fit, trial.direction)
        and (is_better(@best.fit, trial.fit)
          or any other in trials { is_better(other.fit, trial.fit) }))
  }

  claim identical(@tried, old @tried + trials)

  var best = @best, has_improved = false
  for i, trial in trials {
    invariant identical(best, @best)
      or (is_better(best.fit, @best.fit) and any j in 0..i { identical(trials[j], best) })
    invariant every j in 0..i { not is_better(trials[j].fit, best.fit) }

    if is_better(trial.fit, best.fit) { (best, has_improved) = (trial, true) }
  }

  @best = best
  @tried.extend(trials)
  has_improved
}

// Returns the directions within `degrees` of the best one. No two are further apart than they are
// on the map, and bringing a point into the cone doesn't take it further from one that's inside.
fn Search.around_best(self, degrees: F64) -> Cap {
  Cap { center: @direction(), radius: degrees.to_radians() }
}

fn Search.focus(self, surface: Surface, degrees: F64) -> Focus {
  claim identical(result.surface.source, surface.source)

  cap = @around_best(degrees)
  Focus { cap, surface: surface.within(cap, @best.fit.least_lean) }
}

// Makes `near` hold the next circle, and narrows it once it's much larger than that needs.
fn Search.refocus(self, edit near: Focus, whole: Surface, step: F64) {
  proved require identical(near.surface.source, whole.source)
  claim identical(near.surface.source, whole.source)

  roomy = @around_best(room * step)
  if not near.cap.holds(@around_best(step)) {
    near = @focus(whole, room * step)
  } else if near.cap.radius > 2.5 * roomy.radius and near.cap.holds(roomy) {
    near = @focus(near.surface, room * step)
  }
}

fn circle(center: Vec2<F64>, radius: F64, size: Size, turn: F64) -> List<Vec2<F64>> {
  List.filled_by(size, i => center + on_map(radius, turn + tau * F64(i) / F64(size)))
}

// The axis is always the first trial.
pub fn find_direction(surface: Surface, cone: Cone) -> Search {
  claim identical(result.cone, cone) and identical(result.surface, surface)
  claim result.tried.first() is some(trial) and surface.is_exact(trial.fit, trial.direction)
  claim result.preference is none

  middle = vec2(0.0, 0.0)
  no_tilt = cone.nearest_tilt(middle)
  direction = cone.direction(no_tilt)
  on_axis = Trial { tilt: no_tilt, direction, fit: surface.fit(direction) }
  var search = Search { cone, best: on_axis, tried: [on_axis], surface: proof_only(surface) }
  if cone.max_tilt == 0.0 { return search }

  var step = cone.max_tilt / F64(sweep_rings), sweep = List<Vec2<F64>>()
  for ring in 1..=sweep_rings {
    sweep.append(circle(middle, step * F64(ring), 6 * ring, 0.0))
  }

  _ = search.try_all(surface, sweep)

  var near = search.focus(surface, room * step)
  for round in 0..max_circles {
    if step < finest_step { break }
    search.refocus(edit near, surface, step)
    center = on_map(search.best.tilt.degrees, search.best.tilt.bearing)
    points = circle(center, step, circle_size, golden_angle * F64(round))
    if not search.try_all(near.surface, points) { step *= shrink }
  }

  search
}

// The direction is used as it's given. Aiming it from its tilt could move it by a bit, and then a
// parallel wall would overhang.
fn Search.prefer(edit self, surface: Surface, direction: Vector) {
  proved require @preference is none and identical(surface, @surface)

  trial = Trial { tilt: @cone.tilt_of(direction), direction, fit: surface.fit(direction) }
  outcome = outcome_of(trial.fit.overhang <= @best.fit.overhang, @cone.permits(direction))
  if outcome == :taken { @best = trial }

  // No trial may have less overhang than the chosen one, as one that's too tilted could.
  if @best.fit.overhang <= trial.fit.overhang { @tried.push(trial) }
  @preference = Preference { trial, outcome }
}

table outcome_of(is_as_good: Bool, is_permitted: Bool) -> Outcome {
  true  | true  => :taken
  true  | false => :too_tilted
  false | _     => :more_overhang
}

// The surface has to cover the preferred direction, as well as the cone.
pub fn choose_direction(surface: Surface, cone: Cone, preferred: Vector?) -> Search {
  spec without = find_direction(surface, cone)

  claim identical(result.cone, cone) and identical(result.surface, surface)
  claim if preferred is none { identical(result, without) }

  // Naming a direction never adds overhang, and loses no trial.
  claim result.best.fit.overhang <= without.best.fit.overhang
  claim every i, trial in without.tried { identical(result.tried[i], trial) }

  // It's measured exactly, and taken just if it's permitted and as good. Then it's the one that's
  // chosen, and otherwise the search's is.
  claim identical(result.preference?.trial.direction, preferred)
  claim if result.preference is some(Preference { trial, outcome }) {
    surface.is_exact(trial.fit, trial.direction)
      and cone.has_measured(trial.tilt, trial.direction)
      and (outcome == :taken)
        == (0.0 <= trial.tilt.degrees <= cone.max_tilt
          and trial.fit.overhang <= without.best.fit.overhang)
      and identical(result.best, if outcome == :taken { trial } else { without.best })
  }

  var search = find_direction(surface, cone)
  if preferred is some(direction) { search.prefer(surface, direction) }
  search
}

pub fn Search.direction(self) -> Vector { @best.direction }
