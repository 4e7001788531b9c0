// Cuts the plane into convex cells, over each of which one triangle is the highest.
//
// The cuts run along the triangles' own sides, and where two pass through each other, so nothing is
// sampled. Taking the triangles in a shuffled order keeps the tree of cuts shallow.
import parallel
import random
import vectors { vec2 }
import ./casters { Caster, hair }
import ./cells { Cell, Place, Ramp }

// A cell that's narrower than this, in millimeters, may be a crack that rounding in the mesh's file
// has left between two triangles.
const least_breadth = 1e-5

// What's within this of the origin is cut apart from the rest, so that a wild vertex can't blur it.
const near_reach = 1000.0

const sample_size = 15
const least_to_halve = 48
const least_to_share = 4096  // Fewer casters than this aren't worth another core.

// The height where no triangle is.
const ground = Ramp.level(-F64.infinity())

// A cell has the height of its highest triangle.
pub type Roofs = cell(Ramp) | sliver(Ramp) | fork(Box<Fork>)

// `lowest` is the least height in any of its cells but the slivers.
pub data Fork { line: Ramp, under: Roofs, over: Roofs, lowest: F64 }

data Branch { roofs: Roofs, lowest: F64 }

fn Branch.join(line: Ramp, take under: Branch, take over: Branch) -> Branch {
  lowest = min(under.lowest, over.lowest)
  fork = Fork { line, under: take under.roofs, over: take over.roofs, lowest }
  Branch { roofs: :fork(Box.of(fork)), lowest }
}

// Which sides of a line a shape reaches into. One that lies along it counts as under.
type Reach = under | over | both

inline fn reach_of(corners: [Place], line: Ramp) -> Reach {
  var is_under = false, is_over = false
  for corner in corners {
    is_under |= line.at(corner) < -hair
    is_over |= line.at(corner) > hair
  }

  if not is_over { :under } else if is_under { :both } else { :over }
}

// Returns the line whose value is positive where `height` is above `roof`. As with every cut, that
// value is no more than the distance from it.
fn line_above(height: Ramp, roof: Ramp) -> Ramp {
  slope = height.slope - roof.slope
  scale = max(slope.length(), 1.0)
  Ramp { slope: slope / scale, base: (height.base - roof.base) / scale }
}

// A cell that's still being cut, with its highest triangle so far, and those that may be higher.
type Plot { cell: Cell, roof: Ramp, pending: List<u32> }

fn Plot.may_be_under(self, caster: Caster) -> Bool {
  if caster.corners.all(corner => caster.height.at(corner) <= @roof.at(corner)) { return false }
  for k in 0..3 {
    if reach_of(@cell.corners, caster.side(k)) == :under { return false }
  }

  @cell.corners.any(corner => caster.height.at(corner) > @roof.at(corner))
}

// Keeps the part that's over the line, and returns the rest.
fn Plot.cut(edit self, line: Ramp, all: [Caster]) -> Plot {
  var rest = Plot { cell: @cell.part_under(line), roof: @roof, pending: [] }, kept: Size = 0
  @cell = @cell.part_over(line)
  for at in 0..@pending.size {
    i = @pending[at]
    reach = reach_of(all[i].corners, line)
    if reach == :under or (reach == :both and rest.may_be_under(all[i])) { rest.pending.push(i) }
    if reach == :over or (reach == :both and @may_be_under(all[i])) {
      @pending[kept] = i
      kept += 1
    }
  }

  @pending.truncate(kept)
  rest
}

// Returns a line that has about half of the casters on each side, and crosses few. The sides of a
// steep wall's triangles all run around the tooth, so cuts along them would only shave it.
fn Plot.halving_line(self, all: [Caster]) -> Ramp? {
  if @pending.size < least_to_halve { return none }
  sample = @pending[..sample_size].map(i => all[i].corners)
  xs = sample.map(corners => corners[0].x).sorted()
  ys = sample.map(corners => corners[0].y).sorted()
  line = if xs[sample_size - 1] - xs[0] > ys[sample_size - 1] - ys[0] {
    Ramp { slope: vec2(1.0, 0.0), base: -xs[sample_size / 2] }
  } else {
    Ramp { slope: vec2(0.0, 1.0), base: -ys[sample_size / 2] }
  }

  is_even = [Reach.under, Reach.over].all(
    side => sample.count(corners => reach_of(corners, line) == side) > sample_size / 3
  )
  if is_even and reach_of(@cell.corners, line) == :both { line } else { none }
}

// Cuts away whatever the caster isn't the highest over, and adds it to `parts` with its line.
fn Plot.raise(edit self, caster: Caster, all: [Caster], edit parts: List<(Ramp, Branch)>) {
  for line in [caster.side(0), caster.side(1), caster.side(2), line_above(caster.height, @roof)] {
    match reach_of(@cell.corners, line) {
      :under => return
      :over => {}
      :both => parts.push((line, divide(@cut(line, all), all)))
    }
  }

  @roof = caster.height
}

fn Plot.finished(self) -> Branch {
  if @cell.breadth() < least_breadth {
    return Branch { roofs: :sliver(@roof), lowest: F64.infinity() }
  }

  var lowest = F64.infinity()
  for corner in @cell.corners { lowest = min(lowest, @roof.at(corner)) }
  Branch { roofs: :cell(@roof), lowest }
}

fn rejoin(take parts: List<(Ramp, Branch)>, take rest: Branch) -> Branch {
  while parts.pop() is some((line, under)) { rest = Branch.join(line, under, rest) }
  rest
}

fn divide(take plot: Plot, all: [Caster]) -> Branch {
  if plot.halving_line(all) is some(line) {
    rest = plot.cut(line, all)
    if plot.pending.size < least_to_share {
      return Branch.join(line, divide(rest, all), divide(plot, all))
    }

    (under, over) = parallel.both_complete(() => divide(rest, all), () => divide(plot, all))
    return Branch.join(line, under, over)
  }

  var parts = List<(Ramp, Branch)>()
  while plot.pending.pop() is some(i) {
    if plot.may_be_under(all[i]) { plot.raise(all[i], all, edit parts) }
  }

  rejoin(parts, plot.finished())
}

// Returns half the width of a square around the origin that holds the casters, with room to spare.
pub fn reach_around(all: [Caster]) -> F64 {
  var farthest = 1.0
  for caster in all {
    for corner in caster.corners { farthest = max(farthest, corner.max_abs_component()) }
  }

  2.0 * farthest
}

pub fn Roofs.new(all: [Caster]) -> Roofs {
  var pending = List.filled_by(all.size, i => u32(i)), rng = random.new(1)
  rng.shuffle(edit pending)

  reach = reach_around(all)
  var plot = Plot { cell: Cell.square(reach), roof: ground, pending }
  var parts = List<(Ramp, Branch)>()
  if reach > near_reach {
    for slope in [vec2(1.0, 0.0), vec2(-1.0, 0.0), vec2(0.0, 1.0), vec2(0.0, -1.0)] {
      line = Ramp { slope, base: near_reach }
      beyond = plot.pending.filter(i => reach_of(all[i].corners, line) != :over)
      parts.push((line, divide(Plot { cell: plot.cell, roof: ground, pending: beyond }, all)))
    }

    plot.cell = Cell.square(near_reach)
  }

  whole = rejoin(parts, divide(plot, all))
  take whole.roofs
}

// Returns the height of the highest triangle that's over the place.
pub fn Roofs.at(self, place: Place) -> Ramp {
  match self {
    :cell(height) | :sliver(height) => height
    :fork(fork) => if fork.line.at(place) > 0.0 {
      fork.over.at(place)
    } else {
      fork.under.at(place)
    }
  }
}
