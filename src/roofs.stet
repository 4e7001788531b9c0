// Cuts the plane into convex cells, over each of which one triangle is the highest.
//
// The cuts run along the triangles' own sides, and where two pass through each other, so nothing is
// sampled. Taking the triangles in a shuffled order keeps the tree of cuts shallow.
import parallel
import random
import vectors { Vec2, Vec3, vec2, vec3 }
import ./casters { Caster, hair }
import ./cells { Cell, Place, Ramp }
import ./mesh { Vector }

// A cell that's narrower than this, in millimeters, may be a crack that rounding in the mesh's file
// has left between two triangles.
const least_breadth = 1e-5

// What's within this of the origin is cut apart from the rest, so that a wild vertex can't blur it.
const near_reach = 1000.0

const sample_size = 15
const least_to_halve = 48
const least_to_share = 4096  // Fewer casters than this aren't worth another core.

// The height where no triangle is.
const ground = Ramp.level(-F64.infinity())

// A box with no top. F32s keep the tree small.
pub data Column { low: Vec3<F32>, high: Vec2<F32> }

const no_column = Column {
  low: vec3(F32.infinity(), F32.infinity(), F32.infinity()),
  high: vec2(-F32.infinity(), -F32.infinity()),
}

// It's a little larger than it has to be, since rounding mustn't leave the point outside.
inline fn Column.over(point: Vector) -> Column {
  spare = point.abs() * 2e-7
  Column { low: (point - spare).to_f32(), high: (point + spare).xy().to_f32() }
}

inline fn Column.union(self, other: Column) -> Column {
  Column { low: @low.min(other.low), high: @high.max(other.high) }
}

// `open` holds all the space that's above these roofs, but for any in cracks.
pub data Roofs { open: Column, part: Part }

// A cell has the number of its highest caster, if it has any.
pub type Part = cell(u32?) | fork(Box<Fork>)

pub data Fork { line: Ramp, under: Roofs, over: Roofs }

fn Roofs.join(line: Ramp, take under: Roofs, take over: Roofs) -> Roofs {
  Roofs { open: under.open.union(over.open), part: :fork(Box.of(Fork { line, under, over })) }
}

pub inline fn height_of(highest: u32?, all: [Caster]) -> Ramp {
  if highest is some(i) { all[i].height } else { ground }
}

// Which sides of a line a shape reaches into. One that lies along it counts as under.
type Reach = under | over | both

inline fn reach_of(corners: [Place], line: Ramp) -> Reach {
  var is_under = false, is_over = false
  for corner in corners {
    is_under |= line.at(corner) < -hair
    is_over |= line.at(corner) > hair
  }

  if not is_over { :under } else if is_under { :both } else { :over }
}

// Returns the line whose value is positive where `height` is above `roof`. As with every cut, that
// value is no more than the distance from it.
fn line_above(height: Ramp, roof: Ramp) -> Ramp {
  slope = height.slope - roof.slope
  scale = max(slope.length(), 1.0)
  Ramp { slope: slope / scale, base: (height.base - roof.base) / scale }
}

// A cell that's still being cut, with its highest triangle so far, and those that may be higher.
type Plot { cell: Cell, highest: u32? = none, roof: Ramp = ground, pending: List<u32> }

fn Plot.may_be_under(self, caster: Caster) -> Bool {
  if caster.corners.all(corner => caster.height.at(corner) <= @roof.at(corner)) { return false }
  for k in 0..3 {
    if reach_of(@cell.corners, caster.side(k)) == :under { return false }
  }

  @cell.corners.any(corner => caster.height.at(corner) > @roof.at(corner))
}

// Keeps the part that's over the line, and returns the rest.
fn Plot.cut(edit self, line: Ramp, all: [Caster]) -> Plot {
  var rest = Plot { cell: @cell.part_under(line), highest: @highest, roof: @roof, pending: [] }
  var kept: Size = 0
  @cell = @cell.part_over(line)
  for at in 0..@pending.size {
    i = @pending[at]
    reach = reach_of(all[i].corners, line)
    if reach == :under or (reach == :both and rest.may_be_under(all[i])) { rest.pending.push(i) }
    if reach == :over or (reach == :both and @may_be_under(all[i])) {
      @pending[kept] = i
      kept += 1
    }
  }

  @pending.truncate(kept)
  rest
}

// Returns a line that has about half of the casters on each side, and crosses few. The sides of a
// steep wall's triangles all run around the tooth, so cuts along them would only shave it.
fn Plot.halving_line(self, all: [Caster]) -> Ramp? {
  if @pending.size < least_to_halve { return none }
  sample = @pending[..sample_size].map(i => all[i].corners)
  xs = sample.map(corners => corners[0].x).sorted()
  ys = sample.map(corners => corners[0].y).sorted()
  line = if xs[sample_size - 1] - xs[0] > ys[sample_size - 1] - ys[0] {
    Ramp { slope: vec2(1.0, 0.0), base: -xs[sample_size / 2] }
  } else {
    Ramp { slope: vec2(0.0, 1.0), base: -ys[sample_size / 2] }
  }

  is_even = [Reach.under, Reach.over].all(
    side => sample.count(corners => reach_of(corners, line) == side) > sample_size / 3
  )
  if is_even and reach_of(@cell.corners, line) == :both { line } else { none }
}

// Cuts away whatever the caster isn't the highest over, and adds it to `parts` with its line.
fn Plot.raise(edit self, i: u32, all: [Caster], edit parts: List<(Ramp, Roofs)>) {
  caster = all[i]
  for line in [caster.side(0), caster.side(1), caster.side(2), line_above(caster.height, @roof)] {
    match reach_of(@cell.corners, line) {
      :under => return
      :over => {}
      :both => parts.push((line, divide(@cut(line, all), all)))
    }
  }

  (@highest, @roof) = (i, caster.height)
}

fn Plot.finished(self) -> Roofs {
  var open = no_column
  if @cell.breadth() >= least_breadth {
    for corner in @cell.corners {
      open = open.union(Column.over(Vec3.of(corner, @roof.at(corner))))
    }
  }

  Roofs { open, part: :cell(@highest) }
}

fn rejoin(take parts: List<(Ramp, Roofs)>, take rest: Roofs) -> Roofs {
  while parts.pop() is some((line, under)) { rest = Roofs.join(line, under, rest) }
  rest
}

fn divide(take plot: Plot, all: [Caster]) -> Roofs {
  if plot.halving_line(all) is some(line) {
    rest = plot.cut(line, all)
    if plot.pending.size < least_to_share {
      return Roofs.join(line, divide(rest, all), divide(plot, all))
    }

    (under, over) =
      parallel.both_complete(() => divide(copy rest, all), () => divide(copy plot, all))
    return Roofs.join(line, under, over)
  }

  var parts = List<(Ramp, Roofs)>()
  while plot.pending.pop() is some(i) {
    if plot.may_be_under(all[i]) { plot.raise(i, all, edit parts) }
  }

  rejoin(parts, plot.finished())
}

// Returns half the width of a square around the origin that holds the casters, with room to spare.
fn reach_around(all: [Caster]) -> F64 {
  var farthest = 1.0
  for caster in all {
    for corner in caster.corners { farthest = max(farthest, corner.max_abs_component()) }
  }

  2.0 * farthest
}

pub fn Roofs.new(all: [Caster]) -> Roofs {
  var pending = List.filled_by(all.size, i => u32(i)), rng = random.new(1)
  rng.shuffle(edit pending)

  reach = reach_around(all)
  var plot = Plot { cell: Cell.square(min(reach, near_reach)), pending }
  var parts = List<(Ramp, Roofs)>()
  if reach > near_reach {
    for slope in [vec2(1.0, 0.0), vec2(-1.0, 0.0), vec2(0.0, 1.0), vec2(0.0, -1.0)] {
      line = Ramp { slope, base: near_reach }
      beyond = plot.pending.filter(i => reach_of(all[i].corners, line) != :over)
      parts.push((line, divide(Plot { cell: Cell.square(reach), pending: beyond }, all)))
    }
  }

  rejoin(parts, divide(plot, all))
}

// Returns the number of the highest caster that's over the place.
pub fn Roofs.at(self, place: Place) -> u32? {
  match @part {
    :cell(highest) => highest
    :fork(fork) if fork.line.at(place) > 0.0 => fork.over.at(place)
    :fork(fork) => fork.under.at(place)
  }
}
