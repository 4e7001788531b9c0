// The space that some triangles shade, and how far a point is from the open space outside it.
import vectors { Vec3, vec2 }
import ./casters { Caster }
import ./cells { Cell, Ramp, squared_distance }
import ./frame { Frame }
import ./mesh { Triangle, Vector }
import ./roofs { Column, Roofs, height_of }

// A point that's within this of a triangle's height, in millimeters, lies on it.
const touching = 1e-6

// This is farther than any two points of a mesh are apart.
const beyond_all = 1e40

pub type Shadow { frame: Frame, all: List<Caster>, roofs: Roofs }

pub fn Shadow.new(triangles: [Triangle], direction: Vector) -> Shadow {
  frame = Frame(direction)
  all = triangles.filter_map(triangle => Caster.of(triangle, frame))
  Shadow { frame, roofs: Roofs(all), all }
}

// A search for the open point that's nearest to `point`. Its distances are all squared.
type Probe {
  all: [Caster],
  point: Vector,
  least: F64 = beyond_all * beyond_all,
  cuts: List<Ramp> = [],  // what it has come over on its way down the tree, measured from the point
}

// One side of a fork. `across` is the distance to the farthest cut that's between it and the point,
// and none of its open space is nearer than `bound`.
data Lead { roofs: read Roofs, cut: Ramp, across: F64, bound: F64 }

inline fn Lead.new(side: Roofs, cut: Ramp, across_so_far: F64, point: Vector) -> Lead {
  across = if cut.base < 0.0 { max(across_so_far, cut.base * cut.base) } else { across_so_far }
  past = Vec3.of(point.xy() - side.open.high.to_f64(), 0.0)
  gap = (side.open.low.to_f64() - point).max(past).max(Vector.zero())
  Lead { roofs: side, cut, across, bound: max(gap.xy().length_squared(), across) + gap.z * gap.z }
}

// Keeping every cell's corners would double the memory. So a cell is cut out again, but only if its
// roof's plane and triangle are both near enough.
fn Probe.measure(edit self, open: Column, highest: u32?) {
  (place, roof) = (@point.xy(), height_of(highest, @all))
  floor = Ramp { slope: roof.slope, base: roof.at(place) - @point.z }
  if max(floor.base, 0.0).powi(2) >= @least * (1.0 + floor.slope.length_squared()) { return }
  if highest is some(i) {
    corners = @all[i].corners
    whole = [corners[0] - place, corners[1] - place, corners[2] - place]
    if squared_distance(whole, floor) >= @least { return }
  }

  near = vec2(1.0, 1.0) * @least.sqrt()
  low = (open.low.xy().to_f64() - place).max(near * -1.0)
  var cell = Cell.between(low, (open.high.to_f64() - place).min(near))
  for cut in reverse @cuts {
    if cell.corners.any(corner => cut.at(corner) < 0.0) { cell = cell.part_over(cut) }
  }

  @least = min(@least, squared_distance(cell.corners, floor))
}

inline fn Probe.follow(edit self, lead: Lead) {
  if lead.bound >= @least { return }
  @cuts.push(lead.cut)
  @search(lead.roofs, lead.across)
  _ = @cuts.pop()
}

fn Probe.search(edit self, within: Roofs, across: F64) {
  match within.part {
    :cell(highest) => @measure(within.open, highest)
    :fork(fork) => {
      cut = fork.line.from(@point.xy())
      (over, under) =
        (Lead(fork.over, cut, across, @point), Lead(fork.under, cut.negated(), across, @point))
      if over.bound < under.bound {
        @follow(over)
        @follow(under)
      } else {
        @follow(under)
        @follow(over)
      }
    }
  }
}

// Returns the distance to the nearest point that has no triangle over it.
pub fn Shadow.depth_of(self, point: Vector) -> F64 {
  seen = @frame.of(point)
  roof = height_of(@roofs.at(seen.xy()), @all)
  if (roof.at(seen.xy()) - seen.z).abs() <= touching { return 0.0 }

  var probe = Probe { all: @all, point: seen }
  probe.search(@roofs, 0.0)
  probe.least.sqrt()
}
