import random
import sim
import vectors { vec3 }
import ./lathe
import ./made_up
import ./plain { z_axis }

test "under a roof, the way out is up or sideways, whichever is shorter" {
  roof = lathe.quad(lathe.square(2, 1))
  shade = Shadow(each(roof, lathe.flipped(roof), roof + roof), z_axis)
  expect shade.depth_of(vec3(0, 0, 0.5)) == 0.5
  expect shade.depth_of(vec3(1.75, 0, -9)) == 0.25
  expect shade.depth_of(each(vec3(0.0, 0.0, 1.0), vec3(0.0, 0.0, 3.0), vec3(3.0, 0.0, 0.0))) == 0.0
  expect Shadow([], z_axis).depth_of(z_axis) == 0.0
}

test "a slit is a way out, and a crack that rounding could have left isn't" {
  (width, depth) = each((0.01, 0.25), (1e-6, 1.0))
  half = lathe.quad(lathe.square(2, 1))
  roof = half + lathe.moved(half, point => point + vec3(4.0 + F32(width), 0, 0))
  expect Shadow(roof, z_axis).depth_of(vec3(1.75, 0, 0)).is_near(depth, 1e-9)
}

test "a wild vertex elsewhere changes no depth" {
  far = F32(each(1e4, 1e12, 3e38))
  wild = Triangle { a: vec3(far, far / 3.0, each(0.0, far)), b: vec3(5, 0, 0), c: vec3(5, 1, 0) }
  shade = Shadow(lathe.quad(lathe.square(2, 1)) + [wild], z_axis)
  expect shade.depth_of(vec3(1.75, 0, 0)).is_near(0.25, 1e-9)
  expect shade.depth_of(wild.center()) >= 0.0
}

// The true depth of the origin is between these.
data Bracket { low: F64 = 9.0, high: F64 = 9.0 }

// Quarters a square until it's too far to matter, or tiny. A triangle that's over all four of its
// corners is over all of it.
fn Bracket.narrow(edit self, triangles: [Triangle], middle: Vector, half: F64) {
  steps = [
    vec3(half, half, 0.0),
    vec3(half, -half, 0.0),
    vec3(-half, half, 0.0),
    vec3(-half, -half, 0.0),
  ]
  var cover = 0.0
  for triangle in triangles {
    var least = F64.infinity()
    for step in steps {
      least = min(least, plain.cover([triangle], middle + step, z_axis))
    }

    cover = max(cover, least)
  }

  nearest = (middle.abs() - steps[0]).max(Vector.zero()).length().hypot(cover)
  @high = min(@high, middle.length().hypot(plain.cover(triangles, middle, z_axis)))
  if nearest > @high - 0.001 or half < 1e-4 {
    @low = min(@low, nearest)
    return
  }

  for step in steps { @narrow(triangles, middle + step / 2.0, half / 2.0) }
}

test "among triangles that cross, the depth is what a plain search finds" (seed: u16, count: u8) {
  var rng = random.new(seed), bracket = Bracket {}
  triangles = made_up.scraps(edit rng, Int(count % 24), size: 1.5)
  bracket.narrow(triangles, Vector.zero(), 3.0)
  expect bracket.low - 1e-6
    <= Shadow(triangles, z_axis).depth_of(Vector.zero())
    <= bracket.high + 0.001
}

// A tower has a regular polygon at each whole height, whose sides are so far from the middle.
data Tower { sides: Size, widths: List<F64> }

fn Tower.outward(self, side: F64) -> Vector { plain.toward(90.0, 360.0 * side / F64(@sides)) }

fn Tower.width_at(self, step: Size, steps_a_level: Size) -> F64 {
  (lower, upper) = (@widths[step / steps_a_level], @widths[step.ceil_div(steps_a_level)])
  lower + (upper - lower) * F64(step % steps_a_level) / F64(steps_a_level)
}

fn Tower.rings(self, rows: Size) -> List<List<Vector>> {
  top = @widths.size - 1
  walls = List.filled_by(top * rows + 1, row => {
    radius = @width_at(row, rows) / @outward(0.5).x
    List.filled_by(@sides, i => @outward(F64(i) + 0.5) * radius + z_axis * (F64(row) / F64(rows)))
  })

  walls + [List.filled(@sides, z_axis * F64(top))]
}

// At each height, open space begins at the greatest width that's above it.
fn Tower.depth_of(self, point: Vector) -> F64 {
  var out = 0.0, widest = 0.0, least = F64(@widths.size - 1) - point.z
  for side in 0..@sides { out = max(out, point.dot(@outward(F64(side)))) }
  for step in reverse 0..(@widths.size - 1) * 1000 + 1 {
    widest = max(widest, @width_at(step, 1000))
    least = min(least, vec2(max(widest - out, 0.0), F64(step) / 1000.0 - point.z).length())
  }

  least
}

test "a tower's depths are those of its outline, however it's turned" (seed: u16) {
  var rng = random.new(seed)
  widths = List.filled_by(5, _ => [2.0, 3.0, 3.0, 3.02, 3.3][rng.below(5)])
  tower = Tower { sides: sim.one_of([3, 4, 17, 60]), widths }
  rings = tower.rings(rows: sim.one_of([1, 3]))
  turn = Frame(plain.toward(sim.one_of([0.0, 0.001, 12.0, 160.0]), F64(seed)))
  shift = made_up.any_offset(edit rng) * sim.one_of([0.0, 50.0])

  upright = lathe.skin(rings.map(ring => ring.map(point => point.to_f32())))
  turned = lathe.skin(rings.map(ring => ring.map(point => (turn.of(point) + shift).to_f32())))
  shade = Shadow(turned, turn.of(z_axis))
  for _ in 0..20 {
    i = rng.below(turned.size)
    expect shade.depth_of(turned[i].center()).is_near(tower.depth_of(upright[i].center()), 0.001)
  }
}
