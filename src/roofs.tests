import sim
import vectors { vec3 }
import ./frame { Frame }
import ./made_up
import ./mesh { Triangle }
import ./plain { z_axis }

test "the roof is the highest of any triangles, even if they cross or one is wild" (
  seed: u16,
  count: u8,
) {
  var rng = random.new(seed)
  var triangles = made_up.scraps(edit rng, count, size: sim.one_of([0.3, 2.0]))
  far = F32(sim.one_of([2.0, 1e6, 3e38]))
  triangles.push(Triangle { a: vec3(far, far, 0), b: vec3(0.5, 0, 0), c: vec3(0, 0.5, 0) })
  triangles.push(triangles[0])

  up = if far > 2.0 { z_axis } else { plain.toward(F64(seed), F64(count)) }
  frame = Frame(up)
  all = triangles.filter_map(triangle => Caster.of(triangle, frame))
  roofs = Roofs(all)
  for _ in 0..50 {
    start = made_up.any_offset(edit rng) - up * 20.0
    seen = frame.of(start)
    found = height_of(roofs.at(seen.xy()), all).at(seen.xy()) - seen.z
    expect max(found, 0.0).is_near(plain.cover(triangles, start, up), 1e-7)
  }
}
