// The Fit that comes of measuring every triangle. Ruling triangles out mustn't change a bit of it,
// or a tie between two directions could go the other way.
import random
import sim
import ./lean { Fit }
import ./mesh { Triangle, Vector }
import ./plain
import ./whole

pub fn fit(triangles: [Triangle], direction: Vector) -> Fit {
  leans = whole.leans(triangles, direction)
  var lanes = [0.0; 16], least_lean = 90.0
  for i, triangle in triangles.filter(each => each.normal() is not none) {
    least_lean = min(least_lean, F64(leans[i]))
    if leans[i] < 0.0 {
      lanes[i % 16] = F64(-leans[i]).mul_add(triangle.area(), lanes[i % 16])
    }
  }

  var overhang = 0.0
  for part in lanes { overhang += part }
  Fit { overhang, least_lean }
}

// Returns walls all around +Z, whose leans are spread over a range that may be narrow or wide.
pub fn any_walls(size: Size) -> List<Triangle> {
  least = sim.one_of([-90.0, -31.0, -3.0, 0.0, 4.0, 28.0, 70.0])
  spread = sim.one_of([0.0, 0.01, 3.0, 40.0, 180.0])
  var rng = random.new(Sim.below(1000))
  List.filled_by(size, _ => {
    plain.facing(plain.toward(90.0 - least - spread * rng.float(), 360.0 * rng.float()))
  })
}
