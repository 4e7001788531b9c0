// Surveys a tooth: chooses the direction from what's above the rim, and classes every triangle.
import parallel
import ./batch { Batch, batch_size }
import ./classes { Class, MaxTaper, class_of_lean }
import ./lean { Surface }
import ./mesh { Triangle }
import ./rim { Rim }
import ./search { Cone, Search, find_direction }
import ./sieve { Sieve }

pub table Problem | message: Str {
  nothing_above   | "the mesh has no surface above the rim"
  inside_out      | "the triangles above the rim face into the tooth, so flip the mesh's normals"
}

pub data Survey {
  search: Search,
  classes: List<Class>,  // one for each triangle of the mesh
  stray_area: F64,       // how much of the surface above the rim is far outside it
}

// The area vectors of a surface that caps the rim add up to the rim's own, whatever its shape. If
// they point the other way, every good wall would look like an overhang.
fn check_covers(above: [Triangle], rim: Rim) {
  if above.all(triangle => triangle.normal() is none) { fail Problem.nothing_above }

  var covered = 0.0
  for triangle in above { covered += triangle.area_vector().dot(rim.up) }
  if covered < -rim.area / 2.0 { fail Problem.inside_out }
}

fn stray_area(above: [Triangle], rim: Rim) -> F64 {
  var area = 0.0
  for triangle in above {
    if rim.is_far_from(triangle) { area += triangle.area() }
  }

  area
}

// `leans` has an item for each triangle that's above the rim and has an area, in order.
fn classify(
  triangles: [Triangle],
  is_below: [Bool],
  leans: [F32],
  max_taper: MaxTaper,
) -> List<Class> {
  require is_below.size == triangles.size

  claim result.size == triangles.size
  claim every i in 0..result.size { (result[i] == :below_rim) == is_below[i] }

  var found = List<Class>(), measured = 0
  for i, triangle in triangles {
    if is_below[i] {
      found.push(:below_rim)
    } else if triangle.normal() is none {
      found.push(:no_area)
    } else {
      found.push(class_of_lean(F64(leans[measured]), max_taper))
      measured += 1
    }
  }

  found
}

pub fn Survey.new(triangles: [Triangle], rim: Rim, cone: Cone, max_taper: MaxTaper) -> Survey {
  claim if succeeds { result.classes.size == triangles.size }

  sieve = Sieve(rim)
  marks = parallel.map(triangles.chunks(batch_size).list(), run => sieve.below(Batch.of(run)))
  is_below = List.filled_by(triangles.size, i => marks[i / batch_size].has(i % batch_size))
  var above = List<Triangle>()
  for i, triangle in triangles {
    if not is_below[i] { above.push(triangle) }
  }

  check_covers(above, rim)
  surface = Surface.new(above)
  search = find_direction(surface, cone)
  leans = surface.leans(search.direction())
  Survey {
    search,
    classes: classify(triangles, is_below, leans, max_taper),
    stray_area: stray_area(above, rim),
  }
}
