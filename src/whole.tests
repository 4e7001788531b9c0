// Surveys a mesh that's one list of triangles, with patches small enough that a test has several.
import ./batch { Batch, Marks, lanes }
import ./classes { Class }
import ./depths { Allowance }
import ./facing { Facing }
import ./heights
import ./lean { Cap, Strip, Surface }
import ./mesh { Triangle, Vector }
import ./mesh_file { Mesh }
import ./rim { Rim }
import ./search { Cone }
import ./sieve { Sieve }
import ./survey { Survey }
import ./welded { Welded }

// Returns a surface from which nothing has been ruled out.
pub fn surface(triangles: [Triangle], strip_size: Size = 37) -> Surface {
  everywhere = Cap { center: Vector.zero(), radius: 2.0 }
  strips = triangles.chunks(37).map(run => {
    var strip = Strip(everywhere, 1.0, run.size)
    strip.add(Batch.of(run), Marks { bits: List.filled(run.size.ceil_div(lanes), 0) })
    strip
  })

  Surface.join(strips, everywhere, strip_size)
}

// Returns the lean of each triangle that has an area.
pub fn leans(triangles: [Triangle], direction: Vector) -> List<F32> {
  all = Batch.of(triangles).bundles
    .flat_map(bundle => copy lean.measure(bundle, direction).lean[..])
  all.filter(each => not each.is_nan())
}

// Every triangle goes by its height.
pub fn surveyed(
  triangles: [Triangle],
  rim: Rim,
  cone: Cone,
  patch_size: Size = 160,
  preferred: Vector? = none,
) -> Survey {
  tooth = Mesh.of(copy triangles)
  Survey(tooth, heights.lower_than_rim(tooth, Sieve(rim)), rim, cone, 10.0, preferred, patch_size)
}

// Returns the guess that's made when every triangle goes by its height.
pub fn facing_by_height(triangles: [Triangle], rim: Rim) -> Facing {
  tooth = Mesh.of(copy triangles)
  facing.guess(Welded.of(tooth), heights.lower_than_rim(tooth, Sieve(rim)), rim)
}

pub fn classes(survey: Survey, triangles: [Triangle]) -> List<Class> {
  var all = survey.judge(0, Batch.of(triangles))
    .flat_map(classed => classed.class.map(position => Class.all[position]))
  all.truncate(triangles.size)
  all
}

pub fn allowance(mm: F64) -> Allowance { Allowance.read("{mm}") else panic("it's out of range") }
