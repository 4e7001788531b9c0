// How deep each triangle lies in the shadow of the judged surface, and how deep it may.
import parallel
import ./batch { Marks }
import ./mesh { Triangle, Vector }
import ./shadow { Shadow }
import ./welded { Welded }

// A step is far under the tolerance of 0.004 mm, and far over a mesh file's rounding, which would
// otherwise choose between the equal depths of a symmetric tooth.
const steps_per_mm = 65536.0

// The depth that the crown's cement gap forgives.
pub type Allowance { pub readonly mm: F64 }

pub Allowance is Shown {
  fn text(self) -> Text { "{@mm}" }
}

pub Allowance is FromText {
  misfit = "has to be from 0.01 to 1 mm"

  fn read(text: Str) -> Allowance? {
    mm = try text.to_float()
    if 0.01 <= mm <= 1.0 { Allowance { mm } } else { none }
  }
}

// `mm` has each triangle's depth, which is 0 if it isn't judged.
pub data Depths { allowance: Allowance, mm: List<F32> }

pub inline fn is_judged(welded: Welded, gray: Marks, i: Size) -> Bool {
  not gray.has(i) and welded.triangle(i).has_area()
}

pub fn Depths.new(welded: Welded, gray: Marks, direction: Vector, allowance: Allowance) -> Depths {
  claim identical(result.allowance, allowance)

  var judged = List<Triangle>()
  for i in 0..welded.faces.size {
    if is_judged(welded, gray, i) { judged.push(welded.triangle(i)) }
  }

  shade = Shadow(judged, direction)
  mm = parallel.filled_by(welded.faces.size, i => {
    if not is_judged(welded, gray, i) { return F32(0) }
    F32((shade.depth_of(welded.triangle(i).center()) * steps_per_mm).round() / steps_per_mm)
  })

  Depths { allowance, mm }
}

// A bundle's spare lanes come after the mesh's last triangle, and aren't deep.
pub inline fn Depths.is_deep(self, i: Int) -> Bool {
  @mm.get(i) is some(depth) and F64(depth) > @allowance.mm
}

pub spec fn Depths.has_deep(self) -> Bool {
  any i in 0..@mm.size { F64(@mm[i]) > @allowance.mm }
}
