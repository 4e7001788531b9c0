// Finds the nearest surface to a point, which is quickest near the rim.
//
// A tree of all the triangles would take longer to build than a survey does. So they're sorted into
// a grid around the rim, whose outer cells also take all that's beyond, and the tree is of cells.
import parallel
import extra/space { Bounds }
import extra/space/bvh
import extra/space/shapes
import ./groups { Groups }
import ./mesh { Triangle, Vector }
import ./rim { Rim }
import ./welded { Welded }

// How far a point of the rim may be from the mesh, in millimeters.
pub const max_gap = 0.25

const cells_across = 32
const cell_count = cells_across * cells_across * cells_across

pub type Locator {
  welded: Frozen<Welded>,
  cells: Groups,
  filled_cells: List<Size>,
  boxes: List<Bounds<F64>>,
  tree: bvh.Tree,
}

// A point of one of the mesh's triangles.
pub data Spot { triangle: Size, point: Vector }

inline fn cell_of(triangle: Triangle, rim: Rim) -> Size {
  place = (triangle.center() - rim.center) * (0.4 * F64(cells_across) / rim.radius)
  var cell = 0
  for along in [place.z, place.y, place.x] {
    cell = cell * cells_across + (along + F64(cells_across / 2)).to_int_clamped(0, cells_across - 1)
  }

  cell
}

inline fn bounds_of(t: Triangle) -> Bounds<F32> {
  Bounds { low: t.a.min(t.b).min(t.c), high: t.a.max(t.b).max(t.c) }
}

inline fn widened(bounds: Bounds<F32>) -> Bounds<F64> {
  Bounds { low: bounds.low.to_f64(), high: bounds.high.to_f64() }
}

// A triangle goes in a spare cell if it isn't wanted, or has no area and so is no surface.
pub fn Locator.new(
  take welded: Frozen<Welded>,
  rim: Rim,
  is_wanted: pure fn(Size) -> Bool,
) -> Locator {
  keys = parallel.filled_by(welded.faces.size, i => {
    triangle = welded.triangle(i)
    u16(if is_wanted(i) and triangle.has_area() { cell_of(triangle, rim) } else { cell_count })
  })

  cells = Groups(keys.size, cell_count + 1, i => Int(keys[i]))
  filled_cells =
    List<Size>.filled_by(cell_count, cell => cell).filter(cell => not cells.get(cell).is_empty())
  boxes = parallel.map(filled_cells, cell => {
    var bounds = Bounds<F32>.empty()
    for i in cells.get(cell) { bounds = bounds.union(bounds_of(welded.triangle(i))) }
    widened(bounds)
  })

  Locator { welded, cells, filled_cells, tree: bvh.new(boxes), boxes }
}

inline fn squared_distance(bounds: Bounds<F64>, point: Vector) -> F64 {
  (bounds.closest_point(point) - point).length_squared()
}

pub fn Locator.has_surface(self) -> Bool { not @filled_cells.is_empty() }

pub fn Locator.nearest(self, point: Vector) -> Spot {
  require @has_surface()

  var best = Spot { triangle: 0, point }, least = F64.infinity()
  _ = @tree.nearest(point, F64.infinity(), at => {
    // One vertex that's very far away makes the tree offer every cell.
    if squared_distance(@boxes[at], point) >= least { return best.point }
    for i in @cells.get(@filled_cells[at]) {
      t = @welded.triangle(i)
      if squared_distance(widened(bounds_of(t)), point) >= least { continue }
      closest = shapes.closest_point_on_triangle(point, t.a.to_f64(), t.b.to_f64(), t.c.to_f64())
      squared = (closest - point).length_squared()
      if squared < least {
        (best, least) = (Spot { triangle: i, point: closest }, squared)
      }
    }

    best.point
  })

  best
}

// Returns the triangles that come within `reach` of the point.
pub fn Locator.within(self, point: Vector, reach: F64) -> List<Size> {
  var found = List<Size>()
  for at, cell in @filled_cells {
    if squared_distance(@boxes[at], point) > reach * reach { continue }
    for i in @cells.get(cell) {
      t = @welded.triangle(i)
      closest = shapes.closest_point_on_triangle(point, t.a.to_f64(), t.b.to_f64(), t.c.to_f64())
      if (closest - point).length() <= reach { found.push(i) }
    }
  }

  found
}

// The rim's farthest point from the surface, counting from 1.
pub data OffTheMesh { number: Size, distance: F64 }

pub fn OffTheMesh.message(self) -> Text {
  shown = max(@distance, max_gap + 0.001)  // It mustn't be rounded down to the limit.
  "point {@number} is {shown.to_fixed(3)} mm away from the mesh, and has to be within {max_gap} mm"
}

// Returns none if all of the rim's points lie on the surface, or near enough.
pub fn Locator.point_off_the_mesh(self, rim: Rim) -> OffTheMesh? {
  // As F32s, distances that only rounding sets apart are equal.
  gaps = parallel.map(rim.points(), point => F32((@nearest(point).point - point).length()))
  worst = gaps.find_max_by(gap => gap) else panic("a rim has points")
  if gaps[worst] <= max_gap { return none }
  OffTheMesh { number: worst + 1, distance: gaps[worst] }
}
