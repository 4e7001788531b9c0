// Looks down on the rim's outline through a grid of upright lines, to see which surface is over
// which. It doesn't matter how that's cut into triangles, or which way they face.
import parallel
import vectors { vec3 }
import ./frame { Frame }
import ./mesh { Triangle, Vector }
import ./outline { Outline }
import ./rim { Rim, level_tolerance }
import ./welded { Welded }

// So many lines span the rim's diameter.
const lines_across = 64

// Surface that's further over the rim than this, in millimeters, may be a neighbor's or an opposing
// tooth's, and is looked past.
const headroom = 1.0

// Shares of the outline: where nothing else is over a layer, and where something is.
pub data Visibility { open: F64 = 0.0, hidden: F64 = 0.0 }

// Line (x, y) goes through `origin + along * x + across * y`.
data Grid { origin: Vector, along: Vector, across: Vector, up: Vector, spacing: F64 }

fn Grid.new(rim: Rim) -> Grid {
  Frame { east, north, up } = Frame(rim.up)
  spacing = 2.0 * rim.radius / F64(lines_across)

  // It's askew, so that a straight ledge can't lie between two of its rows.
  along = (east * 0.96 + north * 0.28) * spacing
  across = up.cross(along)
  origin = rim.center - (along + across) * (F64(lines_across - 1) / 2.0)
  Grid { origin, along, across, up, spacing }
}

inline fn first_line(from: F64) -> Int { from.ceil().to_int_clamped(0, lines_across) }

inline fn last_line(to: F64) -> Int { to.floor().to_int_clamped(-1, lines_across - 1) }

// Passes on each line that the triangle meets, and at what height.
inline fn Grid.each_hit(self, triangle: Triangle, visit: fn(Int, Int, F64)) {
  [a, b, c] = [
    @place_of(triangle.a.to_f64()),
    @place_of(triangle.b.to_f64()),
    @place_of(triangle.c.to_f64()),
  ]
  normal = (b - a).cross(c - a)
  if normal.z == 0.0 { return }
  (low, high) = (a.min(b).min(c), a.max(b).max(c))
  for x in first_line(low.x)..=last_line(high.x) {
    for y in first_line(low.y)..=last_line(high.y) {
      offset = vec3(F64(x), F64(y), 0.0) - a
      (of_b, of_c) = (offset.cross(c - a).z / normal.z, (b - a).cross(offset).z / normal.z)
      if of_b >= 0.0 and of_c >= 0.0 and of_b + of_c <= 1.0 {
        visit(x, y, a.z + (b.z - a.z) * of_b + (c.z - a.z) * of_c)
      }
    }
  }
}

// Returns the point's x and y in the grid, and its height.
inline fn Grid.place_of(self, point: Vector) -> Vector {
  offset = (point - @origin) / (@spacing * @spacing)
  vec3(offset.dot(@along), offset.dot(@across), point.dot(@up))
}

// For each line, the greatest height at which it meets each layer.
type Hits<L: Key + Plain> { by_line: Map<(Int, Int), Map<L, F64>> = Map() }

fn Hits.add(edit self, line: (Int, Int), layer: L, height: F64) {
  edit highest = @by_line.get_or_insert(line, Map()).get_or_insert(layer, height)
  highest = max(highest, height)
}

// Returns the visibility of each layer that has some surface within the outline. A layer is any set
// of triangles that `layer_of` gives one name.
pub fn visibilities<L: Key + Plain>(
  welded: Welded,
  rim: Rim,
  layer_of: pure fn(Size) -> L,
) -> Map<L, Visibility> {
  grid = Grid(rim)
  hits = parallel.fold(
    welded.faces.size,
    8,
    Hits<L> {},
    (edit some_hits, i) => grid.each_hit(welded.triangle(i), (x, y, height) => {
      if height <= rim.highest + headroom { some_hits.add((x, y), layer_of(i), height) }
    }),
    (edit all, take more) => {
      for line, layers in more.by_line {
        for layer, height in layers { all.add(line, layer, height) }
      }
    },
  )

  (outline, share) = (Outline(rim), grid.spacing * grid.spacing / rim.area)
  var found = Map<L, Visibility>()
  for (x, y), layers in hits.by_line {
    if not outline.has(grid.origin + grid.along * F64(x) + grid.across * F64(y)) { continue }
    highest = layers.values().max() else panic("a line is only listed for a hit")
    for layer, height in layers {
      edit seen = found.get_or_insert(layer, Visibility {})
      if height < highest - level_tolerance { seen.hidden += share } else { seen.open += share }
    }
  }

  found
}
