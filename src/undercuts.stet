// Groups the triangles that are deeper than the allowance, and says whether the crown seats.
import graph { UnionFind }
import parallel
import ./batch { Marks }
import ./depths { Depths, is_judged }
import ./edges { Edges }
import ./mesh { Vector }
import ./rim { Rim }
import ./sides { Sides }

// What's no further than this from the rim, in millimeters, is at the rim.
const rim_width = 0.5

pub table Verdict | text: Str {
  seats           | "seats"
  block_out       | "block out"
  at_the_rim      | "undercut at the rim"
}

// `deepest` is the triangle whose center gives it its depth and its place.
pub data Undercut { deepest: Size, depth: F32, place: Vector, area: F64, from_rim: F64 }

// Of equal depths, the earlier stays.
fn Undercut.add(edit self, later: Undercut) {
  if later.depth > @depth {
    (@deepest, @depth, @place) = (later.deepest, later.depth, later.place)
  }

  if later.from_rim < @from_rim { @from_rim = later.from_rim }
  @area += later.area
}

pub type Seating {
  pub readonly deepest: F32,
  pub readonly undercuts: List<Undercut>,  // the deepest first
  pub readonly is_sure: Bool,
}

pub fn Seating.new(edges: Edges, measured: Depths, found: Sides, rim: Rim) -> Seating {
  // The crown is said to seat just if no triangle is deeper than the allowance.
  claim (result.verdict() == :seats) == not measured.has_deep()
  claim if result.is_sure { found.is_parted }

  var undercuts = undercuts_of(edges, measured, rim)
  undercuts.sort_by(undercut => (-undercut.depth, undercut.deepest))
  Seating {
    deepest: measured.mm.max() else panic("a surveyed mesh has triangles"),
    undercuts,
    is_sure: found.is_parted and not has_hole(edges, found.gray, rim),
  }
}

pub fn Seating.verdict(self) -> Verdict {
  if @undercuts.is_empty() { return :seats }
  if @undercuts.any(undercut => undercut.from_rim <= rim_width) { :at_the_rim } else { :block_out }
}

// Returns a number for each triangle, which deep ones share if they're joined.
fn label_joined(edges: Edges, measured: Depths) -> List<Size> {
  var joined = UnionFind()
  for half in 0..edges.size() {
    if not measured.is_deep(half / 3) { continue }

    // Where the surface branches, shallow triangles may come between the deep ones of an edge.
    var other = edges.next(half)
    while not measured.is_deep(other / 3) { other = edges.next(other) }
    _ = joined.union(half / 3, other / 3)
  }

  joined.labels(measured.mm.size)
}

fn undercuts_of(edges: Edges, measured: Depths, rim: Rim) -> List<Undercut> {
  claim result.is_empty() == not measured.has_deep()

  var deep = List<Size>()
  for i in 0..measured.mm.size {
    invariant deep.is_empty() == every j in 0..i { not measured.is_deep(j) }

    if measured.is_deep(i) { deep.push(i) }
  }

  singles = parallel.map(deep, i => {
    triangle = edges.welded.triangle(i)
    place = triangle.center()
    Undercut {
      deepest: i,
      depth: measured.mm[i],
      place,
      area: triangle.area(),
      from_rim: rim.distance_to(place),
    }
  })

  labels = label_joined(edges, measured)
  var by_label = Map<Size, Undercut>()
  for at, single in singles {
    invariant (by_label.size == 0) == (at == 0)

    by_label.get_or_insert(labels[single.deepest], Undercut { ..single, area: 0.0 }).add(single)
  }

  by_label.values()
}

// A mesh that was trimmed at the rim has a border there, which is no hole.
fn has_hole(edges: Edges, gray: Marks, rim: Rim) -> Bool {
  for half in 0..edges.size() {
    if edges.next(half) != half or not is_judged(edges.welded, gray, half / 3) { continue }
    (from, to) = edges.ends(half)
    middle = (edges.welded.points[from].to_f64() + edges.welded.points[to].to_f64()) / 2.0
    if rim.distance_to(middle) > rim_width { return true }
  }

  false
}
