// Tells which way a side faces from its edges along the rim, which no hole elsewhere can change.
//
// A triangle's corners run counterclockwise. So, seen from above, the edges of a crown's side run
// counterclockwise along the rim, and those of a root or of gum run clockwise.
import ./edges { Edges, HalfEdge }
import ./parting { Parting }
import ./rim { Rim }

pub type Facing = outward | inward | unknown

// Returns the area that the half-edge sweeps out around the rim's center, counterclockwise.
fn sweep(edges: Edges, half: HalfEdge, rim: Rim) -> F64 {
  (from, to) = edges.ends(half)
  (start, end) = (edges.welded.points[from].to_f64(), edges.welded.points[to].to_f64())
  (start - rim.center).cross(end - rim.center).dot(rim.up) / 2.0
}

// Returns each side's turn, which is about 1 if it faces as a crown's side does, and -1 if it faces
// as a root does. `stations` has the triangles that the rim lies on.
pub fn turns(edges: Edges, parting: Parting, stations: [Size], rim: Rim) -> Map<Size, F64> {
  var by_side = Map<Size, List<F64>>()
  for half in parting.along_the_rim {
    by_side.get_or_insert(parting.side_of(half / 3), []).push(sweep(edges, half, rim))
  }

  // The rim may only meet the tips of a ragged border, and run along none of its edges.
  followed = Set.of(by_side.keys())
  for triangle in stations.filter(each => not followed.has(parting.side_of(each))) {
    for half in 3 * triangle..3 * triangle + 3 {
      if edges.sheets(half).size > 1 { continue }
      by_side.get_or_insert(parting.side_of(triangle), []).push(sweep(edges, half, rim))
    }
  }

  var found = Map<Size, F64>()
  for side, sweeps in by_side {
    extent = min(sweeps.sum(area => area.abs()), rim.area)
    if extent > 0.0 { found[side] = sweeps.sum() / extent }
  }

  found
}

// `turn` is that of the crown's side. The `flipped` edges go around its patches that face the other
// way, and so account for what those cover. If that's about half, the side faces neither way.
pub fn Facing.of(turn: F64, flipped: [HalfEdge], edges: Edges, rim: Rim) -> Facing {
  covered = turn + 2.0 * flipped.sum(half => sweep(edges, half, rim)) / rim.area
  if covered > 0.5 { :outward } else if covered < -0.5 { :inward } else { :unknown }
}
