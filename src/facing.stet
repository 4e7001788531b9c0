// Decides whether a mesh is inside out. On such a surface, overhangs would look like good walls,
// and good walls like overhangs.
//
// A triangle's corners run counterclockwise. So, seen from above, the edges of a crown's side run
// counterclockwise along the rim, and those of a root or of gum run clockwise. No hole elsewhere
// can change that. Only where those edges can't tell is it guessed from all that's judged.
import parallel
import ./batch { Marks }
import ./edges { Edges, HalfEdge }
import ./parting { Parting }
import ./rim { Rim }
import ./tiling { spans_of }
import ./welded { Welded }

// Which way the judged surface faces. It only seems so if that was guessed.
pub table Facing | is_inside_out: Bool {
  outward        | false
  inward         | true
  seems_outward  | false
  seems_inward   | true
}

// What was found of the crown's side. The areas are shares of what the rim encloses.
pub data Evidence {
  turn: F64,       // from `turns`
  area: F64,       // of that side
  loose_top: F64,  // of the loose pieces that stand over the rim
}

// `crown` is none if the rim doesn't part the surface. `flipped` has the edges at which two judged
// triangles face opposite ways.
pub fn Facing.new(
  crown: Evidence?,
  flipped: [HalfEdge],
  edges: Edges,
  gray: Marks,
  rim: Rim,
) -> Facing {
  if crown is some(side) and not side.is_outweighed() {
    // The flipped edges go around the patches that face the other way, and so account for what
    // those cover. If that's about half, the side faces neither way.
    covered = side.turn + 2.0 * flipped.sum(half => sweep(edges, half, rim)) / rim.area
    if covered > 0.5 { return :outward }
    if covered < -0.5 { return :inward }
  }

  guess(edges.welded, gray, rim)
}

// A side that faces outward may be just a shoulder, under a loose stump that doesn't.
fn Evidence.is_outweighed(self) -> Bool { @turn > 0.0 and @loose_top >= @area }

// This is only a last resort, since a hole can change the signs of the sums that it goes by.
pub fn guess(welded: Welded, gray: Marks, rim: Rim) -> Facing {
  Bulk { covered, volume } = Bulk(welded, gray, rim)
  is_inward = if covered.abs() > rim.area / 2.0 {
    // The area vectors of a surface that caps the rim add up to the rim's own, whatever its shape.
    covered < 0.0
  } else {
    // Its top may be open, or its shoulder lower than the rim. A scrap that's far smaller than any
    // tooth on this rim has no inside.
    volume < -rim.area * rim.radius / 50.0
  }

  if is_inward { :seems_inward } else { :seems_outward }
}

// Sums over the judged surface. Both change their signs if it's turned inside out.
data Bulk {
  covered: F64 = 0.0,  // its area, seen from above
  volume: F64 = 0.0,   // of the space between it and the rim's center
}

fn Bulk.new(welded: Welded, gray: Marks, rim: Rim) -> Bulk {
  parts = parallel.map(spans_of(welded.faces.size, 8192), span => {
    var part = Bulk {}
    for i in span.start..span.end {
      if gray.has(i) { continue }
      triangle = welded.triangle(i)
      area = triangle.area_vector()
      part.covered += area.dot(rim.up)
      part.volume += area.dot(triangle.a.to_f64() - rim.center) * (1.0 / 3.0)
    }

    part
  })

  Bulk { covered: parts.sum(part => part.covered), volume: parts.sum(part => part.volume) }
}

// Returns the area that the half-edge sweeps out around the rim's center, counterclockwise.
fn sweep(edges: Edges, half: HalfEdge, rim: Rim) -> F64 {
  (from, to) = edges.ends(half)
  (start, end) = (edges.welded.points[from].to_f64(), edges.welded.points[to].to_f64())
  (start - rim.center).cross(end - rim.center).dot(rim.up) / 2.0
}

// Returns each side's turn, which is about 1 if it faces as a crown's side does, and -1 if it faces
// as a root does. `stations` has the triangles that the rim lies on.
pub fn turns(edges: Edges, parting: Parting, stations: [Size], rim: Rim) -> Map<Size, F64> {
  var by_side = Map<Size, List<F64>>()
  for half in parting.along_the_rim {
    by_side.get_or_insert(parting.side_of(half / 3), []).push(sweep(edges, half, rim))
  }

  // The rim may only meet the tips of a ragged border, and run along none of its edges.
  followed = Set.of(by_side.keys())
  for triangle in stations.filter(each => not followed.has(parting.side_of(each))) {
    for half in 3 * triangle..3 * triangle + 3 {
      if edges.sheets(half).size > 1 { continue }
      by_side.get_or_insert(parting.side_of(triangle), []).push(sweep(edges, half, rim))
    }
  }

  var found = Map<Size, F64>()
  for side, sweeps in by_side {
    extent = min(sweeps.sum(area => area.abs()), rim.area)
    if extent > 0.0 { found[side] = sweeps.sum() / extent }
  }

  found
}
