// Finds the side of the rim that has the tooth's top.
//
// Shape alone can't always tell, since a hollow in gum is much like a root under a flaring wall.
// But a root and its gum face the other way from a crown's side, so if they're taken for it, the
// mesh counts as inside out and gets no answer.
import parallel
import ./batch { Marks, lanes }
import ./edges { Edges }
import ./facing
import ./outline { Outline }
import ./overhead { View }
import ./parting { Parting }
import ./rim { Rim }
import ./tiling { spans_of }

// Surface that's less than this share of what the rim encloses may be just a ragged edge.
const least = 0.1

// A side's areas, as shares of what the rim encloses.
pub data Tally {
  area: F64 = 0.0,
  raised: F64 = 0.0,   // what's higher than the rim
  top: F64 = 0.0,      // what's higher and within its outline, the nearer the more
  flank: F64 = 0.0,    // the same, outside the outline
  covered: F64 = 0.0,  // all of it, seen from above, less what faces down
  skirt: F64 = 0.0,    // the same, of what's outside and lower
  brim: F64 = 0.0,     // the same, of what's outside and higher, and slopes by under 45 degrees
}

fn Tally.add(edit self, more: Tally) {
  @area += more.area
  @raised += more.raised
  @top += more.top
  @flank += more.flank
  @covered += more.covered
  @skirt += more.skirt
  @brim += more.brim
}

pub data Side { number: Size, piece: Size, tally: Tally, turn: F64, view: View = View {} }

fn Side.faces_out(self) -> Bool { @turn > 0.0 }

fn Side.is_hidden(self) -> Bool { @view.hidden > least }

fn Side.has_skirt(self) -> Bool { @tally.skirt.abs() > 2.0 * least }

// Whether it spans the rim, with no large hole.
fn Side.is_closed(self) -> Bool { @tally.covered * @turn > 1.0 - 2.0 * least }

// A neighbor may be over the outline too. But it's mostly outside it, and isn't closed, as a
// bulging or leaning tooth is.
fn Side.has_top(self) -> Bool {
  @tally.top > least and (@tally.top > @tally.flank or @is_closed()) and not @is_gum()
}

// Gum spreads away from the rim, lower or flatter than a wall that flares.
fn Side.is_gum(self) -> Bool {
  @has_skirt() or (-@tally.brim * @turn > 2.0 * least and not @is_closed())
}

// The sides of the pieces that the rim is laid on, and all the other pieces as one.
pub type Tops { pub readonly sides: List<Side>, pub readonly loose: Tally }

const loose_layer = -1

// `stations` has the triangles that the rim lies on, and `lower` marks what's lower than the rim.
pub fn Tops.new(edges: Edges, parting: Parting, stations: [Size], rim: Rim, lower: Marks) -> Tops {
  pieces = Set.of(stations.map(triangle => parting.piece_of(triangle))).keys()
  var tops = Tops { sides: [], loose: Tally {} }
  turns = facing.turns(edges, parting, stations, rim)
  for (piece, number), tally in tally_sides(edges, parting, pieces, rim, lower) {
    if number == loose_layer {
      tops.loose = tally
    } else {
      tops.sides.push(Side { number, piece, tally, turn: turns.get(number) else 0.0 })
    }
  }

  // Most teeth need no closer look.
  if tops.sides.filter(side => side.has_top()) is [only] and only.faces_out() { return tops }
  views = overhead.views(edges.welded, rim, triangle => layer_of(triangle, parting, pieces).1)
  for edit side in tops.sides {
    if views.get(side.number) is some(view) { side.view = view }
  }

  tops
}

// Returns the triangle's piece and side.
inline fn layer_of(triangle: Size, parting: Parting, pieces: [Size]) -> (Int, Int) {
  piece = parting.piece_of(triangle)
  if pieces.has(piece) { (piece, parting.side_of(triangle)) } else { (loose_layer, loose_layer) }
}

fn tally_sides(
  edges: Edges,
  parting: Parting,
  pieces: [Size],
  rim: Rim,
  lower: Marks,
) -> Map<(Int, Int), Tally> {
  (outline, scale) = (Outline(rim), 1.0 / rim.area)
  parts = parallel.map(spans_of(parting.size(), 1024 * lanes), span => {
    var part = Map<(Int, Int), Tally>()
    for i in span.start..span.end {
      triangle = edges.welded.triangle(i)
      area = triangle.area_vector() * scale
      (size, covered, is_lower) = (area.length(), area.dot(rim.up), lower.has(i))
      raised = if is_lower { 0.0 } else { size }
      edit tally = part.get_or_insert(layer_of(i, parting, pieces), Tally {})
      tally.area += size
      tally.raised += raised
      tally.covered += covered
      away = (triangle.center() - rim.center).length_squared() / (rim.radius * rim.radius)
      if outline.has(triangle.center()) {
        tally.top += raised / (1.0 + away)
      } else if is_lower {
        tally.skirt += covered
      } else {
        tally.flank += raised / (1.0 + away)
        if 2.0 * covered * covered > size * size { tally.brim += covered }
      }
    }

    part
  })

  var by_side = Map<(Int, Int), Tally>()
  for part in parts {
    for side, more in part { by_side.get_or_insert(side, Tally {}).add(more) }
  }

  by_side
}

// Returns none if no side could be the crown's, or if two could.
pub fn Tops.crown(self) -> Side? {
  clear = @sides.filter(side => not side.is_gum() and not side.is_hidden())
  topped = @sides.filter(side => side.has_top())
  best =
    topped.max_by(side => (not side.is_hidden(), side.tally.top)) else return @without_top(clear)

  // If the two disagree, either this is a neighbor's or the mesh is inside out.
  may_be_neighbor = best.tally.flank > least and not best.is_closed()
  has_rival = clear.any(side => {
    side.faces_out() and (side.tally.top > least or (side.view.open > least and may_be_neighbor))
  })

  if has_rival and not best.faces_out() { none } else { best }
}

// With no top, the crown's side may be a hollow, or else walls that flare, unless the top is on a
// loose piece. A root looks like a hollow that faces inward, and gum like such walls.
fn Tops.without_top(self, clear: [Side]) -> Side? {
  is_settled = clear.any(side => @is_sure_hollow(side))
  likely = clear.filter(side => {
    if side.view.open > least {
      side.faces_out() or @is_sure_hollow(side)
    } else {
      side.tally.raised > least and @loose.top <= least and (side.faces_out() or not is_settled)
    }
  })

  if likely is [only] { only } else { none }
}

// A hollow can't be a root if its own piece goes on under it, or around it.
fn Tops.is_sure_hollow(self, side: Side) -> Bool {
  side.view.open > least
    and @sides.any(other => other.piece == side.piece and (other.is_hidden() or other.has_skirt()))
}
