// Finds the side of the rim that has the tooth's top.
//
// Shape alone can't always tell, since a hollow in gum is much like a root under a flaring wall.
// But a root and its gum face the other way from a crown's side, so if they're taken for it, the
// mesh counts as inside out and gets no answer.
import parallel
import ./batch { Marks, lanes }
import ./edges { Edges }
import ./facing
import ./outline { Outline }
import ./overhead { Visibility }
import ./parting { Parting }
import ./rim { Rim }
import ./tiling { spans_of }

// These limits are shares of what the rim encloses. Most are a tenth, since less surface than that
// may be just a ragged edge.
const min_top = 0.1           // A top has more area than this, as `Areas.top` counts it.
const min_closed = 0.8        // A side that covers more than this has no large hole.
const min_rise = 0.1          // A side rises if more than this is higher than the rim.
const min_wall = 0.2          // It has walls if what rises is so much more than what it covers.
const min_flank = 0.1         // A side with more flank than this may be a neighbor.
const min_open = 0.1          // A side is seen if more of it than this has nothing over it.
const min_hidden = 0.1        // It's hidden if more of it than this has something over it.
const min_sunken = 0.1        // A piece is sunken if more than this is lower than the rim.
const max_scrap = 0.1         // A piece with no more area than this is a scrap.
const max_skirt = 0.1         // A side with more skirt than this is gum.
const max_closed_skirt = 0.2  // A rim that runs inside a ridge may leave so much on a whole stump.
const max_brim = 0.2          // A side with more brim than this is gum, unless it's closed.

// A socket's mouth could itself hide up to so many times what's seen of it.
const max_mouth_shade = 2.0

// A tooth hides at least a quarter of its socket, and so leaves at most so many times that open.
const max_open_per_hidden = 3.0

// A side's areas, as shares of what the rim encloses.
pub data Areas {
  area: F64 = 0.0,
  raised: F64 = 0.0,   // what's higher than the rim
  top: F64 = 0.0,      // what's higher and within its outline, the nearer the more
  flank: F64 = 0.0,    // the same, outside the outline
  covered: F64 = 0.0,  // all of it, seen from above, less what faces down
  skirt: F64 = 0.0,    // the same, of what's outside and lower
  brim: F64 = 0.0,     // the same, of what's outside and higher, and slopes by under 45 degrees
}

fn Areas.add(edit self, more: Areas) {
  @area += more.area
  @raised += more.raised
  @top += more.top
  @flank += more.flank
  @covered += more.covered
  @skirt += more.skirt
  @brim += more.brim
}

// `number` is from the parting, and `turn` from `facing.turns`.
pub data Side { number: Size, piece: Size, areas: Areas, turn: F64 }

fn Side.layer(self) -> Layer { :side(@piece, @number) }

fn Side.faces_out(self) -> Bool { @turn > 0.0 }

fn Side.has_skirt(self) -> Bool {
  @areas.skirt.abs() > if @is_closed() { max_closed_skirt } else { max_skirt }
}

// Whether it spans the rim, with no large hole.
fn Side.is_closed(self) -> Bool { @areas.covered * @turn > min_closed }

// A neighbor may be over the outline too. But it's mostly outside it, and isn't closed, as a
// bulging or leaning tooth is.
fn Side.has_top(self) -> Bool {
  @areas.top > min_top and (@areas.top > @areas.flank or @is_closed()) and not @is_gum()
}

// Gum spreads away from the rim, lower or flatter than a wall that flares.
fn Side.is_gum(self) -> Bool {
  @has_skirt() or (-@areas.brim * @turn > max_brim and not @is_closed())
}

// Whether it rises as a tooth's walls do, and isn't just a root's cut face.
fn Side.has_walls(self) -> Bool {
  @faces_out() and not @is_gum() and @areas.raised > max(@areas.covered, 0.0) + min_wall
}

// What a triangle counts toward: one side of a piece that the rim is laid on, or all the rest.
type Layer = side(piece: Size, number: Size) | loose

pub type Tops {
  pub readonly crown: Side,
  pub readonly loose: Areas,  // of all the pieces that the rim isn't laid on
  sides: List<Side>,          // of those that it is
  mouths: Set<Size>,          // the numbers of the sides that were found to be a socket's mouth
}

// Returns none if no side could be the crown's, or if two could. `stations` has the triangles that
// the rim lies on, `nearest` has the pieces that are somewhere the nearest to it, and `lower` marks
// what's lower than it.
pub fn find(
  edges: Edges,
  parting: Parting,
  stations: [Size],
  nearest: [Size],
  rim: Rim,
  lower: Marks,
) -> Tops? {
  pieces = parting.pieces_of(stations)
  turns = facing.turns(edges, parting, stations, rim)
  var sides = List<Side>(), loose = Areas {}
  for layer, areas in areas_by_layer(edges, parting, pieces, rim, lower) {
    match layer {
      :side(piece, number) =>
        sides.push(Side { number, piece, areas, turn: turns.get(number) else 0.0 })
      :loose => loose = areas
    }
  }

  // With no look from above, no side is found to be a mouth. At worst, another piece then goes by
  // height where it would have been all gray, so more is judged and never less.
  if obvious_crown(sides, pieces.size) is some(crown) {
    return Tops { crown, loose, sides, mouths: Set() }
  }

  by_layer = overhead.visibilities(edges.welded, rim, i => layer_of(i, parting, pieces))
  look = Look { sides, loose, by_layer }
  mouths = Set.of(sides.filter(side => look.is_mouth(side)).map(side => side.number))
  crown = try look.crown(mouths, nearest)
  Tops { crown, loose, sides, mouths }
}

// Most teeth need no look from above, since `Look.crown` would choose this side whatever it saw.
// It's the only one with a top. It's closed or on the only piece, so it's no mouth and no loose
// band, and it faces outward, so it has no other rival.
fn obvious_crown(sides: [Side], piece_count: Size) -> Side? {
  [only] = sides.filter(side => side.has_top()) else return none
  if only.faces_out() and (only.is_closed() or piece_count == 1) { only } else { none }
}

inline fn layer_of(triangle: Size, parting: Parting, pieces: [Size]) -> Layer {
  piece = parting.piece_of(triangle)
  if pieces.has(piece) { :side(piece, parting.side_of(triangle)) } else { :loose }
}

fn areas_by_layer(
  edges: Edges,
  parting: Parting,
  pieces: [Size],
  rim: Rim,
  lower: Marks,
) -> Map<Layer, Areas> {
  (outline, scale) = (Outline(rim), 1.0 / rim.area)
  parts = parallel.map(spans_of(parting.size(), 1024 * lanes), span => {
    var part = Map<Layer, Areas>()
    for i in span.start..span.end {
      triangle = edges.welded.triangle(i)
      area = triangle.area_vector() * scale
      (size, covered, is_lower) = (area.length(), area.dot(rim.up), lower.has(i))
      raised = if is_lower { 0.0 } else { size }
      edit areas = part.get_or_insert(layer_of(i, parting, pieces), Areas {})
      areas.area += size
      areas.raised += raised
      areas.covered += covered
      away = (triangle.center() - rim.center).length_squared() / (rim.radius * rim.radius)
      if outline.has(triangle.center()) {
        areas.top += raised / (1.0 + away)
      } else if is_lower {
        areas.skirt += covered
      } else {
        areas.flank += raised / (1.0 + away)
        is_flatter_than_45_degrees = 2.0 * covered * covered > size * size
        if is_flatter_than_45_degrees { areas.brim += covered }
      }
    }

    part
  })

  var by_layer = Map<Layer, Areas>()
  for part in parts {
    for layer, more in part { by_layer.get_or_insert(layer, Areas {}).add(more) }
  }

  by_layer
}

// The sides, once they've been looked at from above.
type Look { sides: [Side], loose: Areas, by_layer: Map<Layer, Visibility> }

// A side that has no surface within the outline is neither open nor hidden.
fn Look.visibility(self, side: Side) -> Visibility {
  @by_layer.get(side.layer()) else Visibility {}
}

fn Look.is_seen(self, side: Side) -> Bool { @visibility(side).open > min_open }

fn Look.is_hidden(self, side: Side) -> Bool { @visibility(side).hidden > min_hidden }

// Whether it's the mouth of a socket, in which another of the pieces stands. The socket's other
// side is then hidden by more than this one accounts for.
fn Look.is_mouth(self, side: Side) -> Bool {
  own_shade = max_mouth_shade * @visibility(side).open
  not side.is_closed()
    and @sides.any(other => other.piece != side.piece)
    and sides_of(@sides, side.piece)
      .any(other => @visibility(other).hidden > own_shade + min_hidden)
}

fn Look.crown(self, mouths: Set<Size>, nearest: [Size]) -> Side? {
  candidates = @sides.filter(side => not side.is_gum() and not mouths.has(side.number))
  best = try (@with_most_top(candidates, nearest) else @without_top(candidates))
  has_rival = candidates.any(side => side.number != best.number and @is_rival(side, best))
  if has_rival { none } else { best }
}

// Of two whole stumps, as in two scans of one tooth, it's one whose piece is among the `nearest`.
fn Look.with_most_top(self, candidates: [Side], nearest: [Size]) -> Side? {
  candidates.filter(side => side.has_top()).max_by(side => {
    is_near_stump = side.has_walls() and side.is_closed() and nearest.has(side.piece)
    (is_near_stump, not @is_hidden(side), side.areas.top)
  })
}

// With no top, the crown's side may be a hollow, or else walls that flare, unless the top is on a
// loose piece. A root looks like a hollow that faces inward, and gum like such walls.
fn Look.without_top(self, candidates: [Side]) -> Side? {
  clear = candidates.filter(side => not @is_hidden(side))
  is_settled = clear.any(side => @is_sure_hollow(side))
  likely = clear.filter(side => {
    if @is_seen(side) {
      side.faces_out() or @is_sure_hollow(side)
    } else {
      side.areas.raised > min_rise
        and @loose.top <= min_top
        and (side.faces_out() or not is_settled)
    }
  })

  if likely is [only] { only } else { none }
}

// A hollow can't be a root if its own piece goes on under it, or around it.
fn Look.is_sure_hollow(self, side: Side) -> Bool {
  @is_seen(side)
    and sides_of(@sides, side.piece).any(other => @is_hidden(other) or other.has_skirt())
}

// Whether the side could be the tooth after all, in place of `best`.
fn Look.is_rival(self, side: Side, best: Side) -> Bool {
  if not side.faces_out() { return false }
  may_be_hollow = @is_seen(side) and not side.has_walls() and not best.is_closed()

  // `best` may be a loose band, since a tooth would hide more of its socket.
  Visibility { open, hidden } = @visibility(side)
  if may_be_hollow and side.piece != best.piece and open > max_open_per_hidden * hidden {
    return true
  }

  // If `best` faces inward, either it's a neighbor or the mesh is inside out.
  not best.faces_out()
    and not @is_hidden(side)
    and (side.areas.top > min_top or (may_be_hollow and best.areas.flank > min_flank))
}

// This is for a piece that the rim is laid on, and that isn't the crown's. It may also be a scrap,
// a loose band of the tooth's wall, or another scan of the tooth.
pub fn Tops.is_socket_or_root(self, piece: Size) -> Bool {
  own = sides_of(@sides, piece)
  is_scrap = own.sum(side => side.areas.area) <= max_scrap
  is_sunken = own.sum(side => side.areas.area - side.areas.raised) > min_sunken
  walls = own.filter(side => side.has_walls() and not @mouths.has(side.number))
  not is_scrap and not walls.any(side => side.has_top() or not is_sunken)
}

fn sides_of(sides: [Side], piece: Size) -> List<Side> { sides.filter(side => side.piece == piece) }
