// Decides which triangles are below the rim, which means outside the crown.
import parallel
import ./batch { Marks, lanes }
import ./cut
import ./edges { Edges }
import ./facing { Facing }
import ./heights
import ./locator { Locator, max_gap }
import ./mesh { Triangle }
import ./mesh_file { Mesh }
import ./outline { Outline }
import ./parting { Parting }
import ./rim { Rim }
import ./sieve { Sieve }
import ./tiling { spans_of }
import ./welded { Welded }

// Surface that's less than this share of what the rim encloses may be just a ragged edge.
const least_share = 0.1

pub type Sides {
  pub readonly below: Marks,
  pub readonly is_parted: Bool,  // If not, every triangle went by its height.
  pub readonly flipped_edges: Size,
  pub readonly facing: Facing,  // of the crown's side
}

// Fails if the rim isn't on the mesh.
pub fn Sides.new(tooth: Mesh, sieve: Sieve) -> Sides {
  claim every all: List<Triangle> {
    if succeeds and tooth.holds(all) and not result.is_parted {
      heights.are_marks_of(result.below, all, sieve)
    }
  }

  lower = heights.lower_than_rim(tooth, sieve)
  welded = Welded.of(tooth)
  (edges, surface) =
    parallel.both_complete(() => Edges(welded), () => Locator(welded, sieve.rim, _ => true))
  crown = find_crown(edges, surface, sieve.rim, lower)
  is_parted = crown is not none
  Crown { outside, turn } = (crown else Crown { outside: lower, turn: none })
  flipped = edges.flipped(outside)
  Sides {
    below: outside,
    is_parted,
    flipped_edges: flipped.size,
    facing: turn.map(known => Facing.of(known, flipped, edges, sieve.rim)) else :unknown,
  }
}

// `turn` is that of the crown's side, if that's most of the tooth.
data Crown { outside: Marks, turn: F64? }

// Returns none if the rim doesn't part the surface. `lower` marks what's lower than the rim.
fn find_crown(edges: Edges, surface: Locator, rim: Rim, lower: Marks) -> Crown? {
  if not surface.has_surface() { return none }
  if surface.point_off_the_mesh(rim) is some(off) { fail off }
  if not edges.is_any_shared() { return none }

  whole = Division(edges, surface, rim, lower)
  if whole.touched is [only] and whole.crown(only, rim, lower) is some(crown) { return crown }

  // A loose piece may be nearer than the tooth, to some of the rim or to all of it. So the rim is
  // laid again, on just the piece that seems to be the tooth.
  var pieces = List<Size>()
  if whole.touched.size > 1 {
    pieces.push(whole.likeliest(piece => whole.touched.has(piece)))
  }

  pieces.push_unique(whole.likeliest(_ => true))
  for piece in pieces.filter(each => whole.touched != [each]) {
    own = Locator(edges.welded, rim, triangle => whole.parting.piece_of(triangle) == piece)
    if not own.has_surface() { continue }
    alone = Division(edges, own, rim, lower)
    if alone.is_as_near_as(whole) and alone.crown(alone.touched[0], rim, lower) is some(crown) {
      return crown
    }
  }

  none
}

// The areas that tell whether a side has the tooth's top.
data Tally {
  piece: Size,
  area: F64 = 0.0,
  raised: F64 = 0.0,   // what's higher than the rim
  top: F64 = 0.0,      // what's higher than the rim and within its outline, the nearer the more
  covered: F64 = 0.0,  // what's within the outline, seen from above, less what faces down
}

// A mesh with the rim laid on it. `touched` has the pieces that it lies on.
type Division {
  parting: Parting,
  touched: List<Size>,
  gaps: List<F64>,
  by_side: Map<Size, Tally>,
  turns: Map<Size, F64>,
}

fn Division.new(edges: Edges, surface: Locator, rim: Rim, lower: Marks) -> Division {
  laid = cut.lay(edges, surface, rim)
  parting = Parting(edges, laid.crossings)
  touched = Set.of(laid.triangles.map(triangle => parting.piece_of(triangle))).keys()
  Division {
    by_side: tally_sides(edges.welded, parting, rim, lower),
    turns: facing.turns(edges, parting, laid.triangles, rim),
    touched,
    gaps: laid.gaps,
    parting,
  }
}

// If not, the rim leaves this surface somewhere, and so doesn't part it.
fn Division.is_as_near_as(self, whole: Division) -> Bool {
  for station, gap in @gaps {
    if gap > whole.gaps[station] + max_gap { return false }
  }

  true
}

fn tally_sides(welded: Welded, parting: Parting, rim: Rim, lower: Marks) -> Map<Size, Tally> {
  outline = Outline(rim)
  parts = parallel.map(spans_of(welded.faces.size, 1024 * lanes), span => {
    var part = Map<Size, Tally>()
    for i in span.start..span.end {
      triangle = welded.triangle(i)
      area = triangle.area_vector()
      raised = if lower.has(i) { 0.0 } else { area.length() }
      edit tally = part.get_or_insert(parting.side_of(i), Tally { piece: parting.piece_of(i) })
      tally.area += area.length()
      tally.raised += raised
      if outline.has(triangle.center()) {
        away = (triangle.center() - rim.center) / rim.radius
        tally.top += raised / (1.0 + away.length_squared())
        tally.covered += area.dot(rim.up)
      }
    }

    part
  })

  var by_side = Map<Size, Tally>()
  for part in parts {
    for side, more in part {
      edit tally = by_side.get_or_insert(side, Tally { piece: more.piece })
      tally.area += more.area
      tally.raised += more.raised
      tally.top += more.top
      tally.covered += more.covered
    }
  }

  by_side
}

// Returns the candidate that has the side with the most top.
fn Division.likeliest(self, is_candidate: fn(Size) -> Bool) -> Size {
  tallies = @by_side.values().filter(tally => is_candidate(tally.piece))
  tallies.max_by(tally => tally.top)?.piece else panic("each piece has a side")
}

// Returns the side of this piece that has the tooth's top. The highest point wouldn't tell, since
// that may be a neighbor's, even within the outline.
fn Division.crown_side(self, piece: Size, rim: Rim) -> Size? {
  least = least_share * rim.area
  own = @by_side.entry_list().filter(side => side.value.piece == piece)
  best = own.max_by(side => side.value.top) else panic("each piece has a side")
  if best.value.top > least {
    // If another side's top faces up and this one doesn't, either this is a neighbor's or the mesh
    // is inside out.
    has_rival = own.any(side => side.value.top > least and side.value.covered > least)
    return if has_rival and best.value.covered <= least { none } else { best.key }
  }

  // With no top, the crown's side may be a hollow, or else walls that flare, unless the top is on a
  // loose piece. If both sides could be, it's not for us to guess.
  is_top_loose = @by_side.any((_, tally) => tally.top > least)
  likely = own.filter(
    side => side.value.covered > least or (side.value.raised > least and not is_top_loose)
  )
  if likely is [only] { only.key } else { none }
}

// Marks this piece but for the crown's side, and what's lower than the rim of any other piece.
fn Division.crown(self, piece: Size, rim: Rim, lower: Marks) -> Crown? {
  crown = try @crown_side(piece, rim)
  if not @parting.is_parted(crown) { return none }
  var below = Marks { bits: List.filled(lower.bits.size, 0) }
  for i in 0..@parting.size() {
    below.add(
      i,
      if @parting.piece_of(i) == piece { @parting.side_of(i) != crown } else { lower.has(i) },
    )
  }

  loose_top = @by_side.values().sum(tally => if tally.piece == piece { 0.0 } else { tally.top })
  Crown {
    outside: below,
    turn: if loose_top < @by_side[crown].area { @turns.get(crown) } else { none },
  }
}
