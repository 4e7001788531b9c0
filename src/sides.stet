// Decides which triangles are below the rim, which means outside the crown.
import parallel
import ./batch { Marks }
import ./cut
import ./edges { Edges }
import ./facing { Facing }
import ./heights
import ./locator { Locator, max_gap }
import ./mesh { Triangle }
import ./mesh_file { Mesh }
import ./outline { Outline }
import ./parting { Parting }
import ./rim { Rim }
import ./sieve { Sieve }
import ./tops { Tops }
import ./welded { Welded }

pub type Sides {
  pub readonly below: Marks,
  pub readonly is_parted: Bool,  // If not, every triangle went by its height.
  pub readonly flipped_edges: Size,
  pub readonly facing: Facing,  // of the crown's side
}

// Fails if the rim isn't on the mesh.
pub fn Sides.new(tooth: Mesh, sieve: Sieve) -> Sides {
  claim every all: List<Triangle> {
    if succeeds and tooth.holds(all) and not result.is_parted {
      heights.are_marks_of(result.below, all, sieve)
    }
  }

  lower = heights.lower_than_rim(tooth, sieve)
  welded = Welded.of(tooth)
  (edges, surface) =
    parallel.both_complete(() => Edges(welded), () => Locator(welded, sieve.rim, _ => true))
  crown = find_crown(edges, surface, sieve.rim, lower)
  is_parted = crown is not none
  Crown { outside, turn } = (crown else Crown { outside: lower, turn: none })
  flipped = edges.flipped(outside)
  Sides {
    below: outside,
    is_parted,
    flipped_edges: flipped.size,
    facing: turn.map(known => Facing.of(known, flipped, edges, sieve.rim)) else :unknown,
  }
}

// `turn` is that of the crown's side, if that's most of the tooth.
data Crown { outside: Marks, turn: F64? }

// Returns none if the rim doesn't part the surface. `lower` marks what's lower than the rim.
fn find_crown(edges: Edges, surface: Locator, rim: Rim, lower: Marks) -> Crown? {
  if not surface.has_surface() { return none }
  if surface.point_off_the_mesh(rim) is some(off) { fail off }
  if not edges.is_any_shared() { return none }

  whole = Division(edges, surface, rim, lower)
  if whole.touched.size == 1 and whole.crown(lower) is some(crown) { return crown }

  // A loose piece may be nearer than the tooth, to some of the rim or to all of it. So the rim is
  // laid again, on just the piece that seems to be the tooth.
  var pieces = List<Size>()
  likeliest = pieces_by_top(edges.welded, whole.parting, rim, lower)
  if whole.touched.size > 1 {
    pieces.push(likeliest.filter(piece => whole.touched.has(piece))[0])
  }

  pieces.push_unique(likeliest[0])
  for piece in pieces.filter(each => whole.touched != [each]) {
    own = Locator(edges.welded, rim, triangle => whole.parting.piece_of(triangle) == piece)
    if not own.has_surface() { continue }
    alone = Division(edges, own, rim, lower)
    if alone.is_as_near_as(whole) and alone.crown(lower) is some(crown) { return crown }
  }

  none
}

// Returns the pieces, from the one with the most area over the rim's outline.
fn pieces_by_top(welded: Welded, parting: Parting, rim: Rim, lower: Marks) -> List<Size> {
  outline = Outline(rim)
  var by_piece = Map<Size, F64>()
  for i in 0..parting.size() {
    triangle = welded.triangle(i)
    edit top = by_piece.get_or_insert(parting.piece_of(i), 0.0)
    if lower.has(i) or not outline.has(triangle.center()) { continue }
    top += triangle.area()
      / (1.0 + ((triangle.center() - rim.center) / rim.radius).length_squared())
  }

  by_piece.keys().sorted_by(piece => -by_piece[piece])
}

// A mesh with the rim laid on it. `touched` has the pieces that it lies on.
type Division { parting: Parting, touched: List<Size>, gaps: List<F64>, tops: Tops }

fn Division.new(edges: Edges, surface: Locator, rim: Rim, lower: Marks) -> Division {
  laid = cut.lay(edges, surface, rim)
  parting = Parting(edges, laid.crossings)
  touched = Set.of(laid.triangles.map(triangle => parting.piece_of(triangle))).keys()
  Division {
    tops: Tops(edges, parting, laid.triangles, rim, lower),
    touched,
    gaps: laid.gaps,
    parting,
  }
}

// If not, the rim leaves this surface somewhere, and so doesn't part it.
fn Division.is_as_near_as(self, whole: Division) -> Bool {
  for station, gap in @gaps {
    if gap > whole.gaps[station] + max_gap { return false }
  }

  true
}

// Marks the crown's piece but for its side, and what's lower than the rim of any other piece.
fn Division.crown(self, lower: Marks) -> Crown? {
  crown = try @tops.crown()
  if not @parting.is_parted(crown.number) { return none }
  var outside = Marks { bits: List.filled(lower.bits.size, 0) }
  for i in 0..@parting.size() {
    is_own = @parting.piece_of(i) == crown.piece
    outside.add(i, if is_own { @parting.side_of(i) != crown.number } else { lower.has(i) })
  }

  Crown { outside, turn: if @tops.loose.top < crown.tally.area { crown.turn } else { none } }
}
