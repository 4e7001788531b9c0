// Decides which triangles are gray: those that the crown doesn't cover, however high they are. The
// report calls them "below the rim".
import parallel
import ./batch { Marks }
import ./cut { Cut }
import ./edges { Edges }
import ./facing { Evidence, Facing }
import ./heights
import ./locator { Locator, max_gap }
import ./mesh { Triangle }
import ./mesh_file { Mesh }
import ./parting { Parting }
import ./rim { Rim }
import ./sieve { Sieve }
import ./tops
import ./welded { Welded }

// A piece is only tried along the whole rim if it's near so many of the rim's points.
const probe_count = 8

pub type Sides {
  pub readonly gray: Marks,
  pub readonly is_parted: Bool,  // If not, every triangle went by its height.
  pub readonly flipped_edges: Size,
  pub readonly facing: Facing,
}

// Fails if the rim isn't on the mesh.
pub fn Sides.new(tooth: Mesh, sieve: Sieve) -> Sides {
  claim every all: List<Triangle> {
    if succeeds and tooth.holds(all) and not result.is_parted {
      heights.are_marks_of(result.gray, all, sieve)
    }
  }

  lower = heights.lower_than_rim(tooth, sieve)
  welded = Welded.of(tooth)
  (edges, surface) =
    parallel.both_complete(() => Edges(welded), () => Locator(welded, sieve.rim, _ => true))
  crown = find_crown(edges, surface, sieve.rim, lower)
  (is_parted, evidence) = (crown is not none, crown?.evidence)
  gray = crown?.gray else lower
  flipped = edges.flipped(gray)
  facing = Facing(evidence, flipped, edges, gray, sieve.rim)
  Sides { gray, is_parted, flipped_edges: flipped.size, facing }
}

// What comes of finding the crown's side.
data Crown { gray: Marks, evidence: Evidence }

// Returns none if the rim doesn't part the surface. `lower` marks what's lower than the rim.
fn find_crown(edges: Edges, surface: Locator, rim: Rim, lower: Marks) -> Crown? {
  if not surface.has_surface() { return none }
  if surface.point_off_the_mesh(rim) is some(off) { fail off }
  if not edges.is_any_shared() { return none }

  Division { parting, stations, nearest, close } = Division(edges, surface, rim)
  if stations.is_empty() { return none }
  found = try tops.find(edges, parting, stations, nearest, rim, lower)
  crown = found.crown
  if not parting.is_parted(crown.number) { return none }

  sockets_and_roots = close.filter(piece => found.is_socket_or_root(piece))
  var gray = Marks { bits: List.filled(lower.bits.size, 0) }
  for i in 0..parting.size() {
    piece = parting.piece_of(i)
    gray.add(
      i,
      if piece == crown.piece {
        parting.side_of(i) != crown.number
      } else {
        lower.has(i) or sockets_and_roots.has(piece)
      },
    )
  }

  evidence = Evidence { turn: crown.turn, area: crown.areas.area, loose_top: found.loose.top }
  Crown { gray, evidence }
}

// A mesh with the rim laid on each piece that follows it all the way around.
data Division {
  parting: Parting,
  stations: List<Size>,  // the triangles that it lies on
  nearest: List<Size>,   // the pieces that are somewhere the nearest to it
  close: List<Size>,     // those that it's laid on, and that none of its points is too far from
}

fn Division.new(edges: Edges, surface: Locator, rim: Rim) -> Division {
  whole = cut.lay(edges, surface, rim)
  first = Parting(edges, whole.crossings)
  nearest = first.pieces_of(whole.triangles)
  candidates = pieces_near(surface, first, rim)
  if nearest.size == 1 and candidates == nearest {
    return Division { parting: first, stations: whole.triangles, close: nearest, nearest }
  }

  // The tooth may be further from the rim than a socket or a speck is, so each piece gets its turn.
  var crossings = List<cut.Crossing>(), stations = List<Size>(), close = List<Size>()
  for piece in candidates {
    own = Locator(edges.welded, rim, triangle => first.piece_of(triangle) == piece)
    alone = cut.lay(edges, own, rim)
    if not is_as_near_as(alone, whole) { continue }
    if own.point_off_the_mesh(rim) is none { close.push(alone.triangles[0]) }
    crossings.extend(alone.crossings)
    stations.extend(alone.triangles)
  }

  // The pieces are the same, but have new numbers.
  parting = Parting(edges, crossings)
  Division {
    nearest: parting.pieces_of(whole.triangles),
    close: parting.pieces_of(close),
    parting,
    stations,
  }
}

// Returns the pieces that are about as near as any to a few of the rim's points.
fn pieces_near(surface: Locator, parting: Parting, rim: Rim) -> List<Size> {
  points = rim.points()
  near_each = parallel.filled_by(probe_count, i => {
    point = points[points.size * i / probe_count]
    parting.pieces_of(
      surface.within(point, (surface.nearest(point).point - point).length() + max_gap)
    )
  })

  others = near_each.map(pieces => Set.of(pieces))
  near_each[0].filter(piece => others.all(pieces => pieces.has(piece)))
}

// If not, the rim leaves this surface somewhere, and so doesn't part it.
fn is_as_near_as(alone: Cut, whole: Cut) -> Bool {
  for station, gap in alone.gaps {
    if gap > whole.gaps[station] + max_gap { return false }
  }

  true
}
