// The joined pieces of a mesh, and the sides into which the rim cuts each of them.
import bitset { BitSet }
import graph { UnionFind }
import ./cut { Crossing }
import ./edges { Edges, HalfEdge }

// A region is a set of triangles that are joined without crossing the rim. One side may have
// several, as where a hole or a large triangle comes between them.
data Region { piece: Size, side: Size }

pub type Parting {
  region_of: List<u32>,
  regions: List<Region>,
  unparted: Set<Size>,                         // the sides from which there's a way around the rim
  pub readonly along_the_rim: List<HalfEdge>,  // those at which the rim ends their side
}

// `crossed` has the half-edges whose spokes the rim crosses an odd number of times. `forks` has the
// branching edges that it runs along, where it parts every sheet from every other.
type Cuts { crossed: BitSet, forks: List<HalfEdge>, in_forks: BitSet }

fn Cuts.new(edges: Edges, crossings: [Crossing]) -> Cuts {
  var cuts = Cuts { crossed: BitSet(), forks: [], in_forks: BitSet() }
  for crossing in crossings {
    is_fork = crossing.is_at_edge and edges.sheets(crossing.half).size > 2
    if is_fork { cuts.forks.push(crossing.half) }
    for half in edges.ring(crossing.half) {
      if is_fork { cuts.in_forks.add(half) }

      // The rim crosses every copy of a repeated triangle.
      if edges.apex(half) == edges.apex(crossing.half) and not cuts.crossed.remove(half) {
        cuts.crossed.add(half)
      }
    }
  }

  cuts
}

// Returns each triangle's set, numbered from 0, and how many sets there are.
fn numbered(take sets: UnionFind, size: Size) -> (List<u32>, Size) {
  var labels = List<u32>.filled(size, 0), count: Size = 0
  for i in 0..size {
    first = sets.find(i)
    labels[i] = if first == i { u32(count) } else { labels[first] }
    count += Int(first == i)
  }

  (labels, count)
}

pub fn Parting.new(edges: Edges, crossings: [Crossing]) -> Parting {
  cuts = Cuts(edges, crossings)
  var joined = UnionFind(), across = List<(Size, Size)>()
  edges.each_joint((half, other) => {
    if cuts.in_forks.has(half) { return }
    if cuts.crossed.has(half) == cuts.crossed.has(other) {
      _ = joined.union(half / 3, other / 3)
    } else {
      across.push((half / 3, other / 3))
    }
  })

  // In `sides`, 2r stands for the side that region r is on, and 2r + 1 for the one that it's not.
  (region_of, count) = numbered(joined, edges.size() / 3)
  var pieces = UnionFind(), sides = UnionFind()
  for (here, there) in across {
    (a, b) = (region_of[here], region_of[there])
    _ = pieces.union(a, b)
    _ = sides.union(2 * a, 2 * b + 1)
    _ = sides.union(2 * a + 1, 2 * b)
  }

  var unparted = Set<Size>()
  for r in 0..count {
    if sides.find(2 * r) == sides.find(2 * r + 1) { unparted.add(sides.find(2 * r)) }
  }

  for fork in cuts.forks {
    for half in edges.ring(fork) { _ = pieces.union(region_of[fork / 3], region_of[half / 3]) }
    var met = Set<Size>()
    for sheet in edges.sheets(fork) {
      side = sides.find(2 * region_of[sheet / 3])
      if not met.add(side) { unparted.add(side) }
    }
  }

  regions = List.filled_by(count, r => Region { piece: pieces.find(r), side: sides.find(2 * r) })
  var parting = Parting { region_of, regions, unparted, along_the_rim: [] }
  var seen = BitSet()
  for crossing in crossings {
    if seen.has(crossing.half) { continue }
    for half in edges.ring(crossing.half) { seen.add(half) }
    ending = parting.ending_at(crossing.half, edges, cuts)
    parting.along_the_rim.append(ending)
  }

  parting
}

// Returns the half-edges of this edge at which the rim ends a side.
fn Parting.ending_at(self, edge: HalfEdge, edges: Edges, cuts: Cuts) -> List<HalfEdge> {
  sheets = edges.sheets(edge)
  if sheets.size <= 1 {
    return edges.ring(edge).filter(half => cuts.crossed.has(half))
  }

  var by_side = Map<Size, Int>()
  for sheet in sheets { by_side.increment(@side_of(sheet / 3)) }
  edges.ring(edge).filter(half => by_side.get(@side_of(half / 3)) == 1)
}

pub fn Parting.size(self) -> Size { @region_of.size }

pub inline fn Parting.piece_of(self, triangle: Size) -> Size {
  @regions[@region_of[triangle]].piece
}

// Returns each piece that has any of these triangles, once.
pub fn Parting.pieces_of(self, triangles: [Size]) -> List<Size> {
  Set.of(triangles.map(triangle => @piece_of(triangle))).keys()
}

// No two pieces have a side with the same number.
pub inline fn Parting.side_of(self, triangle: Size) -> Size { @regions[@region_of[triangle]].side }

pub fn Parting.is_parted(self, side: Size) -> Bool { not @unparted.has(side) }
