// Which triangles share each edge of a mesh.
import ./batch { Marks }
import ./welded { Welded }

// One triangle's part in an edge. Number `3 * t + k` runs from corner k of triangle t to the next.
pub type HalfEdge = Size

const no_half_edge = u32.max_value()

// The half-edges of each edge form a ring in `following`, in rising order.
pub type Edges { pub readonly welded: read Welded, following: List<u32> }

// Returns the vertex that the half-edge leaves, and the one that it reaches.
inline fn ends_of(welded: Welded, half: HalfEdge) -> (u32, u32) {
  (welded.faces[half / 3][half % 3], welded.faces[half / 3][(half + 1) % 3])
}

pub fn Edges.new(welded: Welded) -> Edges {
  // First the half-edges are chained by their lower vertex, in falling order.
  var heads = List.filled(welded.points.size, no_half_edge)
  var following = List.filled(3 * welded.faces.size, no_half_edge)
  for t, face in welded.faces {
    for k in 0..3 {
      following[3 * t + k] = replace(edit heads[min(face[k], face[(k + 1) % 3])], u32(3 * t + k))
    }
  }

  // Then each chain is split into rings. For each higher vertex, `latest` has the lower vertex of
  // its latest ring, and that ring's last half-edge.
  var latest = List.filled(welded.points.size, (no_half_edge, no_half_edge))
  for low, head in heads {
    var half = head
    while half != no_half_edge {
      rest = following[half]
      (from, to) = ends_of(welded, half)
      (owner, last) = latest[max(from, to)]
      if owner == low and from != to {
        following[half] = replace(edit following[last], half)
      } else {
        following[half] = half
        latest[max(from, to)] = (u32(low), half)
      }

      half = rest
    }
  }

  Edges { welded, following }
}

pub inline fn Edges.size(self) -> Size { @following.size }

pub inline fn Edges.ends(self, half: HalfEdge) -> (u32, u32) { ends_of(@welded, half) }

// Returns the vertex of the half-edge's triangle that's across from it.
pub fn Edges.apex(self, half: HalfEdge) -> u32 { @welded.faces[half / 3][(half + 2) % 3] }

// Returns the next half-edge of the same edge, which is itself if there's no other.
pub inline fn Edges.next(self, half: HalfEdge) -> HalfEdge { @following[half] }

// Returns all the half-edges of its edge, starting with this one.
pub fn Edges.ring(self, half: HalfEdge) -> List<HalfEdge> {
  var ring: List<HalfEdge> = [half], other = @next(half)
  while other != half {
    ring.push(other)
    other = @next(other)
  }

  ring
}

// Returns a half-edge for each sheet of surface that meets at this edge: one at the mesh's border,
// and over two where it branches. A repeated triangle adds none, nor does one with a repeated
// corner.
pub fn Edges.sheets(self, half: HalfEdge) -> List<HalfEdge> {
  (from, to) = @ends(half)
  var seen = Set.of([from, to])
  @ring(half).filter(other => seen.add(@apex(other)))
}

pub fn Edges.is_any_shared(self) -> Bool {
  for half, other in @following {
    if other / 3 != half / 3 { return true }
  }

  false
}

// Counts the edges that have just two triangles, which are both judged and run along it the same
// way.
pub fn Edges.count_flipped(self, below: Marks) -> Size {
  var count: Size = 0
  for half, other in @following {
    if other <= half or @ends(half).0 != @ends(other).0 or @next(other) != half { continue }
    if [half / 3, other / 3].all(t => not below.has(t) and @welded.triangle(t).has_area()) {
      count += 1
    }
  }

  count
}
