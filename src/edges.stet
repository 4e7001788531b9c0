// Which triangles share each edge of a mesh.
import parallel
import ./batch { Marks }
import ./welded { Welded }

// One triangle's part in an edge. Number `3 * t + k` runs from corner k of triangle t to the next.
pub type HalfEdge = Size

const chains_at_once = 128
const no_half_edge = u32.max_value()

// The half-edges of each edge form a ring in `following`, in rising order.
pub type Edges { pub readonly welded: Frozen<Welded>, following: List<u32> }

// Returns the vertex that the half-edge leaves, and the one that it reaches.
inline fn ends_of(welded: Welded, half: HalfEdge) -> (u32, u32) {
  (welded.faces[half / 3][half % 3], welded.faces[half / 3][(half + 1) % 3])
}

// Following many chains side by side brings them into the cache, with their waits overlapping.
fn fetch_chains(heads: [u32], following: [u32], welded: Welded) {
  var fronts = heads.filter(head => head != no_half_edge)
  while not fronts.is_empty() {
    var count: Size = 0
    for i in 0..fronts.size {
      welded.faces.prefetch(fronts[i] / 3)
      fronts[i] = following[fronts[i]]
    }

    for i in 0..fronts.size {
      fronts[count] = fronts[i]
      count += Int(fronts[i] != no_half_edge)
    }

    fronts.truncate(count)
  }
}

pub fn Edges.new(take welded: Frozen<Welded>) -> Edges {
  // First the half-edges are chained by their lower vertex, in falling order.
  var heads = List.filled(welded.points.size, no_half_edge)
  var following = List.filled(3 * welded.faces.size, no_half_edge)
  for t, face in welded.faces {
    for k in 0..3 {
      following[3 * t + k] = replace(edit heads[min(face[k], face[(k + 1) % 3])], u32(3 * t + k))
    }
  }

  // Then each chain is split into rings. For each higher vertex, `latest` has the lower vertex of
  // its latest ring, and that ring's last half-edge.
  var latest = List.filled(welded.points.size, (no_half_edge, no_half_edge))
  for low, head in heads {
    if low % chains_at_once == 0 {
      fetch_chains(heads[low..].first_items(chains_at_once), following, welded)
    }

    var half = head
    while half != no_half_edge {
      rest = following[half]
      (from, to) = ends_of(welded, half)
      (owner, last) = latest[max(from, to)]
      if owner == low and from != to {
        following[half] = replace(edit following[last], half)
      } else {
        following[half] = half
        latest[max(from, to)] = (u32(low), half)
      }

      half = rest
    }
  }

  Edges { welded, following }
}

pub inline fn Edges.size(self) -> Size { @following.size }

pub inline fn Edges.ends(self, half: HalfEdge) -> (u32, u32) { ends_of(@welded, half) }

// Returns the vertex of the half-edge's triangle that's across from it.
pub fn Edges.apex(self, half: HalfEdge) -> u32 { @welded.faces[half / 3][(half + 2) % 3] }

// Returns the next half-edge of the same edge, which is itself if there's no other.
pub inline fn Edges.next(self, half: HalfEdge) -> HalfEdge { @following[half] }

// Returns all the half-edges of its edge, starting with this one.
pub fn Edges.ring(self, half: HalfEdge) -> List<HalfEdge> {
  var ring: List<HalfEdge> = [half], other = @next(half)
  while other != half {
    ring.push(other)
    other = @next(other)
  }

  ring
}

// Returns a half-edge for each sheet of surface that meets at this edge: one at the mesh's border,
// and over two where it branches. A repeated triangle adds none, nor does one with a repeated
// corner.
pub fn Edges.sheets(self, half: HalfEdge) -> List<HalfEdge> {
  (from, to) = @ends(half)
  var seen = Set.of([from, to])
  @ring(half).filter(other => seen.add(@apex(other)))
}

// Passes on enough pairs of half-edges to link all those of each edge.
pub inline fn Edges.each_joint(self, visit: fn(HalfEdge, HalfEdge)) {
  // They're picked out first, with no branch, since nothing predicts which of a pair is the lower.
  var picked = [Size(0); 512]
  for first in 0..@size() by picked.size {
    var count: Size = 0
    for half in first..min(first + picked.size, @size()) {
      picked[count] = half
      count += Int(@next(half) > half)
    }

    for half in picked[..count] { visit(half, @next(half)) }
  }
}

pub fn Edges.is_any_shared(self) -> Bool {
  for half, other in @following {
    if other / 3 != half / 3 { return true }
  }

  false
}

// Returns a half-edge for each edge that has just two triangles, which are both judged and run
// along it the same way.
pub fn Edges.flipped(self, gray: Marks) -> List<HalfEdge> {
  parallel.fold(
    @welded.faces.size,
    16,
    List<HalfEdge>(),
    (edit found, t) => {
      if gray.has(t) { return }
      for half in 3 * t..3 * t + 3 {
        other = @next(half)
        if @ends(half).0 != @ends(other).0 or other <= half or @next(other) != half { continue }
        if not gray.has(other / 3)
            and [t, other / 3].all(each => @welded.triangle(each).has_area()) {
          found.push(half)
        }
      }
    },
    (edit found, take more) => found.append(more),
  )
}
