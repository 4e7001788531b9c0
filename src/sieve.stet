// Tells which triangles are lower than the rim, as `Rim.is_lower` does, but with SIMD.
//
// Most triangles are higher or lower than the whole rim. Most of the rest are higher or lower than
// every arc that may hold their nearest point, and the others are compared with each segment of
// those arcs. That's done in F32, so whatever rounding could sway is left to `Rim.is_lower`.
part one_lane, proofs/stages

import masks
import vectors { Vec3, vec3 }
import ./batch { Batch, Bundle, Marks, lanes, least_of, lesser }
import ./frame { Frame }
import ./mesh { Triangle, Vector }
import ./rim { Rim, level_tolerance }

const max_arcs = 32

// Positions here are measured from the rim's center, in units of its radius, with Z up.
type Place = Vec3<F32>

data Segment { start: Place, span: Place, inverse: F32 }  // 1 over the span's squared length

// One segment in each lane.
data SegmentRow { start: [[F32; lanes]; 3], span: [[F32; lanes]; 3], inverse: [F32; lanes] }

data Arc { chord: Segment, lowest: F32, highest: F32 }

pub type Sieve {
  pub readonly rim: Rim,
  axes: [Vector; 3],
  tolerance: F32,
  arcs: List<Arc> where it.size <= max_arcs,
  bulge: F32,  // the furthest that any arc strays from its chord
  rows: List<SegmentRow>,
  rows_per_arc: Size,
}

fn Segment.new(start: Place, end: Place) -> Segment {
  span = end - start
  squared = span.length_squared()
  Segment { start, span, inverse: if squared > 1e-20 { 1.0 / squared } else { 0.0 } }
}

inline fn dot(a: Place, b: Place) -> F32 { a.x.mul_add(b.x, a.y.mul_add(b.y, a.z * b.z)) }

// Returns the shortest vector from the segment to the place.
inline fn Segment.offset_to(self, place: Place) -> Place {
  from_start = place - @start
  along = dot(from_start, @span) * @inverse
  after_start = if along > 0.0 { along } else { 0.0 }
  back = if after_start < 1.0 { -after_start } else { -1.0 }
  vec3(
    back.mul_add(@span.x, from_start.x),
    back.mul_add(@span.y, from_start.y),
    back.mul_add(@span.z, from_start.z),
  )
}

// Spare lanes repeat the last segment.
fn SegmentRow.of(segments: [Segment]) -> SegmentRow {
  zeros = [F32(0); lanes]
  var row = SegmentRow { start: [zeros; 3], span: [zeros; 3], inverse: zeros }
  for k in 0..lanes {
    Segment { start, span, inverse } = segments[min(k, segments.size - 1)]
    (row.start[0][k], row.start[1][k], row.start[2][k]) = (start.x, start.y, start.z)
    (row.span[0][k], row.span[1][k], row.span[2][k]) = (span.x, span.y, span.z)
    row.inverse[k] = inverse
  }

  row
}

inline fn at_lane(rows: [[F32; lanes]; 3], k: batch.Lane) -> Place {
  vec3(rows[0][k], rows[1][k], rows[2][k])
}

inline fn place_of(point: Vector, center: Vector, axes: [Vector; 3]) -> Place {
  offset = point - center
  vec3(offset.dot(axes[0]), offset.dot(axes[1]), offset.dot(axes[2])).to_f32()
}

// Returns several times what rounding can add to a distance or a height from this place.
inline fn slack_at(place: Place) -> F32 {
  (1.0 + place.x.abs() + place.y.abs() + place.z.abs()) * 4e-6
}

pub fn Sieve.new(take rim: Rim) -> Sieve {
  claim identical(result.rim, rim)

  Frame { east, north, up } = Frame(rim.up)
  axes = [east / rim.radius, north / rim.radius, up / rim.radius]
  var places = rim.points().map(point => place_of(point, rim.center, axes))
  places.push(places[0])
  segments = List.filled_by(places.size - 1, i => Segment(places[i], places[i + 1]))

  rows_per_arc = segments.size.ceil_div(lanes * max_arcs)
  var arcs = List<Arc>(), bulge = F32(0)
  for first in 0..segments.size by rows_per_arc * lanes {
    run = places[first..].first_items(rows_per_arc * lanes + 1)
    var arc = Arc { chord: Segment(run[0], run[run.size - 1]), lowest: run[0].z, highest: run[0].z }
    for place in run {
      (arc.lowest, arc.highest) = (min(arc.lowest, place.z), max(arc.highest, place.z))
      bulge = max(bulge, arc.chord.offset_to(place).length())
    }

    arcs.push(arc)
  }

  tolerance = F32(level_tolerance / rim.radius)
  rows = segments.chunks(lanes).map(run => SegmentRow.of(run))
  Sieve { rim, axes, tolerance, arcs, bulge, rows, rows_per_arc }
}

// The triangles of a batch that are between the rim's lowest and highest points.
data Band { size: Size, indexes: List<Size>, x: List<F32>, y: List<F32>, z: List<F32> }
  where size <= indexes.size and size <= x.size and size <= y.size and size <= z.size

// A triangle of the band that needs a closer look, with a bit for each arc that may be nearest.
data Doubt { at: Size, arcs: u32 }

// The place of each lane's triangle, and whether it's lower than the whole rim or in the band.
data Located { x: [F32; lanes], y: [F32; lanes], z: [F32; lanes], under: u16, in_band: u16 }

inline fn Sieve.locate(self, bundle: Bundle) -> Located {
  claim every k in 0..lanes {
    identical(vec3(result.x[k], result.y[k], result.z[k]), @place(bundle.triangle(k)))
  }

  claim every k in 0..lanes {
    has_bit(result.under, k) == @is_under_all(bundle.triangle(k))
  }

  claim every k in 0..lanes {
    has_bit(result.in_band, k) == @is_in_band(bundle.triangle(k))
  }

  (up, origin, axes) = (@rim.up, @rim.center, @axes)
  (floor, ceiling) = (@rim.lowest - level_tolerance, @rim.highest + level_tolerance)
  var height = [0.0; lanes], x = [F32(0); lanes], y = [F32(0); lanes], z = [F32(0); lanes]
  for k in 0..lanes {
    invariant every j in 0..k { identical(height[j], @height(bundle.triangle(j))) }

    center = bundle.triangle(k).center()
    place = place_of(center, origin, axes)
    (height[k], x[k], y[k], z[k]) = (center.dot(up), place.x, place.y, place.z)
  }

  under = masks.bitmask_x16(k => height[k] < floor)
  Located { x, y, z, under, in_band: masks.bitmask_x16(k => not (height[k] > ceiling)) & ~under }
}

simd fn Sieve.by_whole_rim(self, batch: Batch, edit lower: Marks) -> Band {
  proved require lower.bits.size == batch.bundles.size
  claim lower.bits.size == batch.bundles.size
  claim every i in 0..batch.size { lower.is_set(i) == @is_under_all(batch.triangles()[i]) }
  claim @is_band_of(batch, batch.size, result.size, result.indexes, result.x, result.y, result.z)

  room = batch.bundles.size * lanes
  var indexes = List<Size>.filled(room, 0), size: Size = 0
  var xs = List.filled(room, F32(0)), ys = List.filled(room, F32(0)), zs = List.filled(room, F32(0))
  for b, bundle in batch.bundles {
    invariant every i in 0..min(b * lanes, batch.size) {
      lower.is_set(i) == @is_under_all(batch.triangles()[i])
    }

    invariant @is_band_of(batch, b * lanes, size, indexes, xs, ys, zs)

    Located { x, y, z, under, in_band } = @locate(bundle)
    used = batch.used_lanes(b)
    lower.bits[b] = used & under
    between = used & in_band
    prove every k in 0..lanes {
      has_bit(between, k) == (has_bit(used, k) and has_bit(in_band, k))
    }

    prove every i in b * lanes..min(b * lanes + lanes, batch.size) {
      identical(batch.triangles()[i], bundle.triangle(i % lanes))
    }

    prove every i in b * lanes..min(b * lanes + lanes, batch.size) {
      has_bit(between, i % lanes) == @is_in_band(batch.triangles()[i])
    }

    if between == 0 { continue }

    // Every lane is stored, and the next one overwrites it unless it's in the band.
    for k in 0..lanes {
      invariant @is_band_of(batch, b * lanes + k, size, indexes, xs, ys, zs)

      (indexes[size], xs[size], ys[size], zs[size]) = (b * lanes + k, x[k], y[k], z[k])
      size += Int((between >> k) & 1)
    }
  }

  Band { size, indexes, x: xs, y: ys, z: zs }
}

// For each lane: whether it's lower than all of the arcs that may be nearest, whether it's neither
// lower nor higher, and a bit for each of those arcs.
data Comparison { under: u16, unsure: u16, arcs: [u32; lanes] }

// `squared` is scratch space.
inline fn Sieve.compare_with_arcs(
  self,
  x: [F32; lanes],
  y: [F32; lanes],
  z: [F32; lanes],
  edit squared: [[F32; lanes]; max_arcs],
) -> Comparison {
  claim every k in 0..lanes {
    has_bit(result.under, k) == @is_under_arcs(vec3(x[k], y[k], z[k]))
  }

  claim every k in 0..lanes {
    has_bit(result.unsure, k) == @is_among_arcs(vec3(x[k], y[k], z[k]))
  }

  claim every k in 0..lanes {
    result.arcs[k] == @near_arcs(vec3(x[k], y[k], z[k]), @arcs.size).bits
  }

  var nearest = [F32.infinity(); lanes]
  for a, arc in @arcs {
    invariant every k in 0..lanes {
      identical(nearest[k], @nearest_chord(vec3(x[k], y[k], z[k]), a))
    }

    invariant every done in 0..a {
      every k in 0..lanes {
        identical(squared[done][k], @arcs[done].squared_distance(vec3(x[k], y[k], z[k])))
      }
    }

    for k in 0..lanes {
      offset = arc.chord.offset_to(vec3(x[k], y[k], z[k]))
      distance = dot(offset, offset)
      squared[a][k] = distance
      nearest[k] = if distance < nearest[k] { distance } else { nearest[k] }
    }
  }

  // An arc may be nearer or further than its chord, but only by the bulge.
  var limit = [F32(0); lanes], leeway = [F32(0); lanes]
  for k in 0..lanes {
    slack = slack_at(vec3(x[k], y[k], z[k]))
    reach = nearest[k].sqrt() + 2.0 * (@bulge + slack)
    (limit[k], leeway[k]) = (reach * reach, @tolerance + slack)
  }

  var arcs = [u32(0); lanes], lowest = [F32.infinity(); lanes], highest = [-F32.infinity(); lanes]
  for a, arc in @arcs {
    invariant every k in 0..lanes {
      identical(
        NearArcs { bits: arcs[k], lowest: lowest[k], highest: highest[k] },
        @near_arcs(vec3(x[k], y[k], z[k]), a),
      )
    }

    bit = u32(1) << a
    for k in 0..lanes {
      is_far = squared[a][k] > limit[k]
      (low, high) = (lowest[k], highest[k])
      arcs[k] |= if is_far { 0 } else { bit }
      lowest[k] = if is_far { low } else if arc.lowest < low { arc.lowest } else { low }
      highest[k] = if is_far { high } else if arc.highest > high { arc.highest } else { high }
    }
  }

  under = masks.bitmask_x16(k => z[k] < lowest[k] - leeway[k])
  unsure = ~(under | masks.bitmask_x16(k => z[k] > highest[k] + leeway[k]))
  Comparison { under, unsure, arcs }
}

simd fn Sieve.by_arcs(self, band: Band, edit lower: Marks) -> List<Doubt> {
  claim lower.bits.size == old lower.bits.size
  claim @has_marked_by_arcs(band, band.size, old lower, lower)
  claim @are_doubts_of(band, band.size, result, result.size)

  var doubts = List.filled(band.size + 1, Doubt { at: 0, arcs: 0 }), doubt_count: Size = 0
  var squared = [[F32(0); lanes]; max_arcs]
  for row in 0..band.size.ceil_div(lanes) {
    invariant @are_doubts_of(band, min(row * lanes, band.size), doubts, doubt_count)

    first = row * lanes
    (xs, ys, zs) = (band.x[first..][..lanes], band.y[first..][..lanes], band.z[first..][..lanes])
    var x = [F32(0); lanes], y = [F32(0); lanes], z = [F32(0); lanes]
    for k in 0..lanes { (x[k], y[k], z[k]) = (xs[k], ys[k], zs[k]) }

    Comparison { under, unsure, arcs } = @compare_with_arcs(x, y, z, edit squared)
    for k in 0..min(lanes, band.size - first) {
      invariant @has_marked_by_arcs(band, first + k, old lower, lower)
      invariant @are_doubts_of(band, first + k, doubts, doubt_count)

      prove identical(band.place(first + k), vec3(x[k], y[k], z[k]))
      lower.add(band.indexes[first + k], (under >> k) & 1 == 1)
      doubts[doubt_count] = Doubt { at: first + k, arcs: arcs[k] }
      doubt_count += Int((unsure >> k) & 1)
    }
  }

  doubts.truncate(doubt_count)
  doubts
}

// Returns how much further the place is from any segment that it may not be lower than, than from
// any that it may not be higher than.
simd fn Sieve.lead(self, place: Place, near_arcs: u32) -> F32 {
  leeway = @tolerance + slack_at(place)

  // The squared distances to the nearest segments that the place may not be higher than, or lower
  // than.
  var not_higher = [F32.infinity(); lanes], not_lower = [F32.infinity(); lanes]
  var arcs = u64(near_arcs)
  while arcs != 0 {
    for row in @rows[masks.first_set_bit(arcs) * @rows_per_arc..].first_items(@rows_per_arc) {
      for k in 0..lanes {
        segment = Segment {
          start: at_lane(row.start, k),
          span: at_lane(row.span, k),
          inverse: row.inverse[k],
        }

        offset = segment.offset_to(place)
        not_higher[k] = if offset.z > leeway {
          not_higher[k]
        } else {
          lesser(dot(offset, offset), not_higher[k])
        }

        not_lower[k] = if offset.z < -leeway {
          not_lower[k]
        } else {
          lesser(dot(offset, offset), not_lower[k])
        }
      }
    }

    arcs = masks.clear_first_set_bit(arcs)
  }

  least_of(not_lower).sqrt() - least_of(not_higher).sqrt()
}

// Returns the indexes of the triangles that are still in doubt.
simd fn Sieve.by_segments(self, band: Band, doubts: [Doubt], edit lower: Marks) -> List<Size> {
  proved require every doubt in doubts { doubt.at < band.size }
  claim lower.bits.size == old lower.bits.size
  claim @has_marked_by_segments(band, doubts, doubts.size, old lower, lower, result)

  var left = List<Size>()
  for d, doubt in doubts {
    invariant lower.bits.size == old lower.bits.size
    invariant @has_marked_by_segments(band, doubts, d, old lower, lower, left)

    place = vec3(band.x[doubt.at], band.y[doubt.at], band.z[doubt.at])
    slack = slack_at(place)

    // If either kind of segment is clearly the further, the nearest one isn't of that kind.
    lead = @lead(place, doubt.arcs)
    lower.add(band.indexes[doubt.at], lead > slack)
    if not (lead.abs() > slack) { left.push(band.indexes[doubt.at]) }
  }

  left
}

// Marks the triangles that are lower than the rim.
pub fn Sieve.mark_lower(self, batch: Batch) -> Marks {
  // Each triangle gets its own mark, whatever its lane and its neighbors are.
  claim result.bits.size == batch.bundles.size
  claim every i in 0..batch.size { result.is_set(i) == @is_lower(batch.triangles()[i]) }

  var lower = Marks { bits: List.filled(batch.bundles.size, 0) }
  band = @by_whole_rim(batch, edit lower)
  doubts = @by_arcs(band, edit lower)
  spec after_arcs = lower
  prove every i in 0..batch.size {
    triangle = batch.triangles()[i]
    lower.is_set(i)
      == (@is_under_all(triangle) or (@is_in_band(triangle) and @is_under_arcs(@place(triangle))))
  }

  prove every i in 0..batch.size {
    if @is_in_band(batch.triangles()[i]) and @is_among_arcs(@place(batch.triangles()[i])) {
      any d in 0..doubts.size {
        band.indexes[doubts[d].at] == i
          and identical(band.place(doubts[d].at), @place(batch.triangles()[i]))
      }
    }
  }

  left = @by_segments(band, doubts, edit lower)
  spec after_segments = lower
  prove every i in 0..batch.size {
    triangle = batch.triangles()[i]
    lower.is_set(i)
      == (after_arcs.is_set(i)
        or (@is_in_band(triangle)
          and @is_among_arcs(@place(triangle))
          and @is_under_segments(@place(triangle), @near_arcs(@place(triangle), @arcs.size).bits)))
  }

  prove every i in 0..batch.size {
    triangle = batch.triangles()[i]
    left.has(i)
      == (@is_in_band(triangle)
        and @is_among_arcs(@place(triangle))
        and @is_among_segments(@place(triangle), @near_arcs(@place(triangle), @arcs.size).bits))
  }

  for done, i in left {
    invariant every j in 0..batch.size {
      lower.is_set(j)
        == (after_segments.is_set(j)
          or (left[..done].has(j) and @is_under_rim(batch.triangles()[j])))
    }

    lower.add(i, @rim.is_lower(batch.triangle(i)))
  }

  lower
}
