// What the sieve decides about one triangle, taken by itself. This is what the claims mean by
// going by height.
part of sieve

pub spec fn Sieve.is_lower(self, triangle: Triangle) -> Bool {
  opaque

  // Between these heights, it's only tested that the sieve agrees with `Rim.is_lower`.
  spec height = triangle.center().dot(@rim.up)
  claim if height < @rim.lowest - 0.001 {
    result
  } else if height > @rim.highest + 0.001 {
    not result
  }

  if not @is_in_band(triangle) { return @is_under_all(triangle) }
  place = @place(triangle)
  if not @is_among_arcs(place) { return @is_under_arcs(place) }
  arcs = @near_arcs(place, @arcs.size).bits
  @is_under_segments(place, arcs) or (@is_among_segments(place, arcs) and @is_under_rim(triangle))
}

spec fn Sieve.place(self, triangle: Triangle) -> Place {
  opaque

  place_of(triangle.center(), @rim.center, @axes)
}

spec fn Sieve.height(self, triangle: Triangle) -> F64 {
  opaque

  triangle.center().dot(@rim.up)
}

spec fn Sieve.is_under_all(self, triangle: Triangle) -> Bool {
  @height(triangle) < @rim.lowest - level_tolerance
}

spec fn Sieve.is_in_band(self, triangle: Triangle) -> Bool {
  not (@is_under_all(triangle) or @height(triangle) > @rim.highest + level_tolerance)
}

spec fn Arc.squared_distance(self, place: Place) -> F32 {
  offset = @chord.offset_to(place)
  dot(offset, offset)
}

// Returns the squared distance to the nearest chord of the first `count` arcs.
spec fn Sieve.nearest_chord(self, place: Place, count: Int) -> F32 {
  if not (0 < count <= @arcs.size) { return F32.infinity() }
  lesser(@arcs[count - 1].squared_distance(place), @nearest_chord(place, count - 1))
}

spec data NearArcs { bits: u32, lowest: F32, highest: F32 }

// Returns those of the first `count` arcs that may hold the nearest point.
spec fn Sieve.near_arcs(self, place: Place, count: Int) -> NearArcs {
  if not (0 < count <= @arcs.size) {
    return NearArcs { bits: 0, lowest: F32.infinity(), highest: -F32.infinity() }
  }

  (arc, earlier) = (@arcs[count - 1], @near_arcs(place, count - 1))
  reach = @nearest_chord(place, @arcs.size).sqrt() + 2.0 * (@bulge + slack_at(place))
  if arc.squared_distance(place) > reach * reach { return earlier }
  NearArcs {
    bits: earlier.bits | (u32(1) <<% (count - 1)),
    lowest: if arc.lowest < earlier.lowest { arc.lowest } else { earlier.lowest },
    highest: if arc.highest > earlier.highest { arc.highest } else { earlier.highest },
  }
}

spec fn Sieve.is_under_arcs(self, place: Place) -> Bool {
  place.z < @near_arcs(place, @arcs.size).lowest - (@tolerance + slack_at(place))
}

spec fn Sieve.is_among_arcs(self, place: Place) -> Bool {
  opaque

  not @is_under_arcs(place)
    and not (place.z > @near_arcs(place, @arcs.size).highest + (@tolerance + slack_at(place)))
}

spec fn Sieve.is_under_segments(self, place: Place, arcs: u32) -> Bool {
  opaque

  @known_lead(place, arcs) is some(lead) and lead > slack_at(place)
}

spec fn Sieve.is_among_segments(self, place: Place, arcs: u32) -> Bool {
  opaque

  @known_lead(place, arcs) is some(lead) and not (lead.abs() > slack_at(place))
}

spec fn Sieve.is_under_rim(self, triangle: Triangle) -> Bool {
  opaque

  @known_lower(triangle) == true
}

// To a proof, these two are none if the call would panic.
fn Sieve.known_lead(self, place: Place, arcs: u32) -> F32? { @lead(place, arcs) }
fn Sieve.known_lower(self, triangle: Triangle) -> Bool? { @rim.is_lower(triangle) }
