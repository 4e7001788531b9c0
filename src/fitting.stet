// Measures a direction's Fit exactly.
part of lean

// Returns a sine above which a triangle neither overhangs nor leans less than `least_lean`. It
// relies on the sine of a positive angle being less than its radians.
inline fn cutoff_for(least_lean: F32) -> F32 {
  (if least_lean > 0.0 { least_lean } else { 0.0 }) * F32(pi / 180) + F32(margin)
}

// A Fit that's being added up, lane by lane.
data Tally {
  along: Vec3<F32>,
  leans_by_area: [F64; lanes] = [0.0; lanes],  // of the overhangs, and so never positive
  least_lean: [F32; lanes] = [F32(90); lanes],
}

// This is the same as `lean_of` up to a sine of 0.5. Above that it's too small, but over 29
// degrees.
inline fn gentle_lean(sine: F32) -> F32 { small_arcsine(sine, sine * sine) * F32(180 / pi) }

// Is `lean_of` for a sine under -0.5, and otherwise `gentle_lean`.
inline fn steep_lean(x: F32, y: F32, z: F32, direction: Vec3<F32>, sine: F32) -> F32 {
  (dx, dy, dz) = (x + direction.x, y + direction.y, z + direction.z)
  half_chord_squared = dx.mul_add(dx, dy.mul_add(dy, dz * dz)) * 0.25
  half_chord = half_chord_squared.sqrt()
  is_steep = sine < -0.5
  squared = if is_steep { half_chord_squared } else { sine * sine }
  degrees = small_arcsine(if is_steep { half_chord } else { sine }, squared) * F32(180 / pi)
  from_chord = degrees.mul_add(2.0, -90.0)
  if is_steep { from_chord } else { degrees }
}

simd fn Tally.add(edit self, blocks: [Block]) {
  along = @along
  var total = @leans_by_area, least = @least_lean, cutoff = [F32(0); lanes]
  for k in 0..lanes { cutoff[k] = cutoff_for(least[k]) }
  for first in 0..blocks.size by group_size {
    group = blocks[first..][..group_size]
    var sine = [[F32(0); lanes]; group_size], lowest = [F32(1); lanes]
    for g in 0..group_size {
      for k in 0..lanes {
        sine[g][k] = sine_of(group[g].x[k], group[g].y[k], group[g].z[k], along)
        lowest[k] = lesser(sine[g][k], lowest[k])
      }
    }

    if masks.bitmask_x16(k => lowest[k] < cutoff[k]) == 0 { continue }
    var lean = [[F32(0); lanes]; group_size]
    if masks.bitmask_x16(k => lowest[k] < -0.5) == 0 {
      for k in 0..lanes {
        for g in 0..group_size { lean[g][k] = gentle_lean(sine[g][k]) }
      }
    } else {
      for k in 0..lanes {
        for g in 0..group_size {
          lean[g][k] = steep_lean(group[g].x[k], group[g].y[k], group[g].z[k], along, sine[g][k])
        }
      }
    }

    for g in 0..group_size {
      var negative = [F32(0); lanes]
      for k in 0..lanes {
        (least[k], negative[k]) = (lesser(lean[g][k], least[k]), lesser(lean[g][k], 0.0))
      }

      for k in 0..lanes {
        total[k] = F64(negative[k]).mul_add(group[g].area[k], total[k])
      }
    }
  }

  (@leans_by_area, @least_lean) = (total, least)
}

simd fn Surface.least_lean(self, along: Vec3<F32>) -> F32 {
  var least = [F32(90); lanes]
  for blocks in @strips {
    for block in blocks {
      for k in 0..lanes {
        least[k] = lesser(lean_of(block.x[k], block.y[k], block.z[k], along), least[k])
      }
    }
  }

  least_of(least)
}

fn Surface.fit_of(self, tally: Tally) -> Fit {
  var overhang = 0.0
  for part in tally.leans_by_area { overhang -= part }

  // Only a surface with no walls has a least lean that `gentle_lean` may have got wrong.
  least = least_of(tally.least_lean)
  Fit { overhang, least_lean: F64(if least < 29.0 { least } else { @least_lean(tally.along) }) }
}

// Takes one strip at a time, so that it stays in the cache for every direction.
fn Surface.few_fits(self, directions: [Vector]) -> List<Fit> {
  require directions.all(direction => @covers(direction.to_f32()))

  var tallies = directions.map(direction => Tally { along: direction.to_f32() })
  for blocks in @strips {
    for edit tally in tallies { tally.add(blocks) }
  }

  tallies.map(tally => @fit_of(tally))
}

pub fn Surface.fit(self, direction: Vector) -> Fit { @few_fits([direction])[0] }

pub fn Surface.fits(self, directions: [Vector]) -> List<Fit> {
  shares = directions.chunks(max(directions.size.ceil_div(4), 1)).list()
  parallel.map(shares, share => @few_fits(share)).flatten()
}
