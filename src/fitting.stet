// Measures a direction's Fit exactly.
part of lean

// Returns a sine above which a triangle neither overhangs nor leans less than `least_lean`. It
// relies on the sine of a positive angle being less than its radians.
inline fn cutoff_for(least_lean: F32) -> F32 {
  claim if least_lean <= 90.0 { result >= 0.0 }

  (if least_lean > 0.0 { least_lean } else { 0.0 }) * F32(pi / 180) + F32(sine_tolerance)
}

// A Fit that's being added up, lane by lane.
type Tally {
  along: Vec3<F32>,
  leans_by_area: [F64; lanes] = [0.0; lanes],  // of the overhangs, and so never positive
  least_lean: [F32; lanes] = [F32(90); lanes],
}
  claim every least in @least_lean { least <= 90.0 }

// This is the same as `lean_of` up to a sine of 0.5. Above that it's too small, but over 29
// degrees.
inline fn gentle_lean(sine: F32) -> F32 { small_arcsine(sine, sine * sine) * F32(180 / pi) }

// Is `lean_of` for a sine under -0.5, and otherwise `gentle_lean`.
inline fn steep_lean(x: F32, y: F32, z: F32, direction: Vec3<F32>, sine: F32) -> F32 {
  (dx, dy, dz) = (x + direction.x, y + direction.y, z + direction.z)
  half_chord_squared = dx.mul_add(dx, dy.mul_add(dy, dz * dz)) * 0.25
  half_chord = half_chord_squared.sqrt()
  is_steep = sine < -0.5
  squared = if is_steep { half_chord_squared } else { sine * sine }
  degrees = small_arcsine(if is_steep { half_chord } else { sine }, squared) * F32(180 / pi)
  from_chord = degrees.mul_add(2.0, -90.0)
  if is_steep { from_chord } else { degrees }
}

// A number for each triangle of a group of blocks.
type GroupRows = [[F32; lanes]; group_size]

// Also returns the lowest sine of each lane.
inline fn sines_of(group: [Block], along: Vec3<F32>) -> (GroupRows, [F32; lanes]) {
  require group.size == group_size
  claim every g in 0..group_size {
    every k in 0..lanes {
      identical(result.0[g][k], group[g].facet(k).sine(along))
        and not (result.0[g][k] < result.1[k])
    }
  }

  claim every k in 0..lanes { result.1[k] <= 1.0 }

  var sine = [[F32(0); lanes]; group_size], lowest = [F32(1); lanes]
  for g in 0..group_size {
    for k in 0..lanes {
      sine[g][k] = sine_of(group[g].x[k], group[g].y[k], group[g].z[k], along)
      lowest[k] = lesser(sine[g][k], lowest[k])
    }
  }

  (sine, lowest)
}

inline fn leans_of(
  group: [Block],
  along: Vec3<F32>,
  sine: GroupRows,
  is_gentle: Bool,
) -> GroupRows {
  require group.size == group_size
  claim every g in 0..group_size {
    every k in 0..lanes {
      identical(
        result[g][k],
        if is_gentle {
          gentle_lean(sine[g][k])
        } else {
          steep_lean(group[g].x[k], group[g].y[k], group[g].z[k], along, sine[g][k])
        },
      )
    }
  }

  var lean = [[F32(0); lanes]; group_size]
  if is_gentle {
    for k in 0..lanes {
      for g in 0..group_size { lean[g][k] = gentle_lean(sine[g][k]) }
    }
  } else {
    for k in 0..lanes {
      for g in 0..group_size {
        lean[g][k] = steep_lean(group[g].x[k], group[g].y[k], group[g].z[k], along, sine[g][k])
      }
    }
  }

  lean
}

inline fn add_overhangs(
  edit total: [F64; lanes],
  block: Block,
  sine: [F32; lanes],
  lean: [F32; lanes],
) {
  claim every k in 0..lanes {
    before = (old total)[k]
    identical(
      total[k],
      if sine[k] < 0.0 and not block.x[k].is_nan() {
        F64(lean[k]).mul_add(block.area[k], before)
      } else {
        before
      },
    )
  }

  // An empty lane's sine is NaN too, but the prover can't follow a NaN through `mul_add`.
  for k in 0..lanes {
    added = F64(lean[k]).mul_add(block.area[k], total[k])
    total[k] = if (sine[k] < 0.0) & (not block.x[k].is_nan()) { added } else { total[k] }
  }
}

simd fn Tally.add(edit self, blocks: [Block]) {
  claim identical(@along, old @along)
    and has_added(old @leans_by_area, @leans_by_area, blocks, @along)

  along = @along
  var total = @leans_by_area, least = @least_lean, cutoff = [F32(0); lanes], first: Size = 0
  for k in 0..lanes { cutoff[k] = cutoff_for(least[k]) }
  while first < blocks.size {
    group = blocks[first..][..group_size]
    spec before = total
    add_group(edit total, edit least, group, along, cutoff)
    proof added_both(@leans_by_area, before, total, blocks[..first], group, along)
    first += group_size
  }

  (@leans_by_area, @least_lean) = (total, least)
}

// Passes over a group if none of its sines is under its lane's `cutoff`.
inline fn add_group(
  edit total: [F64; lanes],
  edit least: [F32; lanes],
  group: [Block],
  along: Vec3<F32>,
  cutoff: [F32; lanes],
) {
  require group.size == group_size
  proved require every k in 0..lanes { cutoff[k] >= 0.0 and least[k] <= 90.0 }
  claim has_added(old total, total, group, along)
  claim every k in 0..lanes { least[k] <= 90.0 }

  (sine, lowest) = sines_of(group, along)
  if masks.bitmask_x16(k => lowest[k] < cutoff[k]) == 0 {
    prove every k in 0..lanes { lowest[k] >= 0.0 }
    prove every k in 0..lanes { overhangs_in(group, k, along).size == 0 } by {
      no_overhangs(group, k, along)
    }

    return
  }

  is_gentle = masks.bitmask_x16(k => lowest[k] < -0.5) == 0
  prove every k in 0..lanes { not is_gentle or lowest[k] >= -0.5 }
  lean = leans_of(group, along, sine, is_gentle)
  for g in 0..group_size {
    invariant has_added(old total, total, group[..g], along)
    invariant every k in 0..lanes { least[k] <= 90.0 }

    prove every k in 0..lanes { identical(lean[g][k], group[g].facet(k).lean(along)) }
    for k in 0..lanes { least[k] = lesser(lean[g][k], least[k]) }
    add_overhangs(edit total, group[g], sine[g], lean[g])
  }
}

simd fn Surface.least_lean(self, along: Vec3<F32>) -> F32 {
  var least = [F32(90); lanes]
  for blocks in @strips {
    for block in blocks {
      for k in 0..lanes {
        least[k] = lesser(lean_of(block.x[k], block.y[k], block.z[k], along), least[k])
      }
    }
  }

  least_of(least)
}

spec fn Surface.has_overhang(self, fit: Fit, direction: Vector) -> Bool {
  identical(fit.overhang, overhang_of_strips(@strips, direction.to_f32(), lanes))
}

fn Surface.fit_of(self, tally: Tally) -> Fit {
  claim every direction: Vector {
    if tally.has_weighed(@strips, direction) { @has_overhang(result, direction) }
  }

  var overhang = 0.0
  for k, part in tally.leans_by_area {
    invariant every direction: Vector {
      if tally.has_weighed(@strips, direction) {
        identical(overhang, overhang_of_strips(@strips, tally.along, k))
      }
    }

    overhang -= part
  }

  // Only a surface with no walls has a least lean that `gentle_lean` may have got wrong.
  least = least_of(tally.least_lean)
  Fit { overhang, least_lean: F64(if least < 29.0 { least } else { @least_lean(tally.along) }) }
}

// Takes one strip at a time, so that it stays in the cache for every direction.
fn Surface.few_fits(self, directions: [Vector]) -> List<Fit> {
  require directions.all(direction => @covers(direction.to_f32()))
  claim result.size == directions.size
  claim every i, direction in directions { @is_exact(result[i], direction) }

  var tallies = directions.map(direction => Tally { along: direction.to_f32() })
  for s, blocks in @strips {
    for t in 0..directions.size {
      invariant every i in 0..t { tallies[i].has_weighed(@strips[..s + 1], directions[i]) }
      invariant every i in t..directions.size {
        tallies[i].has_weighed(@strips[..s], directions[i])
      }

      tallies[t].add(blocks)
    }
  }

  proof if @source is some(triangles) {
    prove every direction in directions {
      identical(
        overhang_of_strips(@strips, direction.to_f32(), lanes),
        overhang_of(triangles, direction),
      )
    } by {
      same_overhang(@strips, facets_of(triangles), direction.to_f32(), lanes)
    }
  }

  tallies.map(tally => @fit_of(tally))
}

pub fn Surface.fit(self, direction: Vector) -> Fit {
  claim @is_exact(result, direction)

  @few_fits([direction])[0]
}

pub fn Surface.fits(self, directions: [Vector]) -> List<Fit> {
  claim result.size == directions.size
  claim every i, direction in directions { @is_exact(result[i], direction) }

  spans = spans_of(directions.size, max(directions.size.ceil_div(4), 1))
  shares = parallel.map(spans, span => @few_fits(directions[span.start..span.end]))
  var fits = List<Fit>()
  for s, share in shares {
    invariant fits.size == end_of(spans, s)
    invariant every i, fit in fits { @is_exact(fit, directions[i]) }

    fits.extend(share)
  }

  fits
}
