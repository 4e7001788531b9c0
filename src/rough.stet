// Measures many directions roughly, to find the few that are worth measuring exactly.
part of lean

// A measure of one direction that takes each lean's sine for its angle.
data Rough { sines_by_area: F64 = 0.0, least_sine: F32 = 1.0 }

// So many directions share each load of a block.
const rough_group = 4

// A run of so many blocks stays in the nearest cache, and an F32 can add it up.
const rough_run = 96

// Counting less of a vast area keeps a sum finite, and only makes it more hopeful.
simd fn round_areas(run: [Block], edit areas: [[F32; lanes]]) {
  for b, block in run {
    var row = [F32(0); lanes]
    for k in 0..lanes { row[k] = lesser(F32(block.area[k]), 1e9) }
    areas[b] = row
  }
}

// A Rough for each direction of a group, lane by lane.
data RoughRows { total: [[F32; lanes]; rough_group], least: [[F32; lanes]; rough_group] }

// Adding up the lanes here would cost this function its version for AVX-512.
simd fn rough_rows(
  run: [Block],
  areas: [[F32; lanes]],
  group: [Vec3<F32>; rough_group],
) -> RoughRows {
  require areas.size >= run.size

  var total = [[F32(0); lanes]; rough_group], least = [[F32(1); lanes]; rough_group]
  for b, block in run {
    for d in 0..rough_group {
      for k in 0..lanes {
        sine = sine_of(block.x[k], block.y[k], block.z[k], group[d])
        total[d][k] = lesser(sine, 0.0).mul_add(areas[b][k], total[d][k])
        least[d][k] = lesser(sine, least[d][k])
      }
    }
  }

  RoughRows { total, least }
}

fn rough_measures(blocks: [Block], groups: [[Vec3<F32>; rough_group]]) -> List<Rough> {
  var roughs = List.filled(groups.size * rough_group, Rough {})
  var areas = List.filled(rough_run, [F32(0); lanes])
  for run in blocks.chunks(rough_run) {
    round_areas(run, edit areas)
    for g, group in groups {
      rows = rough_rows(run, areas, group)
      for d in 0..rough_group {
        rough = Rough {
          sines_by_area: F64(sum_of(rows.total[d])),
          least_sine: least_of(rows.least[d]),
        }

        roughs[g * rough_group + d].add(rough)
      }
    }
  }

  roughs
}

inline fn Rough.add(edit self, other: Rough) {
  @sines_by_area += other.sines_by_area
  @least_sine = lesser(other.least_sine, @least_sine)
}

// Whether `hopeful_fits` gave this Fit for this direction.
pub spec fn Surface.is_estimate(self, fit: Fit, direction: Vector) -> Bool {
  opaque

  any asked: List<Vector> {
    any i in 0..asked.size { identical(asked[i], direction) and @has_hoped(asked, i, fit) }
  }
}

spec fn Surface.has_hoped(self, asked: List<Vector>, i: Int, fit: Fit) -> Bool {
  @known_hopes(asked) is some(fits) and 0 <= i < fits.size and identical(fits[i], fit)
}

// To a proof, this is none if the call would panic.
fn Surface.known_hopes(self, directions: [Vector]) -> List<Fit>? { @fits_by_sines(directions) }

// Returns a Fit for each direction that's at least as good as its true one, in both parts, and a
// third of the work. That's because a sine is never larger than its angle.
pub fn Surface.hopeful_fits(self, directions: [Vector]) -> List<Fit> {
  require directions.all(direction => @covers(direction.to_f32()))
  claim result.size == directions.size
  claim every i, direction in directions { @is_estimate(result[i], direction) }

  @fits_by_sines(directions)
}

fn Surface.fits_by_sines(self, directions: [Vector]) -> List<Fit> {
  claim result.size == directions.size

  groups = directions.chunks(rough_group).map(few => {
    var group = [few[0].to_f32(); rough_group]
    for d, direction in few { group[d] = direction.to_f32() }
    group
  })

  parts = parallel.map(@strips, blocks => rough_measures(blocks, groups))
  List.filled_by(directions.size, i => {
    var rough = Rough {}
    for part in parts { rough.add(part[i]) }

    // The sum may have been rounded up, by a share of itself or by F32's least steps.
    Fit {
      overhang: max(-rough.sines_by_area.to_degrees() * (1.0 - 2e-5) - 1e-20, 0.0),
      least_lean: min(F64(rough.least_sine) + sine_tolerance, 1.0).asin().to_degrees(),
    }
  })
}
