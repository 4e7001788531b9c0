// Why packing loses no overhang, repeats none, and keeps each lane's in order.
part of lean

spec fn are_bits_under(bits: u64, run: [Block], k: Lane, center: Vec3<F32>, cutoff: F32) -> Bool {
  every row in 0..64 {
    has_bit(bits, row) == (row < run.size and run[row].facet(k).sine(center) < cutoff)
  }
}

spec fn has_every_overhang(bits: u64, run: [Block], k: Lane, along: Vec3<F32>) -> Bool {
  every row, block in run {
    if block.facet(k).overhangs(along) { has_bit(bits, row) }
  }
}

spec fn spares_overhangs(
  blocks: [Block],
  center: Vec3<F32>,
  cutoff: F32,
  along: Vec3<F32>,
) -> Bool {
  every block in blocks {
    every k in 0..lanes {
      if block.facet(k).overhangs(along) { block.facet(k).sine(center) < cutoff }
    }
  }
}

// Whether `after` has the overhangs of `before`, and then those of one lane of `run`.
spec fn has_added_lane(
  before: [Block],
  after: [Block],
  run: [Block],
  lane: Lane,
  along: Vec3<F32>,
) -> Bool {
  every k in 0..lanes {
    earlier = overhangs_in(before, k, along)
    identical(
      overhangs_in(after, k, along),
      if k == lane { earlier + overhangs_in(run, k, along) } else { earlier },
    )
  }
}

// The same, for all the lanes before `end`.
spec fn has_added_lanes(
  before: [Block],
  after: [Block],
  run: [Block],
  end: Int,
  along: Vec3<F32>,
) -> Bool {
  every k in 0..lanes {
    earlier = overhangs_in(before, k, along)
    identical(
      overhangs_in(after, k, along),
      if k < end { earlier + overhangs_in(run, k, along) } else { earlier },
    )
  }
}

proof fn none_passed_over(bits: u64, run: [Block], from: Int, to: Int, k: Lane) {
  require 0 <= from <= to <= run.size, every row in from..to { not has_bit(bits, row) }
  claim every along: Vec3<F32> {
    if has_every_overhang(bits, run, k, along) {
      identical(overhangs_in(run[..to], k, along), overhangs_in(run[..from], k, along))
    }
  }
}

proof fn empty_from(blocks: [Block], from: Int, k: Lane, along: Vec3<F32>) {
  require 0 <= from <= blocks.size, every row in from..blocks.size { blocks[row].x[k].is_nan() }
  claim identical(overhangs_in(blocks, k, along), overhangs_in(blocks[..from], k, along))
}

proof fn one_put(
  before: [Block],
  after: [Block],
  at: Int,
  facet: Facet,
  k: Lane,
  along: Vec3<F32>,
) {
  require 0 <= at < before.size, after.size == before.size
  require every row in at..before.size { before[row].x[facet.lane].is_nan() }
  require every row in 0..before.size {
    identical(
      after[row].facet(k),
      if row == at and k == facet.lane { facet } else { before[row].facet(k) },
    )
  }

  claim identical(
    overhangs_in(after, k, along),
    overhangs_in(before, k, along) + overhangs_among([facet], k, along),
  )

  if k == facet.lane {
    empty_from(before, at, k, along)
    empty_from(after, at + 1, k, along)
  }
}

proof fn next_run(blocks: [Block], first: Int, end: Int, center: Vec3<F32>, cutoff: F32) {
  require 0 <= first <= end <= blocks.size
  claim every along: Vec3<F32> {
    if spares_overhangs(blocks, center, cutoff, along) {
      spares_overhangs(blocks[first..end], center, cutoff, along)
    }
  }

  claim every along: Vec3<F32> {
    every k in 0..lanes {
      identical(
        overhangs_in(blocks[..end], k, along),
        overhangs_in(blocks[..first], k, along) + overhangs_in(blocks[first..end], k, along),
      )
    }
  }
}
