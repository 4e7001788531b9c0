// What each stage of the sieve has done, once it has got as far as `end`.
part of sieve

spec fn Band.place(self, at: Int) -> Place {
  require 0 <= at < @size

  vec3(@x[at], @y[at], @z[at])
}

spec fn Sieve.is_band_of(
  self,
  batch: Batch,
  end: Int,
  size: Int,
  indexes: [Size],
  x: [F32],
  y: [F32],
  z: [F32],
) -> Bool {
  size <= indexes.size
    and size <= x.size
    and size <= y.size
    and size <= z.size
    and (every at in 0..size {
      indexes[at] < batch.size
        and @is_in_band(batch.triangles()[indexes[at]])
        and identical(vec3(x[at], y[at], z[at]), @place(batch.triangles()[indexes[at]]))
    })
    and every i in 0..min(end, batch.size) {
      if @is_in_band(batch.triangles()[i]) {
        any at in 0..size { indexes[at] == i }
      }
    }
}

spec fn Sieve.has_marked_by_arcs(self, band: Band, end: Int, before: Marks, after: Marks) -> Bool {
  end <= band.size and every i in 0..before.bits.size * lanes {
    after.is_set(i)
      == (before.is_set(i)
        or any at in 0..end { band.indexes[at] == i and @is_under_arcs(band.place(at)) })
  }
}

spec fn Sieve.are_doubts_of(self, band: Band, end: Int, doubts: [Doubt], count: Int) -> Bool {
  end <= band.size
    and count <= doubts.size
    and (every d in 0..count {
      doubts[d].at < band.size
        and @is_among_arcs(band.place(doubts[d].at))
        and doubts[d].arcs == @near_arcs(band.place(doubts[d].at), @arcs.size).bits
    })
    and every at in 0..end {
      if @is_among_arcs(band.place(at)) {
        any d in 0..count { doubts[d].at == at }
      }
    }
}

spec fn Sieve.has_marked_by_segments(
  self,
  band: Band,
  doubts: [Doubt],
  end: Int,
  before: Marks,
  after: Marks,
  left: [Size],
) -> Bool {
  require end <= doubts.size, every doubt in doubts { doubt.at < band.size }

  (every i in 0..before.bits.size * lanes {
    after.is_set(i)
      == (before.is_set(i) or any d in 0..end {
        band.indexes[doubts[d].at] == i
          and @is_under_segments(band.place(doubts[d].at), doubts[d].arcs)
      })
  })
    and every i in 0..before.bits.size * lanes {
      left.has(i) == any d in 0..end {
        band.indexes[doubts[d].at] == i
          and @is_among_segments(band.place(doubts[d].at), doubts[d].arcs)
      }
    }
}
