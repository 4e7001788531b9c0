// Why counting the bits of masks counts the triangles of each class.
part of output

spec fn count_verdicts(verdicts: [Verdicts], from: Int, to: Int, class: Int) -> Int {
  if not (0 <= from < to <= verdicts.size * lanes) { return 0 }
  last = verdicts[(to - 1) / lanes].class[(to - 1) % lanes]
  count_verdicts(verdicts, from, to - 1, class) + Int(Int(last) == class)
}

// Whether `size` verdicts from `first` on account for those triangles, but for any before `own`.
spec fn are_counts_of(
  verdicts: [Verdicts],
  survey: Survey,
  all: [Triangle],
  own: Int,
  first: Int,
  size: Int,
) -> Bool {
  every class in 0..Class.all.size {
    count_in_class(survey, all, own, first + size, class)
      == count_in_class(survey, all, own, first, class)
        + count_verdicts(verdicts, max(own - first, 0), size, class)
  }
}

proof fn counted_lanes(
  verdicts: [Verdicts],
  from: Size,
  to: Size,
  class: Int,
  b: Size,
  found: u16,
  end: Size,
) {
  require b < verdicts.size, end <= lanes
  require every k in 0..lanes {
    has_bit(found, k) == (from <= b * lanes + k < to and Int(verdicts[b].class[k]) == class)
  }

  claim count_verdicts(verdicts, from, min(to, b * lanes + end), class)
    == count_verdicts(verdicts, from, min(to, b * lanes), class) + count_ones(found, end)

  if end > 0 { counted_lanes(verdicts, from, to, class, b, found, end - 1) }
}

proof fn counted_verdicts(
  verdicts: [Verdicts],
  survey: Survey,
  all: [Triangle],
  triangles: Batch,
  own: Size,
  first: Size,
  size: Size,
) {
  require size <= triangles.size,
    first + triangles.size <= all.size,
    verdicts.size == triangles.bundles.size
  require identical(triangles.triangles(), all[first..first + triangles.size])
  require every b in 0..verdicts.size {
    every k in 0..lanes {
      Int(verdicts[b].class[k])
        == Int(survey.class_of(first + b * lanes + k, triangles.bundles[b].triangle(k)))
    }
  }

  claim are_counts_of(verdicts, survey, all, own, first, size)

  if size > 0 {
    counted_verdicts(verdicts, survey, all, triangles, own, first, size - 1)
    (b, k, i) = ((size - 1) / lanes, (size - 1) % lanes, first + size - 1)
    prove Int(verdicts[b].class[k]) == Int(survey.class_of(i, all[i]))
  }
}
