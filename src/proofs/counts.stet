// Why counting the bits of masks counts the triangles of each class.
part of output

spec fn count_classed(classed: [ClassedBundle], from: Int, to: Int, class: Int) -> Int {
  if not (0 <= from < to <= classed.size * lanes) { return 0 }
  last = classed[(to - 1) / lanes].class[(to - 1) % lanes]
  count_classed(classed, from, to - 1, class) + Int(Int(last) == class)
}

// Whether the `size` classes from `first` on account for those triangles, but for any before `own`.
spec fn are_counts_of(
  classed: [ClassedBundle],
  survey: Survey,
  all: [Triangle],
  own: Int,
  first: Int,
  size: Int,
) -> Bool {
  every class in 0..Class.all.size {
    count_in_class(survey, all, own, first + size, class)
      == count_in_class(survey, all, own, first, class)
        + count_classed(classed, max(own - first, 0), size, class)
  }
}

proof fn counted_lanes(
  classed: [ClassedBundle],
  from: Size,
  to: Size,
  class: Int,
  b: Size,
  found: u16,
  end: Size,
) {
  require b < classed.size, end <= lanes
  require every k in 0..lanes {
    has_bit(found, k) == (from <= b * lanes + k < to and Int(classed[b].class[k]) == class)
  }

  claim count_classed(classed, from, min(to, b * lanes + end), class)
    == count_classed(classed, from, min(to, b * lanes), class) + count_ones(found, end)

  if end > 0 { counted_lanes(classed, from, to, class, b, found, end - 1) }
}

proof fn counted_classes(
  classed: [ClassedBundle],
  survey: Survey,
  all: [Triangle],
  triangles: Batch,
  own: Size,
  first: Size,
  size: Size,
) {
  require size <= triangles.size,
    first + triangles.size <= all.size,
    classed.size == triangles.bundles.size
  require identical(triangles.triangles(), all[first..first + triangles.size])
  require every b in 0..classed.size {
    every k in 0..lanes {
      Int(classed[b].class[k])
        == Int(survey.class_of(first + b * lanes + k, triangles.bundles[b].triangle(k)))
    }
  }

  claim are_counts_of(classed, survey, all, own, first, size)

  if size > 0 {
    counted_classes(classed, survey, all, triangles, own, first, size - 1)
    (b, k, i) = ((size - 1) / lanes, (size - 1) % lanes, first + size - 1)
    prove Int(classed[b].class[k]) == Int(survey.class_of(i, all[i]))
  }
}
