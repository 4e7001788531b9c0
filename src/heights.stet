// Marks the triangles of a whole mesh that are lower than the rim.
import cores
import ./batch { Marks, batch_size, lanes }
import ./mesh { Triangle }
import ./mesh_file { Mesh }
import ./sieve { Sieve }
import ./tiling { Span, end_of, spans_of }

pub spec fn are_marks_of(marks: Marks, triangles: [Triangle], sieve: Sieve) -> Bool {
  triangles.size <= marks.bits.size * lanes < triangles.size + lanes
    and every i in 0..triangles.size { marks.is_set(i) == sieve.is_lower(triangles[i]) }
}

spec fn are_marks_in(marks: Marks, span: Span, all: [Triangle], sieve: Sieve) -> Bool {
  opaque

  span.start <= span.end <= all.size and are_marks_of(marks, all[span.start..span.end], sieve)
}

fn lower_in(tooth: Mesh, sieve: Sieve, span: Span) -> Marks {
  claim every all: List<Triangle> {
    if succeeds and tooth.holds(all) { are_marks_in(result, span, all, sieve) }
  }

  sieve.mark_lower(tooth.batch(span.start, span.size()))
}

fn lower_in_each(tooth: Mesh, sieve: Sieve, spans: [Span]) -> List<Marks> {
  claim if succeeds { result.size == spans.size }
  claim every all: List<Triangle> {
    if succeeds and tooth.holds(all) {
      every i in 0..spans.size { are_marks_in(result[i], spans[i], all, sieve) }
    }
  }

  cores.map(spans, span => lower_in(tooth, sieve, span))
}

pub fn lower_than_rim(tooth: Mesh, sieve: Sieve) -> Marks {
  claim every all: List<Triangle> {
    if succeeds and tooth.holds(all) { are_marks_of(result, all, sieve) }
  }

  spans = spans_of(tooth.size, batch_size)
  parts = lower_in_each(tooth, sieve, spans)
  var lower = Marks {}
  for i, part in parts {
    invariant every all: List<Triangle> {
      if tooth.holds(all) { are_marks_of(lower, all[..end_of(spans, i)], sieve) }
    }

    lower.extend(part)
  }

  lower
}
