// Cuts a range into spans, so that the cores can share the work on it.
import ./batch { lanes }

pub data Span { start: Size, end: Size }

pub inline fn Span.size(self) -> Size { @end - @start }

// Whether the spans follow each other from 0 to `size`.
pub spec fn is_tiled(size: Int, spans: [Span]) -> Bool {
  size == end_of(spans, spans.size) and every i in 0..spans.size {
    spans[i].start == end_of(spans, i) and spans[i].start <= spans[i].end <= size
  }
}

pub spec fn end_of(spans: [Span], count: Int) -> Int {
  if 0 < count <= spans.size { spans[count - 1].end } else { 0 }
}

// Each span has `span_size` items, but for the last, which may have fewer.
pub fn spans_of(size: Size, span_size: Size) -> List<Span> {
  require span_size > 0
  claim is_tiled(size, result)

  // Spans of triangles have to start at whole bundles.
  claim if span_size % lanes == 0 {
    every span in result { span.start % lanes == 0 }
  }

  var spans = List<Span>(), start: Size = 0
  while start < size {
    end = min(start + span_size, size)
    spans.push(Span { start, end })
    start = end
  }

  spans
}
