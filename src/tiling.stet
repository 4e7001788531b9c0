// Divides a mesh among the cores.
import ./batch { lanes }

// The indexes of a run of the mesh's triangles.
pub data Span { start: Size, end: Size }

// Whether the spans follow each other from 0 to `size`, and each starts a bundle.
pub spec fn is_tiled(size: Int, spans: [Span]) -> Bool {
  size == end_of(spans, spans.size) and every i in 0..spans.size {
    spans[i].start == end_of(spans, i)
      and spans[i].start % lanes == 0
      and spans[i].start <= spans[i].end <= size
  }
}

pub spec fn end_of(spans: [Span], count: Int) -> Int {
  if 0 < count <= spans.size { spans[count - 1].end } else { 0 }
}

pub fn spans_of(size: Size, span_size: Size) -> List<Span> {
  proved require span_size % lanes == 0
  claim is_tiled(size, result)

  var spans = List<Span>(), start: Size = 0
  while start < size {
    end = min(start + span_size, size)
    spans.push(Span { start, end })
    start = end
  }

  spans
}
