// Gives out a mesh a batch at a time, to any core.
//
// The usual kinds of file are read here, on all cores and without being held whole. Anything else,
// including any damage, is left to the plain readers, which say what's wrong.
import cores
import io
import parallel
import system { Disk }
import ./batch { Batch }
import ./indexed { Face, Vertices, page_size }
import ./mesh { Point, Triangle }
import ./obj
import ./ply
import ./reading
import ./runs { Runs }
import ./scanning
import ./stl
import ./tiling { Span, spans_of }

// How far a line, or the lines of an STL file's triangle, may run on past a core's share of a text.
const overlap = 4096

// The file is unusual or damaged, can't be read, or has changed since it was opened.
pub type NeedsPlainReader {}

// An open file, and what it was like at first.
type Source { file: io.File, stat: io.Stat }

type Layout =
  | listed(Runs<Triangle>)
  | stl_records(Source)  // Reading them twice is quicker than keeping them.
  | ply_faces(Source, ply.Layout, Vertices)
  | faces(Runs<Face>, Vertices)

pub type Mesh { pub readonly size: Size, layout: Layout }

pub fn Mesh.of(take triangles: List<Triangle>) -> Mesh {
  var runs = Runs<Triangle>()
  runs.push(triangles)
  Mesh { size: runs.size(), layout: :listed(runs) }
}

fn Source.open(path: Path) -> Source {
  {
    // A pipe can only be opened once.
    if io.stat(path)?.kind != :file { fail NeedsPlainReader {} }
    file = io.open(path)
    Source { stat: file.stat(), file }
  } catch _ {
    fail NeedsPlainReader {}
  }
}

fn Source.read(self, at: Size, size: Size, spare: Size = 0) -> List<u8> {
  var bytes = List<u8>.filled(size + spare, 0)
  if Disk.read_at(@file.handle, at, edit bytes[..size]) != :ok(size)
      or Disk.stat_file(@file.handle) != :ok(@stat) {
    fail NeedsPlainReader {}
  }

  bytes
}

// Each core takes `stride` bytes of a text file at a time.
pub fn open(path: Path, name: Str, stride: Size = 1 << 17) -> Mesh {
  source = Source.open(path)
  head = source.read(0, min(source.stat.size, 4096))
  if name.ends_with_no_case_ascii(".stl") {
    size = stl.record_count(head, source.stat.size) else return open_text_stl(source, stride)
    return Mesh { size, layout: :stl_records(source) }
  }

  if name.ends_with_no_case_ascii(".ply") { return open_ply(source, head) }
  if name.ends_with_no_case_ascii(".obj") { return open_obj(source, stride) }
  fail NeedsPlainReader {}
}

fn Source.read_records(self, section: ply.Section, first: Size, count: Size) -> List<u8> {
  @read(section.start_of(first), count * section.record_size)
}

fn open_ply(take source: Source, head: [u8]) -> Mesh {
  layout = ply.Layout.of_file(head, source.stat.size) else fail NeedsPlainReader {}
  pages = cores.map(spans_of(layout.vertices.count, page_size), span => {
    records = source.read_records(layout.vertices, span.start, span.size())
    layout.points_of(records) else fail NeedsPlainReader {}
  })

  Mesh { size: layout.faces.count, layout: :ply_faces(source, layout, Vertices(pages)) }
}

// Returns the span of the text and a little beyond, as whole lines with a cursor's padding.
// The first line may have begun earlier.
fn Source.read_lines(self, span: Span) -> List<u8> {
  Span { start, end } = span
  size = min(end + overlap, @stat.size) - start
  var text = @read(start, size, scanning.padding)
  if text[..size].has(0) or scanning.has_lone_return(text[..size]) { fail NeedsPlainReader {} }
  if start + size < @stat.size {
    last = text[end - start..size].find_last('\n') else fail NeedsPlainReader {}
    text.truncate(end - start + last + scanning.padding)
  }

  text[text.size - scanning.padding..].fill('\n')
  text
}

fn open_text_stl(source: Source, stride: Size) -> Mesh {
  excerpts = cores.map(spans_of(source.stat.size, stride), span => {
    text = source.read_lines(span)
    stl.scan(text, span.size(), is_first: span.start == 0) catch _ { fail NeedsPlainReader {} }
  })

  // Each share has to go on exactly where the last one stopped.
  var triangles = Runs<Triangle>(), reached: Size? = none, has_ended = false
  for i, found in take excerpts {
    excerpt = take found else continue
    if has_ended or (i > 0 and reached != i * stride + excerpt.from) { fail NeedsPlainReader {} }
    (reached, has_ended) = (i * stride + excerpt.to, excerpt.is_last)
    triangles.push(take excerpt.triangles)
  }

  if not has_ended or reached != source.stat.size { fail NeedsPlainReader {} }
  Mesh { size: triangles.size(), layout: :listed(triangles) }
}

fn open_obj(source: Source, stride: Size) -> Mesh {
  // A line belongs to the share that has the newline before it.
  excerpts = cores.map(spans_of(source.stat.size, stride), span => {
    text = source.read_lines(span)
    first = if span.start == 0 { reading.text_start(text) } else { text.find_or_end('\n') + 1 }
    obj.scan(text, first, span.size() + 1) else fail NeedsPlainReader {}
  })

  var points = Runs<Point>(), faces = Runs<Face>()
  for excerpt in take excerpts {
    if excerpt.needs > points.size() { fail NeedsPlainReader {} }
    points.push(take excerpt.points)
    faces.push(take excerpt.faces)
  }

  pages =
    parallel.map(spans_of(points.size(), page_size), span => points.part(span.start, span.size()))

  Mesh { size: faces.size(), layout: :faces(faces, Vertices(pages)) }
}

// Whether every batch that has been read so far came from this list. A proof can't know that a file
// stays as it is, so this is the condition of the claims about a whole mesh.
pub spec fn Mesh.holds(self, triangles: [Triangle]) -> Bool {
  triangles.size == @size
    and every Mesh.batch(_, first, size) returned batch {
      first + size <= triangles.size
        and identical(batch.triangles(), triangles[first..first + size])
    }
}

pub fn Mesh.batch(self, first: Size, size: Size) -> Batch {
  require first + size <= @size

  match @layout {
    :listed(triangles) => Batch.of(triangles.part(first, size))
    :stl_records(source) => {
      records = source.read(stl.header_size + first * stl.record_size, size * stl.record_size)
      stl.batch_of(records) else fail NeedsPlainReader {}
    }
    :ply_faces(source, layout, points) => {
      records = source.read_records(layout.faces, first, size)
      layout.batch_of(records, points) else fail NeedsPlainReader {}
    }
    :faces(faces, points) => points.batch_of(faces.part(first, size))
  }
}
