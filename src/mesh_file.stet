// Gives out a mesh a batch at a time, to any core.
//
// The usual kinds of file are read here, on all cores and without being held whole. Anything else,
// including any damage, is left to the plain readers, which say what's wrong.
import io
import system { Disk }
import ./batch { Batch }
import ./mesh { Triangle }
import ./stl

// The file is unusual or damaged, can't be read, or has changed since it was opened.
pub type NeedsPlainReader {}

// An open file, and what it was like at first.
type Source { file: io.File, stat: io.Stat }

type Layout =
  | listed(List<Triangle>)
  | stl_records(Source)  // Reading them twice is quicker than keeping them.

pub type Mesh { pub readonly size: Size, layout: Layout }

pub fn Mesh.of(take triangles: List<Triangle>) -> Mesh {
  Mesh { size: triangles.size, layout: :listed(triangles) }
}

fn Source.open(path: Path) -> Source {
  {
    // A pipe can only be opened once.
    if io.stat(path)?.kind != :file { fail NeedsPlainReader {} }
    file = io.open(path)
    Source { stat: file.stat(), file }
  } catch _ {
    fail NeedsPlainReader {}
  }
}

fn Source.read(self, at: Size, size: Size) -> List<u8> {
  var bytes = List<u8>.filled(size, 0)
  if Disk.read_at(@file.handle, at, edit bytes) != :ok(size)
      or Disk.stat_file(@file.handle) != :ok(@stat) {
    fail NeedsPlainReader {}
  }

  bytes
}

pub fn open(path: Path, name: Str) -> Mesh {
  source = Source.open(path)
  head = source.read(0, min(source.stat.size, 4096))
  if name.ends_with_no_case_ascii(".stl")
      and stl.record_count(head, source.stat.size) is some(size) {
    return Mesh { size, layout: :stl_records(source) }
  }

  fail NeedsPlainReader {}
}

pub fn Mesh.batch(self, first: Size, size: Size) -> Batch {
  require first + size <= @size

  match @layout {
    :listed(triangles) => Batch.of(triangles[first..][..size])
    :stl_records(source) => {
      records = source.read(stl.header_size + first * stl.record_size, size * stl.record_size)
      stl.batch_of(records) else fail NeedsPlainReader {}
    }
  }
}
