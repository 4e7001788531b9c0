// Saves the model, whose pieces are made and written on all cores. As with `io.save`, a crash or a
// failure leaves the old file or the whole new one.
import cores
import file_changes { SaveOptions }
import file_details
import io
import system { Disk, FileId }
import unix { FileInfo }
import ./output { Piece, Totals }
import ./tiling { spans_of }

// The system copies a piece fastest if it starts at a multiple of a large power of two.
const usual_piece_size = 1 << 18

// These give a new file the permissions that `io.save` would.
const usual_options = SaveOptions { mode: 0o666 }

// `make(start, end)` returns those bytes of the file.
pub fn save<E: Copy>(
  path: Path,
  size: Size,
  piece_size: Size = usual_piece_size,
  make: concurrent fn(Size, Size) -> Piece fails E | io.Error,
) -> Totals {
  spans = spans_of(size, piece_size)
  var parts = List<Totals>(), has_begun = false
  if place_of_plain_file(path) is some((folder, name)) {
    {
      file_changes.with_uncommitted_file_in(folder, name, usual_options, pending => {
        has_begun = true
        file = pending.file

        // This only saves time. If there's no room, the writes will say so.
        _ = Disk.reserve(file, 0, size)
        parts = cores.map(spans, span => {
          piece = make(span.start, span.end)
          write_at(file, span.start, piece.bytes(), path)
          piece.totals
        })

        pending.commit()
      })

      return Totals.sum(parts)
    } catch io.Error(failure) {
      if has_begun { fail io.error(path, failure.reason) }
    }
  }

  // This knows about links and devices, and explains why a file can't be made.
  io.save_with(path, add => {
    for span in spans {
      piece = make(span.start, span.end)
      add(piece.bytes())
      parts.push(piece.totals)
    }
  })

  Totals.sum(parts)
}

// Returns the path's folder and its name there, if that's an ordinary file or a place for one.
fn place_of_plain_file(path: Path) -> (io.Folder, Text)? {
  stat = io.stat_no_follow(path) catch _ { return none }
  if stat is some(found) and found.kind != :file { return none }
  name = try (try path.name()).bytes.utf8()
  text = path.display()
  is_special =
    text.starts_with("/sys/") or (text.starts_with("/dev/") and not text.starts_with("/dev/shm/"))
  if is_special or not text.ends_with(name) { return none }

  :ok(handle) = FileInfo.open_parent(path, :manage) else return none
  folder = file_details.folder_of(io.File.of(handle, "")) catch _ { return none }
  (folder, name)
}

fn write_at(file: FileId, at: Size, bytes: [u8], path: Path) {
  if Disk.write_at(file, at, bytes) is :failed(reason) { fail io.error(path, reason) }
}
