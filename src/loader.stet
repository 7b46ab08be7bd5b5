// Reads the frames file into a catalog, on all cores.
import cores
import io
import ./batch { Batch }
import ./catalog { Catalog }
import ./scanner

// A buffer stays in the cache, and a piece is enough work to pay for a thread.
const buffer_size = 32 * 1024
const least_piece_size = 128 * 1024

// A smaller wedding is usually finished sooner than threads can be started and stopped.
const least_size_for_threads = 128 * 1024

// Returns none unless the scanner can read the file as it stands. Nothing has then been taken
// from a pipe, so the caller can read the file whole, and report whatever goes wrong.
pub fn read_in_pieces(path: Path) -> Catalog? {
  {
    if io.stat(path)?.kind is not some(:file) { return none }
    file = io.open(path)
    scanner.join(file.fail_if_changed(() => read_batches(file)))
  } catch _ {
    none
  }
}

fn read_batches(file: io.File) -> List<Batch> {
  size = file.size()
  if size < least_size_for_threads { cores.at_most(1) }
  columns = scanner.columns_of((at, edit buffer) => file.read_at(at, edit buffer))
  count = min(size / least_piece_size + 1, cores.count())
  cores.map(List.filled_by(count, piece => piece), piece => {
    (after, until) = (Size(size * piece / count), Size(size * (piece + 1) / count))
    scanner.read_piece(
      (at, edit buffer) => file.read_at(at, edit buffer),
      columns,
      after,
      until,
      buffer_size,
    )
  })
}
