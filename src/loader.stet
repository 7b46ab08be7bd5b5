// Reads the frames file into a catalog, on all cores.
part proofs/loader

import cores
import io
import ./batch { Batch }
import ./catalog { Catalog }
import ./cells { margin }
import ./scanner { Column, Scanner, Unusual, begins_line, begins_row, rows_in }

// A buffer stays in the cache, and a piece is enough work to pay for a thread.
const usual_buffer_size = 32 * 1024
const least_piece_size = 128 * 1024

// A smaller wedding is usually finished sooner than threads can be started and stopped.
const least_size_for_threads = 128 * 1024

// Returns none unless the scanner can read the file as it stands. Nothing has then been taken
// from a pipe, so the caller can read the file whole, and report whatever goes wrong.
pub fn read_in_pieces(path: Path) -> Catalog? {
  {
    if io.stat(path)?.kind is not some(:file) { return none }
    file = io.open(path)
    file.fail_if_changed(() => {
      size = file.size()
      if size < least_size_for_threads { cores.at_most(1) }
      read(
        file,
        pieces: min(size / least_piece_size + 1, cores.count()),
        buffer_size: usual_buffer_size,
      )
    })
  } catch _ {
    none
  }
}

fn read(file: io.File, pieces: Int, buffer_size: Size) -> Catalog {
  claim never uses files except [files.read]

  // Wherever the pieces and the buffers end, there's one frame for each row after the first line.
  claim every contents: List<u8> {
    if succeeds and io.holds(file.name, contents) {
      result.size == rows_in(contents, 1, contents.size + 1)
    }
  }

  cuts = cuts_of(file.size(), pieces)
  columns = scanner.columns_of(first_line(file))
  batches = read_between(cuts, file, columns, buffer_size)
  prove every contents: List<u8> {
    if io.holds(file.name, contents) {
      batches.sum(batch => batch.rows.size) == rows_in(contents, 1, contents.size + 1)
    }
  } by {
    pieces_add_up(contents, cuts, batches)
  }

  scanner.join(batches)
}

fn cuts_of(size: Size, pieces: Int) -> List<Size> {
  require pieces > 0
  claim result.size == pieces + 1 and result[0] == 0 and result[pieces] == size
  claim every at in 0..pieces { result[at] <= result[at + 1] }

  List.filled_by(pieces + 1, piece => Size(size * piece / pieces))
}

fn read_between(cuts: [Size], file: io.File, columns: [Column], buffer_size: Size) -> List<Batch> {
  claim every contents: List<u8> {
    if succeeds and io.holds(file.name, contents) { have_rows_between(result, contents, cuts) }
  }

  cores.map(List.filled_by(cuts.size - 1, piece => piece), piece => {
    read_piece(file, columns, cuts[piece], cuts[piece + 1], buffer_size)
  })
}

fn first_line(file: io.File) -> List<u8> {
  var buffer = List.filled(512, u8(0))
  while file.read_at(0, edit buffer) == buffer.size and not buffer.has('\n') {
    buffer = List.filled(buffer.size * 2, u8(0))
  }

  line_end = buffer.find('\n') else fail Unusual {}
  buffer.truncate(line_end + 1)
  buffer
}

// Reads the rows that begin after the offset `after`, and no later than `until`.
fn read_piece(
  file: io.File,
  columns: [Column],
  after: Size,
  until: Size,
  buffer_size: Size,
) -> Batch {
  claim every contents: List<u8> {
    if succeeds and io.holds(file.name, contents) {
      result.rows.size == rows_in(contents, after + 1, until + 1)
    }
  }

  var rows = Scanner.new(columns, file_bytes: Size(until - after))
  var buffer = List.filled(buffer_size + 2 + margin, u8(0))
  var offset: Int = after, is_at_row = false
  while offset < until + Int(is_at_row) {
    invariant offset >= after + Int(is_at_row)
    invariant every contents: List<u8> {
      if io.holds(file.name, contents) {
        (not is_at_row or begins_line(contents, offset))
          and rows.row_count() + rows_in(contents, offset + Int(not is_at_row), until + 1)
            == rows_in(contents, after + 1, until + 1)
      }
    }

    (size, is_last) = fill(edit buffer, file, offset)
    start = if is_at_row { 0 } else { buffer[..size].find_or_end('\n') + 1 }
    if buffer[..size].find_last('\n') is some(last) {
      limit = min(last + 1, until + 1 - offset)
      rows.read_rows(buffer, Size(start), Size(limit))
      proof buffer_has_the_rows(buffer, offset, size, Int(not is_at_row), start, last, until + 1)
      (offset, is_at_row) = (offset + last + 1, true)
    } else if is_at_row {
      buffer = List.filled(buffer.size * 2, u8(0))
    } else {
      proof buffer_has_no_rows(buffer, offset, size, until + 1)
      offset += size
    }

    if is_last {
      prove every contents: List<u8> {
        if io.holds(file.name, contents) {
          is_at_row and offset >= contents.size and rows_in(contents, offset, until + 1) == 0
        }
      }

      break
    }
  }

  rows.into_batch()
}

// Returns how many bytes it put in the buffer, and whether they're the file's last.
fn fill(edit buffer: [u8], file: io.File, offset: Int) -> (Int, Bool) {
  claim every contents: List<u8> {
    if succeeds and io.holds(file.name, contents) {
      (size, is_last) = result
      is_filled_from(buffer, size, contents, offset)
        and if is_last {
          size == max(contents.size - offset, 0) + 2
        } else {
          size == 0 or offset + size <= contents.size
        }
    }
  }

  room = buffer.size - 2 - margin
  size = file.read_at(offset, edit buffer[..room])
  if size == room { return (size, false) }

  // The last row may lack a line ending. With only LF, a stray CR there would pass for one.
  buffer[size..size + 2].copy_from("\r\n")
  (size + 2, true)
}
