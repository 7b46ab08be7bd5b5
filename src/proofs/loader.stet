// Why the pieces and the buffers have each of the file's rows once.
part of loader

spec fn have_rows_between(batches: [Batch], contents: [u8], cuts: [Size]) -> Bool {
  cuts.size == batches.size + 1 and every at, batch in batches {
    batch.rows.size == rows_in(contents, cuts[at] + 1, cuts[at + 1] + 1)
  }
}

proof fn pieces_add_up(contents: [u8], cuts: [Size], batches: [Batch]) {
  require have_rows_between(batches, contents, cuts)
  require every at in 0..batches.size { cuts[at] <= cuts[at + 1] }
  claim cuts[0] <= cuts[batches.size]
  claim batches.sum(batch => batch.rows.size)
    == rows_in(contents, cuts[0] + 1, cuts[batches.size] + 1)
  decreases batches.size

  if batches.size > 0 {
    pieces_add_up(contents, cuts[..batches.size], batches[..batches.size - 1])
  }
}

// What's at `offset + at` in the file, or else in the line ending that `fill` adds.
spec fn byte_at(contents: [u8], offset: Int, at: Int) -> u8 {
  contents.get(offset + at) else if offset + at == max(contents.size, offset) { '\r' } else { '\n' }
}

spec fn is_filled_from(buffer: [u8], size: Int, contents: [u8], offset: Int) -> Bool {
  0 <= size <= min(buffer.size, max(contents.size - offset, 0) + 2)
    and every at in 0..size { buffer[at] == byte_at(contents, offset, at) }
}

proof fn skip_no_rows(text: [u8], start: Int, next: Int, end: Int) {
  require start <= next, every at in start..next { not begins_row(text, at) }
  claim rows_in(text, start, end) == rows_in(text, next, end)
}

proof fn same_rows(contents: [u8], buffer: [u8], offset: Int, start: Int, end: Int) {
  require every at in start..end { begins_row(buffer, at) == begins_row(contents, offset + at) }
  claim rows_in(buffer, start, end) == rows_in(contents, offset + start, offset + end)
  decreases max(end - start, 0)

  if start < end { same_rows(contents, buffer, offset, start, end - 1) }
}

// With no line break in the buffer, no row begins just after any of its bytes.
proof fn buffer_has_no_rows(buffer: [u8], offset: Int, size: Int, end: Int) {
  require offset >= 0, 0 <= size <= buffer.size, not buffer[..size].has('\n')
  claim every contents: List<u8> {
    if is_filled_from(buffer, size, contents, offset) {
      rows_in(contents, offset + 1, end) == rows_in(contents, offset + size + 1, end)
    }
  }
}

// The buffer has whole lines from `start` to `last`, and no line begins in `from..start`.
proof fn buffer_has_the_rows(
  buffer: [u8],
  offset: Int,
  size: Int,
  from: Int,
  start: Int,
  last: Int,
  end: Int,
) {
  require offset >= 0, 0 <= from <= start <= last + 1 <= size <= buffer.size
  require last >= 0, buffer[last] == '\n', every at in from..start { not begins_line(buffer, at) }

  spec limit = min(last + 1, end - offset)
  claim every contents: List<u8> {
    if is_filled_from(buffer, size, contents, offset)
        and (from > 0 or begins_line(contents, offset)) {
      rows_in(contents, offset + from, end)
        == rows_in(buffer, start, limit) + rows_in(contents, offset + last + 1, end)
    }
  } by {
    same_rows(contents, buffer, offset, from, limit)
    skip_no_rows(buffer, from, start, limit)
  }
}
