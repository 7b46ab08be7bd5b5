// Reads a frames file in pieces, straight into batches.
//
// It takes files whose rows are each on one line, with no quote inside a cell. For any other file,
// and for any mistake, it fails with `Unusual`. Then frames.stet, which defines the format, reads
// the file or says what's wrong with it.
import csv
import masks
import ./batch { Batch }
import ./catalog { Catalog }
import ./cells { Calendar, margin }
import ./frames { Rating }
import ./roster { Roster }

pub data Unusual {}

pub type Column = id | time | rating | guests | colors | ignored

// `read_at` fills a buffer with the file's bytes from an offset, and returns how many there were.
pub fn columns_of<E>(read_at: fn(Int, edit [u8]) -> Int fails E) -> List<Column> {
  var buffer = List.filled(512, u8(0))
  while read_at(0, edit buffer) == buffer.size and not buffer.has('\n') {
    buffer = List.filled(buffer.size * 2, u8(0))
  }

  line_end = buffer.find('\n') else fail Unusual {}
  header = buffer[..line_end + 1].utf8() else fail Unusual {}
  names = (csv.named_reader(header, ',') catch _ { fail Unusual {} }).names
  columns = names.map(name => Column.from_name(name.trim()) else :ignored)
  for wanted in Column.all {
    if wanted is :ignored { continue }
    if not names.has(wanted.name) or columns.count(column => column == wanted) > 1 {
      fail Unusual {}
    }
  }

  columns
}

// Reads the rows that begin after the offset `after`, and no later than `until`.
pub fn read_piece<E>(
  read_at: fn(Int, edit [u8]) -> Int fails E,
  columns: [Column],
  after: Size,
  until: Size,
  buffer_size: Size,
) -> Batch {
  var scanner = Scanner { columns }, buffer = List.filled(buffer_size + 2 + margin, u8(0))
  scanner.batch.reserve_for(file_bytes: Size(until - after))
  var offset: Int = after, is_at_row = false
  while offset < until + Int(is_at_row) {
    room = buffer.size - 2 - margin
    var size = read_at(offset, edit buffer[..room])
    is_last = size < room
    if is_last {
      // The last row may lack a line ending. With only LF, a stray CR there would pass for one.
      buffer[size..size + 2].copy_from("\r\n")
      size += 2
    }

    start = if is_at_row { 0 } else { buffer[..size].find_or_end('\n') + 1 }
    if buffer[..size].find_last('\n') is some(last) {
      scanner.read_rows(buffer, Size(start), Size(min(last + 1, until + 1 - offset)))

      (offset, is_at_row) = (offset + last + 1, true)
    } else if is_at_row {
      buffer = List.filled(buffer.size * 2, u8(0))
    } else {
      offset += size
    }

    if is_last { break }
  }

  scanner.batch.guest_numbers = scanner.roster.numbers
  take scanner.batch
}

pub fn join(take batches: List<Batch>) -> Catalog {
  batches.retain(batch => not batch.rows.is_empty())
  if batches.any(batch => batch.channel_count != batches[0].channel_count) { fail Unusual {} }
  Catalog.new(batches)
}

type Scanner {
  columns: [Column],
  batch: Batch = Batch.new(),
  calendar: Calendar = Calendar.new(),
  roster: Roster = Roster.new(),
}

// Reads the rows that begin in `start..limit`. Each has to end, with a margin after it.
simd fn Scanner.read_rows(edit self, text: [u8], start: Size, limit: Size) {
  var at = start
  while at < limit { at = line_ending_at(text, at) else @read_row(text, at) }
}

// Returns where the next row begins.
inline fn Scanner.read_row(edit self, text: [u8], row_start: Size) -> Size {
  var id = text[..0], taken = Moment.epoch(), rating: Rating = 0.0, at = row_start
  colors_before = @batch.colors.size
  for position, column in @columns {
    invariant is_utf8(id)

    if position > 0 {
      if text[at] != ',' { fail Unusual {} }
      at += 1
    }

    (start, end, next) = cell_at(text, at)
    at = next
    match column {
      :id => {
        if start == end or not is_text(text, start, end) { fail Unusual {} }
        id = text[start..end]
      }
      :time => taken = @calendar.read_time(text, start, end) else fail Unusual {}
      :rating => rating = cells.read_rating(text[start..end]) else fail Unusual {}
      :guests => if not @roster.read_guests(text, start, end, edit @batch) { fail Unusual {} }
      :colors => if not cells.read_colors(text, start, end, edit @batch.colors) { fail Unusual {} }
      :ignored => if not is_text(text, start, end) { fail Unusual {} }
    }
  }

  channel_count = @batch.colors.size - colors_before
  if @batch.rows.is_empty() { @batch.channel_count = channel_count }
  if channel_count != @batch.channel_count or channel_count == 0 { fail Unusual {} }
  @batch.end_row(id, taken, rating)
  line_ending_at(text, at) else fail Unusual {}
}

inline fn is_text(text: [u8], start: Size, end: Size) -> Bool {
  proved require start <= end <= text.size
  claim result == is_utf8(text[start..end])

  window = text[start..start + 64]
  ascii_size = masks.bitmask_x64(k => window[k] >= 0x80).trailing_zeros()
  ascii_size >= end - start or text[start..end].utf8() is not none
}

// If a line ending begins there, returns where it ends.
inline fn line_ending_at(text: [u8], at: Size) -> Size? {
  if text[at] == '\n' { return at + 1 }
  if text[at] == '\r' and text[at + 1] == '\n' { at + 2 } else { none }
}

// Returns where the cell's contents start and end, without quotes or spaces, and where it ends.
inline fn cell_at(text: [u8], at: Size) -> (Size, Size, Size) {
  claim if succeeds { at <= result.0 <= result.1 <= result.2 <= text.size }

  var start = at, end = find_stop(text, at, ',')
  var next = end
  if end == at and text[at] == '"' {
    (start, end) = (at + 1, find_stop(text, at + 1, '"'))
    if text[end] != '"' { fail Unusual {} }
    next = end + 1
  }

  while text[start] is ' ' | '\t' and start < end { start += 1 }
  while start < end and text[end - 1] is ' ' | '\t' { end -= 1 }
  (start, end, next)
}

spec fn is_stop(byte: u8, stop: u8) -> Bool { byte == stop or byte is '"' | '\r' | '\n' }

// Finds the next quote, line ending or `stop`.
inline fn find_stop(text: [u8], from: Size, stop: u8) -> Size {
  claim from <= result < text.size and is_stop(text[result], stop)
  claim every at in from..result { not is_stop(text[at], stop) }

  var at = from
  loop {
    window = text[at..at + 64]
    found = masks.bitmask_x64(k => {
      (window[k] == stop) | (window[k] == '"') | (window[k] == '\r') | (window[k] == '\n')
    })

    if found != 0 { return at + found.trailing_zeros() }
    at += 64
  }
}
