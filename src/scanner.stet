// Reads the rows of a frames file straight into a batch.
//
// It takes files whose rows are each on one line, with no quote inside a cell. For any other file,
// and for any mistake, it fails with `Unusual`. Then frames.stet, which defines the format, reads
// the file or says what's wrong with it.
import csv
import masks
import ./batch { Batch }
import ./catalog { Catalog }
import ./cells { Calendar }
import ./frames { Rating, column_name }
import ./roster { Roster }

pub data Unusual {}

pub type Column = id | time | rating | guests | colors | ignored

// The line includes its ending.
pub fn columns_of(first_line: [u8]) -> List<Column> {
  header = first_line.utf8() else fail Unusual {}
  names = (csv.named_reader(header, ',') catch _ { fail Unusual {} }).names
  columns = names.map(name => Column.from_name(column_name(name)) else :ignored)
  for wanted in Column.all {
    if wanted is :ignored { continue }
    if columns.count(column => column == wanted) != 1 { fail Unusual {} }
  }

  columns
}

pub fn join(take batches: List<Batch>) -> Catalog {
  claim if succeeds { result.size == (old batches).sum(batch => batch.rows.size) }

  batches.retain(batch => not batch.rows.is_empty())
  if batches.any(batch => batch.channel_count != batches[0].channel_count) { fail Unusual {} }
  Catalog.new(batches)
}

pub type Scanner {
  columns: [Column],
  batch: Batch = Batch.new(),
  calendar: Calendar = Calendar.new(),
  roster: Roster = Roster.new(),
}

pub fn Scanner.new(columns: [Column], file_bytes: Size) -> Scanner {
  claim result.row_count() == 0

  var scanner = Scanner { columns }
  scanner.batch.reserve_for(file_bytes)
  scanner
}

pub spec fn Scanner.row_count(self) -> Int { @batch.rows.size }

pub fn Scanner.into_batch(take self) -> Batch {
  claim result.rows.size == (old self).row_count()

  @batch.guest_numbers = @roster.numbers
  take @batch
}

pub spec fn begins_line(text: [u8], at: Int) -> Bool { at == 0 or text.get(at - 1) == '\n' }

// A row is a line that isn't blank.
pub spec fn begins_row(text: [u8], at: Int) -> Bool {
  begins_line(text, at)
    and text.get(at) is some(first)
    and first != '\n'
    and not (first == '\r' and text.get(at + 1) == '\n')
}

// How many rows begin in `start..end`.
pub spec fn rows_in(text: [u8], start: Int, end: Int) -> Int {
  range_list(start, max(start, end)).count(at => begins_row(text, at))
}

// Reads the rows that begin in `start..limit`. Each has to end, with a margin after it.
pub simd fn Scanner.read_rows(edit self, text: [u8], start: Size, limit: Size) {
  proved require start >= limit or begins_line(text, start)
  claim if succeeds {
    @row_count() == (old self).row_count() + rows_in(text, start, limit)
  }

  var at = start
  while at < limit {
    invariant at >= start and (start >= limit or begins_line(text, at))
    invariant @row_count() == (old self).row_count() + rows_in(text, start, min(at, limit))

    next = line_ending_at(text, at) else @read_row(text, at)
    prove every inside in at + 1..next { not begins_row(text, inside) }
    prove rows_in(text, at + 1, min(next, limit)) == 0
    prove rows_in(text, start, min(next, limit))
      == rows_in(text, start, at) + Int(begins_row(text, at))
    at = next
  }
}

spec fn has_no_line_break(text: [u8], start: Int, end: Int) -> Bool {
  every at in start..end { text.get(at) != '\n' }
}

// Returns where the next row begins.
inline fn Scanner.read_row(edit self, text: [u8], row_start: Size) -> Size {
  // It takes exactly one line.
  claim if succeeds {
    @row_count() == (old self).row_count() + 1
      and result > row_start
      and begins_line(text, result)
      and has_no_line_break(text, row_start, result - 1)
  }

  var id = text[..0], taken = Moment.epoch(), rating: Rating = 0.0, at = row_start
  colors_before = @batch.colors.size
  for position, column in @columns {
    if position > 0 {
      if text[at] != ',' { fail Unusual {} }
      at += 1
    }

    (start, end, next) = cell_at(text, at)
    at = next
    match column {
      :id => {
        if start == end or not is_text(text, start, end) { fail Unusual {} }
        id = text[start..end]
      }
      :time => taken = @calendar.read_time(text, start, end) else fail Unusual {}
      :rating => rating = cells.read_rating(text[start..end]) else fail Unusual {}
      :guests => if not @roster.read_guests(text, start, end, edit @batch) { fail Unusual {} }
      :colors => if not cells.read_colors(text, start, end, edit @batch.colors) { fail Unusual {} }
      :ignored => if not is_text(text, start, end) { fail Unusual {} }
    }
  }

  channel_count = @batch.colors.size - colors_before
  if @batch.rows.is_empty() { @batch.channel_count = channel_count }
  if channel_count != @batch.channel_count or channel_count == 0 { fail Unusual {} }
  @batch.end_row(id, taken, rating)
  line_ending_at(text, at) else fail Unusual {}
}

inline fn is_text(text: [u8], start: Size, end: Size) -> Bool {
  proved require start <= end <= text.size
  claim result == is_utf8(text[start..end])

  window = text[start..start + 64]
  ascii_size = masks.bitmask_x64(k => window[k] >= 0x80).trailing_zeros()
  ascii_size >= end - start or text[start..end].utf8() is not none
}

// If a line ending begins there, returns where it ends.
inline fn line_ending_at(text: [u8], at: Size) -> Size? {
  if text[at] == '\n' { return at + 1 }
  if text[at] == '\r' and text[at + 1] == '\n' { at + 2 } else { none }
}

// Returns where the cell's contents start and end, without quotes or spaces, and where it ends.
inline fn cell_at(text: [u8], at: Size) -> (Size, Size, Size) {
  claim if succeeds { at <= result.0 <= result.1 <= result.2 <= text.size }
  claim if succeeds { has_no_line_break(text, at, result.2) }

  var start = at, end = find_stop(text, at, ',')
  var next = end
  if end == at and text[at] == '"' {
    (start, end) = (at + 1, find_stop(text, at + 1, '"'))
    if text[end] != '"' { fail Unusual {} }
    next = end + 1
  }

  while text[start] is ' ' | '\t' and start < end { start += 1 }
  while start < end and text[end - 1] is ' ' | '\t' { end -= 1 }
  (start, end, next)
}

spec fn is_stop(byte: u8, stop: u8) -> Bool { byte == stop or byte is '"' | '\r' | '\n' }

// Finds the next quote, line ending or `stop`.
inline fn find_stop(text: [u8], from: Size, stop: u8) -> Size {
  claim from <= result < text.size and is_stop(text[result], stop)
  claim every at in from..result { not is_stop(text[at], stop) }

  var at = from
  loop {
    window = text[at..at + 64]
    found = masks.bitmask_x64(k => {
      (window[k] == stop) | (window[k] == '"') | (window[k] == '\r') | (window[k] == '\n')
    })

    if found != 0 { return at + found.trailing_zeros() }
    at += 64
  }
}
