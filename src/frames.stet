// The frames that the studio shot, and the CSV file that lists them.
import codec
import csv
import unicode
import ./clock

pub type Rating = F64 where 0.0 <= it <= 5.0, "must be from 0 to 5"

pub data Frame {
  id: Text,
  taken: Moment,
  rating: Rating,
  guests: List<Text>,  // Each guest is here once, by the `guest_key` of their name.
  colors: List<u8>,    // The red, green and blue of each color in the summary.
}

// A mistake in an input file, in words for the person who has to mend it.
pub data BadInput { message: Text }

data Row { id: Text, time: Text, rating: Rating, guests: Text, colors: Text }
Row is csv.Csv

// The first line's cells are trimmed as the others are.
pub fn column_name(cell: Str) -> Str { cell.trim_chars(padding) }

const padding = ascii_set(" \t")

// Two spellings of a name are the same guest if they have the same key.
pub fn guest_key(name: Str) -> Text { unicode.name_key(name) }

pub spec fn have_same_color_count(frames: [Frame]) -> Bool {
  every frame in frames { frame.colors.size == frames[0].colors.size }
}

// Returns the frames in the file's order.
pub fn parse(text: Str) -> List<Frame> {
  claim if succeeds { have_same_color_count(result) }

  var reader = reader_of<Row>(text), frames = List<Frame>()
  while next_row<Row>(edit reader) is some(row) {
    frame = to_frame(row, reader.line)
    if frames.first() is some(first) and first.colors.size != frame.colors.size {
      fail bad_line(reader.line, "every frame needs as many colors as the first")
    }

    frames.push(frame)
  }

  frames
}

// Reads the first line, which needs a column for each of R's fields.
pub fn reader_of<R: csv.Csv>(text: Str) -> csv.Reader {
  reader = csv.named_reader(text, ',') catch e { fail BadInput { message: "{e}" } }
  for column in csv.column_names<R>() {
    if not reader.names.any(name => column_name(name) == column) {
      fail bad_line(1, "there's no column called {column}")
    }
  }

  reader
}

pub fn next_row<R: csv.Csv + Owned>(edit reader: csv.Reader) -> R? {
  {
    if not reader.next() { return none }
    some(reader.decode<R>(csv.RecordOptions { trim_cells: true }))
  } catch e {
    fail BadInput { message: "{e}" }
  }
}

pub fn check_id(id: Str, line: Int) {
  if id.is_empty() { fail bad_line(line, "the id is blank") }
}

fn to_frame(take row: Row, line: Int) -> Frame {
  check_id(row.id, line)
  taken = clock.parse(row.time) else fail bad_line(line, "expected a time like {clock.example}")
  colors = parse_colors(row.colors) else fail bad_line(line, "expected colors like e8d9c0 4a5d23")
  Frame { id: row.id, taken, rating: row.rating, guests: parse_guests(row.guests), colors }
}

fn bad_line(line: Int, message: Str) -> BadInput { BadInput { message: "line {line}: {message}" } }

pub fn parse_guests(cell: Str) -> List<Text> {
  var guests = List<Text>()
  for name in cell.split(';') {
    key = guest_key(name)
    if not key.is_empty() { guests.push(key) }
  }

  guests.sort()
  guests.dedup()
  guests
}

pub fn parse_colors(cell: Str) -> List<u8>? {
  var channels = List<u8>()
  for word in cell.words() {
    color = try codec.from_hex(word.trim_prefix("#"))
    if color.size != 3 { return none }
    channels.extend(color)
  }

  if channels.is_empty() { none } else { channels }
}
