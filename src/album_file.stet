// The album as it's saved: a CSV file with a line for each picture.
import csv
import ./frames
import ./picture { Picture }
import ./wedding { Wedding }

const column_names: List<Text> = ["id", "chapter"]
const header: Text = column_names.join(",")

// The header is longest as a spreadsheet leaves it, with a byte-order mark and CR LF.
pub const most_header_bytes = "\u{feff}{header}\r\n".size

// `start` needn't be more than a file's first `most_header_bytes`.
pub fn has_header(start: [u8]) -> Bool { start.utf8_lossy().lines().first() == header }

pub fn render(wedding: Wedding, pictures: [Picture]) -> Text {
  // Read as CSV, the text has just these cells, whatever is in them.
  claim csv.is_written_table(result, rows_of(wedding, pictures), ',', for_people: false)

  // A writer for spreadsheets would alter an id such as 007, which then wouldn't read back.
  var writer = csv.Writer.for_programs(',', line_ending: :lf)
  rows = rows_of(wedding, pictures)
  for at, row in rows {
    spec before = writer.pending_text()
    writer.write_row(row)
    proof csv.written_table_grows(writer.pending_text(), before, rows, at, writer)
  }

  writer.take_text()
}

fn rows_of(wedding: Wedding, pictures: [Picture]) -> List<List<Text>> {
  claim result.size == pictures.size + 1 and result[0] == ["id", "chapter"]
  claim every at, picture in pictures {
    chapter = wedding.plan.chapters[wedding.standings[picture.frame].chapter]
    result[at + 1].size == 2
      and result[at + 1][0] == wedding.frames.id(picture.frame)
      and result[at + 1][1] == chapter.name
  }

  var rows: List<List<Text>> = [column_names]
  for picture in pictures {
    chapter = wedding.plan.chapters[wedding.standings[picture.frame].chapter]
    rows.push([wedding.frames.id(picture.frame), chapter.name])
  }

  rows
}

data Listed { id: Text }
Listed is csv.Csv

// Returns the ids that the file lists, in its order.
pub fn parse(text: Str) -> List<Text> {
  var reader = frames.reader_of<Listed>(text), ids = List<Text>()
  while frames.next_row<Listed>(edit reader) is some(row) {
    frames.check_id(row.id, reader.line)
    ids.push(row.id)
  }

  ids
}
