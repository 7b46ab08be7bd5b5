import random
import system { FakeDisk }
import ./frames { Frame }
import ./samples

with Fs, Disk, FileInfo, FileControl = FakeDisk.new()

fn scanned(contents: [u8], pieces: Int, buffer_size: Size) -> List<Frame>? {
  Fs.files["frames.csv"] = contents
  samples.unpacked(read(io.open("frames.csv"), pieces, buffer_size)) catch Unusual(_) { none }
}

fn parsed(file: [u8]) -> List<Frame>? {
  all = frames.parse(try file.utf8()) catch _ { return none }
  all.sorted_by(frame => (frame.taken, frame.id[..]))
}

fn any_cell(text: Str, edit rng: random.Rng) -> Text {
  match rng.below(6) {
    0 => "\"{text} \""
    1 => " {text}\t"
    else => text
  }
}

// Returns a valid file, in one of the many ways that the scanner should be able to read.
fn any_file(edit rng: random.Rng) -> List<u8> {
  var columns: List<Text> = ["id", "time", "rating", "guests", "colors", "lens"]
  rng.shuffle(edit columns)
  ending = if rng.chance(0.5) { "\n" } else { "\r\n" }
  names = columns.map(column => any_cell(column, edit rng))
  var file = "{if rng.chance(0.2) { "\u{feff}" } else { "" }}{names.join(",")}"
  color_count = 1 + rng.below(10)
  for number in 0..rng.below(6) {
    file.add(ending.repeat(1 + rng.below(2)))
    file.add(
      columns
        .map(column => {
          text = match column {
            "id" => "Süd {number}"
            "time" => "2026-06-2{rng.below(2)} 14:03:0{rng.below(3)}.{rng.below(3)}"
            "rating" => "{F64(rng.below(21)) / 4.0}"
            "guests" => rng.sample(samples.guest_names, rng.below(4)).join("; ")
            "colors" => List.filled_by(color_count, _ => rng.below(1 << 24).hex(6)).join(" ")
            else => "é".repeat(rng.below(50))
          }

          if column == "guests" and rng.chance(0.2) { return "\"{text};Lee, Jo\"" }
          any_cell(text, edit rng)
        })
        .join(",")
    )
  }

  if rng.chance(0.5) or not file.has('\n') { file.add(ending) }
  file.into_bytes()
}

test "a usual file gives the same frames, wherever it's cut" (seed: u64) {
  var rng = random.new(seed)
  file = any_file(edit rng)
  expect parsed(file) is not none
  expect scanned(file, 1 + rng.below(20), 1 + rng.below(400)) == parsed(file)
}

test "a piece or a buffer may end at any byte" {
  file = "id,time,rating,guests,colors\na,2026-06-20 14:00:00,1,,000000\r\n\n"
    + "b,2026-06-20 14:00:00,2,Al,ffffff"
  size = each(1..100)
  expect scanned(file, size, 100) == parsed(file) and scanned(file, 2, size) == parsed(file)
}

// It has both line endings, blank lines, quoted cells with commas and a character of two bytes.
const awkward_file = "id,time,rating,guests,colors,note\r\n"
  + "\"a,1\",2026-06-20 14:00:00.5,1.5,\"Lee, Jo;Zoë\",#000000 #111111,\"\"\r\n\r\n\n"
  + "b,2026-06-20T14:00:00,2,zoë,ffffff 123456,x\n"
  + " c ,2026-06-21 09:59:59,\"4.25\",,ABCDEF 00ff00,"

fn scanned_in_two(contents: [u8], cut: Size, buffer_size: Size) -> List<Frame>? {
  Fs.files["frames.csv"] = contents
  file = io.open("frames.csv")
  columns = scanner.columns_of(first_line(file))
  samples.unpacked(
    scanner.join(read_between([0, cut, contents.size], file, columns, buffer_size))
  ) catch Unusual(_) {
    none
  }
}

test "a cut and a buffer's end may fall together in a row, a quoted cell or a CRLF" {
  set_time_limit(120s)
  file = "{awkward_file}{each("", "\n", "\r\n", "\r\n\r\n")}"
  expected = parsed(file) else panic("the file is valid")
  for cut in 0..=file.size {
    for buffer_size in 1..=80 { expect scanned_in_two(file, cut, buffer_size) == expected }
  }
}

test "a cell of two lines that look like rows is never taken for them, wherever it's cut" {
  row = "b,2026-06-20 14:00:00,1,,000000,"
  file = "id,time,rating,guests,colors,note\na,2026-06-20 14:00:00,1,,000000,\"\n{row}\n{row}\"\n"
  expect parsed(file)?.size == 1
  expect scanned_in_two(file, Size(each(0..file.size + 1)), each(1, 16, 200)) is none
}

test "no one byte, changed or added anywhere, makes the readers differ" {
  set_time_limit(120s)
  (at, replaced) = (each(0..awkward_file.size), each(0, 1))
  for byte in 0..256 {
    file = concat([awkward_file.bytes[..at], [u8(byte)], awkward_file.bytes[at + replaced..]])
    if scanned(file, 2, 100) is some(found) { expect found == parsed(file) }
  }
}

test "the first line, and any cell, may be longer than a buffer or a vector" {
  long = "é".repeat(each(31, 32, 33, 241, 242, 600))
  file =
    "id,time,rating,guests,colors,{long}\n{long},2026-06-20 14:00:00,1,\"{long}\",000000,{long}"
  expect parsed(file) is not none and scanned(file, each(1, 5), 64) == parsed(file)
}

test "a damaged file is never read differently" (seed: u64) {
  var rng = random.new(seed), file = any_file(edit rng)
  for _ in 0..=rng.below(2) {
    at = rng.below(file.size)
    if rng.chance(0.5) { file.remove(at) }
    byte = if rng.chance(0.8) { ",,\"\"\r\n; \t"[rng.below(9)] } else { u8(rng.below(256)) }
    if rng.chance(0.8) { file.insert(at, byte) }
  }

  if scanned(file, 1 + rng.below(20), 1 + rng.below(400)) is some(found) {
    expect found == parsed(file)
  }
}

test "these are left to the general reader" {
  row = "a,2026-06-20 14:00:00,1,,000000"
  file = each(
    "id,time,rating,guests,colors\n{row}\r",
    "id,time,rating,guests,colors\n{row}\n{row} 000000\n",
    "id,time,rating,guests,colors, id\n{row},b\n",
    "id,time,rating,guests,colors,note\n{row},\"two\n{row},lines\"\n",
    "\nid,time,rating,guests,colors\n{row}\n",
    "",
  )

  expect scanned(file, each(1, 12), 100) is none
}
