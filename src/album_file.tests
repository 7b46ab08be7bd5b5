import ./clock
import ./plan { Plan }
import ./samples
import ./selection

fn refusal(text: Str) -> Text? {
  _ = parse(text) catch e { return e.message }
  none
}

test "a file needs only an id column, and may list nothing" {
  expect parse("\u{feff}page, id\r\n4, b \r\n\r\n1,\"a\"") == ["b", "a"]
  expect parse(each("id", "id\n", "id,chapter\n\n")).is_empty()
}

test "mistakes are refused as in the frames' file" {
  expect refusal(each("", "a\nb\n")) == "line 1: there's no column called id"
  expect refusal("id,chapter\na,Vows\n ,Vows\n") == "line 3: the id is blank"
  expect refusal(each("id,id\na,b\n", "id, id\na,b\n", "id,page,page\na,1,2\n", "id\na,b\n"))
    is not none
}

// The ids go through the frames' reader first, as they do in the program.
fn expect_round_trip(ids: [Text], chapter: Str) {
  var text = "id,time,rating,guests,colors\n", seen = Set<Text>.of([""])
  for id in ids {
    // It would be refused as blank or a repeat.
    if not seen.add(frames.column_name(id)) { continue }
    text.add("\"{id.replace(`"`, `""`)}\",{clock.example},3,,000000\n")
  }

  plan = Plan { chapters: [samples.chapter(chapter, 0, ids.size)] }
  wedding = samples.wedding(frames.parse(text), plan)
  pictures = selection.select(wedding, 2.0).pictures
  expect pictures.size == seen.size - 1
  expect parse(render(wedding, pictures))
    == pictures.map(picture => copy wedding.frames.id(picture.frame))
}

const awkward: List<Text> = [
  "",
  "a",
  "id",
  ",",
  "\"",
  "\n",
  "\r",
  "\r\n",
  " ",
  "\t",
  "\u{0}",
  "\u{feff}",
  "\u{a0}",
  "\u{200e}",
  "=",
  "'",
  "007",
  "#",
  `\.`,
  "null",
]

test "ids that mean something in CSV or to a spreadsheet read back" {
  ids = awkward.flat_map(first => awkward.map(second => first + second))
  expect_round_trip(ids, each("", "a,\"b\"\r\nc,d"))
}

test "any ids read back, in a chapter of any name" (ids: List<Text>, chapter: Text) {
  expect_round_trip(ids, chapter)
}
