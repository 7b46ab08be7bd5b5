import ./samples

const vows = `{"name": "Vows", "starts": "2026-06-20 10:00:00", "pictures": 2}`

fn refusal(members: Str) -> Text {
  _ = parse("\{{members}}") catch e { return e.message }
  "accepted"
}

test "a plan has chapters, and may have favorites and rejections" {
  chapters: List<Chapter> = [Chapter { name: "Vows", starts: samples.at_second(0), pictures: 2 }]
  expect parse(`{"chapters": [` + vows + `]}`) == Plan { chapters }
  expect parse(`{"chapters": [` + vows + `], "favorites": ["a", "a"], "rejections": ["b"]}`)
    == Plan { chapters, favorites: Set.of(["a"]), rejections: Set.of(["b"]) }
}

test "a misspelled or repeated list is refused, and not ignored" {
  expect refusal(`"chapters": [` + vows + `], "rejected": ["b"]`)
    == "line 1: the name at column 82 isn't allowed here"
  expect refusal(`"chapters": [` + vows + `], "rejections": ["b"], "rejections": []`)
    .contains("rejections")
}

test "chapters need times that are in order, and counts that aren't negative" {
  expect refusal(`"chapters": []`) == "an album needs at least one chapter"
  expect refusal("\"chapters\": [{vows}, {vows.replace("Vows", "Cake")}]")
    == "Cake has to start after Vows"
  expect refusal("\"chapters\": [{vows.replace("10:00:00", "ten")}]")
    == "Vows has to start at a time like 2026-06-20 14:03:22"
  expect refusal("\"chapters\": [{vows.replace(": 2", ": -2")}]").contains("pictures")
}

test "a guest who is listed twice is one request" {
  expect parse(`{"chapters": [` + vows + `], "guests": ["gran", "Gran"]}`).guests.keys() == ["gran"]
}

test "a requested name has the key that it would have as a tag" {
  expect parse(`{"chapters": [` + vows + `], "guests": [" ZOË "]}`).guests.keys() == ["zoë"]
}
