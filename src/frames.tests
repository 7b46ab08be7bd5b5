const header = "id,time,rating,guests,colors\n"

fn refusal(text: Str) -> Text? {
  _ = parse(text) catch e { return e.message }
  none
}

test "a row becomes a frame" {
  expect parse("{header}a1, 1970-01-01 00:01:00 ,4.5,Ben;Ana,#FF0001 020304\n") == [
    Frame {
      id: "a1",
      taken: Moment.from_seconds(60),
      rating: 4.5,
      guests: ["ana", "ben"],
      colors: [255, 0, 1, 2, 3, 4],
    },
  ]
}

test "columns may come in any order, among others" {
  expect parse("colors,lens,guests,rating,time,id\r\n000000,35mm,,3,{clock.example},a\r\n")
    == parse("{header}a,{clock.example},3,,000000")
}

test "there may be a space after each comma, in the first line too" {
  expect parse("id, time, rating, guests, colors\na, {clock.example}, 3, Ana, 000000\n")
    == parse("{header}a,{clock.example},3,Ana,000000")
}

test "a guest counts once, however the name is typed" {
  expect parse_guests("Zoë; ZOË ;;zoe\u{308}") == ["zoë"]
  expect parse_guests("").is_empty()
}

test "a rating is from 0 to 5" {
  rating = each("-1", "5.1", "NaN", "inf", "good", "")
  expect refusal("{header}a,{clock.example},{rating},,000000") is some(message)
    and message.contains("line 2")
    and message.contains("rating")
}

test "a color has six hex digits" {
  colors = each("", "fff", "ffff", "00000g", "00000000")
  expect refusal("{header}a,{clock.example},3,,{colors}")
    == "line 2: expected colors like e8d9c0 4a5d23"
}

test "other mistakes are named with their line" {
  expect refusal("") == "line 1: there's no column called id"
  expect refusal("id,time,rating,colors\n") == "line 1: there's no column called guests"
  expect refusal("{header} ,{clock.example},3,,000000") == "line 2: the id is blank"
  expect refusal("{header}a,noon,3,,000000") == "line 2: expected a time like {clock.example}"
  expect refusal("{header}a,{clock.example},3,,000000\nb,{clock.example},3,,000000 ffffff")
    == "line 3: every frame needs as many colors as the first"
}
