// The album as it's printed.
import printf
import unicode
import ./album { Album }
import ./clock
import ./selection { Picture }
import ./wedding { Wedding }

table Column | alignment: unicode.Align {
  chapter    | :left
  time       | :left
  frame      | :left
  stars      | :right
  turn       | :right
  novelty    | :right
  gain       | :right
  note       | :left
  alternates | :left
}

pub fn render(wedding: Wedding, album: Album) -> Text {
  var rows: List<List<Text>> = [Column.all.map(column => "{column.name}")]
  var alternates = Map<Size, Text>()
  for alternate in album.alternates {
    edit ids = alternates.get_or_insert(alternate.stands_in_for, "")
    if not ids.is_empty() { ids.add(", ") }
    ids.add(wedding.frames.id(alternate.frame))
  }

  for picture in album.pictures {
    rows.push(Column.all.map(column => cell(column, wedding, picture, alternates)))
  }

  var text = "{album.pictures.size.with_noun("picture", "pictures")} from "
    + "{wedding.frames.size.with_noun("frame", "frames")}\n\n"
    + unicode.format_table(rows, Column.all.map(column => column.alignment))
  text.add(
    if album.unmet.is_empty() { "\nEvery request was met.\n" } else { "\nUnmet requests:\n" }
  )
  for request in album.unmet {
    text.add("- {printf.replace_control_chars(request.explanation(wedding))}\n")
  }

  text
}

fn cell(column: Column, wedding: Wedding, picture: Picture, alternates: Map<Size, Text>) -> Text {
  standing = wedding.standings[picture.frame]
  match column {
    :chapter => wedding.plan.chapters[standing.chapter].name
    :time => clock.time_of_day(wedding.frames.taken(picture.frame))
    :frame => wedding.frames.id(picture.frame)
    :stars => wedding.frames.rating(picture.frame).to_fixed(1)
    :turn => "{picture.turn}"
    :novelty => "{(picture.novelty * 100.0).to_fixed(0)}%"
    :gain => picture.gain.to_fixed(2)
    :note => if standing.verdict is :favorite { "favorite" } else { "" }
    :alternates => alternates.get(picture.frame) else ""
  }
}
