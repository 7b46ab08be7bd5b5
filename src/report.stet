// The album as it's printed.
import printf
import unicode
import ./album { Album }
import ./clock
import ./selection { Picture }
import ./wedding { Wedding }

table Column | alignment: unicode.Align {
  chapter    | :left
  time       | :left
  frame      | :left
  stars      | :right
  turn       | :right
  novelty    | :right
  gain       | :right
  note       | :left
  alternates | :left
}

pub fn render(wedding: Wedding, album: Album) -> Text {
  var rows: List<List<Text>> = [Column.all.map(column => "{column.name}")]
  for picture in album.pictures {
    rows.push(Column.all.map(column => cell(column, wedding, album, picture)))
  }

  var text = "{album.pictures.size.with_noun("picture", "pictures")} from "
    + "{wedding.frames.size.with_noun("frame", "frames")}\n\n"
    + unicode.format_table(rows, Column.all.map(column => column.alignment))
  text.add(
    if album.unmet.is_empty() { "\nEvery request was met.\n" } else { "\nUnmet requests:\n" }
  )
  for request in album.unmet {
    text.add("- {printf.replace_control_chars(request.explanation(wedding))}\n")
  }

  text
}

fn cell(column: Column, wedding: Wedding, album: Album, picture: Picture) -> Text {
  standing = wedding.standings[picture.frame]
  match column {
    :chapter => wedding.plan.chapters[standing.chapter].name
    :time => clock.time_of_day(wedding.frames.taken(picture.frame))
    :frame => wedding.frames.id(picture.frame)
    :stars => wedding.frames.rating(picture.frame).to_fixed(1)
    :turn => "{picture.turn}"
    :novelty => "{(picture.novelty * 100.0).to_fixed(0)}%"
    :gain => picture.gain.to_fixed(2)
    :note => if standing.verdict is :favorite { "favorite" } else { "" }
    :alternates => album.alternates
      .filter(alternate => alternate.stands_in_for == picture.frame)
      .map(alternate => wedding.frames.id(alternate.frame))
      .join(", ")
  }
}
