// The album as it's printed.
import printf
import unicode
import ./clock
import ./selection { Picture }
import ./unmet { Unmet }
import ./wedding { Wedding }

table Column | alignment: unicode.Align {
  chapter    | :left
  time       | :left
  frame      | :left
  stars      | :right
  turn       | :right
  novelty    | :right
  gain       | :right
  note       | :left
}

pub fn render(wedding: Wedding, pictures: [Picture], unmet: [Unmet]) -> Text {
  var rows: List<List<Text>> = [Column.all.map(column => "{column.name}")]
  for picture in pictures {
    rows.push(Column.all.map(column => cell(column, wedding, picture)))
  }

  var text = "{pictures.size.with_noun("picture", "pictures")} from "
    + "{wedding.frames.size.with_noun("frame", "frames")}\n\n"
    + unicode.format_table(rows, Column.all.map(column => column.alignment))
  text.add(if unmet.is_empty() { "\nEvery request was met.\n" } else { "\nUnmet requests:\n" })
  for request in unmet {
    text.add("- {printf.replace_control_chars(request.explanation(wedding))}\n")
  }

  text
}

fn cell(column: Column, wedding: Wedding, picture: Picture) -> Text {
  frame = wedding.frames[picture.frame]
  standing = wedding.standings[picture.frame]
  match column {
    :chapter => wedding.plan.chapters[standing.chapter].name
    :time => clock.time_of_day(frame.taken)
    :frame => frame.id
    :stars => frame.rating.to_fixed(1)
    :turn => "{picture.turn}"
    :novelty => "{(picture.novelty * 100.0).to_fixed(0)}%"
    :gain => picture.gain.to_fixed(2)
    :note => if standing.verdict is :favorite { "favorite" } else { "" }
  }
}
