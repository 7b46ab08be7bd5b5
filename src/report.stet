// The album as it's printed.
import printf
import unicode
import ./album { Album }
import ./alternates { Alternate }
import ./changes { Change, Changes }
import ./clock
import ./picture { Picture }
import ./unmet { Unmet }
import ./wedding { Wedding }

table Column | alignment: unicode.Align {
  chapter    | :left
  time       | :left
  frame      | :left
  stars      | :right
  turn       | :right
  novelty    | :right
  gain       | :right
  note       | :left
  alternates | :left
}

pub fn render(wedding: Wedding, album: Album) -> Text {
  heading(wedding, album)
    + lined_up(rows_of(wedding, album))
    + list_of_changes(wedding, album)
    + ending(wedding, album)
}

fn heading(wedding: Wedding, album: Album) -> Text {
  "{album.pictures.size.with_noun("picture", "pictures")} from "
    + "{wedding.frames.size.with_noun("frame", "frames")}\n\n"
}

fn lined_up(rows: [List<Text>]) -> Text {
  unicode.format_table(rows, Column.all.map(column => column.alignment))
}

fn list_of_changes(wedding: Wedding, album: Album) -> Text {
  // Each change has a line, below the counts.
  claim if album.changes is some(found) {
    result
      == line_of_counts(found).bytes
        + found.list.flat_map(change => line_for_change(change, wedding).bytes)
  } else {
    result.is_empty()
  }

  changes = album.changes else return ""
  var text = line_of_counts(changes)
  for change in changes.list { text.add(line_for_change(change, wedding)) }
  text
}

fn line_of_counts(changes: Changes) -> Text {
  "\nChanges: {changes.kept} kept, {changes.left} out, {changes.entered} in\n"
}

fn line_for_change(change: Change, wedding: Wedding) -> Text {
  "- {printf.replace_control_chars(change.explanation(wedding))}\n"
}

fn ending(wedding: Wedding, album: Album) -> Text {
  // Each unmet request has a line.
  claim result
    == if album.unmet.is_empty() {
      "\nEvery request was met.\n".bytes
    } else {
      "\nUnmet requests:\n".bytes
        + album.unmet.flat_map(request => line_for(request, wedding).bytes)
    }

  if album.unmet.is_empty() { return "\nEvery request was met.\n" }
  var text = "\nUnmet requests:\n"
  for request in album.unmet { text.add(line_for(request, wedding)) }
  text
}

fn line_for(request: Unmet, wedding: Wedding) -> Text {
  "- {printf.replace_control_chars(request.explanation(wedding))}\n"
}

fn rows_of(wedding: Wedding, album: Album) -> List<List<Text>> {
  // Below the columns' names, each picture has one row, in the album's order.
  claim result.size == album.pictures.size + 1
  claim every column: Column { result[0].get(Int(column)) == column.name }
  claim every at, picture in album.pictures {
    (row, frame) = (result[at + 1], picture.frame)
    row.size == Column.all.size
      and row[Int(Column.frame)] == wedding.frames.id(frame)
      and row[Int(Column.time)] == clock.time_of_day(wedding.frames.taken(frame))
      and row[Int(Column.chapter)] == wedding.plan.chapters[wedding.standings[frame].chapter].name
      and (row[Int(Column.note)] == "favorite")
        == wedding.plan.favorites.has(wedding.frames.id(frame))
      and row[Int(Column.alternates)] == listed(offered_for(frame, album.alternates), wedding)
  }

  var rows: List<List<Text>> = [Column.all.map(column => "{column.name}")]
  offers = offers_by_picture(album.alternates)
  for picture in album.pictures {
    alternates = listed(offers.get(picture.frame) else [], wedding)
    rows.push(Column.all.map(column => cell(column, wedding, picture, alternates)))
  }

  rows
}

spec fn offered_for(picture: Int, alternates: [Alternate]) -> [Size] {
  alternates
    .filter(alternate => alternate.stands_in_for == picture)
    .map(alternate => alternate.frame)
}

fn offers_by_picture(alternates: [Alternate]) -> Map<Size, List<Size>> {
  claim every picture: Size {
    (result.get(picture) else []) == offered_for(picture, alternates)
  }

  var offers = Map<Size, List<Size>>()
  for at, alternate in alternates {
    invariant every picture: Size {
      (offers.get(picture) else []) == offered_for(picture, alternates[..at])
    }

    offers.get_or_insert(alternate.stands_in_for, []).push(alternate.frame)
  }

  offers
}

fn listed(frames: [Size], wedding: Wedding) -> Text {
  frames.map(frame => wedding.frames.id(frame)).join(", ")
}

fn cell(column: Column, wedding: Wedding, picture: Picture, alternates: Str) -> Text {
  standing = wedding.standings[picture.frame]
  match column {
    :chapter => wedding.plan.chapters[standing.chapter].name
    :time => clock.time_of_day(wedding.frames.taken(picture.frame))
    :frame => wedding.frames.id(picture.frame)
    :stars => wedding.frames.rating(picture.frame).to_fixed(1)
    :turn => "{picture.turn}"
    :novelty => "{(picture.novelty * 100.0).to_fixed(0)}%"
    :gain => picture.gain.to_fixed(2)
    :note => if standing.verdict is :favorite { "favorite" } else { "" }
    :alternates => alternates
  }
}
