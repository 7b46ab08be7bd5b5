// A model of the printed page, which is compared word for word with the real one.
import codec
import time
import server/scenarios
import ../frames { Frame, Rating }
import ../main { run_album, with_tool }
import ../plan { Plan }
import ../reference
import ../samples
import ./fixtures { json_list }

test "from the files to the page, it's the reference's album" (seed: u64, count: u8)
    with scenarios {
  expect_reference_page(seed, count, none)
}

test "with a minimum, the page is the reference's too" (seed: u64, count: u8) with scenarios {
  expect_reference_page(seed, count, samples.some_minimum(seed))
}

fn expect_reference_page(seed: u64, count: u8, min_stars: Rating?) {
  wedding = samples.random_wedding(seed, samples.guest_names)
  (shot, planned) = (samples.unpacked(wedding.frames).reversed(), wedding.plan)
  lines = reference.album(shot, planned, 3.0, count % 4, min_stars: min_stars else 0.0)
  pictures = lines.filter_map(line => shot.first_where(frame => frame.id == line.id))
  complaints = expected_complaints(shot, pictures, planned, min_stars else 0.0)
  option = if min_stars is some(stars) { " --min-stars {stars}" } else { "" }
  with_tool(() => {
    outcome = run_album(
      "--star-weight 3 --alternates {count % 4}{option}",
      shot: csv_of(shot),
      planned: json_of(planned),
    )
    printed = outcome.stdout.lines().map(line => line.words().list().join(" "))
    expect printed[0]
      == "{lines.size.with_noun("picture", "pictures")} from {shot.size.with_noun("frame", "frames")}"
    for at, line in lines {
      expect printed[3 + at] == expected_row(line, pictures[at], planned).trim()
    }

    verdict = if complaints.is_empty() { "Every request was met." } else { "Unmet requests:" }
    expect printed[3 + lines.size..].join("\n")
      == (["", verdict].map(line => copy line) + complaints).join("\n")
    expect outcome.exit_code == Int(not complaints.is_empty())
  })
}

fn expected_row(line: reference.Line, frame: Frame, planned: Plan) -> Text {
  "{planned.chapters[chapter_of(frame, planned)].name} {camera_time(frame.taken)[11..19]} {line.id} "
    + "{frame.rating.to_fixed(1)} {line.turn} {(line.novelty * 100.0).to_fixed(0)}% {line.gain.to_fixed(2)} "
    + "{if planned.favorites.has(line.id) { "favorite " } else { "" }}{line.alternates.join(", ")}"
}

fn expected_complaints(
  shot: [Frame],
  pictures: [Frame],
  planned: Plan,
  min_stars: F64,
) -> List<Text> {
  var lines = List<Text>()
  for at, chapter in planned.chapters {
    size = pictures.count(frame => chapter_of(frame, planned) == at)
    own = shot.filter(frame => chapter_of(frame, planned) == at)
    rejected = own.count(frame => planned.rejections.has(frame.id))
    weak = own.count(
      frame => frame.rating < min_stars
        and not planned.rejections.has(frame.id)
        and not pictures.has(frame)
    )
    if size < chapter.pictures {
      lines.push(
        "- {chapter.name} is {chapter.pictures - size} short of {chapter.pictures}: it has "
          + own.size.with_noun("frame", "frames")
          + match (rejected, weak) {
            (0, 0) => ""
            (_, 0) => ", with {rejected} rejected"
            (0, _) => ", with {weak} below the minimum"
            else => ", with {rejected} rejected and {weak} below the minimum"
          }
      )
    } else if size > chapter.pictures {
      lines.push(
        "- {chapter.name} is {size - chapter.pictures} over its limit of {chapter.pictures}: it has "
          + size.with_noun("favorite", "favorites")
      )
    }
  }

  for key, name in planned.guests {
    if pictures.any(frame => frame.guests.has(key)) { continue }
    tagged = shot.filter(frame => frame.guests.has(key))
    unrejected = tagged.filter(frame => not planned.rejections.has(frame.id))
    usable = unrejected.filter(frame => frame.rating >= min_stars)
    reason = if tagged.is_empty() {
      "no frame has that tag"
    } else if unrejected.is_empty() {
      "every frame with that tag was rejected"
    } else if usable.is_empty() {
      "every frame with that tag is rejected or below the minimum"
    } else if usable.all(frame => planned.chapters[chapter_of(frame, planned)].pictures == 0) {
      "every chapter with a usable frame has a limit of 0"
    } else {
      "favorites and other guests left no room in the chapters with a usable frame"
    }

    lines.push("- {name.upper_ascii()} isn't in the album: {reason}")
  }

  lines
}

fn chapter_of(frame: Frame, planned: Plan) -> Int {
  planned.chapters.count(chapter => chapter.starts <= frame.taken) - 1
}

fn csv_of(shot: [Frame]) -> Text {
  "id,time,rating,guests,colors\n"
    + shot
      .map(frame => {
        colors = frame.colors.chunks(3).map(color => codec.hex(color)).join(" ")
        "{frame.id},{camera_time(frame.taken)},{frame.rating},{frame.guests.join(";")},{colors}\n"
      })
      .join("")
}

fn json_of(planned: Plan) -> Text {
  chapters = planned.chapters.map(chapter => {
    "\{\"name\": \"{chapter.name}\", \"starts\": \"{camera_time(chapter.starts)}\", "
      + "\"pictures\": {chapter.pictures}}"
  })

  "\{\"chapters\": [{chapters.join(",")}], \"favorites\": {json_list(planned.favorites.keys())}, "
    + "\"rejections\": {json_list(planned.rejections.keys())}, "
    + "\"guests\": {json_list(planned.guests.values().map(name => name.upper_ascii()))}}"
}

fn camera_time(moment: Moment) -> Text { time.format(moment).trim_suffix("Z") }
