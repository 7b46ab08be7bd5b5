// These tests run the real main on a simulated machine.
import codec
import time
import server/scenarios {
  CommandResult, check_all_or_nothing, run_command, start_command, write_file,
}
import ./frames { Frame }
import ./plan { Plan }
import ./reference
import ./samples

const small_csv = """
  id,time,rating,guests,colors
  cake,2026-06-20 19:00:00,4,Ana;Ben,f0e0c0
  kiss1,2026-06-20 14:30:00,4.5,Ana;Ben,c0c0b0
  kiss2,2026-06-20 14:30:01,5,Ana;Ben,c1c0b0
  kiss3,2026-06-20 14:30:02,5,Ana;Ben,c2c0b0
  pews,2026-06-20 14:10:00,3,Gran,604020
  aisle,2026-06-20 14:05:00,1,Ana;Dad,808070
  """

const small_plan = """
  \{
    "chapters": [
      \{"name": "Vows", "starts": "2026-06-20 14:00:00", "pictures": 2},
      \{"name": "Party", "starts": "2026-06-20 18:00:00", "pictures": 1}
    ],
    "favorites": ["cake"],
    "rejections": ["kiss2"]
  }
  """

fn with_tool(scene: fn()) {
  scenarios.run(
    main,
    autostart: false,
    files: [("frames.csv", day_csv), ("plan.json", day_plan())],
    scene,
  )
}

// Writes frames.csv and plan.json, and runs the command on them. Given an earlier album, it writes
// that to album.csv and revises it.
fn run_album(
  options: Str = "",
  shot: [u8] = day_csv,
  planned: [u8] = day_plan(),
  earlier: Str? = none,
) -> CommandResult {
  write_file("frames.csv", shot)
  write_file("plan.json", planned)
  if earlier is some(listed) { write_file("album.csv", listed) }
  revision = if earlier is none { "" } else { "--revise album.csv" }
  run_command("frames.csv plan.json {revision} {options}")
}

fn refused(message: Str) -> CommandResult {
  CommandResult { exit_code: 2, stderr: "album: {message}\n" }
}

// Changes one byte, or with no new byte, cuts the text short there.
fn damaged(text: Str, position: u16, new_byte: u8?) -> List<u8> {
  var contents = copy text.bytes
  index = Int(position) % contents.size
  if new_byte is some(byte) { contents[index] = byte } else { contents.truncate(index) }
  contents
}

test "the album is printed in time order" with scenarios {
  expected = """
    3 pictures from 6 frames

    chapter  time      frame  stars  turn  novelty   gain  note      alternates
    Vows     14:10:00  pews     3.0     3      99%   7.96            aisle
    Vows     14:30:02  kiss3    5.0     2      90%  28.90            kiss1
    Party    19:00:00  cake     4.0     1     100%  16.00  favorite

    Every request was met.

    """
  with_tool(() => {
    expect run_album(shot: small_csv, planned: small_plan) == CommandResult { stdout: expected }
  })
}

fn camera_time(moment: Moment) -> Text { time.format(moment).trim_suffix("Z") }

fn csv_of(shot: [Frame]) -> Text {
  "id,time,rating,guests,colors\n"
    + shot
      .map(frame => {
        colors = frame.colors.chunks(3).map(color => codec.hex(color)).join(" ")
        "{frame.id},{camera_time(frame.taken)},{frame.rating},{frame.guests.join(";")},{colors}\n"
      })
      .join("")
}

fn json_list(items: [Text]) -> Text { "[{items.map(item => "\"{item}\"").join(",")}]" }

fn json_of(planned: Plan) -> Text {
  chapters = planned.chapters.map(chapter => {
    "\{\"name\": \"{chapter.name}\", \"starts\": \"{camera_time(chapter.starts)}\", "
      + "\"pictures\": {chapter.pictures}}"
  })

  "\{\"chapters\": [{chapters.join(",")}], \"favorites\": {json_list(planned.favorites.keys())}, "
    + "\"rejections\": {json_list(planned.rejections.keys())}, "
    + "\"guests\": {json_list(planned.guests.values().map(name => name.upper_ascii()))}}"
}

fn chapter_of(frame: Frame, planned: Plan) -> Int {
  planned.chapters.count(chapter => chapter.starts <= frame.taken) - 1
}

fn expected_row(line: reference.Line, frame: Frame, planned: Plan) -> Text {
  "{planned.chapters[chapter_of(frame, planned)].name} {camera_time(frame.taken)[11..19]} {line.id} "
    + "{frame.rating.to_fixed(1)} {line.turn} {(line.novelty * 100.0).to_fixed(0)}% {line.gain.to_fixed(2)} "
    + "{if planned.favorites.has(line.id) { "favorite " } else { "" }}{line.alternates.join(", ")}"
}

fn expected_complaints(
  shot: [Frame],
  pictures: [Frame],
  planned: Plan,
  min_stars: F64,
) -> List<Text> {
  var lines = List<Text>()
  for at, chapter in planned.chapters {
    size = pictures.count(frame => chapter_of(frame, planned) == at)
    own = shot.filter(frame => chapter_of(frame, planned) == at)
    rejected = own.count(frame => planned.rejections.has(frame.id))
    weak = own.count(
      frame => frame.rating < min_stars
        and not planned.rejections.has(frame.id)
        and not pictures.has(frame)
    )
    if size < chapter.pictures {
      lines.push(
        "- {chapter.name} is {chapter.pictures - size} short of {chapter.pictures}: it has "
          + own.size.with_noun("frame", "frames")
          + match (rejected, weak) {
            (0, 0) => ""
            (_, 0) => ", with {rejected} rejected"
            (0, _) => ", with {weak} below the minimum"
            else => ", with {rejected} rejected and {weak} below the minimum"
          }
      )
    } else if size > chapter.pictures {
      lines.push(
        "- {chapter.name} is {size - chapter.pictures} over its limit of {chapter.pictures}: it has "
          + size.with_noun("favorite", "favorites")
      )
    }
  }

  for key, name in planned.guests {
    if pictures.any(frame => frame.guests.has(key)) { continue }
    tagged = shot.filter(frame => frame.guests.has(key))
    unrejected = tagged.filter(frame => not planned.rejections.has(frame.id))
    usable = unrejected.filter(frame => frame.rating >= min_stars)
    reason = if tagged.is_empty() {
      "no frame has that tag"
    } else if unrejected.is_empty() {
      "every frame with that tag was rejected"
    } else if usable.is_empty() {
      "every frame with that tag is rejected or below the minimum"
    } else if usable.all(frame => planned.chapters[chapter_of(frame, planned)].pictures == 0) {
      "every chapter with a usable frame has a limit of 0"
    } else {
      "favorites and other guests left no room in the chapters with a usable frame"
    }

    lines.push("- {name.upper_ascii()} isn't in the album: {reason}")
  }

  lines
}

fn expect_reference_page(seed: u64, count: u8, min_stars: Rating?) {
  wedding = samples.random_wedding(seed, samples.guest_names)
  (shot, planned) = (samples.unpacked(wedding.frames).reversed(), wedding.plan)
  lines = reference.album(shot, planned, 3.0, count % 4, min_stars: min_stars else 0.0)
  pictures = lines.filter_map(line => shot.first_where(frame => frame.id == line.id))
  complaints = expected_complaints(shot, pictures, planned, min_stars else 0.0)
  option = if min_stars is some(stars) { " --min-stars {stars}" } else { "" }
  with_tool(() => {
    outcome = run_album(
      "--star-weight 3 --alternates {count % 4}{option}",
      shot: csv_of(shot),
      planned: json_of(planned),
    )
    printed = outcome.stdout.lines().map(line => line.words().list().join(" "))
    expect printed[0]
      == "{lines.size.with_noun("picture", "pictures")} from {shot.size.with_noun("frame", "frames")}"
    for at, line in lines {
      expect printed[3 + at] == expected_row(line, pictures[at], planned).trim()
    }

    verdict = if complaints.is_empty() { "Every request was met." } else { "Unmet requests:" }
    expect printed[3 + lines.size..].join("\n")
      == (["", verdict].map(line => copy line) + complaints).join("\n")
    expect outcome.exit_code == Int(not complaints.is_empty())
  })
}

test "from the files to the page, it's the reference's album" (seed: u64, count: u8)
    with scenarios {
  expect_reference_page(seed, count, none)
}

test "with a minimum, the page is the reference's too" (seed: u64, count: u8) with scenarios {
  expect_reference_page(seed, count, samples.some_minimum(seed))
}

test "an unmet request is listed, and the exit code is 1" with scenarios {
  with_tool(() => {
    outcome =
      run_album(shot: small_csv, planned: small_plan.replace(`"pictures": 1`, `"pictures": 3`))
    expect outcome.exit_code == 1
    expect outcome.stdout.ends_with("\nUnmet requests:\n- Party is 2 short of 3: it has 1 frame\n")
  })
}

test "a high star weight prefers quality to variety" with scenarios {
  with_tool(() => {
    outcome = run_album("--star-weight 50", shot: small_csv, planned: small_plan)
    expect not outcome.stdout.contains("14:10:00")
    expect run_album("--star-weight {each("0.5", "NaN")}").exit_code == 2
  })
}

test "names can't send control characters to the terminal" with scenarios {
  with_tool(() => {
    text = small_plan.replace("Party", `\u001b[2J`).replace(`"pictures": 1`, `"pictures": 3`)
    outcome = run_album(shot: small_csv, planned: text)
    expect outcome.exit_code == 1 and not outcome.stdout.contains("\u{1b}")
  })
}

test "bad input is refused, and no album is printed" with scenarios {
  with_tool(() => {
    expect run_command("lost.csv plan.json") == refused("lost.csv: no such file or folder")
    expect run_album(shot: small_csv, planned: `{"chapters": []}`)
      == refused("plan.json: an album needs at least one chapter")
    expect run_album(shot: small_csv, planned: small_plan.replace("kiss2", "cake"))
      == refused("cake is both a favorite and a rejection")
  })
}

test "a file that the scanner leaves is read by the general reader" with scenarios {
  with_tool(() => {
    usual = run_album(shot: small_csv, planned: small_plan)
    expect run_album(shot: small_csv.replace("Gran", "\"Gran\n\""), planned: small_plan) == usual
    expect run_album(shot: small_csv.replace("604020", "6040"), planned: small_plan)
      == refused("frames.csv: line 6: expected colors like e8d9c0 4a5d23")
  })
}

test "a damaged file never crashes the program" (in_plan: Bool, position: u16, new_byte: u8?)
    with scenarios {
  with_tool(() => {
    outcome = if in_plan {
      run_album(shot: small_csv, planned: damaged(small_plan, position, new_byte))
    } else {
      run_album(shot: damaged(small_csv, position, new_byte), planned: small_plan)
    }

    expect outcome.exit_code <= 2 and outcome.stdout.is_empty() == (outcome.exit_code == 2)
  })
}

test "a reader that goes away ends the tool with 141" with scenarios {
  with_tool(() => {
    process = start_command("frames.csv plan.json")
    process.close_output()
    expect process.wait_for_exit(1m) == 141
  })
}

const day_csv = """
  id,time,rating,guests,colors
  vows1,2026-06-20 14:10:00,5,Ana;Ben,e0d0c0
  vows2,2026-06-20 14:10:02,4,Ana;Ben,e2d0c0
  kiss1,2026-06-20 14:30:00,4.5,Ana;Ben,80a060
  kiss2,2026-06-20 14:30:01,4,Ana;Ben,82a060
  pews,2026-06-20 14:45:00,2.5,Gran,403020
  aisle,2026-06-20 14:55:00,3,,c0c0ff
  cake,2026-06-20 19:00:00,4.5,Ana,f0f0f0
  toast,2026-06-20 19:30:00,3,Gran;Ben,a04040
  dance1,2026-06-20 21:00:00,4,Ana;Ben,202080
  dance2,2026-06-20 21:00:03,3.5,Ana;Ben,222084
  """

fn day_plan(requests: Str = "", ceremony: Int = 2, party: Int = 2) -> Text {
  `{"chapters": [{"name": "Ceremony", "starts": "2026-06-20 14:00:00", "pictures": `
    + "{ceremony}"
    + `}, {"name": "Party", "starts": "2026-06-20 18:00:00", "pictures": `
    + "{party}}]"
    + if requests.is_empty() { "}" } else { ", {requests}}" }
}

const first_saved = "id,chapter\nvows1,Ceremony\nkiss1,Ceremony\ncake,Party\ndance1,Party\n"

test "the album is saved as well as printed" with scenarios {
  expected = """
    4 pictures from 10 frames

    chapter   time      frame   stars  turn  novelty   gain  note  alternates
    Ceremony  14:10:00  vows1     5.0     1     100%  32.00        vows2, aisle
    Ceremony  14:30:00  kiss1     4.5     2      95%  21.48        kiss2, pews
    Party     19:00:00  cake      4.5     3      93%  21.11        toast
    Party     21:00:00  dance1    4.0     4      92%  14.71        dance2

    Every request was met.

    """
  with_tool(() => {
    expect run_album("--save album.csv") == CommandResult { stdout: expected }
    expect scenarios.read_file("album.csv") == first_saved
  })
}

test "it's saved with unmet requests, but not on bad input" with scenarios {
  with_tool(() => {
    write_file("album.csv", "before")
    expect run_album("--save album.csv", planned: day_plan(`"favorites": ["kiss9"]`)).exit_code == 2
    expect scenarios.read_file("album.csv") == "before"
    expect run_album("--save album.csv", planned: day_plan(`"guests": ["Aunt Hana"]`)).exit_code
      == 1
    expect scenarios.read_file("album.csv") == first_saved
  })
}

test "saved cells are quoted where they need it, and never altered" with scenarios {
  with_tool(() => {
    shot = day_csv.replace("cake", `"the ""cake"""`).replace("dance1", "=007")
    planned = day_plan(ceremony: 0).replace("Party", "Eat, drink")
    expect run_album("--save album.csv", shot, planned).exit_code == 0
    expect scenarios.read_file("album.csv")
      == "id,chapter\n\"the \"\"cake\"\"\",\"Eat, drink\"\n=007,\"Eat, drink\"\n"
  })
}

test "an album that can't be saved is still printed, and the exit code is 3" with scenarios {
  expected = """
    4 pictures from 10 frames

    chapter   time      frame   stars  turn  novelty   gain  note  alternates
    Ceremony  14:10:00  vows1     5.0     1     100%  32.00
    Ceremony  14:30:00  kiss1     4.5     2      95%  21.48
    Party     19:00:00  cake      4.5     3      93%  21.11
    Party     21:00:00  dance1    4.0     4      92%  14.71

    Every request was met.

    """
  with_tool(() => {
    write_file("taken", "This is a file, so nothing can be saved inside it.\n")
    outcome = run_album("--alternates 0 --save taken/album.csv")
    expect outcome.exit_code == 3 and outcome.stdout == expected
    expect outcome.stderr.contains("taken/album.csv")
  })
}

test "the frames and the plan can't be saved over, however they're named" with scenarios {
  with_tool(() => {
    name = each("frames.csv", "./frames.csv", "plan.json", "./plan.json")
    expect run_album("--save {name}") == refused("{name}: can't save over the frames or the plan")
    expect scenarios.read_file("frames.csv") == day_csv
    expect scenarios.read_file("plan.json") == day_plan()
  })
}

test "a saved file is replaced whole or left untouched, whatever fails" with scenarios {
  with_tool(() => {
    write_file("album.csv", "id\npews\n")
    check_all_or_nothing("frames.csv plan.json --save album.csv")
  })
}

test "an earlier picture has to be a frame, and be listed once" with scenarios {
  with_tool(() => {
    expect run_album("--revise album.csv") == refused("album.csv: no such file or folder")
    expect run_album(earlier: "id\nvows1\nkiss9\n")
      == refused("the earlier picture kiss9 isn't one of the frames")
    expect run_album("--save album.csv", earlier: "id\ncake\nvows1\n cake\n")
      == refused("the earlier picture cake is listed twice")
    expect scenarios.read_file("album.csv") == "id\ncake\nvows1\n cake\n"
  })
}

test "a rejected picture is replaced by another moment, and one file is revised again and again"
    with scenarios {
  second = """
    4 pictures from 10 frames

    chapter   time      frame   stars  turn  novelty   gain  note  alternates
    Ceremony  14:10:00  vows1     5.0     1      95%  30.37        vows2, kiss2
    Ceremony  14:55:00  aisle     3.0     4      95%   7.61        pews
    Party     19:00:00  cake      4.5     2      93%  21.11        toast
    Party     21:00:00  dance1    4.0     3      92%  14.71        dance2

    Changes: 3 kept, 1 out, 1 in
    - out kiss1: rejected
    - in aisle: fills a place

    Every request was met.

    """
  third = """
    4 pictures from 10 frames

    chapter   time      frame   stars  turn  novelty   gain  note  alternates
    Ceremony  14:10:00  vows1     5.0     1     100%  32.00
    Ceremony  14:55:00  aisle     3.0     4      95%   7.62
    Party     19:00:00  cake      4.5     2      94%  21.32
    Party     21:00:00  dance1    4.0     3      95%  15.17

    Changes: 4 kept, 0 out, 0 in

    Every request was met.

    """
  with_tool(() => {
    expect run_album("--save album.csv").exit_code == 0
    planned = day_plan(`"rejections": ["kiss1"]`)
    expect run_album("--revise album.csv --save album.csv", planned: planned)
      == CommandResult { stdout: second }
    expect run_album("--revise album.csv --alternates 0", planned: planned)
      == CommandResult { stdout: third }
  })
}

test "a new favorite takes the place of the earlier picture that then gains least" with scenarios {
  expected = """
    4 pictures from 10 frames

    chapter   time      frame   stars  turn  novelty   gain  note      alternates
    Ceremony  14:10:02  vows2     4.0     1     100%  16.00  favorite
    Ceremony  14:45:00  pews      2.5     4      96%   5.44
    Party     19:30:00  toast     3.0     3      98%   7.81
    Party     21:00:03  dance2    3.5     2      96%  10.83

    Changes: 3 kept, 1 out, 1 in
    - out vows1: no room in Ceremony
    - in vows2: favorite

    Every request was met.

    """
  with_tool(() => {
    planned = day_plan(`"favorites": ["vows2"]`)
    earlier = "page, id\n4, dance2\n1, vows1\n3, toast\n2, pews\n"
    expect run_album("--alternates 0", planned: planned, earlier: earlier)
      == CommandResult { stdout: expected }
  })
}

const first_ids = "id\nvows1\nkiss1\ncake\ndance1\n"

test "a guest takes a rejected picture's place, and is named as in the plan" with scenarios {
  expected = """
    4 pictures from 10 frames

    chapter   time      frame   stars  turn  novelty   gain  note  alternates
    Ceremony  14:10:00  vows1     5.0     2      95%  30.32
    Ceremony  14:45:00  pews      2.5     1      99%   5.62
    Party     19:00:00  cake      4.5     3      93%  21.05
    Party     21:00:00  dance1    4.0     4      91%  14.64

    Changes: 3 kept, 1 out, 1 in
    - out kiss1: rejected
    - in pews: for GRAN

    Every request was met.

    """
  with_tool(() => {
    planned = day_plan(`"rejections": ["kiss1"], "guests": ["GRAN"]`)
    expect run_album("--alternates 0", planned: planned, earlier: first_ids)
      == CommandResult { stdout: expected }
  })
}

test "the changes are all in time order, and come before the unmet requests" with scenarios {
  expected = """
    3 pictures from 10 frames

    chapter   time      frame  stars  turn  novelty   gain  note  alternates
    Ceremony  14:10:00  vows1    5.0     2      99%  31.59
    Party     19:00:00  cake     4.5     3      94%  21.29
    Party     19:30:00  toast    3.0     1     100%   8.00

    Changes: 2 kept, 2 out, 1 in
    - out kiss1: no room in Ceremony
    - in toast: for Gran
    - out dance1: no room in Party

    Unmet requests:
    - Aunt Hana isn't in the album: no frame has that tag

    """
  with_tool(() => {
    planned = day_plan(`"guests": ["Gran", "Aunt Hana"]`, ceremony: 1)
    expect run_album("--alternates 0", planned: planned, earlier: first_ids)
      == CommandResult { exit_code: 1, stdout: expected }
  })
}

test "revising no pictures lists them all as new, each on one safe line" with scenarios {
  with_tool(() => {
    shot = day_csv.replace("cake", "\"ca\n\u{1b}ke\"")
    expect run_album("--alternates 0", shot, day_plan(ceremony: 0), earlier: "id\n").stdout
      .ends_with(
        "\n\nChanges: 0 kept, 0 out, 2 in\n- in ca\u{fffd}\u{fffd}ke: fills a place\n"
          + "- in dance1: fills a place\n\nEvery request was met.\n"
      )
  })
}

test "a damaged album is refused and left as it was, or else revised" (position: u16, new_byte: u8?)
    with scenarios {
  contents = damaged(first_saved, position, new_byte)
  with_tool(() => {
    write_file("album.csv", contents)
    outcome = run_album("--revise album.csv --save album.csv")
    if outcome.exit_code == 2 {
      expect outcome.stdout.is_empty() and scenarios.read_file_bytes("album.csv") == contents
    } else {
      expect outcome.exit_code == 0 and outcome.stdout.contains("\nChanges: ")
    }
  })
}

test "a frame below the minimum isn't an alternate, and one that's exactly at it is"
    with scenarios {
  expected = """
    4 pictures from 10 frames

    chapter   time      frame   stars  turn  novelty   gain  note  alternates
    Ceremony  14:10:00  vows1     5.0     1     100%  32.00        vows2
    Ceremony  14:30:00  kiss1     4.5     2      95%  21.48        kiss2
    Party     19:00:00  cake      4.5     3      93%  21.11
    Party     21:00:00  dance1    4.0     4      92%  14.71

    Every request was met.

    """
  with_tool(() => {
    expect run_album("--min-stars 4") == CommandResult { stdout: expected }
  })
}

test "a minimum that isn't from 0 to 5 is refused by name" with scenarios {
  with_tool(() => {
    minimum = each("5.5", "5.0001", "-1", "-0.1", "NaN", "inf", "three", "3,5", "")
    outcome = run_album("--min-stars {minimum}")
    expect outcome.exit_code == 2 and outcome.stdout.is_empty()
    expect outcome.stderr.lines()[0].contains("--min-stars")
  })
}

test "a minimum of 0 changes nothing, even for a frame with no stars" with scenarios {
  with_tool(() => {
    shot = day_csv.replace(",2.5,", ",0,")
    usual = run_album(shot: shot)
    expect usual.stdout.contains("pews") and run_album("--min-stars 0", shot) == usual
  })
}

test "the minimum goes by the rating as given, and not as printed" with scenarios {
  expected = """
    6 pictures from 10 frames

    chapter   time      frame   stars  turn  novelty   gain  note  alternates
    Ceremony  14:10:00  vows1     5.0     1     100%  32.00        vows2
    Ceremony  14:30:00  kiss1     4.5     2      95%  21.48        kiss2
    Ceremony  14:55:00  aisle     3.3     5      95%   9.37
    Party     19:00:00  cake      4.5     3      93%  21.11
    Party     21:00:00  dance1    4.0     4      92%  14.71
    Party     21:00:03  dance2    3.5     6       6%   0.63

    Every request was met.

    """
  with_tool(() => {
    rated = day_csv.replace("14:55:00,3,", "14:55:00,3.3,").replace("19:30:00,3,", "19:30:00,3.29,")
    expect run_album("--min-stars 3.3", rated, day_plan(ceremony: 3, party: 3))
      == CommandResult { stdout: expected }
  })
}

test "a retake fills a place before a frame that's below the minimum" with scenarios {
  expected = """
    5 pictures from 10 frames

    chapter   time      frame   stars  turn  novelty   gain  note  alternates
    Ceremony  14:10:00  vows1     5.0     1     100%  32.00
    Ceremony  14:10:02  vows2     4.0     5       4%   0.72
    Ceremony  14:30:00  kiss1     4.5     2      95%  21.48
    Party     19:00:00  cake      4.5     3      93%  21.11
    Party     21:00:00  dance1    4.0     4      92%  14.71

    Every request was met.

    """
  with_tool(() => {
    planned = day_plan(ceremony: 3)
    expect run_album("--min-stars 3.5 --alternates 0", planned: planned)
      == CommandResult { stdout: expected }
  })
}

test "a shortfall counts the frames below the minimum, but not those that are rejected too"
    with scenarios {
  expected = """
    5 pictures from 10 frames

    chapter   time      frame   stars  turn  novelty   gain  note  alternates
    Ceremony  14:10:00  vows1     5.0     1     100%  32.00
    Ceremony  14:10:02  vows2     4.0     5       4%   0.72
    Ceremony  14:30:00  kiss1     4.5     2      95%  21.48
    Party     19:00:00  cake      4.5     3      93%  21.11
    Party     21:00:00  dance1    4.0     4      92%  14.71

    Unmet requests:
    - Ceremony is 2 short of 5: it has 6 frames, with 2 rejected and 1 below the minimum
    - Party is 2 short of 4: it has 4 frames, with 2 below the minimum

    """
  with_tool(() => {
    planned = day_plan(`"rejections": ["kiss2", "pews"]`, ceremony: 5, party: 4)
    expect run_album("--min-stars 4 --alternates 0", planned: planned)
      == CommandResult { exit_code: 1, stdout: expected }
  })
}

test "a guest with only rejected and weak frames goes missing" with scenarios {
  expected = """
    4 pictures from 10 frames

    chapter   time      frame   stars  turn  novelty   gain  note  alternates
    Ceremony  14:10:00  vows1     5.0     1     100%  32.00
    Ceremony  14:30:00  kiss1     4.5     2      95%  21.48
    Party     19:00:00  cake      4.5     3      93%  21.11
    Party     21:00:00  dance1    4.0     4      92%  14.71

    Unmet requests:
    - Gran isn't in the album: every frame with that tag is rejected or below the minimum

    """
  with_tool(() => {
    planned = day_plan(`"guests": ["Gran"], "rejections": ["toast"]`)
    expect run_album("--min-stars 3 --alternates 0", planned: planned)
      == CommandResult { exit_code: 1, stdout: expected }
  })
}

test "a guest's weak frame isn't usable" with scenarios {
  expected = """
    2 pictures from 10 frames

    chapter   time      frame  stars  turn  novelty   gain  note  alternates
    Ceremony  14:10:00  vows1    5.0     1     100%  32.00
    Ceremony  14:30:00  kiss1    4.5     2      95%  21.48

    Unmet requests:
    - Gran isn't in the album: every chapter with a usable frame has a limit of 0

    """
  with_tool(() => {
    planned = day_plan(`"guests": ["Gran"]`, party: 0)
    expect run_album("--min-stars 3 --alternates 0", planned: planned)
      == CommandResult { exit_code: 1, stdout: expected }
  })
}

test "a revision fills a place from the usable frames" with scenarios {
  expected = """
    4 pictures from 10 frames

    chapter   time      frame   stars  turn  novelty   gain  note  alternates
    Ceremony  14:10:00  vows1     5.0     1      95%  30.37        kiss2
    Ceremony  14:10:02  vows2     4.0     4       4%   0.72
    Party     19:00:00  cake      4.5     2      93%  21.11
    Party     21:00:00  dance1    4.0     3      92%  14.71        dance2

    Changes: 3 kept, 1 out, 1 in
    - in vows2: fills a place
    - out kiss1: rejected

    Every request was met.

    """
  with_tool(() => {
    planned = day_plan(`"rejections": ["kiss1"]`)
    expect run_album("--min-stars 3.5", planned: planned, earlier: first_ids)
      == CommandResult { stdout: expected }
  })
}

test "a favorite or an earlier picture stays below the minimum, and isn't counted in a shortfall"
    with scenarios {
  with_tool(() => {
    earlier = each(none, some("id\npews\n"))
    requests = if earlier is none { `, "favorites": ["pews"]` } else { "" }
    planned = day_plan(`"guests": ["Gran"]` + requests, ceremony: 3, party: 0)
    outcome = run_album("--min-stars 5 --save album.csv", planned: planned, earlier: earlier)
    expect scenarios.read_file("album.csv") == "id,chapter\nvows1,Ceremony\npews,Ceremony\n"
    expect outcome.exit_code == 1
      and outcome.stdout.ends_with(
        "\nUnmet requests:\n- Ceremony is 1 short of 3: it has 6 frames, with 4 below the minimum\n"
      )
  })
}

test "a weak earlier picture is kept for a guest's sake, but isn't offered once it's out"
    with scenarios {
  with_tool(() => {
    earlier = "id\nvows1\npews\n"
    planned = day_plan(`"guests": ["Gran"]`, ceremony: 1, party: 0)
    options = "--min-stars 4 --alternates 9"
    expect run_album(options, planned: planned, earlier: earlier).stdout.ends_with(
      "\n\nChanges: 1 kept, 1 out, 0 in\n- out vows1: no room in Ceremony\n\nEvery request was met.\n"
    )

    with_favorite = day_plan(`"guests": ["Gran"], "favorites": ["vows1"]`, ceremony: 1, party: 0)
    expect run_album(options, planned: with_favorite, earlier: earlier).stdout.ends_with(
      "vows2, kiss1, kiss2\n\nChanges: 1 kept, 1 out, 0 in\n- out pews: no room in Ceremony\n\nUnmet requests:\n"
        + "- Gran isn't in the album: every frame with that tag is rejected or below the minimum\n"
    )
  })
}

fn plan_for_guests(guests: [Text], ceremony: Int, party: Int) -> Text {
  day_plan(`"guests": ` + json_list(guests), ceremony, party)
}

test "a guest in a weak earlier picture takes no spare place that another guest needs"
    with scenarios {
  shot = """
    id,time,rating,guests,colors
    gran_weak,2026-06-20 14:10:00,2,Gran,808080
    dance,2026-06-20 20:00:00,5,,102030
    gran_good,2026-06-20 20:30:00,4,Gran,a0b0c0
    femi,2026-06-20 21:00:00,4,Femi,c04020
    """
  expected = """
    3 pictures from 4 frames

    chapter   time      frame      stars  turn  novelty   gain  note  alternates
    Ceremony  14:10:00  gran_weak    2.0     1     100%   4.00
    Party     20:00:00  dance        5.0     3      97%  31.19
    Party     21:00:00  femi         4.0     2      99%  15.85

    Changes: 2 kept, 0 out, 1 in
    - in femi: for Femi

    Every request was met.

    """
  planned = plan_for_guests(["Gran", "Femi"], ceremony: 1, party: 2)
  with_tool(() => {
    expect run_album(
      "--min-stars 3 --alternates 0",
      shot,
      planned,
      earlier: "id\ngran_weak\ndance\n",
    ) == CommandResult { stdout: expected }
  })
}

test "a new guest beside a weak earlier picture costs one picture, and not two" with scenarios {
  shot = """
    id,time,rating,guests,colors
    gran_weak,2026-06-20 14:10:00,2,Gran,808080
    vows,2026-06-20 14:30:00,4.5,Ana;Ben,e0d0c0
    vows_femi,2026-06-20 14:30:02,4,Ana;Ben;Femi,e0d0c0
    dance,2026-06-20 20:00:00,5,,102030
    gran_good,2026-06-20 20:30:00,4,Gran,a0b0c0
    """
  expected = """
    3 pictures from 5 frames

    chapter   time      frame      stars  turn  novelty   gain  note  alternates
    Ceremony  14:10:00  gran_weak    2.0     1     100%   4.00
    Ceremony  14:30:02  vows_femi    4.0     2     100%  15.93
    Party     20:00:00  dance        5.0     3      98%  31.47

    Changes: 2 kept, 1 out, 1 in
    - out vows: no room in Ceremony
    - in vows_femi: for Femi

    Every request was met.

    """
  planned = plan_for_guests(["Femi", "Gran"], ceremony: 2, party: 1)
  earlier = "id\ngran_weak\nvows\ndance\n"
  with_tool(() => {
    expect run_album("--min-stars 3 --alternates 0", shot, planned, earlier)
      == CommandResult { stdout: expected }
  })
}

test "guests keep their only picture, though it's weak, if a new guest fits elsewhere"
    with scenarios {
  shot = """
    id,time,rating,guests,colors
    gran_pop,2026-06-20 14:10:00,2,Gran;Pop,808080
    femi1,2026-06-20 14:30:00,5,Femi,a0b0c0
    dance,2026-06-20 20:00:00,5,,102030
    femi2,2026-06-20 21:00:00,4,Femi,c04020
    femi3,2026-06-20 22:00:00,2.5,Femi,20c020
    """
  expected = """
    2 pictures from 5 frames

    chapter   time      frame     stars  turn  novelty   gain  note  alternates
    Ceremony  14:10:00  gran_pop    2.0     1     100%   4.00
    Party     21:00:00  femi2       4.0     2      99%  15.90

    Changes: 1 kept, 1 out, 1 in
    - out dance: no room in Party
    - in femi2: for Femi

    Every request was met.

    """
  planned = plan_for_guests(["Gran", "Pop", "Femi"], ceremony: 1, party: 1)
  with_tool(() => {
    expect run_album("--min-stars 3", shot, planned, earlier: "id\ngran_pop\ndance\n")
      == CommandResult { stdout: expected }
  })
}

const al_and_bo_csv = """
  id,time,rating,guests,colors
  vows,2026-06-20 14:10:00,5,,808080
  kiss,2026-06-20 14:20:00,4.5,,102030
  al,2026-06-20 14:30:00,4.5,Al,a0b0c0
  al_bo,2026-06-20 14:40:00,4,Al;Bo,c04020
  bo,2026-06-20 14:50:00,3,Bo,20c020
  """

test "a group shot is preferred if it spares an earlier picture" with scenarios {
  expected = """
    2 pictures from 5 frames

    chapter   time      frame  stars  turn  novelty   gain  note  alternates
    Ceremony  14:10:00  vows     5.0     2      99%  31.70
    Ceremony  14:40:00  al_bo    4.0     1     100%  16.00

    Changes: 1 kept, 1 out, 1 in
    - out kiss: no room in Ceremony
    - in al_bo: for Al

    Every request was met.

    """
  planned = plan_for_guests(["Al", "Bo"], ceremony: 2, party: 0)
  with_tool(() => {
    expect run_album("--alternates 0", al_and_bo_csv, planned, earlier: "id\nvows\nkiss\n")
      == CommandResult { stdout: expected }
  })
}

test "guests get their best frames if a group shot would spare nothing" with scenarios {
  expected = """
    4 pictures from 5 frames

    chapter   time      frame  stars  turn  novelty   gain  note  alternates
    Ceremony  14:10:00  vows     5.0     3      97%  30.98
    Ceremony  14:20:00  kiss     4.5     4      94%  21.34
    Ceremony  14:30:00  al       4.5     1     100%  22.63
    Ceremony  14:40:00  al_bo    4.0     2      98%  15.65

    Changes: 2 kept, 0 out, 2 in
    - in al: for Al
    - in al_bo: for Bo

    Every request was met.

    """
  planned = plan_for_guests(["Al", "Bo"], ceremony: 4, party: 0)
  with_tool(() => {
    expect run_album("--alternates 0", al_and_bo_csv, planned, earlier: "id\nvows\nkiss\n")
      == CommandResult { stdout: expected }
  })
}

const kisses_csv = """
  id,time,rating,guests,colors
  rings,2026-06-20 14:20:00,4,,c0c0ff
  kiss1,2026-06-20 14:30:00,5,Ana;Ben,80a060
  kiss2,2026-06-20 14:30:01,4.5,Ana;Ben,82a060
  kiss3,2026-06-20 14:30:02,4,Ana;Ben,82a060
  """

test "a retake is offered only for its own picture" with scenarios {
  expected = """
    2 pictures from 4 frames

    chapter   time      frame  stars  turn  novelty   gain  note  alternates
    Ceremony  14:20:00  rings    4.0     2      99%  15.88
    Ceremony  14:30:00  kiss1    5.0     1     100%  32.00        kiss2, kiss3

    Every request was met.

    """
  with_tool(() => {
    expect run_album(shot: kisses_csv, planned: day_plan(party: 0))
      == CommandResult { stdout: expected }
  })
}

test "a lookalike that isn't a retake may be offered for another picture" with scenarios {
  expected = """
    2 pictures from 5 frames

    chapter   time      frame  stars  turn  novelty   gain  note  alternates
    Ceremony  14:20:00  rings    4.0     2      99%  15.88        aisle
    Ceremony  14:30:00  kiss1    5.0     1     100%  32.00        kiss2, kiss3

    Every request was met.

    """
  with_tool(() => {
    shot = kisses_csv + "\naisle,2026-06-20 14:30:40,3,Ana;Ben,90a070\n"
    expect run_album(shot: shot, planned: day_plan(party: 0)) == CommandResult { stdout: expected }
  })
}

test "favorites may take a chapter over its limit, and the others keep theirs" with scenarios {
  expected = """
    4 pictures from 10 frames

    chapter   time      frame   stars  turn  novelty   gain  note      alternates
    Ceremony  14:10:02  vows2     4.0     1     100%  16.00  favorite  vows1, kiss2
    Ceremony  14:45:00  pews      2.5     2     100%   5.64  favorite  kiss1, aisle
    Party     19:00:00  cake      4.5     3      94%  21.23            toast
    Party     21:00:00  dance1    4.0     4      94%  15.07            dance2

    Unmet requests:
    - Ceremony is 1 over its limit of 1: it has 2 favorites

    """
  with_tool(() => {
    expect run_album(planned: day_plan(`"favorites": ["vows2", "pews"]`, ceremony: 1))
      == CommandResult { exit_code: 1, stdout: expected }
  })
}

test "weak favorites and earlier pictures stay together in a chapter that falls short"
    with scenarios {
  expected = """
    4 pictures from 10 frames

    chapter   time      frame  stars  turn  novelty   gain  note      alternates
    Ceremony  14:10:00  vows1    5.0     4      97%  30.94
    Ceremony  14:45:00  pews     2.5     3      96%   5.42
    Ceremony  14:55:00  aisle    3.0     1     100%   8.00  favorite
    Party     19:30:00  toast    3.0     2      99%   7.95

    Changes: 2 kept, 0 out, 2 in
    - in vows1: fills a place
    - in aisle: favorite

    Unmet requests:
    - Ceremony is 1 short of 4: it has 6 frames, with 3 below the minimum

    """
  with_tool(() => {
    planned = day_plan(`"favorites": ["aisle"]`, ceremony: 4, party: 1)
    expect run_album("--min-stars 5", planned: planned, earlier: "id\npews\ntoast\n")
      == CommandResult { exit_code: 1, stdout: expected }
  })
}

test "at a star weight of 1, only novelty counts" with scenarios {
  expected = """
    5 pictures from 10 frames

    chapter   time      frame   stars  turn  novelty  gain  note      alternates
    Ceremony  14:10:00  vows1     5.0     1     100%  1.00  favorite  vows2
    Ceremony  14:45:00  pews      2.5     2     100%  1.00            kiss1
    Ceremony  14:55:00  aisle     3.0     3      97%  0.97            kiss2
    Party     19:30:00  toast     3.0     4      96%  0.96            cake
    Party     21:00:03  dance2    3.5     5      94%  0.94            dance1

    Every request was met.

    """
  with_tool(() => {
    planned = day_plan(`"favorites": ["vows1"]`, ceremony: 3)
    expect run_album("--star-weight 1 --alternates 1", planned: planned)
      == CommandResult { stdout: expected }
  })
}

const portraits_csv = """
  id,time,rating,guests,colors
  al,2026-06-20 14:10:00,5,Al,a0b0c0
  bo,2026-06-20 14:20:00,4.5,Bo,20c020
  al_bo,2026-06-20 14:30:00,2,Al;Bo,c04020
  cy,2026-06-20 19:00:00,4,Cy,808080
  di,2026-06-20 19:30:00,4,Di,e0d0c0
  dance,2026-06-20 20:00:00,3,,102030
  """

test "a poor group shot is preferred if it gets more guests in" with scenarios {
  expected = """
    2 pictures from 6 frames

    chapter   time      frame  stars  turn  novelty   gain  note  alternates
    Ceremony  14:30:00  al_bo    2.0     1     100%   4.00
    Party     19:30:00  di       4.0     2     100%  15.94        cy, dance

    Every request was met.

    """
  with_tool(() => {
    planned = plan_for_guests(["Al", "Bo"], ceremony: 1, party: 1)
    expect run_album(shot: portraits_csv, planned: planned) == CommandResult { stdout: expected }
  })
}

test "missing guests are listed in the plan's order, each with a reason" with scenarios {
  expected = """
    2 pictures from 6 frames

    chapter   time      frame  stars  turn  novelty   gain  note      alternates
    Ceremony  14:10:00  al       5.0     2      99%  31.62            al_bo, bo
    Party     20:00:00  dance    3.0     1     100%   8.00  favorite  cy

    Unmet requests:
    - Di isn't in the album: every frame with that tag was rejected
    - Cy isn't in the album: favorites and other guests left no room in the chapters with a usable frame

    """
  with_tool(() => {
    requests = `"guests": ["Di", "Cy"], "favorites": ["dance"], "rejections": ["di"]`
    expect run_album(shot: portraits_csv, planned: day_plan(requests, ceremony: 1, party: 1))
      == CommandResult { exit_code: 1, stdout: expected }
  })
}

test "a spreadsheet's file is read, with its quoted cells, twin frames and other spellings"
    with scenarios {
  rows = [
    "colors,caption,guests,rating,time,id",
    `#102030,"the ""last"" dance",,4,2026-06-21T00:15:00.750,late`,
    "#C0C0B0,,,5,2026-06-20 17:59:59.999,twin_b",
    "#C0C0B0,,,5,2026-06-20 17:59:59.999,twin_a",
    "#a04040,\"two\r\nlines\",\"Lee, Jo;Anna Weiss\",3,2026-06-20 18:00:00,toast",
  ]

  expected = """
    3 pictures from 4 frames

    chapter   time      frame   stars  turn  novelty   gain  note  alternates
    Ceremony  17:59:59  twin_a    5.0     2      71%  22.85        twin_b
    Party     18:00:00  toast     3.0     1     100%   8.00
    Party     00:15:00  late      4.0     3      96%  15.30

    Every request was met.

    """
  with_tool(() => {
    planned = plan_for_guests(["Anna Weiß", "lee, jo"], ceremony: 1, party: 2)
    expect run_album(shot: rows.join("\r\n") + "\r\n", planned: planned)
      == CommandResult { stdout: expected }
  })
}

test "a plan that doesn't fit the frames is refused, and the frame is named" with scenarios {
  with_tool(() => {
    expect run_album(planned: day_plan(`"favorites": ["cake"], "rejections": ["cake"]`))
      == refused("cake is both a favorite and a rejection")
    expect run_album(planned: day_plan().replace("14:00:00", "14:10:01"))
      == refused("vows1 was taken before the first chapter starts")
  })
}
