// Tests of --revise.
import server/scenarios { CommandResult, write_file }
import ../main { refused, run_album, with_tool }
import ./fixtures { damaged, day_csv, day_plan, first_ids, first_saved, plan_for_guests }

const al_and_bo_csv = """
  id,time,rating,guests,colors
  vows,2026-06-20 14:10:00,5,,808080
  kiss,2026-06-20 14:20:00,4.5,,102030
  al,2026-06-20 14:30:00,4.5,Al,a0b0c0
  al_bo,2026-06-20 14:40:00,4,Al;Bo,c04020
  bo,2026-06-20 14:50:00,3,Bo,20c020
  """

test "a rejected picture is replaced by another moment, and one file is revised again and again"
    with scenarios {
  second = """
    4 pictures from 10 frames

    chapter   time      frame   stars  turn  novelty   gain  note  alternates
    Ceremony  14:10:00  vows1     5.0     1      95%  30.37        vows2, kiss2
    Ceremony  14:55:00  aisle     3.0     4      95%   7.61        pews
    Party     19:00:00  cake      4.5     2      93%  21.11        toast
    Party     21:00:00  dance1    4.0     3      92%  14.71        dance2

    Changes: 3 kept, 1 out, 1 in
    - out kiss1: rejected
    - in aisle: fills a place

    Every request was met.

    """
  third = """
    4 pictures from 10 frames

    chapter   time      frame   stars  turn  novelty   gain  note  alternates
    Ceremony  14:10:00  vows1     5.0     1     100%  32.00
    Ceremony  14:55:00  aisle     3.0     4      95%   7.62
    Party     19:00:00  cake      4.5     2      94%  21.32
    Party     21:00:00  dance1    4.0     3      95%  15.17

    Changes: 4 kept, 0 out, 0 in

    Every request was met.

    """
  with_tool(() => {
    expect run_album("--save album.csv").exit_code == 0
    planned = day_plan(`"rejections": ["kiss1"]`)
    expect run_album("--revise album.csv --save album.csv", planned: planned)
      == CommandResult { stdout: second }
    expect run_album("--revise album.csv --alternates 0", planned: planned)
      == CommandResult { stdout: third }
  })
}

test "a new favorite takes the place of the earlier picture that then gains least" with scenarios {
  expected = """
    4 pictures from 10 frames

    chapter   time      frame   stars  turn  novelty   gain  note      alternates
    Ceremony  14:10:02  vows2     4.0     1     100%  16.00  favorite
    Ceremony  14:45:00  pews      2.5     4      96%   5.44
    Party     19:30:00  toast     3.0     3      98%   7.81
    Party     21:00:03  dance2    3.5     2      96%  10.83

    Changes: 3 kept, 1 out, 1 in
    - out vows1: no room in Ceremony
    - in vows2: favorite

    Every request was met.

    """
  with_tool(() => {
    planned = day_plan(`"favorites": ["vows2"]`)
    earlier = "page, id\n4, dance2\n1, vows1\n3, toast\n2, pews\n"
    expect run_album("--alternates 0", planned: planned, earlier: earlier)
      == CommandResult { stdout: expected }
  })
}

test "the changes are all in time order, and come before the unmet requests" with scenarios {
  expected = """
    3 pictures from 10 frames

    chapter   time      frame  stars  turn  novelty   gain  note  alternates
    Ceremony  14:10:00  vows1    5.0     2      99%  31.59
    Party     19:00:00  cake     4.5     3      94%  21.29
    Party     19:30:00  toast    3.0     1     100%   8.00

    Changes: 2 kept, 2 out, 1 in
    - out kiss1: no room in Ceremony
    - in toast: for Gran
    - out dance1: no room in Party

    Unmet requests:
    - Aunt Hana isn't in the album: no frame has that tag

    """
  with_tool(() => {
    planned = day_plan(`"guests": ["Gran", "Aunt Hana"]`, ceremony: 1)
    expect run_album("--alternates 0", planned: planned, earlier: first_ids)
      == CommandResult { exit_code: 1, stdout: expected }
  })
}

test "revising no pictures lists them all as new, each on one safe line" with scenarios {
  with_tool(() => {
    shot = day_csv.replace("cake", "\"ca\n\u{1b}ke\"")
    expect run_album("--alternates 0", shot, day_plan(ceremony: 0), earlier: "id\n").stdout
      .ends_with(
        "\n\nChanges: 0 kept, 0 out, 2 in\n- in ca\u{fffd}\u{fffd}ke: fills a place\n"
          + "- in dance1: fills a place\n\nEvery request was met.\n"
      )
  })
}

test "a guest takes a rejected picture's place, and is named as in the plan" with scenarios {
  expected = """
    4 pictures from 10 frames

    chapter   time      frame   stars  turn  novelty   gain  note  alternates
    Ceremony  14:10:00  vows1     5.0     2      95%  30.32
    Ceremony  14:45:00  pews      2.5     1      99%   5.62
    Party     19:00:00  cake      4.5     3      93%  21.05
    Party     21:00:00  dance1    4.0     4      91%  14.64

    Changes: 3 kept, 1 out, 1 in
    - out kiss1: rejected
    - in pews: for GRAN

    Every request was met.

    """
  with_tool(() => {
    planned = day_plan(`"rejections": ["kiss1"], "guests": ["GRAN"]`)
    expect run_album("--alternates 0", planned: planned, earlier: first_ids)
      == CommandResult { stdout: expected }
  })
}

test "a group shot is preferred if it spares an earlier picture" with scenarios {
  expected = """
    2 pictures from 5 frames

    chapter   time      frame  stars  turn  novelty   gain  note  alternates
    Ceremony  14:10:00  vows     5.0     2      99%  31.70
    Ceremony  14:40:00  al_bo    4.0     1     100%  16.00

    Changes: 1 kept, 1 out, 1 in
    - out kiss: no room in Ceremony
    - in al_bo: for Al

    Every request was met.

    """
  planned = plan_for_guests(["Al", "Bo"], ceremony: 2, party: 0)
  with_tool(() => {
    expect run_album("--alternates 0", al_and_bo_csv, planned, earlier: "id\nvows\nkiss\n")
      == CommandResult { stdout: expected }
  })
}

test "guests get their best frames if a group shot would spare nothing" with scenarios {
  expected = """
    4 pictures from 5 frames

    chapter   time      frame  stars  turn  novelty   gain  note  alternates
    Ceremony  14:10:00  vows     5.0     3      97%  30.98
    Ceremony  14:20:00  kiss     4.5     4      94%  21.34
    Ceremony  14:30:00  al       4.5     1     100%  22.63
    Ceremony  14:40:00  al_bo    4.0     2      98%  15.65

    Changes: 2 kept, 0 out, 2 in
    - in al: for Al
    - in al_bo: for Bo

    Every request was met.

    """
  planned = plan_for_guests(["Al", "Bo"], ceremony: 4, party: 0)
  with_tool(() => {
    expect run_album("--alternates 0", al_and_bo_csv, planned, earlier: "id\nvows\nkiss\n")
      == CommandResult { stdout: expected }
  })
}

test "an earlier picture has to be a frame, and be listed once" with scenarios {
  with_tool(() => {
    expect run_album("--revise album.csv") == refused("album.csv: no such file or folder")
    expect run_album(earlier: "id\nvows1\nkiss9\n")
      == refused("the earlier picture kiss9 isn't one of the frames")
    expect run_album("--save album.csv", earlier: "id\ncake\nvows1\n cake\n")
      == refused("the earlier picture cake is listed twice")
    expect scenarios.read_file("album.csv") == "id\ncake\nvows1\n cake\n"
  })
}

test "a damaged album is refused and left as it was, or else revised" (position: u16, new_byte: u8?)
    with scenarios {
  contents = damaged(first_saved, position, new_byte)
  with_tool(() => {
    write_file("album.csv", contents)
    outcome = run_album("--revise album.csv --save album.csv")
    if outcome.exit_code == 2 {
      expect outcome.stdout.is_empty() and scenarios.read_file_bytes("album.csv") == contents
    } else {
      expect outcome.exit_code == 0 and outcome.stdout.contains("\nChanges: ")
    }
  })
}
