// Tests of --save. Real pipes and links are tried by the scripts in test/.
import server/scenarios { CommandResult, check_all_or_nothing, write_file }
import ../main { refused, run_album, with_tool }
import ./fixtures { day_csv, day_plan, first_saved }

test "the album is saved as well as printed" with scenarios {
  expected = """
    4 pictures from 10 frames

    chapter   time      frame   stars  turn  novelty   gain  note  alternates
    Ceremony  14:10:00  vows1     5.0     1     100%  32.00        vows2, aisle
    Ceremony  14:30:00  kiss1     4.5     2      95%  21.48        kiss2, pews
    Party     19:00:00  cake      4.5     3      93%  21.11        toast
    Party     21:00:00  dance1    4.0     4      92%  14.71        dance2

    Every request was met.

    """
  with_tool(() => {
    expect run_album("--save album.csv") == CommandResult { stdout: expected }
    expect scenarios.read_file("album.csv") == first_saved
  })
}

test "it's saved with unmet requests, but not on bad input" with scenarios {
  with_tool(() => {
    write_file("album.csv", "before")
    expect run_album("--save album.csv", planned: day_plan(`"favorites": ["kiss9"]`)).exit_code == 2
    expect scenarios.read_file("album.csv") == "before"
    expect run_album("--save album.csv", planned: day_plan(`"guests": ["Aunt Hana"]`)).exit_code
      == 1
    expect scenarios.read_file("album.csv") == first_saved
  })
}

test "saved cells are quoted where they need it, and never altered" with scenarios {
  with_tool(() => {
    shot = day_csv.replace("cake", `"the ""cake"""`).replace("dance1", "=007")
    planned = day_plan(ceremony: 0).replace("Party", "Eat, drink")
    expect run_album("--save album.csv", shot, planned).exit_code == 0
    expect scenarios.read_file("album.csv")
      == "id,chapter\n\"the \"\"cake\"\"\",\"Eat, drink\"\n=007,\"Eat, drink\"\n"
  })
}

test "an album that can't be saved is still printed, and the exit code is 3" with scenarios {
  expected = """
    4 pictures from 10 frames

    chapter   time      frame   stars  turn  novelty   gain  note  alternates
    Ceremony  14:10:00  vows1     5.0     1     100%  32.00
    Ceremony  14:30:00  kiss1     4.5     2      95%  21.48
    Party     19:00:00  cake      4.5     3      93%  21.11
    Party     21:00:00  dance1    4.0     4      92%  14.71

    Every request was met.

    """
  with_tool(() => {
    write_file("taken", "This is a file, so nothing can be saved inside it.\n")
    outcome = run_album("--alternates 0 --save taken/album.csv")
    expect outcome.exit_code == 3 and outcome.stdout == expected
    expect outcome.stderr.contains("taken/album.csv")
  })
}

test "the frames and the plan can't be saved over, however they're named" with scenarios {
  with_tool(() => {
    name = each("frames.csv", "./frames.csv", "plan.json", "./plan.json")
    expect run_album("--save {name}") == refused("{name}: can't save over the frames or the plan")
    expect scenarios.read_file("frames.csv") == day_csv
    expect scenarios.read_file("plan.json") == day_plan()
  })
}

test "a saved file is replaced whole or left untouched, whatever fails" with scenarios {
  with_tool(() => {
    write_file("album.csv", "id\npews\n")
    check_all_or_nothing("frames.csv plan.json --save album.csv")
  })
}
