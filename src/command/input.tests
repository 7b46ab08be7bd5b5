// What the command reads, and what it refuses.
import server/scenarios { CommandResult, run_command }
import ../main { refused, run_album, with_tool }
import ./fixtures { damaged, day_plan, plan_for_guests, small_csv, small_plan }

test "a spreadsheet's file is read, with its quoted cells, twin frames and other spellings"
    with scenarios {
  rows = [
    "colors,caption,guests,rating,time,id",
    `#102030,"the ""last"" dance",,4,2026-06-21T00:15:00.750,late`,
    "#C0C0B0,,,5,2026-06-20 17:59:59.999,twin_b",
    "#C0C0B0,,,5,2026-06-20 17:59:59.999,twin_a",
    "#a04040,\"two\r\nlines\",\"Lee, Jo;Anna Weiss\",3,2026-06-20 18:00:00,toast",
  ]

  expected = """
    3 pictures from 4 frames

    chapter   time      frame   stars  turn  novelty   gain  note  alternates
    Ceremony  17:59:59  twin_a    5.0     2      71%  22.85        twin_b
    Party     18:00:00  toast     3.0     1     100%   8.00
    Party     00:15:00  late      4.0     3      96%  15.30

    Every request was met.

    """
  with_tool(() => {
    planned = plan_for_guests(["Anna Weiß", "lee, jo"], ceremony: 1, party: 2)
    expect run_album(shot: rows.join("\r\n") + "\r\n", planned: planned)
      == CommandResult { stdout: expected }
  })
}

test "a file that the scanner leaves is read by the general reader" with scenarios {
  with_tool(() => {
    usual = run_album(shot: small_csv, planned: small_plan)
    expect run_album(shot: small_csv.replace("Gran", "\"Gran\n\""), planned: small_plan) == usual
    expect run_album(shot: small_csv.replace("604020", "6040"), planned: small_plan)
      == refused("frames.csv: line 6: expected colors like e8d9c0 4a5d23")
  })
}

test "bad input is refused, and no album is printed" with scenarios {
  with_tool(() => {
    expect run_command("lost.csv plan.json") == refused("lost.csv: no such file or folder")
    expect run_album(shot: small_csv, planned: `{"chapters": []}`)
      == refused("plan.json: an album needs at least one chapter")
    expect run_album(shot: small_csv, planned: small_plan.replace("kiss2", "cake"))
      == refused("cake is both a favorite and a rejection")
  })
}

test "a plan that doesn't fit the frames is refused, and the frame is named" with scenarios {
  with_tool(() => {
    expect run_album(planned: day_plan(`"favorites": ["cake"], "rejections": ["cake"]`))
      == refused("cake is both a favorite and a rejection")
    expect run_album(planned: day_plan().replace("14:00:00", "14:10:01"))
      == refused("vows1 was taken before the first chapter starts")
  })
}

test "a damaged file never crashes the program" (in_plan: Bool, position: u16, new_byte: u8?)
    with scenarios {
  with_tool(() => {
    outcome = if in_plan {
      run_album(shot: small_csv, planned: damaged(small_plan, position, new_byte))
    } else {
      run_album(shot: damaged(small_csv, position, new_byte), planned: small_plan)
    }

    expect outcome.exit_code <= 2 and outcome.stdout.is_empty() == (outcome.exit_code == 2)
  })
}
