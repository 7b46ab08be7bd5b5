// A first album's pictures, alternates and unmet requests, as they're printed.
import server/scenarios { CommandResult, start_command }
import ../main { run_album, with_tool }
import ./fixtures { day_plan, plan_for_guests, small_csv, small_plan }

const portraits_csv = """
  id,time,rating,guests,colors
  al,2026-06-20 14:10:00,5,Al,a0b0c0
  bo,2026-06-20 14:20:00,4.5,Bo,20c020
  al_bo,2026-06-20 14:30:00,2,Al;Bo,c04020
  cy,2026-06-20 19:00:00,4,Cy,808080
  di,2026-06-20 19:30:00,4,Di,e0d0c0
  dance,2026-06-20 20:00:00,3,,102030
  """

const kisses_csv = """
  id,time,rating,guests,colors
  rings,2026-06-20 14:20:00,4,,c0c0ff
  kiss1,2026-06-20 14:30:00,5,Ana;Ben,80a060
  kiss2,2026-06-20 14:30:01,4.5,Ana;Ben,82a060
  kiss3,2026-06-20 14:30:02,4,Ana;Ben,82a060
  """

test "the album is printed in time order" with scenarios {
  expected = """
    3 pictures from 6 frames

    chapter  time      frame  stars  turn  novelty   gain  note      alternates
    Vows     14:10:00  pews     3.0     3      99%   7.96            aisle
    Vows     14:30:02  kiss3    5.0     2      90%  28.90            kiss1
    Party    19:00:00  cake     4.0     1     100%  16.00  favorite

    Every request was met.

    """
  with_tool(() => {
    expect run_album(shot: small_csv, planned: small_plan) == CommandResult { stdout: expected }
  })
}

test "names can't send control characters to the terminal" with scenarios {
  with_tool(() => {
    text = small_plan.replace("Party", `\u001b[2J`).replace(`"pictures": 1`, `"pictures": 3`)
    outcome = run_album(shot: small_csv, planned: text)
    expect outcome.exit_code == 1 and not outcome.stdout.contains("\u{1b}")
  })
}

test "a reader that goes away ends the tool with 141" with scenarios {
  with_tool(() => {
    process = start_command("frames.csv plan.json")
    process.close_output()
    expect process.wait_for_exit(1m) == 141
  })
}

test "a high star weight prefers quality to variety" with scenarios {
  with_tool(() => {
    outcome = run_album("--star-weight 50", shot: small_csv, planned: small_plan)
    expect not outcome.stdout.contains("14:10:00")
    expect run_album("--star-weight {each("0.5", "NaN")}").exit_code == 2
  })
}

test "at a star weight of 1, only novelty counts" with scenarios {
  expected = """
    5 pictures from 10 frames

    chapter   time      frame   stars  turn  novelty  gain  note      alternates
    Ceremony  14:10:00  vows1     5.0     1     100%  1.00  favorite  vows2
    Ceremony  14:45:00  pews      2.5     2     100%  1.00            kiss1
    Ceremony  14:55:00  aisle     3.0     3      97%  0.97            kiss2
    Party     19:30:00  toast     3.0     4      96%  0.96            cake
    Party     21:00:03  dance2    3.5     5      94%  0.94            dance1

    Every request was met.

    """
  with_tool(() => {
    planned = day_plan(`"favorites": ["vows1"]`, ceremony: 3)
    expect run_album("--star-weight 1 --alternates 1", planned: planned)
      == CommandResult { stdout: expected }
  })
}

test "an unmet request is listed, and the exit code is 1" with scenarios {
  with_tool(() => {
    outcome =
      run_album(shot: small_csv, planned: small_plan.replace(`"pictures": 1`, `"pictures": 3`))
    expect outcome.exit_code == 1
    expect outcome.stdout.ends_with("\nUnmet requests:\n- Party is 2 short of 3: it has 1 frame\n")
  })
}

test "favorites may take a chapter over its limit, and the others keep theirs" with scenarios {
  expected = """
    4 pictures from 10 frames

    chapter   time      frame   stars  turn  novelty   gain  note      alternates
    Ceremony  14:10:02  vows2     4.0     1     100%  16.00  favorite  vows1, kiss2
    Ceremony  14:45:00  pews      2.5     2     100%   5.64  favorite  kiss1, aisle
    Party     19:00:00  cake      4.5     3      94%  21.23            toast
    Party     21:00:00  dance1    4.0     4      94%  15.07            dance2

    Unmet requests:
    - Ceremony is 1 over its limit of 1: it has 2 favorites

    """
  with_tool(() => {
    expect run_album(planned: day_plan(`"favorites": ["vows2", "pews"]`, ceremony: 1))
      == CommandResult { exit_code: 1, stdout: expected }
  })
}

test "a poor group shot is preferred if it gets more guests in" with scenarios {
  expected = """
    2 pictures from 6 frames

    chapter   time      frame  stars  turn  novelty   gain  note  alternates
    Ceremony  14:30:00  al_bo    2.0     1     100%   4.00
    Party     19:30:00  di       4.0     2     100%  15.94        cy, dance

    Every request was met.

    """
  with_tool(() => {
    planned = plan_for_guests(["Al", "Bo"], ceremony: 1, party: 1)
    expect run_album(shot: portraits_csv, planned: planned) == CommandResult { stdout: expected }
  })
}

test "missing guests are listed in the plan's order, each with a reason" with scenarios {
  expected = """
    2 pictures from 6 frames

    chapter   time      frame  stars  turn  novelty   gain  note      alternates
    Ceremony  14:10:00  al       5.0     2      99%  31.62            al_bo, bo
    Party     20:00:00  dance    3.0     1     100%   8.00  favorite  cy

    Unmet requests:
    - Di isn't in the album: every frame with that tag was rejected
    - Cy isn't in the album: favorites and other guests left no room in the chapters with a usable frame

    """
  with_tool(() => {
    requests = `"guests": ["Di", "Cy"], "favorites": ["dance"], "rejections": ["di"]`
    expect run_album(shot: portraits_csv, planned: day_plan(requests, ceremony: 1, party: 1))
      == CommandResult { exit_code: 1, stdout: expected }
  })
}

test "a retake is offered only for its own picture" with scenarios {
  expected = """
    2 pictures from 4 frames

    chapter   time      frame  stars  turn  novelty   gain  note  alternates
    Ceremony  14:20:00  rings    4.0     2      99%  15.88
    Ceremony  14:30:00  kiss1    5.0     1     100%  32.00        kiss2, kiss3

    Every request was met.

    """
  with_tool(() => {
    expect run_album(shot: kisses_csv, planned: day_plan(party: 0))
      == CommandResult { stdout: expected }
  })
}

test "a lookalike that isn't a retake may be offered for another picture" with scenarios {
  expected = """
    2 pictures from 5 frames

    chapter   time      frame  stars  turn  novelty   gain  note  alternates
    Ceremony  14:20:00  rings    4.0     2      99%  15.88        aisle
    Ceremony  14:30:00  kiss1    5.0     1     100%  32.00        kiss2, kiss3

    Every request was met.

    """
  with_tool(() => {
    shot = kisses_csv + "\naisle,2026-06-20 14:30:40,3,Ana;Ben,90a070\n"
    expect run_album(shot: shot, planned: day_plan(party: 0)) == CommandResult { stdout: expected }
  })
}
