// Tests of --revise and --min-stars together, where an earlier picture may be weak.
import server/scenarios { CommandResult }
import ../main { run_album, with_tool }
import ./fixtures { day_plan, first_ids, plan_for_guests }

test "a revision fills a place from the usable frames" with scenarios {
  expected = """
    4 pictures from 10 frames

    chapter   time      frame   stars  turn  novelty   gain  note  alternates
    Ceremony  14:10:00  vows1     5.0     1      95%  30.37        kiss2
    Ceremony  14:10:02  vows2     4.0     4       4%   0.72
    Party     19:00:00  cake      4.5     2      93%  21.11
    Party     21:00:00  dance1    4.0     3      92%  14.71        dance2

    Changes: 3 kept, 1 out, 1 in
    - in vows2: fills a place
    - out kiss1: rejected

    Every request was met.

    """
  with_tool(() => {
    planned = day_plan(`"rejections": ["kiss1"]`)
    expect run_album("--min-stars 3.5", planned: planned, earlier: first_ids)
      == CommandResult { stdout: expected }
  })
}

test "a favorite or an earlier picture stays below the minimum, and isn't counted in a shortfall"
    with scenarios {
  with_tool(() => {
    earlier = each(none, some("id\npews\n"))
    requests = if earlier is none { `, "favorites": ["pews"]` } else { "" }
    planned = day_plan(`"guests": ["Gran"]` + requests, ceremony: 3, party: 0)
    outcome = run_album("--min-stars 5 --save album.csv", planned: planned, earlier: earlier)
    expect scenarios.read_file("album.csv") == "id,chapter\nvows1,Ceremony\npews,Ceremony\n"
    expect outcome.exit_code == 1
      and outcome.stdout.ends_with(
        "\nUnmet requests:\n- Ceremony is 1 short of 3: it has 6 frames, with 4 below the minimum\n"
      )
  })
}

test "weak favorites and earlier pictures stay together in a chapter that falls short"
    with scenarios {
  expected = """
    4 pictures from 10 frames

    chapter   time      frame  stars  turn  novelty   gain  note      alternates
    Ceremony  14:10:00  vows1    5.0     4      97%  30.94
    Ceremony  14:45:00  pews     2.5     3      96%   5.42
    Ceremony  14:55:00  aisle    3.0     1     100%   8.00  favorite
    Party     19:30:00  toast    3.0     2      99%   7.95

    Changes: 2 kept, 0 out, 2 in
    - in vows1: fills a place
    - in aisle: favorite

    Unmet requests:
    - Ceremony is 1 short of 4: it has 6 frames, with 3 below the minimum

    """
  with_tool(() => {
    planned = day_plan(`"favorites": ["aisle"]`, ceremony: 4, party: 1)
    expect run_album("--min-stars 5", planned: planned, earlier: "id\npews\ntoast\n")
      == CommandResult { exit_code: 1, stdout: expected }
  })
}

test "a weak earlier picture is kept for a guest's sake, but isn't offered once it's out"
    with scenarios {
  with_tool(() => {
    earlier = "id\nvows1\npews\n"
    planned = day_plan(`"guests": ["Gran"]`, ceremony: 1, party: 0)
    options = "--min-stars 4 --alternates 9"
    expect run_album(options, planned: planned, earlier: earlier).stdout.ends_with(
      "\n\nChanges: 1 kept, 1 out, 0 in\n- out vows1: no room in Ceremony\n\nEvery request was met.\n"
    )

    with_favorite = day_plan(`"guests": ["Gran"], "favorites": ["vows1"]`, ceremony: 1, party: 0)
    expect run_album(options, planned: with_favorite, earlier: earlier).stdout.ends_with(
      "vows2, kiss1, kiss2\n\nChanges: 1 kept, 1 out, 0 in\n- out pews: no room in Ceremony\n\nUnmet requests:\n"
        + "- Gran isn't in the album: every frame with that tag is rejected or below the minimum\n"
    )
  })
}

test "a guest in a weak earlier picture takes no spare place that another guest needs"
    with scenarios {
  shot = """
    id,time,rating,guests,colors
    gran_weak,2026-06-20 14:10:00,2,Gran,808080
    dance,2026-06-20 20:00:00,5,,102030
    gran_good,2026-06-20 20:30:00,4,Gran,a0b0c0
    femi,2026-06-20 21:00:00,4,Femi,c04020
    """
  expected = """
    3 pictures from 4 frames

    chapter   time      frame      stars  turn  novelty   gain  note  alternates
    Ceremony  14:10:00  gran_weak    2.0     1     100%   4.00
    Party     20:00:00  dance        5.0     3      97%  31.19
    Party     21:00:00  femi         4.0     2      99%  15.85

    Changes: 2 kept, 0 out, 1 in
    - in femi: for Femi

    Every request was met.

    """
  planned = plan_for_guests(["Gran", "Femi"], ceremony: 1, party: 2)
  with_tool(() => {
    expect run_album(
      "--min-stars 3 --alternates 0",
      shot,
      planned,
      earlier: "id\ngran_weak\ndance\n",
    ) == CommandResult { stdout: expected }
  })
}

test "a new guest beside a weak earlier picture costs one picture, and not two" with scenarios {
  shot = """
    id,time,rating,guests,colors
    gran_weak,2026-06-20 14:10:00,2,Gran,808080
    vows,2026-06-20 14:30:00,4.5,Ana;Ben,e0d0c0
    vows_femi,2026-06-20 14:30:02,4,Ana;Ben;Femi,e0d0c0
    dance,2026-06-20 20:00:00,5,,102030
    gran_good,2026-06-20 20:30:00,4,Gran,a0b0c0
    """
  expected = """
    3 pictures from 5 frames

    chapter   time      frame      stars  turn  novelty   gain  note  alternates
    Ceremony  14:10:00  gran_weak    2.0     1     100%   4.00
    Ceremony  14:30:02  vows_femi    4.0     2     100%  15.93
    Party     20:00:00  dance        5.0     3      98%  31.47

    Changes: 2 kept, 1 out, 1 in
    - out vows: no room in Ceremony
    - in vows_femi: for Femi

    Every request was met.

    """
  planned = plan_for_guests(["Femi", "Gran"], ceremony: 2, party: 1)
  earlier = "id\ngran_weak\nvows\ndance\n"
  with_tool(() => {
    expect run_album("--min-stars 3 --alternates 0", shot, planned, earlier)
      == CommandResult { stdout: expected }
  })
}

test "guests keep their only picture, though it's weak, if a new guest fits elsewhere"
    with scenarios {
  shot = """
    id,time,rating,guests,colors
    gran_pop,2026-06-20 14:10:00,2,Gran;Pop,808080
    femi1,2026-06-20 14:30:00,5,Femi,a0b0c0
    dance,2026-06-20 20:00:00,5,,102030
    femi2,2026-06-20 21:00:00,4,Femi,c04020
    femi3,2026-06-20 22:00:00,2.5,Femi,20c020
    """
  expected = """
    2 pictures from 5 frames

    chapter   time      frame     stars  turn  novelty   gain  note  alternates
    Ceremony  14:10:00  gran_pop    2.0     1     100%   4.00
    Party     21:00:00  femi2       4.0     2      99%  15.90

    Changes: 1 kept, 1 out, 1 in
    - out dance: no room in Party
    - in femi2: for Femi

    Every request was met.

    """
  planned = plan_for_guests(["Gran", "Pop", "Femi"], ceremony: 1, party: 1)
  with_tool(() => {
    expect run_album("--min-stars 3", shot, planned, earlier: "id\ngran_pop\ndance\n")
      == CommandResult { stdout: expected }
  })
}
