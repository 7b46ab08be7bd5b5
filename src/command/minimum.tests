// Tests of --min-stars on a first album.
import server/scenarios { CommandResult }
import ../main { refused, run_album, with_tool }
import ./fixtures { day_csv, day_plan }

test "a minimum that isn't from 0 to 5 is refused by name" with scenarios {
  with_tool(() => {
    minimum = each("5.5", "5.0001", "-1", "-0.1", "NaN", "inf", "three", "3,5", "")
    outcome = run_album("--min-stars {minimum}")
    expect outcome.exit_code == 2 and outcome.stdout.is_empty()
    expect outcome.stderr.lines()[0].contains("--min-stars")
  })
}

test "a minimum of 0 changes nothing, even for a frame with no stars" with scenarios {
  with_tool(() => {
    shot = day_csv.replace(",2.5,", ",0,")
    usual = run_album(shot: shot)
    expect usual.stdout.contains("pews") and run_album("--min-stars 0", shot) == usual
  })
}

test "the minimum goes by the rating as given, and not as printed" with scenarios {
  expected = """
    6 pictures from 10 frames

    chapter   time      frame   stars  turn  novelty   gain  note  alternates
    Ceremony  14:10:00  vows1     5.0     1     100%  32.00        vows2
    Ceremony  14:30:00  kiss1     4.5     2      95%  21.48        kiss2
    Ceremony  14:55:00  aisle     3.3     5      95%   9.37
    Party     19:00:00  cake      4.5     3      93%  21.11
    Party     21:00:00  dance1    4.0     4      92%  14.71
    Party     21:00:03  dance2    3.5     6       6%   0.63

    Every request was met.

    """
  with_tool(() => {
    rated = day_csv.replace("14:55:00,3,", "14:55:00,3.3,").replace("19:30:00,3,", "19:30:00,3.29,")
    expect run_album("--min-stars 3.3", rated, day_plan(ceremony: 3, party: 3))
      == CommandResult { stdout: expected }
  })
}

test "a frame below the minimum isn't an alternate, and one that's exactly at it is"
    with scenarios {
  expected = """
    4 pictures from 10 frames

    chapter   time      frame   stars  turn  novelty   gain  note  alternates
    Ceremony  14:10:00  vows1     5.0     1     100%  32.00        vows2
    Ceremony  14:30:00  kiss1     4.5     2      95%  21.48        kiss2
    Party     19:00:00  cake      4.5     3      93%  21.11
    Party     21:00:00  dance1    4.0     4      92%  14.71

    Every request was met.

    """
  with_tool(() => {
    expect run_album("--min-stars 4") == CommandResult { stdout: expected }
  })
}

test "a retake fills a place before a frame that's below the minimum" with scenarios {
  expected = """
    5 pictures from 10 frames

    chapter   time      frame   stars  turn  novelty   gain  note  alternates
    Ceremony  14:10:00  vows1     5.0     1     100%  32.00
    Ceremony  14:10:02  vows2     4.0     5       4%   0.72
    Ceremony  14:30:00  kiss1     4.5     2      95%  21.48
    Party     19:00:00  cake      4.5     3      93%  21.11
    Party     21:00:00  dance1    4.0     4      92%  14.71

    Every request was met.

    """
  with_tool(() => {
    planned = day_plan(ceremony: 3)
    expect run_album("--min-stars 3.5 --alternates 0", planned: planned)
      == CommandResult { stdout: expected }
  })
}

test "a shortfall counts the frames below the minimum, but not those that are rejected too"
    with scenarios {
  expected = """
    5 pictures from 10 frames

    chapter   time      frame   stars  turn  novelty   gain  note  alternates
    Ceremony  14:10:00  vows1     5.0     1     100%  32.00
    Ceremony  14:10:02  vows2     4.0     5       4%   0.72
    Ceremony  14:30:00  kiss1     4.5     2      95%  21.48
    Party     19:00:00  cake      4.5     3      93%  21.11
    Party     21:00:00  dance1    4.0     4      92%  14.71

    Unmet requests:
    - Ceremony is 2 short of 5: it has 6 frames, with 2 rejected and 1 below the minimum
    - Party is 2 short of 4: it has 4 frames, with 2 below the minimum

    """
  with_tool(() => {
    planned = day_plan(`"rejections": ["kiss2", "pews"]`, ceremony: 5, party: 4)
    expect run_album("--min-stars 4 --alternates 0", planned: planned)
      == CommandResult { exit_code: 1, stdout: expected }
  })
}

test "a guest with only rejected and weak frames goes missing" with scenarios {
  expected = """
    4 pictures from 10 frames

    chapter   time      frame   stars  turn  novelty   gain  note  alternates
    Ceremony  14:10:00  vows1     5.0     1     100%  32.00
    Ceremony  14:30:00  kiss1     4.5     2      95%  21.48
    Party     19:00:00  cake      4.5     3      93%  21.11
    Party     21:00:00  dance1    4.0     4      92%  14.71

    Unmet requests:
    - Gran isn't in the album: every frame with that tag is rejected or below the minimum

    """
  with_tool(() => {
    planned = day_plan(`"guests": ["Gran"], "rejections": ["toast"]`)
    expect run_album("--min-stars 3 --alternates 0", planned: planned)
      == CommandResult { exit_code: 1, stdout: expected }
  })
}

test "a guest's weak frame isn't usable" with scenarios {
  expected = """
    2 pictures from 10 frames

    chapter   time      frame  stars  turn  novelty   gain  note  alternates
    Ceremony  14:10:00  vows1    5.0     1     100%  32.00
    Ceremony  14:30:00  kiss1    4.5     2      95%  21.48

    Unmet requests:
    - Gran isn't in the album: every chapter with a usable frame has a limit of 0

    """
  with_tool(() => {
    planned = day_plan(`"guests": ["Gran"]`, party: 0)
    expect run_album("--min-stars 3 --alternates 0", planned: planned)
      == CommandResult { exit_code: 1, stdout: expected }
  })
}
