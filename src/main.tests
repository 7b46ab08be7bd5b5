// These tests run the real main on a simulated machine.
import server/scenarios { CommandResult, run_command, start_command, write_file }

const frames_csv = """
  id,time,rating,guests,colors
  cake,2026-06-20 19:00:00,4,Ana;Ben,f0e0c0
  kiss1,2026-06-20 14:30:00,4.5,Ana;Ben,c0c0b0
  kiss2,2026-06-20 14:30:01,5,Ana;Ben,c1c0b0
  kiss3,2026-06-20 14:30:02,5,Ana;Ben,c2c0b0
  pews,2026-06-20 14:10:00,3,Gran,604020
  aisle,2026-06-20 14:05:00,1,Ana;Dad,808070
  """

const plan_json = """
  \{
    "chapters": [
      \{"name": "Vows", "starts": "2026-06-20 14:00:00", "pictures": 2},
      \{"name": "Party", "starts": "2026-06-20 18:00:00", "pictures": 1}
    ],
    "favorites": ["cake"],
    "rejections": ["kiss2"]
  }
  """

fn with_tool(scene: fn()) {
  scenarios.run(
    main,
    autostart: false,
    files: [("frames.csv", frames_csv), ("plan.json", plan_json)],
    scene,
  )
}

fn run_with_plan(text: Str) -> CommandResult {
  write_file("plan.json", text)
  run_command("frames.csv plan.json")
}

fn refused(message: Str) -> CommandResult {
  CommandResult { exit_code: 2, stderr: "album: {message}\n" }
}

test "the album is printed in time order" with scenarios {
  expected = """
    3 pictures from 6 frames

    chapter  time      frame  stars  turn  novelty   gain  note      alternates
    Vows     14:10:00  pews     3.0     3      99%   7.96            aisle
    Vows     14:30:02  kiss3    5.0     2      90%  28.90            kiss1
    Party    19:00:00  cake     4.0     1     100%  16.00  favorite

    Every request was met.

    """
  with_tool(() => {
    expect run_command("frames.csv plan.json") == CommandResult { stdout: expected }
  })
}

test "an unmet request is listed, and the exit code is 1" with scenarios {
  with_tool(() => {
    outcome = run_with_plan(plan_json.replace(`"pictures": 1`, `"pictures": 3`))
    expect outcome.exit_code == 1
    expect outcome.stdout.ends_with("\nUnmet requests:\n- Party is 2 short of 3: it has 1 frame\n")
  })
}

test "a high star weight prefers quality to variety" with scenarios {
  with_tool(() => {
    expect not run_command("frames.csv plan.json --star-weight 50").stdout.contains("14:10:00")
    expect run_command("frames.csv plan.json --star-weight {each("0.5", "NaN")}").exit_code == 2
  })
}

test "names can't send control characters to the terminal" with scenarios {
  with_tool(() => {
    text = plan_json.replace("Party", `\u001b[2J`).replace(`"pictures": 1`, `"pictures": 3`)
    outcome = run_with_plan(text)
    expect outcome.exit_code == 1 and not outcome.stdout.contains("\u{1b}")
  })
}

test "bad input is refused, and no album is printed" with scenarios {
  with_tool(() => {
    expect run_command("lost.csv plan.json") == refused("lost.csv: no such file or folder")
    expect run_with_plan(`{"chapters": []}`)
      == refused("plan.json: an album needs at least one chapter")
    expect run_with_plan(plan_json.replace("kiss2", "cake"))
      == refused("cake is both a favorite and a rejection")
  })
}

test "a file that the scanner leaves is read by the general reader" with scenarios {
  with_tool(() => {
    usual = run_command("frames.csv plan.json")
    write_file("frames.csv", frames_csv.replace("Gran", "\"Gran\n\""))
    expect run_command("frames.csv plan.json") == usual
    write_file("frames.csv", frames_csv.replace("604020", "6040"))
    expect run_command("frames.csv plan.json")
      == refused("frames.csv: line 6: expected colors like e8d9c0 4a5d23")
  })
}

test "a damaged file never crashes the program" (in_plan: Bool, position: u16, new_byte: u8?)
    with scenarios {
  var contents = copy (if in_plan { plan_json } else { frames_csv }).bytes
  index = Int(position) % contents.size
  if new_byte is some(byte) { contents[index] = byte } else { contents.truncate(index) }
  with_tool(() => {
    write_file(if in_plan { "plan.json" } else { "frames.csv" }, contents)
    outcome = run_command("frames.csv plan.json")
    expect outcome.exit_code <= 2 and outcome.stdout.is_empty() == (outcome.exit_code == 2)
  })
}

test "a reader that goes away ends the tool with 141" with scenarios {
  with_tool(() => {
    process = start_command("frames.csv plan.json")
    process.close_output()
    expect process.wait_for_exit(1m) == 141
  })
}
