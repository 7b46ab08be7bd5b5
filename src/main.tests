// Runs the real main on a simulated machine. The tests that do so are in command/, by subject.
import server/scenarios { CommandResult, run_command, write_file }
import ./command/fixtures { day_csv, day_plan }

pub fn with_tool(scene: fn()) {
  scenarios.run(
    main,
    autostart: false,
    files: [("frames.csv", day_csv), ("plan.json", day_plan())],
    scene,
  )
}

// Writes frames.csv and plan.json, and runs the command on them. Given an earlier album, it writes
// that to album.csv and revises it.
pub fn run_album(
  options: Str = "",
  shot: [u8] = day_csv,
  planned: [u8] = day_plan(),
  earlier: Str? = none,
) -> CommandResult {
  write_file("frames.csv", shot)
  write_file("plan.json", planned)
  if earlier is some(listed) { write_file("album.csv", listed) }
  revision = if earlier is none { "" } else { "--revise album.csv" }
  run_command("frames.csv plan.json {revision} {options}")
}

pub fn refused(message: Str) -> CommandResult {
  CommandResult { exit_code: 2, stderr: "album: {message}\n" }
}
