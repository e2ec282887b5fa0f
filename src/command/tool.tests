// Runs the real main on a simulated machine.
import server/scenarios { CommandResult, run_command }
import ../main
import ./surveys { one_pipe }

// The machine starts with these two surveys, in files of the same names.
pub const good = one_pipe(:yard)
const low = good + "crossing Gas at 20 top 8.3 size 200 clearance 0.3\n"

pub fn with_tool(scene: fn()) {
  scenarios.run(main.main, autostart: false, files: [("good", good), ("low", low)], scene)
}

// Pipes a survey in, and expects just this report.
pub fn check_report(input: Str, stdout: Str, exit_code: u8) {
  with_tool(() => {
    expect run_command("-", input: input) == CommandResult { exit_code, stdout }
  })
}

// Expects a message that begins with `opening`, and no report or sheet. It goes inside `with_tool`.
pub fn check_refused(input: Str, opening: Str) {
  refusal = run_command("- --svg out.svg", input: input)
  expect refusal.exit_code == 2 and refusal.stdout == ""
  expect refusal.stderr.starts_with("long-section: {opening}")
  expect scenarios.read_file("out.svg") is none
}
