// Where the command reads from, and its exit codes. The files in command/ each try one kind of
// rule.
import server/scenarios { CommandResult, run_command }
import ./command/tool { good, with_tool }

test "a line that drains exits with 0, from a file or standard input" with scenarios {
  with_tool(() => {
    from_file = run_command("good")
    expect from_file.exit_code == 0 and from_file.stdout.contains("DRAINS BY GRAVITY")
    expect run_command("-", input: good) == from_file
  })
}

test "input that can't be used exits with 2" with scenarios {
  with_tool(() => {
    expect run_command("x")
      == CommandResult { exit_code: 2, stderr: "long-section: \"x\": no such file or folder\n" }
    expect run_command("-", input: "\npump") == CommandResult {
      exit_code: 2,
      stderr: "long-section: line 2: no statement begins with 'pump'\n",
    }

    scenarios.write_file("binary", [0xff])
    expect run_command("binary")
      == CommandResult { exit_code: 2, stderr: "long-section: the survey isn't UTF-8 text\n" }
    expect run_command("").exit_code == 2
  })
}

const readme: Str = embed "../README.md"
const back_lane: Str = embed "../examples/back-lane.txt"

fn as_code_block(text: Str) -> Text {
  lines = text.lines().map(line => Text("    {line}".trim_end()))
  "\n\n{lines.join("\n")}\n\n"
}

test "the survey in README.md gives the report that's shown there" with scenarios {
  with_tool(() => {
    outcome = run_command("- --svg out.svg", input: back_lane)
    expect outcome.exit_code == 0 and readme.contains(as_code_block(back_lane))
    expect readme.contains(as_code_block(outcome.stdout))
  })
}
