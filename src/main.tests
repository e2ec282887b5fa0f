// These tests run the real main on a simulated machine.
import server/scenarios { CommandResult, run_command }
import ./sites { random_site }

const one_pipe = """
  cover 1
  size 200 flattest 1:100 steepest 1:20
  manhole A ground 10
  plant Works ground 10 invert 7.5
  pipe A Works length 50 size 200

  """

const blocked = one_pipe + "crossing Gas at 20 top 8.3 size 200 clearance 0.3\n"

fn with_tool(scene: fn()) {
  scenarios.run(main, autostart: false, files: [("good", one_pipe), ("low", blocked)], scene)
}

test "a line that's too low gets its whole report, and exit code 1" with scenarios {
  stdout = """
    Sewer to Works

    TOO LOW: the pipe from A reaches Works at 7.299, 0.201 below the inlet at 7.500.
      Forced down by Gas, at 20.000 along the pipe from A to Works, which has to pass 0.300 under it.
      Without that crossing, it would arrive at 8.300, 0.800 above the inlet at 7.500.

    Run 1: A to Works

    Manhole  Distance  Ground level  Invert in  Invert out  Drop  Trench depth in  Trench depth out
    A           0.000        10.000          -       7.799     -                -             2.201
    Works      50.000        10.000      7.299           -     -            2.701                 -

    Pipe        Size (mm)  Length   Fall    Slope  Deepest trench
    A to Works        200  50.000  0.500  1:100.0           2.701

    Gas at 20.000, top 8.300: the sewer passes under it, 0.300 clear (needs 0.300).

    """
  with_tool(() => {
    expect run_command("low") == CommandResult { exit_code: 1, stdout }
  })
}

test "a line that drains exits with 0, from a file or standard input" with scenarios {
  with_tool(() => {
    from_file = run_command("good")
    expect from_file.exit_code == 0 and from_file.stdout.contains("DRAINS BY GRAVITY")
    expect run_command("-", input: one_pipe) == from_file
  })
}

test "input that can't be used exits with 2" with scenarios {
  with_tool(() => {
    expect run_command("x")
      == CommandResult { exit_code: 2, stderr: "long-section: \"x\": no such file or folder\n" }
    expect run_command("-", input: "\npump") == CommandResult {
      exit_code: 2,
      stderr: "long-section: line 2: no statement begins with 'pump'\n",
    }

    scenarios.write_file("binary", [0xff])
    expect run_command("binary")
      == CommandResult { exit_code: 2, stderr: "long-section: the survey isn't UTF-8 text\n" }
    expect run_command("").exit_code == 2
  })
}

test "the sheet is saved or printed, even if the line is too low" with scenarios {
  with_tool(() => {
    expect run_command("low --svg out.svg") == run_command("low")
    saved = scenarios.read_file("out.svg") else panic("the sheet wasn't saved")
    expect saved.starts_with("<svg") and saved.contains("Forced down by Gas")
    expect run_command("low --svg -") == CommandResult { exit_code: 1, stdout: saved }
  })
}

test "the sheet never replaces the survey" with scenarios {
  with_tool(() => {
    stderr = "long-section: the sheet would overwrite a file that isn't SVG\n"
    expect run_command("good --svg ./good") == CommandResult { exit_code: 2, stderr }
    expect scenarios.read_file("good") == one_pipe
  })
}

test "the sheet doesn't replace a survey that came through standard input" with scenarios {
  with_tool(() => {
    expect run_command("- --svg good", input: one_pipe).exit_code == 2
    expect scenarios.read_file("good") == one_pipe
  })
}

// The survey may have been put together from several files, or changed on its way in.
test "no part of a survey is saved over, however the survey is given" (seed: u64) with scenarios {
  whole = random_site(seed, :tiny).text()
  lines = whole.lines().filter(line => not line.is_blank())
  part = lines[Int(seed % u64(lines.size))..].join("\n")
  with_tool(() => {
    for kept in [whole, part, "# Notes\n{whole}"] {
      scenarios.write_file("kept", kept)
      for source in ["kept", "good", "-"] {
        expect run_command("{source} --svg kept", input: whole).exit_code == 2
        expect scenarios.read_file("kept") == kept
      }
    }
  })
}

test "the sheet replaces an earlier one, an edited one or an empty file" with scenarios {
  with_tool(() => {
    earlier = run_command("low --svg -").stdout
    for had in [earlier, "\u{feff}\n<?xml version='1.0'?>\n{earlier}", ""] {
      scenarios.write_file("out.svg", had)
      expect run_command("good --svg out.svg").exit_code == 0
      expect scenarios.read_file("out.svg") == run_command("good --svg -").stdout
    }
  })
}

test "a sheet that can't be saved exits with 3" with scenarios {
  with_tool(() => {
    expect run_command("good --svg nowhere/out.svg").exit_code == 3
  })
}

// Three lines.
const limits = """
  cover 1.2
  clearance 0.3
  size 150 flattest 1:100 steepest 1:15 wall 10

  """

// Six lines. The ground falls by 10 mm in each meter, and is at 51.7 halfway.
const street = limits + """
  manhole A ground 52
  plant Works ground 51.4 invert 48.5
  pipe A Works length 60 size 150

  """

test "a depth that's typed as a level is refused, with no report or sheet" with scenarios {
  input = street + "crossing Gas at 30 top 1.2 size 180"
  stderr = "long-section: line 7: 'Gas' is more than 10.000 below the ground, which is at 51.700 "
    + "there. 'top' is a level and not a depth. If it's right, add 'confirmed'\n"
  with_tool(() => {
    expect run_command("- --svg out.svg", input: input) == CommandResult { exit_code: 2, stderr }
    expect scenarios.read_file("out.svg") is none
  })
}
