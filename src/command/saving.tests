// Where the sheet goes, and which files it may replace.
import server/scenarios { CommandResult, run_command }
import ../sites { random_site }
import ./tool { good, with_tool }

const not_svg = "long-section: the sheet would overwrite a file that isn't SVG\n"

test "the sheet is saved or printed, even if the line is too low" with scenarios {
  with_tool(() => {
    expect run_command("low --svg out.svg") == run_command("low")
    saved = scenarios.read_file("out.svg") else panic("the sheet wasn't saved")
    expect saved.starts_with("<svg") and saved.contains("Forced down by Gas")
    expect run_command("low --svg -") == CommandResult { exit_code: 1, stdout: saved }
  })
}

test "a sheet that can't be saved exits with 3" with scenarios {
  with_tool(() => {
    expect run_command("good --svg nowhere/out.svg").exit_code == 3
  })
}

test "the sheet replaces an earlier one, an edited one or an empty file" with scenarios {
  with_tool(() => {
    earlier = run_command("low --svg -").stdout
    for had in [earlier, "\u{feff}\n<?xml version='1.0'?>\n{earlier}", ""] {
      scenarios.write_file("out.svg", had)
      expect run_command("good --svg out.svg").exit_code == 0
      expect scenarios.read_file("out.svg") == run_command("good --svg -").stdout
    }
  })
}

test "the sheet doesn't replace a LandXML export" with scenarios {
  export = """
    <?xml version="1.0" encoding="UTF-8"?>
    <LandXML version="1.2">
      <Project name="Mill Lane"><svg/></Project>
    </LandXML>

    """
  with_tool(() => {
    scenarios.write_file("site.xml", export)
    expect run_command("- --svg site.xml", input: good)
      == CommandResult { exit_code: 2, stderr: not_svg }
    expect scenarios.read_file("site.xml") == export
  })
}

// Saves the sheet over a file that holds `had`, and returns whether it was replaced.
fn is_saved_over(had: Str) -> Bool {
  scenarios.write_file("out.svg", had)
  outcome = run_command("good --svg out.svg")
  if scenarios.read_file("out.svg") == had {
    expect outcome == CommandResult { exit_code: 2, stderr: not_svg }
    return false
  }

  expect outcome.exit_code == 0
  true
}

test "whatever comes first in a file, it's replaced just if it begins as SVG" with scenarios {
  (mark, space) = (each("", "\u{feff}"), each("", " \t\r\n"))
  declarations = ["", `<?xml version="1.0" encoding="UTF-8"?>`, "<?xml\nversion='1.1' ?>"]
  others = [
    "<LandXML>",
    "<html>",
    "<SVG>",
    "<sv",
    "< svg>",
    "svg",
    "<!-- Drawn by hand -->",
    "<!DOCTYPE svg>",
    "<?xml-stylesheet href='a.css'?>",
    "<?xml version='1.0'>",
    "<?xml ",
    "<?xml version='1.0'><LandXML><?page?>",
    "<?xml version='1.0'?><?xml version='1.0'?>",
  ]
  with_tool(() => {
    for declaration in declarations {
      opening = "{mark}{space}{declaration}{space}"
      expect is_saved_over(opening) == declaration.is_empty()
      expect is_saved_over("{opening}<svg width='10' height='10'></svg>\n")
      for other in others { expect not is_saved_over("{opening}{other}<svg/>") }
    }
  })
}

test "the sheet never replaces the survey" with scenarios {
  with_tool(() => {
    expect run_command("good --svg ./good") == CommandResult { exit_code: 2, stderr: not_svg }
    expect scenarios.read_file("good") == good
  })
}

test "the sheet doesn't replace a survey that came through standard input" with scenarios {
  with_tool(() => {
    expect run_command("- --svg good", input: good).exit_code == 2
    expect scenarios.read_file("good") == good
  })
}

// The survey may have been put together from several files, or changed on its way in.
test "no part of a survey is saved over, however the survey is given" (seed: u64) with scenarios {
  whole = random_site(seed, :tiny).text()
  lines = whole.lines().filter(line => not line.is_blank())
  part = lines[Int(seed % u64(lines.size))..].join("\n")
  with_tool(() => {
    for kept in [whole, part, "# Notes\n{whole}"] {
      scenarios.write_file("kept", kept)
      for source in ["kept", "good", "-"] {
        expect run_command("{source} --svg kept", input: whole).exit_code == 2
        expect scenarios.read_file("kept") == kept
      }
    }
  })
}

// As with `export | tee kept | long-section - --svg kept`.
test "a file that's written while the survey is being read isn't replaced" with scenarios {
  with_tool(() => {
    command = scenarios.start_command("- --svg kept")
    expect command.wait_for_exit(1s) is none
    scenarios.write_file("kept", good)
    command.type_text(good)
    command.close_input()
    expect command.wait_for_exit(1s) == 2 and command.stderr() == not_svg
    expect scenarios.read_file("kept") == good
  })
}
