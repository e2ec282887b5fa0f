// The command: it reads a survey, prints the report and saves the sheet.
import cli
import io
import system
import ./report
import ./schedule { Schedule }
import ./sheet
import ./survey

// Sets the depths of a gravity sewer. Exits with 1 if it arrives too low for the plant.
data Options {
  survey: cli.FileOrDash,  // the manholes, pipes and limits, or - for standard input
  svg: cli.FileOrDash?,    // save the sheet, or with - print it in place of the report
}

Options is cli.Cli { survey as "SURVEY", svg as "--svg FILE" }

type Failure = bad_input(Text) | lost_output(Text)

fn read_schedule(path: Path?) -> Schedule {
  bytes = io.reader_or_stdin(path).read_all() catch e { fail Failure.bad_input("{e}") }
  text = bytes.utf8() else fail Failure.bad_input("the survey isn't UTF-8 text")
  Schedule(survey.parse(text) catch mistake { fail Failure.bad_input("{mistake}") })
}

// A survey that comes through a pipe could be from any file, so this goes by what the file holds.
fn is_replaceable(path: Path) -> Bool {
  {
    if io.stat(path)?.kind != :file { return true }
    held = io.read(path)
    content = (held.strip_prefix("\u{feff}") else held).trim()
    content.is_empty() or after_declaration(content).starts_with("<svg")
  } catch e {
    fail Failure.lost_output("{e}")
  }
}

// Skips an `<?xml …?>` and the space after it, but not a look-alike such as `<?xml-stylesheet …?>`.
fn after_declaration(content: [u8]) -> [u8] {
  (tag, some(rest)) = content.cut('>') else return content
  is_declaration = tag.words().first() == "<?xml".bytes and tag.ends_with("?")
  if is_declaration { rest.trim_start() } else { content }
}

fn check_replaceable(sheet_path: Path?) {
  if sheet_path is some(path) and not is_replaceable(path) {
    fail Failure.bad_input("the sheet would overwrite a file that isn't SVG")
  }
}

fn run(options: Options) -> u8 {
  sheet_path = options.svg?.path()
  check_replaceable(sheet_path)
  schedule = read_schedule(options.survey.path())
  check_replaceable(sheet_path)  // Whatever piped the survey in may have written there since.
  if options.svg is not none { write(sheet_path, sheet.svg(schedule)) }
  if options.svg is none or sheet_path is not none { write(none, report.text(schedule)) }
  if schedule.is_too_low() { 1 } else { 0 }
}

// Prints the text if there's no path.
fn write(path: Path?, text: Str) {
  io.save_or_print(path, add => add(text)) catch e { fail Failure.lost_output("{e}") }
}

fn complain(exit_code: u8, message: Str) -> u8 {
  io.report(exit_code, "long-section: {system.unquoted_line(message)}")
}

fn main() -> u8 {
  options = cli.read<Options>("long-section") catch e { return cli.report(e) }
  run(options) catch failure {
    match failure {
      :bad_input(message) => complain(2, message)
      :lost_output(message) => complain(3, message)
    }
  }
}
