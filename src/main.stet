// The command: it reads a survey, prints the report and saves the sheet.
import cli
import io
import system
import ./report
import ./schedule { Schedule }
import ./sheet
import ./survey

// Sets the depths of a gravity sewer. Exits with 1 if it arrives too low for the plant.
data Options {
  survey: cli.FileOrDash,  // the manholes, pipes and limits, or - for standard input
  svg: cli.FileOrDash?,    // save the sheet, or with - print it in place of the report
}

Options is cli.Cli { survey as "SURVEY", svg as "--svg FILE" }

type Failure = bad_input(Text) | lost_output(Text)

fn read_schedule(path: Path?) -> Schedule {
  bytes = io.reader_or_stdin(path).read_all() catch e { fail Failure.bad_input("{e}") }
  text = bytes.utf8() else fail Failure.bad_input("the survey isn't UTF-8 text")
  Schedule(survey.parse(text) catch mistake { fail Failure.bad_input("{mistake}") })
}

fn run(options: Options) -> u8 {
  survey_path = options.survey.path()
  sheet_path = options.svg?.path()
  if survey_path is some(input) and sheet_path is some(output) {
    is_input = io.is_same_file(input, output) catch e { fail Failure.bad_input("{e}") }
    if is_input {
      fail Failure.bad_input("the sheet would overwrite the survey")
    }
  }

  schedule = read_schedule(survey_path)
  if options.svg is not none { write(sheet_path, sheet.svg(schedule)) }
  if options.svg is none or sheet_path is not none { write(none, report.text(schedule)) }
  if schedule.is_too_low() { 1 } else { 0 }
}

// Prints the text if there's no path.
fn write(path: Path?, text: Str) {
  io.save_or_print(path, add => add(text)) catch e { fail Failure.lost_output("{e}") }
}

fn complain(exit_code: u8, message: Str) -> u8 {
  io.report(exit_code, "long-section: {system.unquoted_line(message)}")
}

fn main() -> u8 {
  options = cli.read<Options>("long-section") catch e { return cli.report(e) }
  run(options) catch failure {
    match failure {
      :bad_input(message) => complain(2, message)
      :lost_output(message) => complain(3, message)
    }
  }
}
