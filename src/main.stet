// The command: it reads a survey, and prints the report.
import cli
import io
import system
import ./report
import ./schedule { Schedule }
import ./survey

// Sets the depths of a gravity sewer. Exits with 1 if it arrives too low for the plant.
data Options {
  survey: cli.FileOrDash,  // the manholes, pipes and limits, or - for standard input
}

Options is cli.Cli { survey as "SURVEY" }

type Failure = bad_input(Text) | lost_output(Text)

fn read_schedule(path: Path?) -> Schedule {
  bytes = io.reader_or_stdin(path).read_all() catch e { fail Failure.bad_input("{e}") }
  text = bytes.utf8() else fail Failure.bad_input("the survey isn't UTF-8 text")
  Schedule(survey.parse(text) catch mistake { fail Failure.bad_input("{mistake}") })
}

fn run(options: Options) -> u8 {
  schedule = read_schedule(options.survey.path())
  io.with_stdout(add => add(report.text(schedule))) catch e { fail Failure.lost_output("{e}") }
  if schedule.is_too_low() { 1 } else { 0 }
}

fn complain(exit_code: u8, message: Str) -> u8 {
  io.report(exit_code, "long-section: {system.unquoted_line(message)}")
}

fn main() -> u8 {
  options = cli.read<Options>("long-section") catch e { return cli.report(e) }
  run(options) catch failure {
    match failure {
      :bad_input(message) => complain(2, message)
      :lost_output(message) => complain(3, message)
    }
  }
}
