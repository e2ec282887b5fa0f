// The schedule as plain text.
import unicode { Align }
import ./figures { SpanFigure, StationFigure, notes_on }
import ./runs { Run }
import ./schedule { Schedule }

pub fn text(schedule: Schedule) -> Text {
  var report = "{schedule.network.title}\n\n"
  for arrival in schedule.arrivals {
    report.add("{arrival.headline(schedule.network)}\n")
    for reason in arrival.reasons(schedule.network) { report.add("  {reason}\n") }
  }

  for run in schedule.runs {
    report.add("\n{run.title()}\n\n{manhole_table(run)}\n{pipe_table(run)}")
    notes = notes_on(run.spans)
    if not notes.is_empty() { report.add("\n{notes.join("\n")}\n") }
  }

  report
}

fn manhole_table(run: Run) -> Text {
  var rows: List<List<Text>> = [StationFigure.all.map(figure => Text(figure.label))]
  for station in run.stations {
    rows.push(StationFigure.all.map(figure => figure.of(station)))
  }

  aligned(rows)
}

fn pipe_table(run: Run) -> Text {
  var rows: List<List<Text>> = [["Pipe"]]
  for figure in SpanFigure.all { rows[0].push(figure.label) }
  for span in run.spans {
    var row: List<Text> = ["{span.pipe.from.name} to {span.pipe.to.name}"]
    for figure in SpanFigure.all { row.push(figure.of(span)) }
    rows.push(row)
  }

  aligned(rows)
}

// The first column holds names, and the rest hold numbers.
fn aligned(rows: [List<Text>]) -> Text {
  alignments =
    List<Align>.filled_by(rows[0].size, column => if column == 0 { :left } else { :right })
  unicode.format_table(rows, alignments)
}
