// Cuts runs into panels that fit across the sheet, and places the columns of their tables.
import ./runs { Run, Span, Station }

pub const max_spans = 10

// A stretch of a run. It repeats the manhole at which the stretch before it ended.
pub data Panel { title: Text, stations: List<Station>, spans: List<Span> }
  where spans.size > 0 and stations.size == spans.size + 1

pub fn cut(run: Run) -> List<Panel> {
  count = run.spans.size.ceil_div(max_spans)
  List.filled_by(count, part => {
    first = run.spans.size * part / count
    last = run.spans.size * (part + 1) / count
    Panel {
      title: if count == 1 { run.title() } else { "{run.title()} (part {part + 1} of {count})" },
      stations: copy run.stations[first..last + 1],
      spans: copy run.spans[first..last],
    }
  })
}

pub fn Panel.start(self) -> Int { @stations[0].distance }

pub fn Panel.length(self) -> Int { @stations[@spans.size].distance - @start() }

pub fn Panel.lowest(self) -> Int { @levels().min() else panic("a panel has a pipe") }

pub fn Panel.highest(self) -> Int { @levels().max() else panic("a panel has a pipe") }

// The levels that its drawing has to reach.
fn Panel.levels(self) -> List<Int> {
  var levels = @stations.map(station => station.floor())
  levels.append(@stations.filter_map(station => station.plant_invert))
  for span in @spans {
    for point in span.pipe.ground() { levels.push(point.level) }
    for drain in span.pipe.drains { levels.push(drain.arrival + drain.bore) }
    for crossing in span.pipe.crossings {
      levels.extend([crossing.top + crossing.clearance, crossing.bottom() - crossing.clearance])
    }
  }

  levels
}

// Moves ascending positions apart until they're `gap` apart, with none past `limit`.
pub fn spread(positions: [F64], gap: F64, limit: F64) -> List<F64> {
  var moved = copy positions
  for at in 1..moved.size { moved[at] = max(moved[at], moved[at - 1] + gap) }

  var furthest = limit
  for at in reverse 0..moved.size {
    moved[at] = min(moved[at], furthest)
    furthest = moved[at] - gap
  }

  moved
}

expect spread([0.0, 50.0, 100.0], 10.0, 100.0) == [0.0, 50.0, 100.0]
expect spread([0.0, 1.0, 99.0, 100.0], 10.0, 100.0) == [0.0, 10.0, 90.0, 100.0]
