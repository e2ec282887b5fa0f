// Compares the printed report with the model's, on generated sewers. schedule.tests checks the
// reasons that follow a headline.
import ./model { Model, manhole_labels, manhole_number, pipe_labels }
import ./sites { Kind, random_site }
import ./survey

fn without_padding(printed: Str) -> List<Text> {
  printed.lines().filter(line => not line.is_blank()).map(line => line.words().list().join(" "))
}

fn expected_run(expected: Model, route: [Int]) -> List<Text> {
  var lines: List<Text> = [manhole_labels.join(" ")]
  for count in 1..=route.size { lines.push(expected.manhole_cells(route[..count]).join(" ")) }

  lines.push("Pipe {pipe_labels.join(" ")}")
  for at in 0..route.size - 1 {
    lines.push("M{route[at]} to M{route[at + 1]} {expected.pipe_cells(route[at]).join(" ")}")
  }

  for count in 1..route.size { lines.append(expected.crossing_notes(route[..count])) }
  for count in 1..route.size { lines.append(expected.drain_notes(route[..count])) }
  lines
}

// Each pipe is in one run, the longest run is first, and a run ends only at the plant or where it
// meets one that has come at least as far.
fn check_division(expected: Model, routes: [List<Int>]) {
  pipes = routes.flat_map(route => copy route[..route.size - 1])
  expect pipes.sorted() == expected.site.links.map(link => link.from)
  expect routes.map(route => -expected.length(route)).is_sorted()
  for route in routes {
    end = route[route.size - 1]
    expect end == 0 or routes.any(other => {
      other[..other.size - 1].find(end) is some(at)
        and expected.length(other[..at + 1]) >= expected.length(route)
    })
  }
}

test "every printed figure is the model's" (seed: u64) {
  expected = Model(random_site(seed, each(Kind.tiny, :crowded, :tiny_fed, :smoothed)))
  parts = text(Schedule(survey.parse(expected.site.text())))
    .split_text("\nRun ")
    .map(part => without_padding(part))

  headlines = parts[0].filter(line => line.contains(" reaches "))
  expect headlines.sorted()
    == expected.last_manholes().map(from => expected.headline(from)).sorted()
  expect parts[0].count(line => line.starts_with("Forced down by"))
    == expected.last_manholes().count(from => expected.is_too_low(from))

  var routes = List<List<Int>>()
  for number in 1..parts.size {
    [label, first, "to", last] = parts[number][0].words().list() else panic("a run has a title")
    route = expected.route(manhole_number(first), manhole_number(last))
    expect label == "{number}:"
    expect parts[number][1..] == expected_run(expected, route)
    routes.push(route)
  }

  check_division(expected, routes)
}
