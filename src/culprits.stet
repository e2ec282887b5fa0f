// Works out what first forced a line too low. That needn't be what set its level, since a line that
// has been forced down may then have to go under a crossing that it would have passed over.
import ./causes { Cause, Constraint }
import ./design
import ./network { Levels, Network, Pipe, draining_to }

// A constraint, and where the line would arrive with something taken away.
pub data Culprit { pipe: Pipe, constraint: Constraint, arrival: Int }

// Takes the line that ends with pipe `last`, which is too low. Returns none if `cause` already
// names what's to blame. A crossing comes with the arrival without it, and the cover or a drain
// with the arrival with no crossings at all.
pub fn find(
  network: Network,
  inlets: [List<Int>],
  laid: [Levels],
  last: Int,
  cause: Cause,
) -> Culprit? {
  // No pipe can pass over the ground or a drain, so neither needs help to force the line that low.
  if cause.constraint is :cover(_) | :drain(_) and cause.steepened_by is none { return none }

  line = draining_to(inlets, last)
  if named_first(with_first_crossings(network, line, 0)) is some(culprit) { return culprit }

  // Put back from upstream, each crossing can only lower the line.
  places = line.flat_map(at => network.pipes[at].crossings.map(crossing => (at, crossing)))
  harmless = List.filled_by(places.size, index => index + 1).partition_point(count => {
    trial = design.lay_all(with_first_crossings(network, line, count))
    trial[line.size - 1].end >= network.plant_invert
  })

  (at, crossing) = places.get(harmless) else panic("the line is too low with all its crossings")
  is_named = cause.constraint == :crossing(crossing) or cause.steepened_by == crossing
  if is_named and at == cause.position { return none }
  Culprit {
    pipe: network.pipes[at],
    constraint: :crossing(crossing),
    arrival: causes.arrival_without(network, inlets, laid, at, crossing),
  }
}

// What's named first for a network of just one line, with its arrival, if it's too low.
pub fn named_first(line: Network) -> Culprit? {
  (laid, last) = (design.lay_all(line), line.pipes.size - 1)
  if laid[last].end >= line.plant_invert { return none }
  Cause { pipe, constraint, .. } = causes.trace_back(line, line.inlets(), laid, last)
  Culprit { pipe, constraint, arrival: laid[last].end }
}

// A network of just this line, which keeps only the first `count` of its crossings.
fn with_first_crossings(network: Network, line: [Int], count: Int) -> Network {
  var pipes = line.map(at => network.pipes[at]), left = count
  for edit pipe in pipes {
    pipe.crossings.truncate(left)
    left -= pipe.crossings.size
  }

  network.with_only(pipes)
}
