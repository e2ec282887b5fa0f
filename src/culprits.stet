// Works out what first forced a line too low. That needn't be what set its level, since a line that
// has been forced down may then have to go under a crossing that it would have passed over.
import ./causes { Cause, Constraint }
import ./design
import ./network { Crossing, Levels, Network, Pipe, draining_to }
import ./shortfalls { Shortfall }

pub type Culprit =
  | cover_or_drain(with_no_crossings: Shortfall)
  | crossing(pipe: Pipe, crossing: Crossing, arrival_without_it: Int)

// The constraint to blame, and the pipe that it's on.
pub fn Culprit.blamed(self) -> (Pipe, Constraint) {
  match self {
    :cover_or_drain(shortfall) => (shortfall.pipe, shortfall.constraint)
    :crossing(pipe, crossing, _) => (pipe, :crossing(crossing))
  }
}

// Takes the line that ends with pipe `last`, which is too low. Returns none if `cause` already
// names what's to blame.
pub fn find(
  network: Network,
  inlets: [List<Int>],
  laid: [Levels],
  last: Int,
  cause: Cause,
) -> Culprit? {
  // No pipe can pass over the ground or a drain, so neither needs help to force the line that low.
  if cause.constraint is :cover(_) | :drain(_) and cause.steepened_by is none { return none }

  line = draining_to(inlets, last)
  if shortfalls.find(with_first_crossings(network, line, 0)) is some(shortfall) {
    return :cover_or_drain(shortfall)
  }

  // Put back from upstream, each crossing can only lower the line.
  places = line.flat_map(at => network.pipes[at].crossings.map(crossing => (at, crossing)))
  harmless = List.filled_by(places.size, index => index + 1).partition_point(count => {
    trial = design.lay_all(with_first_crossings(network, line, count))
    trial[line.size - 1].end >= network.plant_invert
  })

  (at, crossing) = places.get(harmless) else panic("the line is too low with all its crossings")
  is_named = cause.constraint == :crossing(crossing) or cause.steepened_by == crossing
  if is_named and at == cause.position { return none }
  :crossing(
    network.pipes[at],
    crossing,
    causes.arrival_without(network, inlets, laid, at, crossing),
  )
}

// A network of just this line, which keeps only the first `count` of its crossings.
fn with_first_crossings(network: Network, line: [Int], count: Int) -> Network {
  var pipes = line.map(at => network.pipes[at]), left = count
  for edit pipe in pipes {
    pipe.crossings.truncate(left)
    left -= pipe.crossings.size
  }

  network.for_line(pipes)
}
