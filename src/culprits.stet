// Works out what first forced a line too low. That needn't be what set its level, since a line that
// has been forced down may then have to go under a crossing that it would have passed over.
import ./causes { Cause, Constraint }
import ./design
import ./network { Levels, Network, Pipe }

// `arrival` is where the line would arrive without the constraint, if that's a crossing. If it's
// the cover or a drain, it's where the line would arrive with no crossings at all.
pub data Culprit { pipe: Pipe, constraint: Constraint, arrival: Int }

// Takes the line that ends with pipe `last`, which is too low. Returns none if `cause` already
// names what's to blame.
pub fn find(
  network: Network,
  inlets: [List<Int>],
  laid: [Levels],
  last: Int,
  cause: Cause,
) -> Culprit? {
  // No pipe can pass over the ground or a drain, so neither needs help to force the line that low.
  if cause.constraint is :cover(_) | :drain(_) and cause.steepened_by is none { return none }

  line = draining_to(inlets, last)
  bare = with_first_crossings(network, line, 0)
  bare_laid = design.lay_all(bare)
  arrival = bare_laid[line.size - 1].end
  if arrival < network.plant_invert {
    Cause { pipe, constraint, .. } =
      causes.trace_back(bare, bare.inlets(), bare_laid, line.size - 1)
    return Culprit { pipe, constraint, arrival }
  }

  // Put back from upstream, each crossing can only lower the line.
  places = line.flat_map(at => network.pipes[at].crossings.map(crossing => (at, crossing)))
  harmless = List.filled_by(places.size, index => index + 1).partition_point(count => {
    trial = design.lay_all(with_first_crossings(network, line, count))
    trial[line.size - 1].end >= network.plant_invert
  })

  (at, crossing) = places.get(harmless) else panic("the line is too low with all its crossings")
  is_named = cause.constraint == :crossing(crossing) or cause.steepened_by == crossing
  if is_named and at == cause.position { return none }
  Culprit {
    pipe: network.pipes[at],
    constraint: :crossing(crossing),
    arrival: causes.arrival_without(network, inlets, laid, at, crossing),
  }
}

// Pipe `last` and all the pipes that drain into it, in the network's order.
fn draining_to(inlets: [List<Int>], last: Int) -> List<Int> {
  var found = List<Int>(), waiting: List<Int> = [last]
  while waiting.pop() is some(at) {
    found.push(at)
    waiting.extend(inlets[at])
  }

  found.sorted()
}

// A network of just this line, which keeps only the first `count` of its crossings.
fn with_first_crossings(network: Network, line: [Int], count: Int) -> Network {
  var pipes = line.map(at => network.pipes[at]), left = count
  for edit pipe in pipes {
    pipe.crossings.truncate(left)
    left -= pipe.crossings.size
  }

  Network.join(pipes, network.plant, network.plant_invert, "")
    else panic("a line has all of its pipes, in order")
}
