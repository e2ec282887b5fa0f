// Works out which drains have to be pumped, for a line that's too low to reach the plant.
import ./culprits { Culprit }
import ./network { Network, draining_to }

// It's futile to pump if the line is too low even with no drains.
pub type Pumping = futile(Culprit)

// Takes the line that ends with pipe `last`, which is too low. Returns none if it has no drains.
pub fn advise(network: Network, inlets: [List<Int>], last: Int) -> Pumping? {
  line = draining_to(inlets, last)
  if line.all(at => network.pipes[at].drains.is_empty()) { return none }

  var pipes = line.map(at => network.pipes[at])
  for edit pipe in pipes { pipe.drains.clear() }

  bare = network.with_only(pipes)
  :futile(try culprits.named_first(bare))
}
