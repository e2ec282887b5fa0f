// Lays a whole network, working downstream.
import ./laying
import ./network { Levels, Network }
import ./rules { can_lay, is_shallowest, is_under_inlets, keeps_limits }
import ./units { max_millimeters }

// Returns the levels of each of the network's pipes.
pub fn lay_all(network: Network) -> List<Levels> {
  claim terminates
  claim never panics
  claim keeps_limits(network, result)
  claim every at in 0..result.size { is_shallowest(network, result, at) }

  // The highest that each pipe may start, given the inlets laid so far. No ground is above the
  // first.
  var ceilings = List<Int>.filled(network.pipes.size, max_millimeters)
  var laid = List<Levels>()
  for at, pipe in network.pipes {
    invariant laid.size == at and ceilings.size == network.pipes.size

    // The line sinks only so far with each pipe, so nothing overflows.
    invariant every ceiling in ceilings { ceiling >= -at * (laying.max_descent + max_millimeters) }

    // The pipes laid so far keep the limits, and couldn't be shallower.
    invariant every done in 0..at {
      can_lay(network, laid, done, laid[done].start, laid[done].end)
    }

    invariant every done in 0..at { is_shallowest(network, laid, done) }

    // Each ceiling is the least that its inlets allow so far.
    invariant every inlet in 0..at {
      if network.pipes[inlet].next is some(outlet) {
        ceilings[outlet]
          <= laid[inlet].end - network.pipes[outlet].least_drop(network.pipes[inlet].size.bore)
      }
    }

    invariant every outlet in at..ceilings.size {
      ceilings[outlet] == max_millimeters or any inlet in 0..at {
        network.pipes[inlet].next == outlet
          and ceilings[outlet]
            == laid[inlet].end - network.pipes[outlet].least_drop(network.pipes[inlet].size.bore)
      }
    }

    levels = laying.lay(pipe, ceilings[at])
    laid.push(levels)
    if pipe.next is some(next) {
      ceilings[next] =
        min(ceilings[next], levels.end - network.pipes[next].least_drop(pipe.size.bore))
    }
  }

  laid
}

// The highest start that all its inlets allow an outlet.
pub fn ceiling_of(network: Network, inlets: [List<Int>], laid: [Levels], outlet: Int) -> Int {
  inlets[outlet].map(inlet => ceiling_from(network, laid, inlet, outlet)).min() else max_millimeters
}

// The highest start that one of its inlets allows an outlet.
pub fn ceiling_from(network: Network, laid: [Levels], inlet: Int, outlet: Int) -> Int {
  laid[inlet].end - network.pipes[outlet].least_drop(network.pipes[inlet].size.bore)
}
