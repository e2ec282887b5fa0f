// What makes a sewer's levels acceptable, for the proofs. It shares no arithmetic with the search.
//
// Between its manholes a pipe's level isn't a whole number of millimeters, so both sides of each
// comparison are multiplied by the pipe's length, and nothing is rounded.
import ./network { Crossing, Drain, GroundPoint, Levels, Network, Pipe }

// The invert's level at distance `at`, times the pipe's length.
pub spec fn scaled_invert(pipe: Pipe, start: Int, end: Int, at: Int) -> Int {
  start * pipe.length - (start - end) * at
}

// Whether the outside top of the pipe is at or below `level`, at distance `at`.
pub spec fn is_below(pipe: Pipe, start: Int, end: Int, at: Int, level: Int) -> Bool {
  scaled_invert(pipe, start, end, at) <= (level - pipe.size.bore - pipe.size.wall) * pipe.length
}

// Whether the outside bottom of the pipe is at or above `level`, at distance `at`.
pub spec fn is_above(pipe: Pipe, start: Int, end: Int, at: Int, level: Int) -> Bool {
  scaled_invert(pipe, start, end, at) >= (level + pipe.size.wall) * pipe.length
}

pub spec fn has_permitted_slope(pipe: Pipe, start: Int, end: Int) -> Bool {
  (start - end) * pipe.size.flattest.run >= pipe.length * pipe.size.flattest.fall
    and (start - end) * pipe.size.steepest.run <= pipe.length * pipe.size.steepest.fall
}

pub spec fn is_covered_at(pipe: Pipe, start: Int, end: Int, point: GroundPoint) -> Bool {
  is_below(pipe, start, end, point.at, point.level - pipe.cover)
}

pub spec fn is_covered(pipe: Pipe, start: Int, end: Int) -> Bool {
  is_below(pipe, start, end, 0, pipe.from.ground - pipe.cover)
    and is_below(pipe, start, end, pipe.length, pipe.to.ground - pipe.cover)
    and every point in pipe.surveyed { is_covered_at(pipe, start, end, point) }
}

// A falling pipe comes closest to a crossing at its near edge from below, or its far edge from
// above.
pub spec fn passes_under(pipe: Pipe, start: Int, end: Int, crossing: Crossing) -> Bool {
  highest = crossing.top - crossing.height - crossing.clearance
  is_below(pipe, start, end, crossing.near_edge, highest)
}

pub spec fn passes_over(pipe: Pipe, start: Int, end: Int, crossing: Crossing) -> Bool {
  is_above(pipe, start, end, crossing.far_edge, crossing.top + crossing.clearance)
}

pub spec fn misses(pipe: Pipe, start: Int, end: Int, crossing: Crossing) -> Bool {
  passes_under(pipe, start, end, crossing)
    or (not crossing.must_pass_under and passes_over(pipe, start, end, crossing))
}

pub spec fn is_clear(pipe: Pipe, start: Int, end: Int) -> Bool {
  is_covered(pipe, start, end)
    and every crossing in pipe.crossings { misses(pipe, start, end, crossing) }
}

// Along a pipe, a drain has to arrive at or above the crown. At a manhole, it's one more inlet.
pub spec fn picks_up(pipe: Pipe, start: Int, end: Int, drain: Drain) -> Bool {
  if drain.at is some(at) {
    scaled_invert(pipe, start, end, at) <= (drain.arrival - pipe.size.bore) * pipe.length
  } else {
    can_follow(drain.bore, drain.arrival, pipe, start)
  }
}

pub spec fn picks_up_all(pipe: Pipe, start: Int, end: Int, drains: [Drain]) -> Bool {
  every drain in drains { picks_up(pipe, start, end, drain) }
}

pub spec fn is_acceptable(pipe: Pipe, start: Int, end: Int) -> Bool {
  has_permitted_slope(pipe, start, end)
    and is_clear(pipe, start, end)
    and picks_up_all(pipe, start, end, pipe.drains)
}

// Whether a pipe that starts at `start` is low enough to follow an inlet that ends at `end`.
pub spec fn can_follow(inlet_bore: Int, end: Int, outlet: Pipe, start: Int) -> Bool {
  start <= end - outlet.step
    and (not outlet.matches_crowns or start + outlet.size.bore <= end + inlet_bore)
}

// Whether pipe `at` could start at `start`, given where the pipes before it are laid.
pub spec fn is_under_inlets(network: Network, laid: [Levels], at: Int, start: Int) -> Bool {
  0 <= at < network.pipes.size and at <= laid.size and every inlet in 0..at {
    if network.pipes[inlet].next == at {
      can_follow(network.pipes[inlet].size.bore, laid[inlet].end, network.pipes[at], start)
    }
  }
}

pub spec fn can_lay(network: Network, laid: [Levels], at: Int, start: Int, end: Int) -> Bool {
  is_under_inlets(network, laid, at, start) and is_acceptable(network.pipes[at], start, end)
}

// Whether these levels keep all of the engineer's limits, apart from the plant's level.
pub spec fn keeps_limits(network: Network, laid: [Levels]) -> Bool {
  laid.size == network.pipes.size
    and every at in 0..laid.size { can_lay(network, laid, at, laid[at].start, laid[at].end) }
}

// Whether pipe `at` could neither end higher, nor start higher and end at the same level.
pub spec fn is_shallowest(network: Network, laid: [Levels], at: Int) -> Bool {
  0 <= at < laid.size and every start: Int, end: Int {
    if can_lay(network, laid, at, start, end) {
      end < laid[at].end or (end == laid[at].end and start <= laid[at].start)
    }
  }
}

pub spec fn is_designed(network: Network, laid: [Levels]) -> Bool {
  keeps_limits(network, laid) and every at in 0..laid.size { is_shallowest(network, laid, at) }
}

// Whether these levels keep all the limits of a network of one line, including the plant's level.
pub spec fn reaches_plant(line: Network, laid: [Levels]) -> Bool {
  keeps_limits(line, laid) and laid.size > 0 and laid[laid.size - 1].end >= line.plant_invert
}

// Whether a drain could fall into pipe `at`, which needn't have it yet.
pub spec fn could_serve(line: Network, laid: [Levels], at: Int, drain: Drain) -> Bool {
  0 <= at < laid.size
    and laid.size == line.pipes.size
    and picks_up(line.pipes[at], laid[at].start, laid[at].end, drain)
}
