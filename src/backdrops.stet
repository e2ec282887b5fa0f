// Takes up each drop that's too small to build, by laying the pipe that comes in steeper.
import ./laying
import ./network { Levels, Network }

// Takes the shallowest levels, and returns the ones to build. No start moves, so no pipe affects
// another.
pub fn take_up(network: Network, laid: [Levels]) -> List<Levels> {
  List.filled_by(laid.size, at => Levels { ..laid[at], end: built_end(network, laid, at) })
}

fn built_end(network: Network, laid: [Levels], at: Int) -> Int {
  pipe = network.pipes[at]
  Levels { start, end } = laid[at]
  outlet = pipe.next else return end
  if end >= laid[outlet].start + network.backdrop { return end }

  lowered = laid[outlet].start + network.pipes[outlet].least_drop(pipe.size.bore)
  fall = start - lowered
  if fall > pipe.size.steepest.greatest_fall(pipe.length) { return end }

  // A lower pipe still has its cover and its drains, but may come down on what it passed over.
  if pipe.crossings.any(crossing => laying.hits(pipe, start, fall, crossing)) { return end }
  lowered
}
