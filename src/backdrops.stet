// Takes up each drop that's too small to build, by laying the pipe that comes in steeper.
import ./design
import ./headroom
import ./network { Levels, Network }
import ./rules { can_follow, has_permitted_slope, is_acceptable, keeps_limits, misses }

// Whether pipe `at` has a small drop, `end` leaves it the least that's allowed, and the pipe would
// then be neither too steep nor too near a crossing.
spec fn should_end_at(network: Network, laid: [Levels], at: Int, end: Int) -> Bool {
  if laid.size != network.pipes.size or not 0 <= at < laid.size { return false }
  pipe = network.pipes[at]
  next = pipe.next else return false
  laid[at].end - laid[next].start < network.backdrop
    and can_follow(pipe.size.bore, end, network.pipes[next], laid[next].start)
    and not can_follow(pipe.size.bore, end - 1, network.pipes[next], laid[next].start)
    and has_permitted_slope(pipe, laid[at].start, end)
    and every crossing in pipe.crossings { misses(pipe, laid[at].start, end, crossing) }
}

// Whether each end that should move has, and nothing else has.
pub spec fn is_taken_up(network: Network, laid: [Levels], built: [Levels]) -> Bool {
  built.size == laid.size and every at, levels in built {
    levels.start == laid[at].start
      and (levels.end == laid[at].end or should_end_at(network, laid, at, levels.end))
      and every end: Int {
        if should_end_at(network, laid, at, end) { levels.end == end }
      }
  }
}

// The levels that the report and the sheet show.
pub spec fn final_levels(network: Network) -> [Levels] { take_up(network, design.lay_all(network)) }

// Takes the shallowest levels, and returns the ones to build. No start moves, so no pipe affects
// another.
pub fn take_up(network: Network, laid: [Levels]) -> List<Levels> {
  proved require keeps_limits(network, laid)
  claim terminates
  claim never panics
  claim is_taken_up(network, laid, result)
  claim keeps_limits(network, result)

  List.filled_by(laid.size, at => Levels { ..laid[at], end: built_end(network, laid, at) })
}

fn built_end(network: Network, laid: [Levels], at: Int) -> Int {
  proved require keeps_limits(network, laid) and 0 <= at < laid.size
  claim never panics
  claim result == laid[at].end or should_end_at(network, laid, at, result)
  claim every end: Int {
    if should_end_at(network, laid, at, end) { result == end }
  }

  claim is_acceptable(network.pipes[at], laid[at].start, result)

  pipe = network.pipes[at]
  Levels { start, end } = laid[at]
  outlet = pipe.next else return end
  if end >= laid[outlet].start + network.backdrop { return end }

  lowered = laid[outlet].start + network.pipes[outlet].least_drop(pipe.size.bore)
  fall = start - lowered
  if fall > pipe.size.steepest.greatest_fall(pipe.length) { return end }

  // A lower pipe still has its cover and its drains, but may come down on what it passed over.
  if pipe.crossings.any(crossing => headroom.hits(pipe, start, fall, crossing)) { return end }
  lowered
}
