// Finds the shallowest levels for one pipe. A ceiling is the highest that the pipe may start.
//
// The search tries each permitted fall, and lowers the pipe until nothing is in its way. There may
// be thousands of falls, so it saves work at each in two ways, neither of which changes the answer:
// - It tries only the drains that turn out to hold the pipe down (`lay`).
// - It tries only the surveyed ground point that leaves the least cover (`Dip`).
import ./headroom {
  highest_start_under_crossing, highest_start_under_drain, highest_start_under_ground, hits,
  is_under_drain,
}
import ./network { Drain, GroundPoint, Levels, Pipe }
import ./rules { has_permitted_slope, is_acceptable, is_below, is_clear, is_covered, picks_up_all }
import ./units { Distance, max_millimeters }

// These show that the arithmetic can't overflow. No pipe takes a line down by more than the first,
// so no network's levels are beyond the second.
pub const max_descent = 6 * max_millimeters
pub const max_level = 1 << 60

// Lays a pipe that starts no higher than `ceiling`. Its downstream end is as high as it can be,
// since that's all the next pipe sees, and then so is its upstream end.
pub fn lay(pipe: Pipe, ceiling: Int) -> Levels {
  require ceiling >= -max_level
  claim terminates
  claim never panics
  claim result.end >= min(ceiling, 0) - max_descent and result.start <= max_millimeters
  claim result.start <= ceiling and is_acceptable(pipe, result.start, result.end)
  claim result.end < result.start
  claim every start: Int, end: Int {
    if start <= ceiling and is_acceptable(pipe, start, end) {
      end < result.end or (end == result.end and start <= result.start)
    }
  }

  // The pipe is laid for none of its drains at first. While any can't fall in, the lowest against
  // the pipe is added, and it's laid again. More drains never let it lie higher, so the first
  // levels that pick up all of them are the best.
  var binding_drains = List<Drain>()
  loop {
    decreases pipe.drains.count(drain => not binding_drains.has(drain))
    invariant every drain in binding_drains { pipe.drains.has(drain) }

    levels = lay_for_drains(pipe, ceiling, binding_drains)
    lowest_drain = pipe.drains.min_by(
      drain => highest_start_under_drain(pipe, levels.fall(), drain)
    ) else return levels
    if is_under_drain(pipe, levels.start, levels.fall(), lowest_drain) { return levels }
    binding_drains.push(lowest_drain)
  }
}

// Whether these levels would be acceptable, if these were the pipe's only drains.
spec fn is_acceptable_for_drains(pipe: Pipe, start: Int, end: Int, drains: [Drain]) -> Bool {
  has_permitted_slope(pipe, start, end)
    and is_clear(pipe, start, end)
    and picks_up_all(pipe, start, end, drains)
}

// Lays a pipe as if these were its only drains.
fn lay_for_drains(pipe: Pipe, ceiling: Int, drains: [Drain]) -> Levels {
  proved require ceiling >= -max_level
  claim terminates
  claim never panics
  claim result.end >= min(ceiling, 0) - max_descent and result.start <= max_millimeters
  claim result.start <= ceiling and is_acceptable_for_drains(pipe, result.start, result.end, drains)
  claim 0 < result.start - result.end <= max_millimeters
  claim every start: Int, end: Int {
    if start <= ceiling and is_acceptable_for_drains(pipe, start, end, drains) {
      end < result.end or (end == result.end and start <= result.start)
    }
  }

  least_fall = pipe.size.flattest.least_fall(pipe.length)
  greatest_fall = pipe.size.steepest.greatest_fall(pipe.length)
  buried_ceiling = min(ceiling, pipe.from.ground - pipe.cover - pipe.height())

  var dip = tightest_dip(pipe, least_fall)
  first_ceiling = ceiling_under_drains(pipe, buried_ceiling, least_fall, drains)
  var best = highest_with_fall(pipe, first_ceiling, least_fall, dip.point)
  for fall in least_fall + 1..greatest_fall + 1 {
    invariant every later in fall..=dip.last_fall { is_tightest_ground(pipe, later, dip.point) }
    invariant every start: Int, end: Int {
      if start <= buried_ceiling
          and least_fall <= start - end < fall
          and is_clear(pipe, start, end)
          and picks_up_all(pipe, start, end, drains) {
        end < best.end or (end == best.end and start <= best.start)
      }
    }

    if buried_ceiling - fall < best.end { break }  // This and all greater falls would end lower.
    if fall > dip.last_fall { dip = tightest_dip(pipe, fall) }
    drained_ceiling = ceiling_under_drains(pipe, buried_ceiling, fall, drains)
    levels = highest_with_fall(pipe, drained_ceiling, fall, dip.point)
    if levels.end >= best.end { best = levels }
  }

  best
}

// The surveyed point that leaves a pipe the least cover, at each fall up to `last_fall`. It seldom
// changes, so the search needn't try all of a terrain model's points at every fall.
data Dip { point: GroundPoint?, last_fall: Int }

// Whether a pipe with this fall has no more cover at `point` than at any other surveyed one.
spec fn is_tightest_ground(pipe: Pipe, fall: Int, point: GroundPoint?) -> Bool {
  tightest = point else return pipe.surveyed.is_empty()
  pipe.surveyed.has(tightest) and every other in pipe.surveyed {
    tightest.level * pipe.length + fall * tightest.at <= other.level * pipe.length + fall * other.at
  }
}

// Returns the point that's tightest at `fall`, and the greatest fall at which it still is.
fn tightest_dip(pipe: Pipe, fall: Distance) -> Dip {
  claim result.last_fall >= fall
  claim every later in fall..=result.last_fall { is_tightest_ground(pipe, later, result.point) }

  var last_fall: Int = max_millimeters
  point = pipe.surveyed.min_by(other => other.level * pipe.length + fall * other.at)
    else return Dip { point: none, last_fall }

  // A point lets the pipe start at `level + fall * at / length`, less the cover and the pipe's
  // height. So `point` is at least as tight as `other` for as long as
  //   fall * (point.at - other.at) <= (other.level - point.level) * length
  // A greater fall can break that only if `other` is further upstream. Dividing by the distance
  // between them, and rounding down, then gives the last fall at which it holds.
  for other in pipe.surveyed {
    if other.at >= point.at { continue }
    last_fall = min(last_fall, (other.level - point.level) * pipe.length / (point.at - other.at))
  }

  Dip { point, last_fall }
}

// Lowers a pipe with this fall from `ceiling` until these drains can fall in, and returns its
// start.
fn ceiling_under_drains(pipe: Pipe, ceiling: Int, fall: Distance, drains: [Drain]) -> Int {
  claim min(ceiling, -3 * max_millimeters) <= result <= ceiling
  claim every start: Int, end: Int {
    if start <= ceiling and start - end == fall {
      picks_up_all(pipe, start, end, drains) == (start <= result)
    }
  }

  var start = ceiling
  for drain in drains {
    start = min(start, highest_start_under_drain(pipe, fall, drain))
  }

  start
}

// Lowers a pipe with this fall from `ceiling` until nothing is in its way.
fn highest_with_fall(pipe: Pipe, ceiling: Int, fall: Distance, dip_point: GroundPoint?) -> Levels {
  proved require is_tightest_ground(pipe, fall, dip_point)
  proved require is_below(pipe, ceiling, ceiling, 0, pipe.from.ground - pipe.cover)
  proved require -max_level <= ceiling <= max_millimeters
  claim terminates
  claim never panics
  claim result.end >= min(ceiling - max_millimeters, -max_descent)
  claim result.start <= ceiling and result.end == result.start - fall
  claim is_clear(pipe, result.start, result.end)
  claim every start: Int, end: Int {
    if start <= ceiling and start - end == fall and is_clear(pipe, start, end) {
      start <= result.start
    }
  }

  var start = min(ceiling, pipe.to.ground - pipe.cover - pipe.height() + fall)
  if dip_point is some(point) {
    start = min(start, highest_start_under_ground(pipe, fall, point))
  }

  // Going under one crossing can run the pipe into another, but never into the same one again.
  loop {
    decreases start + max_level

    // The pipe stays buried.
    invariant start <= ceiling and is_covered(pipe, start, start - fall)

    // It never goes past a start that would have been clear, so it stops at the highest.
    invariant every other: Int, end: Int {
      if other <= ceiling and other - end == fall and is_clear(pipe, other, end) { other <= start }
    }

    crossing = pipe.crossings.first_where(other => hits(pipe, start, fall, other)) else break
    start = highest_start_under_crossing(pipe, fall, crossing)
  }

  Levels { start, end: start - fall }
}
