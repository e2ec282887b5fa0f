// Finds the shallowest levels for one pipe.
import ./headroom {
  highest_start_under_crossing, highest_start_under_drain, highest_start_under_ground, hits,
  is_under_drain,
}
import ./network { Drain, GroundPoint, Levels, Pipe }
import ./rules { has_permitted_slope, is_acceptable, is_below, is_clear, is_covered, picks_up_all }
import ./units { Distance, max_millimeters }

// These show that the arithmetic can't overflow. No pipe takes a line down by more than the first,
// so no network's levels are beyond the second.
pub const max_descent = 6 * max_millimeters
pub const max_level = 1 << 60

// Lays a pipe that starts no higher than `ceiling`. Its downstream end is as high as it can be,
// since that's all the next pipe sees, and then so is its upstream end.
pub fn lay(pipe: Pipe, ceiling: Int) -> Levels {
  require ceiling >= -max_level
  claim terminates
  claim never panics
  claim result.end >= min(ceiling, 0) - max_descent and result.start <= max_millimeters
  claim result.start <= ceiling and is_acceptable(pipe, result.start, result.end)
  claim result.end < result.start
  claim every start: Int, end: Int {
    if start <= ceiling and is_acceptable(pipe, start, end) {
      end < result.end or (end == result.end and start <= result.start)
    }
  }

  // The search tries each drain at each fall, so it's given only those that turn out to matter.
  var binding = List<Drain>()
  loop {
    decreases pipe.drains.count(drain => not binding.has(drain))
    invariant every drain in binding { pipe.drains.has(drain) }

    levels = lay_under(pipe, ceiling, binding)
    tightest = pipe.drains.min_by(drain => highest_start_under_drain(pipe, levels.fall(), drain))
      else return levels
    if is_under_drain(pipe, levels.start, levels.fall(), tightest) { return levels }
    binding.push(tightest)
  }
}

spec fn suits(pipe: Pipe, start: Int, end: Int, drains: [Drain]) -> Bool {
  has_permitted_slope(pipe, start, end)
    and is_clear(pipe, start, end)
    and picks_up_all(pipe, start, end, drains)
}

// Lays a pipe as if these were its only drains.
fn lay_under(pipe: Pipe, ceiling: Int, drains: [Drain]) -> Levels {
  proved require ceiling >= -max_level
  claim terminates
  claim never panics
  claim result.end >= min(ceiling, 0) - max_descent and result.start <= max_millimeters
  claim result.start <= ceiling and suits(pipe, result.start, result.end, drains)
  claim 0 < result.start - result.end <= max_millimeters
  claim every start: Int, end: Int {
    if start <= ceiling and suits(pipe, start, end, drains) {
      end < result.end or (end == result.end and start <= result.start)
    }
  }

  least_fall = pipe.size.flattest.least_fall(pipe.length)
  greatest_fall = pipe.size.steepest.greatest_fall(pipe.length)
  top = min(ceiling, pipe.from.ground - pipe.cover - pipe.height())

  var dip = dip_from(pipe, least_fall)
  var best =
    highest_with_fall(pipe, top_under(pipe, top, least_fall, drains), least_fall, dip.point)
  for fall in least_fall + 1..greatest_fall + 1 {
    invariant every later in fall..=dip.last_fall { is_tightest(pipe, later, dip.point) }
    invariant every start: Int, end: Int {
      if start <= top
          and least_fall <= start - end < fall
          and is_clear(pipe, start, end)
          and picks_up_all(pipe, start, end, drains) {
        end < best.end or (end == best.end and start <= best.start)
      }
    }

    if top - fall < best.end { break }  // This fall and all greater ones would end lower.
    if fall > dip.last_fall { dip = dip_from(pipe, fall) }
    levels = highest_with_fall(pipe, top_under(pipe, top, fall, drains), fall, dip.point)
    if levels.end >= best.end { best = levels }
  }

  best
}

// The surveyed point that leaves a pipe the least cover, at each fall up to `last_fall`. It seldom
// changes, so the search needn't try all of a terrain model's points at every fall.
data Dip { point: GroundPoint?, last_fall: Int }

// Whether a pipe with this fall has no more cover at `point` than at any other surveyed one.
spec fn is_tightest(pipe: Pipe, fall: Int, point: GroundPoint?) -> Bool {
  tightest = point else return pipe.surveyed.is_empty()
  pipe.surveyed.has(tightest) and every other in pipe.surveyed {
    tightest.level * pipe.length + fall * tightest.at <= other.level * pipe.length + fall * other.at
  }
}

fn dip_from(pipe: Pipe, fall: Distance) -> Dip {
  claim result.last_fall >= fall
  claim every later in fall..=result.last_fall { is_tightest(pipe, later, result.point) }

  var last_fall: Int = max_millimeters
  point = pipe.surveyed.min_by(other => other.level * pipe.length + fall * other.at)
    else return Dip { point: none, last_fall }

  // As the pipe steepens, only a point that's further upstream can take over.
  for other in pipe.surveyed {
    if other.at >= point.at { continue }
    last_fall = min(last_fall, (other.level - point.level) * pipe.length / (point.at - other.at))
  }

  Dip { point, last_fall }
}

// Lowers a pipe with this fall from `top` until these drains can fall in, and returns its start.
fn top_under(pipe: Pipe, top: Int, fall: Distance, drains: [Drain]) -> Int {
  claim min(top, -3 * max_millimeters) <= result <= top
  claim every start: Int, end: Int {
    if start <= top and start - end == fall {
      picks_up_all(pipe, start, end, drains) == (start <= result)
    }
  }

  var start = top
  for drain in drains {
    start = min(start, highest_start_under_drain(pipe, fall, drain))
  }

  start
}

// Lowers a pipe with this fall from `top` until nothing is in its way.
fn highest_with_fall(pipe: Pipe, top: Int, fall: Distance, tightest: GroundPoint?) -> Levels {
  proved require is_tightest(pipe, fall, tightest)
  proved require is_below(pipe, top, top, 0, pipe.from.ground - pipe.cover)
  proved require -max_level <= top <= max_millimeters
  claim terminates
  claim never panics
  claim result.end >= min(top - max_millimeters, -max_descent)
  claim result.start <= top and result.end == result.start - fall
  claim is_clear(pipe, result.start, result.end)
  claim every start: Int, end: Int {
    if start <= top and start - end == fall and is_clear(pipe, start, end) { start <= result.start }
  }

  var start = min(top, pipe.to.ground - pipe.cover - pipe.height() + fall)
  if tightest is some(point) {
    start = min(start, highest_start_under_ground(pipe, fall, point))
  }

  // Going under one crossing can run the pipe into another, but never into the same one again.
  loop {
    decreases start + max_level

    // The pipe stays buried, and never goes past a start that would have been clear.
    invariant start <= top and is_covered(pipe, start, start - fall)
    invariant every other: Int, end: Int {
      if other <= top and other - end == fall and is_clear(pipe, other, end) { other <= start }
    }

    crossing = pipe.crossings.first_where(other => hits(pipe, start, fall, other)) else break
    start = highest_start_under_crossing(pipe, fall, crossing)
  }

  Levels { start, end: start - fall }
}
