// Works out which constraint set the level at which a line reaches the plant.
import ./design { ceiling_from, ceiling_of }
import ./headroom { is_over_crossing, is_under_crossing, is_under_drain, is_under_ground }
import ./laying
import ./network { Crossing, Drain, GroundPoint, Levels, Network, Pipe, lists_inlets }
import ./rules {
  can_lay, has_permitted_slope, is_acceptable, is_covered, is_covered_at, is_designed,
  is_shallowest, passes_over, passes_under, picks_up, picks_up_all,
}
import ./units { Distance, max_millimeters }

pub type Constraint = cover(GroundPoint) | crossing(Crossing) | drain(Drain)

pub data Cause {
  position: Int,  // of the pipe, in the network
  pipe: Pipe,
  levels: Levels,
  constraint: Constraint,
  steepened_by: Crossing?,  // one that the pipe passes over, which keeps it from lying flatter
  later_falls: Int,         // the total fall of the pipes from there to the plant
  later_drops: Int,         // and the total drop at the manholes between them
  arrival_without: Int?,    // where the line would arrive if the constraint, a crossing, were moved
}

pub spec fn is_on(pipe: Pipe, constraint: Constraint) -> Bool {
  match constraint {
    :cover(point) => pipe.surveyed.has(point)
      or (point.at == 0 and point.level == pipe.from.ground)
      or (point.at == pipe.length and point.level == pipe.to.ground)
    :crossing(crossing) => pipe.crossings.has(crossing)
    :drain(drain) => pipe.drains.has(drain)
  }
}

pub spec fn stays_under(pipe: Pipe, start: Int, end: Int, constraint: Constraint) -> Bool {
  match constraint {
    :cover(point) => is_covered_at(pipe, start, end, point)
    :crossing(crossing) => passes_under(pipe, start, end, crossing)
    :drain(drain) => picks_up(pipe, start, end, drain)
  }
}

// Whether a pipe keeps to its slopes and to what's named, whatever else it may break.
pub spec fn heeds(
  pipe: Pipe,
  start: Int,
  end: Int,
  constraint: Constraint,
  over: Crossing?,
) -> Bool {
  has_permitted_slope(pipe, start, end)
    and stays_under(pipe, start, end, constraint)
    and if over is some(crossing) { passes_over(pipe, start, end, crossing) } else { true }
}

// Whether what's named is on the pipe, and keeps it from ending above `levels`. With two named,
// that can only be said of the next millimeter. The slot between them is then under a millimeter
// high, and may still hold some higher whole-millimeter levels, which a third constraint rules out.
pub spec fn holds_down(
  pipe: Pipe,
  levels: Levels,
  constraint: Constraint,
  over: Crossing?,
) -> Bool {
  is_on(pipe, constraint)
    and (if over is some(crossing) { pipe.crossings.has(crossing) } else { true })
    and heeds(pipe, levels.start, levels.end, constraint, over)
    and every start: Int, end: Int {
      if heeds(pipe, start, end, constraint, over) {
        if over is none { end <= levels.end } else { end != levels.end + 1 }
      }
    }
}

// Whether pipe `first` drains to pipe `last` by the flattest slopes and the least drops, which
// total `falls` and `drops`.
pub spec fn runs_flat(
  network: Network,
  laid: [Levels],
  first: Int,
  last: Int,
  falls: Int,
  drops: Int,
) -> Bool {
  decreases max(network.pipes.size - first, 0)

  if laid.size != network.pipes.size or not 0 <= first < laid.size { return false }
  if first == last { return falls == 0 and drops == 0 }
  next = network.pipes[first].next else return false
  outlet = network.pipes[next]
  fall = outlet.size.flattest.least_fall(outlet.length)
  step = outlet.least_drop(network.pipes[first].size.bore)
  laid[next].start == laid[first].end - step
    and laid[next].end == laid[next].start - fall
    and runs_flat(network, laid, next, last, falls - fall, drops - step)
}

// Whether `cause` is what set the level at which pipe `last` ends.
pub spec fn explains(network: Network, laid: [Levels], cause: Cause, last: Int) -> Bool {
  0 <= cause.position <= last < laid.size
    and laid.size == network.pipes.size
    and cause.pipe == network.pipes[cause.position]
    and cause.levels == laid[cause.position]
    and holds_down(cause.pipe, cause.levels, cause.constraint, cause.steepened_by)
    and runs_flat(network, laid, cause.position, last, cause.later_falls, cause.later_drops)
    and cause.levels.end - cause.later_falls - cause.later_drops == laid[last].end
}

// Follows the line upstream from pipe `last`, for as long as nothing but an inlet holds it down.
pub fn trace_back(network: Network, inlets: [List<Int>], laid: [Levels], last: Int) -> Cause {
  proved require is_designed(network, laid) and lists_inlets(network, inlets)
  proved require 0 <= last < laid.size
  claim terminates
  claim explains(network, laid, result, last)

  var at = last, later_falls = 0, later_drops = 0
  loop {
    decreases at
    invariant 0 <= at <= last and laid[at].end - later_falls - later_drops == laid[last].end
    invariant runs_flat(network, laid, at, last, later_falls, later_drops)

    pipe = network.pipes[at]
    levels = laid[at]
    if what_holds_down(pipe, levels) is some((constraint, steepened_by)) {
      return Cause {
        position: at,
        pipe,
        levels,
        constraint,
        steepened_by,
        later_falls,
        later_drops,
        arrival_without: match constraint {
          :cover(_) | :drain(_) => none
          :crossing(crossing) => arrival_without(network, inlets, laid, at, crossing)
        },
      }
    }

    prove is_shallowest(network, laid, at)
    prove not can_lay(network, laid, at, levels.start + 1, levels.end + 1)
    inlet = inlets[at].first_where(inlet => ceiling_from(network, laid, inlet, at) == levels.start)
      else impossible("a pipe that nothing holds down would have been laid higher")
    later_falls += levels.fall()
    later_drops += laid[inlet].end - levels.start
    at = inlet
  }
}

// Returns the constraint that keeps a pipe from ending higher, and any crossing that steepens it.
// Returns none if only an inlet does.
fn what_holds_down(pipe: Pipe, levels: Levels) -> (Constraint, Crossing?)? {
  proved require is_acceptable(pipe, levels.start, levels.end)
  proved require every start in levels.end..=levels.start {
    not is_acceptable(pipe, start, levels.end + 1)
  }

  claim if result is some((constraint, over)) { holds_down(pipe, levels, constraint, over) }
  claim if result is none { is_acceptable(pipe, levels.start + 1, levels.end + 1) }
  claim if result is none {
    levels.start - levels.end == pipe.size.flattest.least_fall(pipe.length)
  }

  // This takes the flattest pipe that ends a millimeter higher, and lifts its start until it's too
  // high for something. That rules out all the steeper ones as well.
  end = levels.end + 1
  least_fall = pipe.size.flattest.least_fall(pipe.length)
  for fall in least_fall..levels.fall() + 1 {
    invariant every start in end + least_fall..end + fall {
      is_low_enough(pipe, levels, start, end)
    }

    constraint = last_broken(pipe, levels, end + fall, fall) else continue
    proof higher_breaks_it_too(pipe, end + fall, end, constraint)
    if fall == least_fall { return (constraint, none) }

    // The one before it must have been too low for a crossing, and then so are the flatter ones.
    prove not is_acceptable(pipe, end + fall - 1, end)
    prove has_permitted_slope(pipe, end + fall - 1, end)
    steepened_by = pipe.crossings.first_where(crossing => {
      not is_under_crossing(pipe, levels.start, levels.fall(), crossing)
        and not is_over_crossing(pipe, end + fall - 1, fall - 1, crossing)
    }) else impossible("a pipe with room to lie flatter would have been laid flatter")

    proof lower_hits_it_too(pipe, end + fall - 1, end, steepened_by)
    return (constraint, steepened_by)
  }

  prove if levels.fall() > least_fall { is_acceptable(pipe, levels.start, end) }

  none
}

proof fn higher_breaks_it_too(pipe: Pipe, start: Int, end: Int, constraint: Constraint) {
  require is_on(pipe, constraint) and not stays_under(pipe, start, end, constraint)
  claim every high_start: Int, high_end: Int {
    if high_start >= start and high_end >= end {
      not stays_under(pipe, high_start, high_end, constraint)
    }
  }
}

proof fn lower_hits_it_too(pipe: Pipe, start: Int, end: Int, crossing: Crossing) {
  require pipe.crossings.has(crossing) and not passes_over(pipe, start, end, crossing)
  claim every low_start: Int {
    if low_start <= start { not passes_over(pipe, low_start, end, crossing) }
  }
}

// Whether other levels are under all that a pipe at `levels` is under.
spec fn is_low_enough(pipe: Pipe, levels: Levels, start: Int, end: Int) -> Bool {
  is_covered(pipe, start, end)
    and picks_up_all(pipe, start, end, pipe.drains)
    and every crossing in pipe.crossings {
      if passes_under(pipe, levels.start, levels.end, crossing) {
        passes_under(pipe, start, end, crossing)
      }
    }
}

// Of the constraints above a pipe at `levels`, returns one that it would be too high for with this
// start and fall. It's the one furthest downstream, since easing any before that one wouldn't let
// the pipe rise.
fn last_broken(pipe: Pipe, levels: Levels, start: Int, fall: Distance) -> Constraint? {
  claim (result is none) == is_low_enough(pipe, levels, start, start - fall)
  claim if result is some(constraint) {
    is_on(pipe, constraint) and not stays_under(pipe, start, start - fall, constraint)
  }

  claim if result is some(:crossing(crossing)) {
    passes_under(pipe, levels.start, levels.end, crossing)
  }

  last_point = last_uncovered(pipe, start, fall)
  last_crossing = pipe.crossings.last_where(crossing => {
    is_under_crossing(pipe, levels.start, levels.fall(), crossing)
      and not is_under_crossing(pipe, start, fall, crossing)
  })

  last_drain = pipe.drains.last_where(drain => not is_under_drain(pipe, start, fall, drain))
  furthest_of(last_point, last_crossing, last_drain)
}

// The last point of the ground where a pipe with this start and fall would lack its cover.
fn last_uncovered(pipe: Pipe, start: Int, fall: Distance) -> GroundPoint? {
  claim (result is none) == is_covered(pipe, start, start - fall)
  claim if result is some(point) {
    is_on(pipe, :cover(point)) and not is_covered_at(pipe, start, start - fall, point)
  }

  ground = pipe.ground()
  last_point = ground.last_where(point => not is_under_ground(pipe, start, fall, point))

  // The ground has both manholes, and all the points between them.
  prove if last_point is none { is_covered(pipe, start, start - fall) } by {
    prove is_covered_at(pipe, start, start - fall, ground[0])
    prove is_covered_at(pipe, start, start - fall, ground[ground.size - 1])
    prove every at, point in pipe.surveyed { ground[at + 1] == point }
  }

  last_point
}

// The one that's furthest downstream. At the same place, the cover is named before a crossing, and
// a crossing before a drain.
fn furthest_of(point: GroundPoint?, crossing: Crossing?, drain: Drain?) -> Constraint? {
  claim match result {
    some(:cover(chosen)) => point == chosen
    some(:crossing(chosen)) => crossing == chosen
    some(:drain(chosen)) => drain == chosen
    none => point is none and crossing is none and drain is none
  }

  var furthest: Constraint? = none
  if point is some(given) { furthest = :cover(given) }
  if crossing is some(given) { furthest = further_of(furthest, :crossing(given)) }
  if drain is some(given) { furthest = further_of(furthest, :drain(given)) }
  furthest
}

// The one that's further downstream, or `first` if they're at the same place.
fn further_of(take first: Constraint?, take second: Constraint) -> Constraint {
  if first is some(kept) and kept.distance() >= second.distance() { kept } else { second }
}

// How far along its pipe it holds the pipe down.
fn Constraint.distance(self) -> Distance {
  match self {
    :cover(point) => point.at
    :crossing(crossing) => crossing.near_edge
    :drain(drain) => drain.distance()
  }
}

// Lays the line again from pipe `first` to the plant, without one of that pipe's crossings.
pub fn arrival_without(
  network: Network,
  inlets: [List<Int>],
  laid: [Levels],
  first: Int,
  crossing: Crossing,
) -> Int {
  var trial = copy laid, at = first
  var pipe = copy network.pipes[first]
  pipe.crossings.retain(other => other != crossing)
  loop {
    decreases network.pipes.size - at
    invariant 0 <= at < network.pipes.size and pipe.next == network.pipes[at].next

    trial[at] = laying.lay(pipe, ceiling_of(network, inlets, trial, at))
    at = pipe.next else return trial[at].end
    pipe = network.pipes[at]
  }
}

// A panic that each caller has to prove it never reaches.
fn impossible(why: Str) -> never {
  proved require false

  panic("{why}")
}
