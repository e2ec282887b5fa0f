// The harms that must never happen, proved of the finished design. These lemmas never run. Each is
// proved whether or not it's used, and trials.stet uses `no_other_levels_arrive_higher` in a proof.
import ./backdrops { final_levels, is_taken_up }
import ./causes { Cause, explains, runs_flat, stays_under }
import ./design { lay_all }
import ./figures { SpanFigure, StationFigure }
import ./network { Crossing, Drain, GroundPoint, Levels, Network, Pipe }
import ./rules {
  can_lay, has_permitted_slope, is_above, is_acceptable, is_below, is_covered_at, is_shallowest,
  is_under_inlets, keeps_limits, misses, passes_under, scaled_invert,
}
import ./runs { Span, Station, lies_between }
import ./units { read_thousandths }

pub proof fn no_pipe_runs_uphill(network: Network) {
  claim final_levels(network).size == network.pipes.size
  claim every levels in final_levels(network) { levels.end < levels.start }
}

// This goes by the manholes' names, as the engineer does, and not by `next`.
pub proof fn no_outlet_is_above_an_inlet(network: Network, inlet: Size, outlet: Size) {
  require inlet < network.pipes.size and outlet < network.pipes.size
  require network.pipes[inlet].to.name == network.pipes[outlet].from.name
  claim final_levels(network)[outlet].start <= final_levels(network)[inlet].end
  claim final_levels(network)[outlet].start
    <= final_levels(network)[inlet].end - network.pipes[outlet].step
  claim if network.pipes[outlet].matches_crowns {
    final_levels(network)[outlet].start + network.pipes[outlet].size.bore
      <= final_levels(network)[inlet].end + network.pipes[inlet].size.bore
  }

  prove network.pipes[inlet].next == outlet
}

// Between manholes, both sides are multiplied by the pipe's length.
pub proof fn every_drain_can_fall_in(network: Network, position: Size, drain: Drain) {
  require position < network.pipes.size and network.pipes[position].drains.has(drain)

  spec pipe = network.pipes[position]
  spec levels = final_levels(network)[position]
  claim if drain.at is some(at) {
    (levels.start + pipe.size.bore) * (pipe.length - at) + (levels.end + pipe.size.bore) * at
      <= drain.arrival * pipe.length
  } else {
    levels.start + pipe.step <= drain.arrival
      and (not pipe.matches_crowns or levels.start + pipe.size.bore <= drain.arrival + drain.bore)
  }
}

pub proof fn only_small_drops_are_taken_up(network: Network, at: Size) {
  require at < network.pipes.size

  spec before = lay_all(network)[at]
  spec after = final_levels(network)[at]
  claim after.start == before.start and after.end <= before.end
  claim after == before or before.end - after.end < network.backdrop
  claim if network.pipes[at].to.name == network.plant.name { after == before }
}

// The verdicts are worked out from these levels.
pub proof fn the_shallowest_levels_ignore_the_backdrop(a: Network, b: Network, at: Size) {
  require a.pipes == b.pipes and at < a.pipes.size
  claim lay_all(a)[at] == lay_all(b)[at]
}

// The rules only look at the points where the ground is known. This covers all the way between
// any two of them. Both sides are multiplied by the pipe's length and by the points' spacing.
pub proof fn stays_buried(pipe: Pipe, levels: Levels, a: GroundPoint, b: GroundPoint, at: Int) {
  require is_acceptable(pipe, levels.start, levels.end)
  require pipe.ground().has(a) and pipe.ground().has(b) and a.at <= at <= b.at
  claim (
    scaled_invert(pipe, levels.start, levels.end, at)
      + (pipe.size.bore + pipe.size.wall + pipe.cover) * pipe.length
  ) * (b.at - a.at) <= (a.level * (b.at - at) + b.level * (at - a.at)) * pipe.length

  prove is_covered_at(pipe, levels.start, levels.end, a)
  prove is_covered_at(pipe, levels.start, levels.end, b)

  top = (levels.start + pipe.size.bore + pipe.size.wall + pipe.cover) * pipe.length
  fall = levels.start - levels.end
  line_stays_below(top, fall, a.at, a.level * pipe.length, b.at, b.level * pipe.length, at)
}

// A straight line that's below two points is below the straight line between them.
proof fn line_stays_below(
  top: Int,
  fall: Int,
  a: Int,
  a_level: Int,
  b: Int,
  b_level: Int,
  at: Int,
) {
  require top - fall * a <= a_level and top - fall * b <= b_level and a <= at <= b
  claim (top - fall * at) * (b - a) <= a_level * (b - at) + b_level * (at - a)
}

// The rules only look at one edge of a crossing. This covers its whole width, all on one side.
pub proof fn strikes_nothing(pipe: Pipe, levels: Levels, crossing: Crossing, at: Int) {
  require is_acceptable(pipe, levels.start, levels.end)
  require pipe.crossings.has(crossing) and crossing.near_edge <= at <= crossing.far_edge

  spec highest = crossing.top - crossing.height - crossing.clearance
  claim if passes_under(pipe, levels.start, levels.end, crossing) {
    is_below(pipe, levels.start, levels.end, at, highest)
  } else {
    not crossing.must_pass_under
      and is_above(pipe, levels.start, levels.end, at, crossing.top + crossing.clearance)
  }

  // The pipe falls, so it's highest at the near edge and lowest at the far one.
  prove levels.end < levels.start and misses(pipe, levels.start, levels.end, crossing)
}

// So if the design arrives too low for the plant, all other levels within the limits do too.
pub proof fn no_other_levels_arrive_higher(network: Network, other: [Levels], at: Size) {
  require keeps_limits(network, other) and at < network.pipes.size
  claim other[at].end <= lay_all(network)[at].end
  claim if network.pipes[at].next is none { other[at].end <= final_levels(network)[at].end }

  ends_highest_before(network, lay_all(network), other, at + 1)
}

// If no earlier pipe of `other` ends higher, its next pipe would also have fitted in `laid`.
proof fn ends_highest_before(network: Network, laid: [Levels], other: [Levels], count: Int) {
  require keeps_limits(network, other) and laid.size == other.size and 0 <= count <= laid.size
  require every at in 0..laid.size { is_shallowest(network, laid, at) }
  claim every at in 0..count { other[at].end <= laid[at].end }

  if count > 0 {
    last = count - 1
    ends_highest_before(network, laid, other, last)

    // Its inlets are no lower in `laid`.
    prove can_lay(network, laid, last, other[last].start, other[last].end)
  }
}

// Whether levels keep to the slopes and the drops, whatever they do about cover and crossings.
spec fn drains(network: Network, laid: [Levels]) -> Bool {
  laid.size == network.pipes.size and every at, levels in laid {
    has_permitted_slope(network.pipes[at], levels.start, levels.end)
      and is_under_inlets(network, laid, at, levels.start)
  }
}

// While the line stays under a constraint that's named by itself, moving all the other crossings
// and raising all the other ground would gain nothing. This doesn't say why the line can't pass
// over a crossing instead, which is for culprits.stet to find.
pub proof fn the_named_constraint_forces_the_line_down(
  network: Network,
  laid: [Levels],
  cause: Cause,
  last: Int,
  other: [Levels],
) {
  require explains(network, laid, cause, last) and cause.steepened_by is none
  require drains(network, other)
  require stays_under(
    cause.pipe,
    other[cause.position].start,
    other[cause.position].end,
    cause.constraint,
  )
  claim other[last].end <= laid[last].end

  no_height_is_wasted(
    network, laid, other, cause.position, last, cause.later_falls, cause.later_drops,
  )
}

// Below the pipe that's named, no other levels lose less height.
proof fn no_height_is_wasted(
  network: Network,
  laid: [Levels],
  other: [Levels],
  first: Int,
  last: Int,
  falls: Int,
  drops: Int,
) {
  require 0 <= first < laid.size and 0 <= last < laid.size
  require runs_flat(network, laid, first, last, falls, drops) and drains(network, other)
  require other[first].end <= laid[first].end
  claim other[last].end <= laid[last].end
  decreases laid.size - first

  if first != last and network.pipes[first].next is some(next) {
    fall = laid[next].start - laid[next].end
    step = laid[first].end - laid[next].start
    no_height_is_wasted(network, laid, other, next, last, falls - fall, drops - step)
  }
}

// The cause is found before small drops are taken up, and is as true of the levels in the tables.
pub proof fn the_cause_fits_the_final_levels(network: Network, cause: Cause, last: Int) {
  require explains(network, lay_all(network), cause, last) and network.pipes[last].next is none
  claim explains(network, final_levels(network), cause, last)

  a_flat_line_stays(
    network,
    lay_all(network),
    final_levels(network),
    cause.position,
    last,
    cause.later_falls,
    cause.later_drops,
  )
}

// A line that has the least drops all the way to the plant has none to take up.
proof fn a_flat_line_stays(
  network: Network,
  laid: [Levels],
  built: [Levels],
  first: Int,
  last: Int,
  falls: Int,
  drops: Int,
) {
  require runs_flat(network, laid, first, last, falls, drops) and is_taken_up(network, laid, built)
  require 0 <= last < network.pipes.size and network.pipes[last].next is none
  claim built[first] == laid[first] and runs_flat(network, built, first, last, falls, drops)
  decreases laid.size - first

  if first != last and network.pipes[first].next is some(next) {
    fall = laid[next].start - laid[next].end
    step = laid[first].end - laid[next].start
    a_flat_line_stays(network, laid, built, next, last, falls - fall, drops - step)
  }
}

// Whether three figures, as they're read back from the page, make an exact subtraction.
spec fn subtracts(from: Int?, less: Int?, leaves: Int?) -> Bool {
  from is some(a) and less is some(b) and leaves is some(difference) and a - b == difference
}

pub proof fn printed_falls_and_lengths_agree(span: Span, upper: Station, lower: Station) {
  require lies_between(span, upper, lower)
  claim if SpanFigure.fall.of(span) returns fall {
    subtracts(
      read_thousandths(StationFigure.invert_out.of(upper)),
      read_thousandths(StationFigure.invert_in.of(lower)),
      read_thousandths(fall),
    )
  }

  claim subtracts(
    read_thousandths(StationFigure.distance.of(lower)),
    read_thousandths(StationFigure.distance.of(upper)),
    read_thousandths(SpanFigure.length.of(span)),
  )
}

pub proof fn printed_drops_and_depths_agree(station: Station) {
  spec ground = read_thousandths(StationFigure.ground.of(station))
  spec inlet = read_thousandths(StationFigure.invert_in.of(station))
  spec outlet = read_thousandths(StationFigure.invert_out.of(station))
  claim ground == station.manhole.ground
  claim if station.inlet is not none {
    inlet == station.inlet
      and subtracts(ground, inlet, read_thousandths(StationFigure.depth_in.of(station)))
  }

  claim if station.outlet is not none {
    outlet == station.outlet
      and subtracts(ground, outlet, read_thousandths(StationFigure.depth_out.of(station)))
  }

  claim if station.inlet is not none and station.outlet is not none {
    subtracts(inlet, outlet, read_thousandths(StationFigure.drop_height.of(station)))
  }
}
