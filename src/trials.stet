// Puts drains back on a line one by one, as long as it reaches the plant.
import ./design { ceiling_from, ceiling_of }
import ./headroom
import ./laying
import ./network { Drain, Levels, Network, adds_drain, lists_inlets }
import ./rules { can_lay, could_serve, is_under_inlets, keeps_limits, picks_up, reaches_plant }
import ./promises { no_other_levels_arrive_higher }

// A network of one line, which reaches the plant with the drains that have been put back so far.
pub type Trial {
  pub readonly line: Network,
  inlets: List<List<Int>>,
  pub readonly laid: List<Levels>,
  floors: List<Int>,  // If a pipe ends below its floor, the line is known to be too low.
}
  claim lists_inlets(@line, @inlets) and reaches_plant(@line, @laid)
  claim @floors.size == @laid.size and @floors.last() is some(floor) and floor >= @line.plant_invert
  claim every other: [Levels] {
    if reaches_plant(@line, other) { ends_under(other, @laid) and ends_over(other, @floors) }
  }

spec fn ends_under(other: [Levels], laid: [Levels]) -> Bool {
  other.size == laid.size and every at in 0..other.size { other[at].end <= laid[at].end }
}

spec fn ends_over(other: [Levels], floors: [Int]) -> Bool {
  other.size == floors.size and every at in 0..other.size { other[at].end >= floors[at] }
}

pub fn Trial.new(take line: Network) -> Trial {
  proved require reaches_plant(line, design.lay_all(line))
  claim result.line == old line

  prove every other: [Levels], at: Size {
    if keeps_limits(line, other) and at < other.size {
      other[at].end <= design.lay_all(line)[at].end
    }
  } by {
    no_other_levels_arrive_higher(line, other, at)
  }

  var floors = List.filled(line.pipes.size, Int.min_value())
  floors[floors.size - 1] = line.plant_invert
  Trial { inlets: line.inlets(), laid: design.lay_all(line), floors, line }
}

pub fn Trial.arrival(self) -> Int { @laid[@laid.size - 1].end }

// Adds a drain to pipe `at`. Returns false, and leaves it out, if the line would be too low.
pub fn Trial.put_back(edit self, at: Int, drain: Drain) -> Bool {
  claim if result { adds_drain(old @line, @line, at, drain) } else { @line == old @line }
  claim result or every other: [Levels] {
    not (reaches_plant(old @line, other) and could_serve(old @line, other, at, drain))
  }

  spec before = @line
  fits = headroom.is_under_drain(@line.pipes[at], @laid[at].start, @laid[at].fall(), drain)
  @line.push_drain(at, drain)
  proof asks_only_that_drain(before, @line, at, drain)
  if fits { return true }

  (lowered, reaches) = lower(@line, @inlets, @floors, @laid, at)
  if reaches {
    @laid = lowered
    return true
  }

  // More drains can only lower the line, so these ends will never do. Knowing that saves laying the
  // rest of the line for each later drain that's as deep.
  for pipe, levels in lowered {
    if levels.end < @laid[pipe].end { @floors[pipe] = max(@floors[pipe], levels.end + 1) }
  }

  _ = @line.pop_drain(at)
  false
}

// A network with one more drain has the same limits, and that drain's.
pub proof fn asks_only_that_drain(before: Network, after: Network, at: Int, drain: Drain) {
  require adds_drain(before, after, at, drain)
  claim every laid: [Levels] {
    reaches_plant(after, laid)
      == (reaches_plant(before, laid) and could_serve(before, laid, at, drain))
  }

  claim every laid: [Levels] {
    if keeps_limits(before, laid) { fits_apart_from(after, laid, at) }
  }

  // It's so of each pipe, and therefore of the whole line.
  prove every laid: [Levels], pipe: Int, start: Int, end: Int {
    can_lay(after, laid, pipe, start, end)
      == (can_lay(before, laid, pipe, start, end)
        and (pipe != at or picks_up(before.pipes[at], start, end, drain)))
  }
}

// Whether all the pipes but one keep the limits.
spec fn fits_apart_from(line: Network, laid: [Levels], skipped: Int) -> Bool {
  laid.size == line.pipes.size and every at in 0..laid.size {
    at == skipped or can_lay(line, laid, at, laid[at].start, laid[at].end)
  }
}

// Whether `other` ends above `lowered`, wherever that ends below `laid`.
spec fn escapes(other: [Levels], laid: [Levels], lowered: [Levels]) -> Bool {
  other.size == laid.size and lowered.size == laid.size and every at in 0..laid.size {
    if lowered[at].end < laid[at].end { other[at].end > lowered[at].end }
  }
}

// Lays pipe `first` again, and those after it that then have to move. Stops, with false, at one
// that ends below its floor.
fn lower(
  line: Network,
  inlets: [List<Int>],
  floors: [Int],
  laid: [Levels],
  first: Int,
) -> (List<Levels>, Bool) {
  proved require lists_inlets(line, inlets) and fits_apart_from(line, laid, first)
  proved require 0 <= first < laid.size and floors.size == laid.size
  claim result.0.size == laid.size
  claim if result.1 { keeps_limits(line, result.0) }
  claim if ends_over(laid, floors) { result.1 == ends_over(result.0, floors) }
  claim every other: [Levels] {
    if keeps_limits(line, other) and ends_under(other, laid) { ends_under(other, result.0) }
  }

  claim result.1 or every other: [Levels] {
    if fits_apart_from(line, other, first)
        and ends_under(other, laid)
        and ends_over(other, floors) {
      escapes(other, laid, result.0)
    }
  }

  var lowered = copy laid, at = first
  loop {
    invariant first <= at < laid.size and fits_apart_from(line, lowered, at)
    invariant if ends_over(laid, floors) { ends_over(lowered, floors) }

    // Only pipes that lead to this one have moved.
    invariant every moved in 0..laid.size {
      lowered[moved] == laid[moved] or (line.pipes[moved].next is some(next) and first < next <= at)
    }

    invariant every other: [Levels] {
      if keeps_limits(line, other) and ends_under(other, laid) { ends_under(other, lowered) }
    }

    // Levels that are as low at any of those are as low on reaching this one.
    invariant every other: [Levels] {
      if fits_apart_from(line, other, first) and ends_under(other, laid) {
        escapes(other, laid, lowered) or is_under_inlets(line, lowered, at, other[at].start)
      }
    }

    prove every other: [Levels] {
      if keeps_limits(line, other) and ends_under(other, lowered) {
        can_lay(line, lowered, at, other[at].start, other[at].end)
      }
    }

    lowered[at] = laying.lay(line.pipes[at], ceiling_of(line, inlets, lowered, at))
    if lowered[at].end < floors[at] { return (lowered, false) }

    next = line.pipes[at].next else return (lowered, true)
    if lowered[next].start <= ceiling_from(line, lowered, at, next) { return (lowered, true) }
    at = next
  }
}
