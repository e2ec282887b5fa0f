// How high or low one constraint lets a pipe start, at a given fall, and whether a start obeys it.
// rules.stet says the same for the proofs, with arithmetic of its own.
import ./network { Crossing, Drain, GroundPoint, Pipe }
import ./rules { is_above, is_below, is_covered_at, misses, passes_over, passes_under, picks_up }
import ./units { Distance }

pub fn is_under_ground(pipe: Pipe, start: Int, fall: Distance, point: GroundPoint) -> Bool {
  claim result == is_covered_at(pipe, start, start - fall, point)

  start <= highest_start_under_ground(pipe, fall, point)
}

pub fn is_over_crossing(pipe: Pipe, start: Int, fall: Distance, crossing: Crossing) -> Bool {
  claim result == passes_over(pipe, start, start - fall, crossing)

  start >= lowest_start_over_crossing(pipe, fall, crossing)
}

pub fn is_under_crossing(pipe: Pipe, start: Int, fall: Distance, crossing: Crossing) -> Bool {
  claim result == passes_under(pipe, start, start - fall, crossing)

  start <= highest_start_under_crossing(pipe, fall, crossing)
}

pub fn is_under_drain(pipe: Pipe, start: Int, fall: Distance, drain: Drain) -> Bool {
  claim result == picks_up(pipe, start, start - fall, drain)

  start <= highest_start_under_drain(pipe, fall, drain)
}

// Whether the pipe is too close to the crossing, or on a side of it that isn't allowed.
pub fn hits(pipe: Pipe, start: Int, fall: Distance, crossing: Crossing) -> Bool {
  claim result == not misses(pipe, start, start - fall, crossing)

  start > highest_start_under_crossing(pipe, fall, crossing)
    and (crossing.must_pass_under or start < lowest_start_over_crossing(pipe, fall, crossing))
}

pub fn highest_start_under_crossing(pipe: Pipe, fall: Distance, crossing: Crossing) -> Int {
  highest_start_below(pipe, fall, crossing.near_edge, crossing.bottom() - crossing.clearance)
}

pub fn lowest_start_over_crossing(pipe: Pipe, fall: Distance, crossing: Crossing) -> Int {
  claim every start: Int {
    is_above(pipe, start, start - fall, crossing.far_edge, crossing.top + crossing.clearance)
      == (start >= result)
  }

  fall_so_far = (fall * crossing.far_edge).ceil_div(pipe.length)
  crossing.top + crossing.clearance + pipe.size.wall + fall_so_far
}

pub fn highest_start_under_ground(pipe: Pipe, fall: Distance, point: GroundPoint) -> Int {
  highest_start_below(pipe, fall, point.at, point.level - pipe.cover)
}

pub fn highest_start_under_drain(pipe: Pipe, fall: Distance, drain: Drain) -> Int {
  claim every start: Int {
    picks_up(pipe, start, start - fall, drain) == (start <= result)
  }

  at = drain.at else return drain.arrival - pipe.least_drop(drain.bore)
  drain.arrival - pipe.size.bore + fall * at / pipe.length
}

// The highest start that keeps the outside top of the pipe at or below `level`, at distance `at`.
fn highest_start_below(pipe: Pipe, fall: Distance, at: Distance, level: Int) -> Int {
  claim every start: Int {
    is_below(pipe, start, start - fall, at, level) == (start <= result)
  }

  level - pipe.height() + fall * at / pipe.length
}
