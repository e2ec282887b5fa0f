// Steps in the proofs of causes.stet.
part of causes

// A pipe that's no lower at either end is no lower between them.
proof fn rises_all_along(
  pipe: Pipe,
  start: Int,
  end: Int,
  high_start: Int,
  high_end: Int,
  at: Int,
) {
  require start <= high_start and end <= high_end and 0 <= at <= pipe.length
  claim scaled_invert(pipe, start, end, at) <= scaled_invert(pipe, high_start, high_end, at)

  prove (high_start - start) * (pipe.length - at) >= 0
  prove (high_end - end) * at >= 0
}

proof fn flattest_is_least(pipe: Pipe) {
  claim every start: Int, end: Int {
    if has_permitted_slope(pipe, start, end) {
      start - end >= pipe.size.flattest.least_fall(pipe.length)
    }
  }
}

proof fn higher_breaks_it_too(pipe: Pipe, start: Int, end: Int, constraint: Constraint) {
  require is_on(pipe, constraint) and not stays_under(pipe, start, end, constraint)
  claim every high_start: Int, high_end: Int {
    if high_start >= start and high_end >= end {
      not stays_under(pipe, high_start, high_end, constraint)
    }
  }

  at = match constraint {
    :cover(point) => point.at
    :crossing(crossing) => crossing.near_edge
  }

  prove every high_start: Int, high_end: Int {
    if high_start >= start and high_end >= end {
      not stays_under(pipe, high_start, high_end, constraint)
    }
  } by {
    rises_all_along(pipe, start, end, high_start, high_end, at)
  }
}

proof fn lower_hits_it_too(pipe: Pipe, start: Int, end: Int, crossing: Crossing) {
  require pipe.crossings.has(crossing) and not passes_over(pipe, start, end, crossing)
  claim every low_start: Int {
    if low_start <= start { not passes_over(pipe, low_start, end, crossing) }
  } by {
    rises_all_along(pipe, low_start, end, start, end, crossing.far_edge)
  }
}

// Raising a pipe can't run it into anything that it passes over.
proof fn can_rise(pipe: Pipe, levels: Levels, start: Int, end: Int) {
  require is_acceptable(pipe, levels.start, levels.end)
    and levels.start <= start
    and levels.end <= end
  require is_low_enough(pipe, levels, start, end) and has_permitted_slope(pipe, start, end)
  claim is_acceptable(pipe, start, end)

  prove every crossing in pipe.crossings {
    if passes_over(pipe, levels.start, levels.end, crossing) {
      passes_over(pipe, start, end, crossing)
    }
  } by {
    rises_all_along(pipe, levels.start, levels.end, start, end, crossing.far_edge)
  }
}
