import ./design
import ./samples { drain_at, main_at, network_of, pipe_between, pipe_crossing }

// The cause of the last pipe's level, with a step of 20 mm at each manhole.
fn cause_in(pipes: [Pipe]) -> Cause {
  network = network_of(pipes, step: 20)
  trace_back(network, network.inlets(), design.lay_all(network), pipes.size - 1)
}

fn in_line(pipes: [Pipe]) -> List<Pipe> {
  List.filled_by(pipes.size, at => {
    Pipe { ..pipes[at], next: if at + 1 < pipes.size { at + 1 } else { none } }
  })
}

const level = pipe_between(10_000, 10_000)

test "on level ground, the cause is the cover at the head" {
  cause = cause_in(in_line([level, level, level]))
  expect cause.constraint == :cover(GroundPoint { at: 0, level: 10_000 })
  expect cause.levels.end == 8300 and cause.later_falls == 1000 and cause.later_drops == 40
  expect cause.arrival_without is none and cause.steepened_by is none
}

test "a main that the line has to go under is the cause" {
  gas = main_at(20_000, 8900)
  cause = cause_in(in_line([level, pipe_crossing([gas]), level]))
  expect cause.constraint is :cover(_)  // The second pipe is already deep enough.

  deeper = main_at(20_000, 8200)
  forced = cause_in(in_line([level, pipe_crossing([deeper]), level]))
  expect forced.constraint == :crossing(deeper) and forced.levels.end == 7199
  expect forced.arrival_without == 7260
}

test "a main isn't blamed once falling ground has made up for it" {
  cause = cause_in(in_line([pipe_crossing([main_at(20_000, 8600)]), pipe_between(10_000, 7000)]))
  expect cause.constraint == :cover(GroundPoint { at: 50_000, level: 7000 })
  expect cause.later_falls == 0
}

test "at a junction, the cause is on the lower branch" {
  ditch = GroundPoint { at: 10_000, level: 8000 }
  cause = cause_in([Pipe { ..level, next: 2 }, Pipe { ..level, surveyed: [ditch], next: 2 }, level])
  expect cause.constraint == :cover(ditch)
}

test "without the main, the other branch sets the level" {
  blocked = Pipe { ..pipe_crossing([main_at(20_000, 8600)]), next: 2 }
  cause = cause_in([blocked, Pipe { ..pipe_between(9800, 10_000), next: 2 }, level])
  expect cause.constraint is :crossing(_) and cause.arrival_without == 7580
}

test "a main that keeps the pipe steep is named too" {
  over = main_at(9900, 8000)
  under = main_at(40_100, 8400)
  cause = cause_in([pipe_crossing([over, under])])
  expect cause.constraint == :crossing(under) and cause.steepened_by == over
}

test "a main that the steep pipe clears with room to spare isn't said to keep it steep" {
  over = main_at(9900, 8000)
  under = main_at(40_100, 8400)
  cause = cause_in([pipe_crossing([over, main_at(20_000, 7600), under])])
  expect cause.constraint == :crossing(under) and cause.steepened_by == over
}

test "of constraints that tie, the one furthest downstream is named" {
  gas = main_at(20_100, 8500)
  (early, late) = (GroundPoint { at: 10_000, level: 9100 }, GroundPoint { at: 30_000, level: 8900 })
  pipe = pipe_crossing([gas])
  expect cause_in([Pipe { ..pipe, surveyed: [early] }]).constraint == :crossing(gas)
  expect cause_in([Pipe { ..pipe, surveyed: [early, late] }]).constraint == :cover(late)
  expect cause_in([pipe_crossing([main_at(10_100, 8600), gas])]).constraint == :crossing(gas)
}

test "a drain is the cause, along a pipe or into its manhole" {
  cellar = each(drain_at(20_000, 8000), drain_at(none, 8020))
  cause = cause_in(in_line([level, Pipe { ..level, drains: [cellar] }, level]))
  expect cause.constraint == :drain(cellar) and cause.levels.end == 7500
  expect cause.arrival_without is none and cause.steepened_by is none
}

test "a drain that ties is named only if it's further downstream than the rest" {
  gas = main_at(20_100, 8500)
  (early, late) = (drain_at(10_000, 8100), drain_at(30_000, 7900))
  pipe = Pipe { ..pipe_crossing([gas]), drains: [early, late] }
  expect cause_in([Pipe { ..pipe, drains: [early] }]).constraint == :crossing(gas)
  expect cause_in([pipe]).constraint == :drain(late)

  ditch = GroundPoint { at: 30_000, level: 8900 }
  expect cause_in([Pipe { ..pipe, surveyed: [ditch] }]).constraint == :cover(ditch)
}

test "at the same place, the cover is named before a crossing, and a crossing before a drain" {
  gas = main_at(20_100, 8500)  // Its upstream edge is at 20 m.
  (ditch, cellar) = (GroundPoint { at: 20_000, level: 9000 }, drain_at(20_000, 8000))
  pipe = Pipe { ..pipe_crossing([gas]), surveyed: [ditch], drains: [cellar] }
  expect cause_in([pipe]).constraint == :cover(ditch)
  expect cause_in([Pipe { ..pipe, surveyed: [] }]).constraint == :crossing(gas)

  alone = cause_in([Pipe { ..level, drains: [cellar] }])
  expect alone.constraint == :drain(cellar) and alone.levels == cause_in([pipe]).levels
}
