import ./network { Crossing, PipeSize }
import ./samples { drain_at, main_at, pipe_between, pipe_crossing }

const no_ceiling = 99_000

test "under level or rising ground, a pipe takes its flattest slope" {
  expect lay(pipe_between(10_000, each(10_000, 13_000)), no_ceiling)
    == Levels { start: 8800, end: 8300 }
}

test "a pipe follows ground that falls at a permitted slope" {
  expect lay(pipe_between(10_000, 9000), no_ceiling) == Levels { start: 8800, end: 7800 }
}

test "under ground that's too steep, a pipe starts deeper" {
  expect lay(pipe_between(10_000, 6000), no_ceiling) == Levels { start: 7300, end: 4800 }
}

test "a pipe starts no higher than its ceiling" {
  expect lay(pipe_between(10_000, 10_000), 8000) == Levels { start: 8000, end: 7500 }
}

test "cover is measured to the outside of the wall" {
  pipe = pipe_between(10_000, 10_000)
  walled = Pipe { ..pipe, size: PipeSize { ..pipe.size, wall: 30 } }
  expect lay(walled, no_ceiling) == Levels { start: 8770, end: 8270 }
}

test "a ditch lowers a pipe, which stays flat to end as high as it can" {
  pipe = Pipe {
    ..pipe_between(10_000, 10_000),
    surveyed: [GroundPoint { at: 20_000, level: 9000 }],
  }

  expect lay(pipe, no_ceiling) == Levels { start: 8000, end: 7500 }
}

test "a pipe passes over a main if there's just room, and otherwise under it" {
  expect lay(pipe_crossing([main_at(20_000, 8299)]), no_ceiling)
    == Levels { start: 8800, end: 8300 }
  expect lay(pipe_crossing([main_at(20_000, 8300)]), no_ceiling)
    == Levels { start: 7799, end: 7299 }
}

test "a pipe that must pass under a main does so, however deep that is" {
  water = Crossing { ..main_at(20_000, 6000), must_pass_under: true }
  expect lay(pipe_crossing([water]), no_ceiling) == Levels { start: 5499, end: 4999 }
}

test "going under one main can force a pipe under another, in either order" {
  high = main_at(10_000, 8900)
  low = main_at(40_000, 7800)
  expect lay(pipe_crossing([high, low]), no_ceiling) == Levels { start: 7499, end: 6999 }
  expect lay(pipe_crossing([low, high]), no_ceiling) == Levels { start: 7499, end: 6999 }
}

test "a pipe steepens to pass over one main and under the next" {
  pipe = pipe_crossing([main_at(9900, 8000), main_at(40_100, 8400)])
  expect lay(pipe, no_ceiling) == Levels { start: 8500, end: 7500 }
}

test "a drain keeps the unrounded crown down, whatever the wall" {
  pipe = Pipe { ..pipe_between(10_000, 10_000), drains: [drain_at(20_099, 8000)] }
  walled = Pipe { ..pipe, size: PipeSize { ..pipe.size, wall: each(0, 30) } }
  expect lay(walled, no_ceiling) == Levels { start: 8001, end: 7500 }
}

test "under falling ground, a drain lowers only the start" {
  pipe = Pipe { ..pipe_between(10_000, 8000), drains: [drain_at(25_000, 7500)] }
  expect lay(pipe, no_ceiling) == Levels { start: 7800, end: 6800 }
}

test "a drain into the manhole is an inlet, so the step and the crowns apply" {
  pipe = Pipe { ..pipe_between(10_000, 10_000), drains: [drain_at(none, 8000)] }
  expect lay(pipe, no_ceiling).start == 8000
  expect lay(Pipe { ..pipe, step: 20 }, no_ceiling).start == 7980
  expect lay(Pipe { ..pipe, step: 20, matches_crowns: true }, no_ceiling).start == 7900
}

test "a drain can force a pipe under a main" {
  pipe = Pipe { ..pipe_crossing([main_at(20_000, 8299)]), drains: [drain_at(none, 8799)] }
  expect lay(pipe, no_ceiling) == Levels { start: 7798, end: 7298 }
}
