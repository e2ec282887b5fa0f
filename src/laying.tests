import ./network { PipeSize }
import ./samples { pipe_between }

const no_ceiling = 99_000

test "under level or rising ground, a pipe takes its flattest slope" {
  expect lay(pipe_between(10_000, each(10_000, 13_000)), no_ceiling)
    == Levels { start: 8800, end: 8300 }
}

test "a pipe follows ground that falls at a permitted slope" {
  expect lay(pipe_between(10_000, 9000), no_ceiling) == Levels { start: 8800, end: 7800 }
}

test "under ground that's too steep, a pipe starts deeper" {
  expect lay(pipe_between(10_000, 6000), no_ceiling) == Levels { start: 7300, end: 4800 }
}

test "a pipe starts no higher than its ceiling" {
  expect lay(pipe_between(10_000, 10_000), 8000) == Levels { start: 8000, end: 7500 }
}

test "cover is measured to the outside of the wall" {
  pipe = pipe_between(10_000, 10_000)
  walled = Pipe { ..pipe, size: PipeSize { ..pipe.size, wall: 30 } }
  expect lay(walled, no_ceiling) == Levels { start: 8770, end: 8270 }
}

test "a ditch lowers a pipe, which stays flat to end as high as it can" {
  pipe = Pipe {
    ..pipe_between(10_000, 10_000),
    surveyed: [GroundPoint { at: 20_000, level: 9000 }],
  }

  expect lay(pipe, no_ceiling) == Levels { start: 8000, end: 7500 }
}
