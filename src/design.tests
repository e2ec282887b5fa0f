import ./network { Pipe, PipeSize }
import ./samples { network_of, pipe_between }

// A high branch and a low one, which meet and go on in a pipe of this bore.
fn junction(bore: u16, step: u16 = 0, matches_crowns: Bool = false) -> Network {
  outlet = pipe_between(10_000, 10_000)
  pipes = [
    Pipe { ..pipe_between(11_000, 10_000), next: 2 },
    Pipe { ..pipe_between(9500, 10_000), next: 2 },
    Pipe { ..outlet, size: PipeSize { ..outlet.size, bore } },
  ]
  network_of(pipes, step, matches_crowns)
}

test "the lower branch sets a junction's outlet, and the higher one stays shallow and drops in" {
  expect lay_all(junction(200)) == [
    Levels { start: 9800, end: 8800 },
    Levels { start: 8300, end: 7800 },
    Levels { start: 7800, end: 7300 },
  ]
}

test "an outlet is a step below its lowest inlet" {
  expect lay_all(junction(200, step: 30))[2].start == 7770
}

test "matching crowns lowers a larger outlet, and never raises a smaller one" {
  expect lay_all(junction(300))[2].start == 7800
  expect lay_all(junction(300, matches_crowns: true))[2].start == 7700
  expect lay_all(junction(150, matches_crowns: true))[2].start == 7800
}

test "the step and the change of size overlap, and don't add up" {
  expect lay_all(junction(300, step: 30, matches_crowns: true))[2].start == 7700
}
