import ./design
import ./network { Crossing, Pipe }
import ./samples { drain_at, main_at, network_of, pipe_between, pipe_crossing }

// Where a pipe that was laid from 8.8 m to 8.3 m ends up, if the next one starts at `outlet`.
fn end_above(outlet: Int, backdrop: Int, step: Int = 0, crossings: [Crossing] = []) -> Int {
  pipes = [
    Pipe { ..pipe_crossing(crossings), next: 1 },
    Pipe { ..pipe_between(10_000, 10_000), drains: [drain_at(none, outlet + step)] },
  ]
  var network = network_of(pipes, step)
  network.backdrop = backdrop

  laid = design.lay_all(network)
  expect laid[0] == Levels { start: 8800, end: 8300 } and laid[1].start == outlet
  built = take_up(network, laid)
  expect built[0].start == 8800 and built[1] == laid[1]
  built[0].end
}

test "a drop is taken up only if it's less than the backdrop" {
  expect end_above(8050, backdrop: 251) == 8050
  expect end_above(8050, backdrop: each(0, 250)) == 8300
}

test "the step is counted in the drop, and is left" {
  expect end_above(8050, backdrop: 251, step: 30) == 8080
  expect end_above(8050, backdrop: 250, step: 30) == 8300
}

test "a pipe that would be too steep is left as it was" {
  expect end_above(6300, backdrop: 3000) == 6300
  expect end_above(6299, backdrop: 3000) == 8300
}

// Lowered to 8 m, the pipe is at 8.4 m halfway, where this main's far edge is.
test "a pipe that would lose any of its clearance over a main is left as it was" {
  expect end_above(8000, backdrop: 600, crossings: [main_at(24_900, 8100)]) == 8000
  expect end_above(7999, backdrop: 600, crossings: [main_at(24_900, 8100)]) == 8300
}

// Lowered to 6.55 m, the pipe's top is at 7.2 m at this main's near edge.
test "a pipe may go from over a main to under it, if it has its clearance there" {
  expect end_above(6550, backdrop: 3000, crossings: [main_at(40_100, 7700)]) == 6550
  expect end_above(6551, backdrop: 3000, crossings: [main_at(40_100, 7700)]) == 8300
}
