import ./samples { pipe_between }

// Joins pipes such as "AB", which goes from A to B, and returns each one's `next`. P is the plant.
fn links_of(route: Str) -> List<Size?>? {
  pipes = route.words().map(ends => {
    var pipe = pipe_between(0, 0)
    pipe.from.name = ends[..1]
    pipe.to.name = ends[1..]
    pipe.next = 9
    pipe
  })

  network = try Network.join(pipes, Manhole { name: "P", ground: 0 }, 0, "")
  network.pipes.map(pipe => pipe.next)
}

test "each pipe drains into the one that leaves the manhole where it ends" {
  expect links_of("AC BD EP CD DP") is some(links) and links == [3, 4, none, 4, none]
}

test "forks, dead ends, loops, pipes from the plant and pipes out of order aren't joined" {
  expect links_of(each("AB AP BP", "AB CP", "AA", "AB BA", "PA AP", "BP AB")) is none
}
