// Pipes for the tests to start from.
import ./network { Crossing, Drain, Manhole, Network, Pipe, PipeSize }
import ./units { Distance, Level, Slope }

// A pipe of 200 mm that's 50 m long, and so may fall from 0.5 m to 2.5 m. Under its cover of 1 m,
// its invert is at least 1.2 m deep.
pub fn pipe_between(from_ground: Level, to_ground: Level) -> Pipe {
  Pipe {
    from: Manhole { name: "A", ground: from_ground },
    to: Manhole { name: "B", ground: to_ground },
    length: 50_000,
    size: PipeSize {
      bore: 200,
      wall: 0,
      flattest: Slope { fall: 1, run: 100 },
      steepest: Slope { fall: 1, run: 20 },
    },
    cover: 1000,
  }
}

// A main of 200 mm that needs a gap of 300 mm.
pub fn main_at(at: Distance, top: Level) -> Crossing {
  Crossing {
    name: "main",
    near_edge: at - 100,
    far_edge: at + 100,
    top,
    height: 200,
    clearance: 300,
  }
}

// A pipe under level ground at 10 m, which would run from 8.8 m to 8.3 m if it crossed nothing.
pub fn pipe_crossing(crossings: [Crossing]) -> Pipe {
  Pipe { ..pipe_between(10_000, 10_000), crossings: copy crossings }
}

// A drain of 100 mm.
pub fn drain_at(at: Distance?, arrival: Level) -> Drain {
  Drain { name: "house", line: 1, at, arrival, bore: 100 }
}

// Names the manholes so that each pipe drains into its `next`. A pipe's ground at its end has to be
// that of the next one's start.
pub fn network_of(pipes: [Pipe], step: Distance = 0, matches_crowns: Bool = false) -> Network {
  var named = copy pipes
  for at, edit pipe in named {
    pipe.from.name = "M{at}"
    pipe.to.name = if pipe.next is some(next) { "M{next}" } else { "Works" }
    pipe.step = step
    pipe.matches_crowns = matches_crowns
  }

  Network.join(named, named[named.size - 1].to, 7000, "Sample")
    else panic("the sample's pipes don't meet")
}
