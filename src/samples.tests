// Pipes for the tests to start from.
import ./network { Manhole, Pipe, PipeSize }
import ./units { Level, Slope }

// A pipe of 200 mm that's 50 m long, and so may fall from 0.5 m to 2.5 m. Under its cover of 1 m,
// its invert is at least 1.2 m deep.
pub fn pipe_between(from_ground: Level, to_ground: Level) -> Pipe {
  Pipe {
    from: Manhole { name: "A", ground: from_ground },
    to: Manhole { name: "B", ground: to_ground },
    length: 50_000,
    size: PipeSize {
      bore: 200,
      wall: 0,
      flattest: Slope { fall: 1, run: 100 },
      steepest: Slope { fall: 1, run: 20 },
    },
    cover: 1000,
  }
}
