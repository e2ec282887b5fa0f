// What the engineer gives: manholes, pipes and her limits. Nothing here has been designed yet.
import ./units { Distance, Length, Level, Slope }

pub data Manhole { name: Text, ground: Level }

// `bore` is the inside diameter.
pub data PipeSize { bore: Length, wall: Distance, flattest: Slope, steepest: Slope }

// `at` is measured on plan from the pipe's upstream manhole, as every distance along a pipe is.
pub data GroundPoint { at: Distance, level: Level }

// A cable or a main, taken as the box around it where the pipe crosses.
pub data Crossing {
  name: Text,
  near_edge: Distance,
  far_edge: Distance,
  top: Level,
  height: Length,
  clearance: Distance,  // the least vertical gap between it and the outside of the pipe
  must_pass_under: Bool = false,
} where near_edge <= far_edge

pub fn Crossing.at(self) -> Int { (@near_edge + @far_edge) / 2 }

pub fn Crossing.bottom(self) -> Int { @top - @height }

pub data Pipe {
  from: Manhole,
  to: Manhole,
  length: Length,
  size: PipeSize,
  cover: Distance,                   // the least soil over the outside of the pipe
  surveyed: List<GroundPoint> = [],  // the ground between the manholes, from upstream
  crossings: List<Crossing> = [],
  next: Size? = none,  // the pipe that leaves `to`, or none if that's the plant
} where size.flattest.least_fall(length) <= size.steepest.greatest_fall(length)

// The ground over the pipe, from manhole to manhole. It's straight between these points.
pub fn Pipe.ground(self) -> List<GroundPoint> {
  var points: List<GroundPoint> = [GroundPoint { at: 0, level: @from.ground }]
  points.extend(@surveyed)
  points.push(GroundPoint { at: @length, level: @to.ground })
  points
}

// The height of the outside top of the pipe above its invert.
pub fn Pipe.height(self) -> Int { @size.bore + @size.wall }

pub data Network {
  title: Text,
  pipes: List<Pipe>,     // each one before the pipe that it drains into
  plant_invert: Level,   // the lowest level at which a pipe may arrive
  step: Distance,        // the least drop from a manhole's inlets to its outlet
  matches_crowns: Bool,  // whether a larger outlet's crown has to be as low as its inlets' crowns
}
  where every at, pipe in pipes {
    if pipe.next is some(next) { at < next < pipes.size }
  }

// How far the invert has to drop from one pipe to the next.
pub fn Network.least_drop(self, inlet: Pipe, outlet: Pipe) -> Int {
  if @matches_crowns { max(@step, outlet.size.bore - inlet.size.bore) } else { @step }
}

// For each pipe, the pipes that drain into it.
pub fn Network.inlets(self) -> List<List<Int>> {
  var inlets = List<List<Int>>.filled(@pipes.size, [])
  for at, pipe in @pipes {
    if pipe.next is some(next) { inlets[next].push(at) }
  }

  inlets
}

// Where a pipe is laid: the level of its invert, which is its inside bottom, at each end.
pub data Levels { start: Int, end: Int }

pub fn Levels.fall(self) -> Int { @start - @end }
