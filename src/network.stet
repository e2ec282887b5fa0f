// What the engineer gives: manholes, pipes and her limits. Nothing here has been designed yet.
import ./units { Distance, Length, Level, Slope, max_millimeters }

pub data Manhole { name: Text, ground: Level }

// `bore` is the inside diameter.
pub data PipeSize { bore: Length, wall: Distance, flattest: Slope, steepest: Slope }

// `at` is measured on plan from the pipe's upstream manhole, as every distance along a pipe is.
pub data GroundPoint { at: Distance, level: Level }

// A cable or a main, taken as the box around it where the pipe crosses.
pub data Crossing {
  name: Text,
  near_edge: Distance,
  far_edge: Distance,
  top: Level,
  height: Length,
  clearance: Distance,  // the least vertical gap between it and the outside of the pipe
  must_pass_under: Bool = false,
} where near_edge <= far_edge

pub fn Crossing.at(self) -> Int { (@near_edge + @far_edge) / 2 }

pub fn Crossing.bottom(self) -> Int { @top - @height }

// A drain starts at a Level, and falls by no more than its Length.
pub type DrainLevel = Int where -2 * max_millimeters <= it <= max_millimeters

// A house's drain or an old sewer, which a pipe has to pick up.
pub data Drain {
  name: Text,
  line: Int,            // of the survey, which gives the order that they were written in
  at: Distance?,        // none if it goes into the pipe's upstream manhole
  arrival: DrainLevel,  // of its invert, where it joins
  bore: Length,
}

// How far along its pipe it joins.
pub fn Drain.distance(self) -> Distance { @at else 0 }

pub fn Drain.half_width(self) -> Int { @bore.ceil_div(2) }

pub data Pipe {
  from: Manhole,
  to: Manhole,
  length: Length,
  size: PipeSize,
  cover: Distance,                   // the least soil over the outside of the pipe
  shaft_radius: Distance = 0,        // how far each manhole's shaft reaches along the pipe
  step: Distance = 0,                // the least drop to it from the inlets of `from`
  matches_crowns: Bool = false,      // whether its crown has to be as low as theirs
  surveyed: List<GroundPoint> = [],  // the ground between the manholes, from upstream
  crossings: List<Crossing> = [],
  drains: List<Drain> = [],  // from upstream, and then as they were written
  next: Size? = none,        // the pipe that leaves `to`, or none if that's the plant
}
  where size.flattest.least_fall(length) <= size.steepest.greatest_fall(length),
    every point in surveyed { point.at <= length },
    every drain in drains { drain.distance() <= length },
    // A shaft may be sunk to any depth, so crossings keep their clearance from it on plan.
    every crossing in crossings {
      shaft_radius <= crossing.near_edge - crossing.clearance
        and crossing.far_edge + crossing.clearance <= length - shaft_radius
    }

// The ground over the pipe, from manhole to manhole. It's straight between these points.
pub fn Pipe.ground(self) -> List<GroundPoint> {
  claim result
    == [GroundPoint { at: 0, level: @from.ground }]
      + @surveyed
      + [GroundPoint { at: @length, level: @to.ground }]

  var points: List<GroundPoint> = [GroundPoint { at: 0, level: @from.ground }]
  points.extend(@surveyed)
  points.push(GroundPoint { at: @length, level: @to.ground })
  points
}

// The height of the outside top of the pipe above its invert.
pub fn Pipe.height(self) -> Int { @size.bore + @size.wall }

// How far the invert has to drop to this pipe from an inlet of its upstream manhole.
pub fn Pipe.least_drop(self, inlet_bore: Length) -> Int {
  if @matches_crowns { max(@step, @size.bore - inlet_bore) } else { @step }
}

pub type Network {
  pub title: Text,
  pub readonly pipes: List<Pipe>,  // each one before the pipe that it drains into
  pub readonly plant: Manhole,
  pub plant_invert: Level,     // the lowest level at which a pipe may arrive
  pub backdrop: Distance = 0,  // the smallest drop that's worth building
}
  where every at, pipe in pipes {
    if pipe.next is some(next) { at < next < pipes.size }
  }
  // A pipe's `next` leaves the manhole where it ends, and it has none only if it ends at the plant.
  claim every pipe in @pipes { is_linked(pipe, @pipes, @plant) }
  claim has_single_outlets(@pipes, @plant)
  claim @pipes.size <= 1 << 32  // No Map holds more names.

pub spec fn is_linked(pipe: Pipe, pipes: [Pipe], plant: Manhole) -> Bool {
  if pipe.next is some(next) { pipes.get(next)?.from == pipe.to } else { pipe.to == plant }
}

// No two pipes leave one manhole, and none leaves the plant.
pub spec fn has_single_outlets(pipes: [Pipe], plant: Manhole) -> Bool {
  every at, pipe in pipes {
    pipe.from.name != plant.name
      and every later in at + 1..pipes.size { pipes[later].from.name != pipe.from.name }
  }
}

// Each pipe ends at the plant, or where a later one starts.
pub spec fn is_in_drainage_order(pipes: [Pipe], plant: Manhole) -> Bool {
  every at, pipe in pipes {
    pipe.to == plant or any later in at + 1..pipes.size { pipes[later].from == pipe.to }
  }
}

// Joins pipes at their manholes, whatever `next` they came with.
pub fn Network.join(pipes: [Pipe], plant: Manhole, plant_invert: Level, title: Str) -> Network? {
  claim (result is not none)
    == (has_single_outlets(pipes, plant) and is_in_drainage_order(pipes, plant))
  claim if result is some(network) {
    network.plant == plant
      and network.pipes.size == pipes.size
      and every at, pipe in network.pipes { pipe == Pipe { ..pipes[at], next: pipe.next } }
  }

  claim if result is some(network) { network.plant_invert == plant_invert }

  var outlets = Map<Text, Size>()
  for at, pipe in pipes {
    invariant outlets.size == at
    invariant every done in 0..at { outlets.get(pipes[done].from.name) == done }
    invariant every name, outlet in outlets { outlet < at and pipes[outlet].from.name == name }

    if outlets.has(pipe.from.name) { return none }
    outlets[pipe.from.name] = at
  }

  if outlets.has(plant.name) { return none }

  var linked = List<Pipe>()
  for at, pipe in pipes {
    invariant linked.size == at
    invariant every done in 0..at {
      linked[done] == Pipe { ..pipes[done], next: linked[done].next }
    }

    invariant every done in 0..at { is_linked(linked[done], pipes, plant) }
    invariant every done in 0..at {
      if linked[done].next is some(next) { done < next < pipes.size }
    }

    next = outlets.get(pipe.to.name)
    drains = if next is some(outlet) {
      outlet > at and pipes[outlet].from == pipe.to
    } else {
      pipe.to == plant
    }

    if not drains { return none }
    linked.push(Pipe { ..pipe, next })
  }

  Network { title, pipes: linked, plant, plant_invert }
}

pub spec fn lists_inlets(network: Network, inlets: [List<Int>]) -> Bool {
  inlets.size == network.pipes.size
    and (every outlet, listed in inlets {
      every inlet in listed { 0 <= inlet < outlet and network.pipes[inlet].next == outlet }
    })
    and every at, pipe in network.pipes {
      if pipe.next is some(next) { inlets[next].has(at) }
    }
}

// For each pipe, the pipes that drain into it.
pub fn Network.inlets(self) -> List<List<Int>> {
  claim lists_inlets(self, result)

  var inlets = List<List<Int>>.filled(@pipes.size, [])
  for at, pipe in @pipes {
    if pipe.next is some(next) { inlets[next].push(at) }
  }

  inlets
}

// Pipe `last` and all the pipes that drain into it, in the network's order.
pub fn draining_to(inlets: [List<Int>], last: Int) -> List<Int> {
  var found = List<Int>(), waiting: List<Int> = [last]
  while waiting.pop() is some(at) {
    found.push(at)
    waiting.extend(inlets[at])
  }

  found.sorted()
}

// Whether the networks differ only in that pipe `at` has one more drain in the second.
pub spec fn adds_drain(before: Network, after: Network, at: Int, drain: Drain) -> Bool {
  0 <= at < before.pipes.size
    and after.pipes.size == before.pipes.size
    and after.plant_invert == before.plant_invert
    and after.pipes[at].drains == before.pipes[at].drains + [drain]
    and Pipe { ..after.pipes[at], drains: [] } == Pipe { ..before.pipes[at], drains: [] }
    and every other, pipe in after.pipes { other == at or pipe == before.pipes[other] }
}

pub fn Network.push_drain(edit self, at: Int, drain: Drain) {
  require 0 <= at < @pipes.size and drain.distance() <= @pipes[at].length
  claim adds_drain(old self, self, at, drain)

  @pipes[at].drains.push(drain)
}

pub fn Network.pop_drain(edit self, at: Int) -> Drain {
  claim adds_drain(self, old self, at, result)

  @pipes[at].drains.pop() else panic("the pipe has a drain")
}

// A network of one line to the same plant.
pub fn Network.for_line(self, line: [Pipe]) -> Network {
  Network.join(line, @plant, @plant_invert, "") else panic("a line has all of its pipes, in order")
}

// Where a pipe is laid: the level of its invert, which is its inside bottom, at each end.
pub data Levels { start: Int, end: Int }

pub fn Levels.fall(self) -> Int { @start - @end }
