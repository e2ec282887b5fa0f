// Divides a designed network into runs, which are the lines that are drawn from the side.
import ./headroom
import ./network { Crossing, Drain, GroundPoint, Levels, Manhole, Network, Pipe, lists_inlets }
import ./rules { is_above, is_below, misses, passes_under, picks_up, scaled_invert }

// A pipe as it's laid. `distance` is from the head of its run to its upstream manhole.
pub data Span { pipe: Pipe, levels: Levels, distance: Int }

// A pipe of another run that ends at a manhole.
pub data Branch { from: Text, invert: Int, bore: Int }

// A manhole as one run meets it. A head has no inlet, and the plant has no outlet.
pub data Station {
  manhole: Manhole,
  distance: Int,
  inlet: Int?,
  outlet: Int?,
  branches: List<Branch> = [],
  plant_invert: Int? = none,  // if this is the plant
}

// Span i goes from station i to station i + 1.
pub data Run { number: Int, stations: List<Station>, spans: List<Span> }
  where spans.size > 0 and stations.size == spans.size + 1

pub fn Run.title(self) -> Text {
  "Run {@number}: {@stations[0].manhole.name} to {@stations[@spans.size].manhole.name}"
}

pub fn Station.drop_height(self) -> Int? { (try @inlet) - (try @outlet) }

// The level of the bottom of the manhole. The plant's reaches down to its inlet.
pub fn Station.floor(self) -> Int {
  lowest_pipe = @outlet else @inlet else panic("a manhole has a pipe")
  if @plant_invert is some(invert) { min(lowest_pipe, invert) } else { lowest_pipe }
}

pub fn Station.depth_to(self, invert: Int?) -> Int? { @manhole.ground - (try invert) }

// The greatest depth to the invert, rounded up. It may be under a rise between the manholes.
pub fn Span.deepest(self) -> Int {
  claim every point in @pipe.ground() { reaches_invert(self, point, result) }
  claim any point in @pipe.ground() { not reaches_invert(self, point, result - 1) }

  depths = @pipe.ground().map(point => @depth_at(point))
  depths.max() else panic("the ground includes both manholes")
}

fn Span.depth_at(self, point: GroundPoint) -> Int {
  claim every depth: Int { reaches_invert(self, point, depth) == (depth >= result) }
  claim not reaches_invert(self, point, result - 1)

  point.level - @levels.start + (@levels.fall() * point.at).ceil_div(@pipe.length)
}

spec fn reaches_invert(span: Span, point: GroundPoint, depth: Int) -> Bool {
  (point.level - depth) * span.pipe.length
    <= scaled_invert(span.pipe, span.levels.start, span.levels.end, point.at)
}

// How a pipe gets past a crossing. `gap` is the least space between them, rounded down.
pub data Passing { is_under: Bool, gap: Int }

spec fn leaves_gap(span: Span, crossing: Crossing, is_under: Bool, gap: Int) -> Bool {
  Levels { start, end } = span.levels
  if is_under {
    is_below(span.pipe, start, end, crossing.near_edge, crossing.top - crossing.height - gap)
  } else {
    is_above(span.pipe, start, end, crossing.far_edge, crossing.top + gap)
  }
}

pub fn Span.passing(self, crossing: Crossing) -> Passing {
  claim leaves_gap(self, crossing, result.is_under, result.gap)
  claim not leaves_gap(self, crossing, result.is_under, result.gap + 1)
  claim if misses(@pipe, @levels.start, @levels.end, crossing) { result.gap >= crossing.clearance }

  spare_under =
    headroom.highest_start_under_crossing(@pipe, @levels.fall(), crossing) - @levels.start
  spare_over = @levels.start - headroom.lowest_start_over_crossing(@pipe, @levels.fall(), crossing)
  is_under = spare_under >= 0
  Passing { is_under, gap: crossing.clearance + if is_under { spare_under } else { spare_over } }
}

// How far a drain arrives above the crown, rounded down, or in a manhole, above the outlet.
pub fn Span.drain_gap(self, drain: Drain) -> Int {
  claim leaves_drain_gap(self, drain, result) and not leaves_drain_gap(self, drain, result + 1)
  claim if picks_up(@pipe, @levels.start, @levels.end, drain) { result >= 0 }

  if drain.at is none { return drain.arrival - @levels.start }
  headroom.highest_start_under_drain(@pipe, @levels.fall(), drain) - @levels.start
}

spec fn leaves_drain_gap(span: Span, drain: Drain, gap: Int) -> Bool {
  Levels { start, end } = span.levels
  at = drain.at else return start + gap <= drain.arrival
  scaled_invert(span.pipe, start, end, at)
    <= (drain.arrival - gap - span.pipe.size.bore) * span.pipe.length
}

// Whether the stations at the ends of a span have its manholes, its levels and its length.
pub spec fn lies_between(span: Span, upper: Station, lower: Station) -> Bool {
  upper.manhole == span.pipe.from
    and lower.manhole == span.pipe.to
    and upper.outlet == span.levels.start
    and lower.inlet == span.levels.end
    and upper.distance == span.distance
    and lower.distance == span.distance + span.pipe.length
}

spec fn outlet_after(laid: [Levels], pipe: Pipe) -> Int? {
  if pipe.next is some(next) { laid.get(next)?.start } else { none }
}

// Whether all that a run shows of its pipes is the design's.
pub spec fn shows_design(network: Network, laid: [Levels], run: Run) -> Bool {
  laid.size == network.pipes.size and every index, span in run.spans {
    lies_between(span, run.stations[index], run.stations[index + 1])
      and run.stations[index + 1].outlet == outlet_after(laid, span.pipe)
      and any at in 0..laid.size { span.pipe == network.pipes[at] and span.levels == laid[at] }
  }
}

// Puts each pipe in one run, and returns the longest run first. Where branches meet, the one that
// has come furthest carries on, and the others end.
pub fn divide(network: Network, laid: [Levels]) -> List<Run> {
  proved require laid.size == network.pipes.size
  claim every run in result { shows_design(network, laid, run) }

  inlets = network.inlets()
  var lengths = List<Int>(), main_inlets = List<Int?>()
  for at, pipe in network.pipes {
    invariant every outlet, main in main_inlets {
      if main is some(inlet) { 0 <= inlet < outlet and network.pipes[inlet].next == outlet }
    }

    main_inlet = inlets[at].max_by(inlet => lengths[inlet])
    main_inlets.push(main_inlet)
    lengths.push(pipe.length + if main_inlet is some(inlet) { lengths[inlet] } else { 0 })
  }

  var last_pipes = List<Int>()
  for at, pipe in network.pipes {
    carries_on = pipe.next is some(next) and main_inlets[next] == at
    if not carries_on { last_pipes.push(at) }
  }

  var runs = List<Run>()
  for last in last_pipes.sorted_by(at => -lengths[at]) {
    var path: List<Int> = [last]
    while main_inlets[path[path.size - 1]] is some(inlet) {
      invariant every index in 1..path.size {
        network.pipes.get(path[index])?.next == path[index - 1]
      }

      path.push(inlet)
    }

    runs.push(follow(network, laid, inlets, path.reversed(), runs.size + 1))
  }

  runs
}

fn follow(network: Network, laid: [Levels], inlets: [List<Int>], path: [Int], number: Int) -> Run {
  proved require laid.size == network.pipes.size
  proved require every index in 1..path.size {
    network.pipes.get(path[index - 1])?.next == path[index]
  }

  claim shows_design(network, laid, result)

  var stations = List<Station>(), spans = List<Span>()
  var distance = 0, previous: Int? = none
  for index, at in path {
    invariant stations.size == index and spans.size == index
    invariant previous == path[..index].last()

    pipe = network.pipes[at]
    branches = inlets[at].filter(inlet => inlet != previous).map(inlet => {
      side = network.pipes[inlet]
      Branch { from: side.from.name, invert: laid[inlet].end, bore: side.size.bore }
    })

    inlet = previous.map(before => laid[before].end)
    stations.push(Station { manhole: pipe.from, distance, inlet, outlet: laid[at].start, branches })
    spans.push(Span { pipe, levels: laid[at], distance })
    distance += pipe.length
    previous = at
  }

  last = previous else panic("a run has a pipe")
  stations.push(Station {
    manhole: network.pipes[last].to,
    distance,
    inlet: laid[last].end,
    outlet: network.pipes[last].next.map(next => laid[next].start),
    plant_invert: if network.pipes[last].next is none { network.plant_invert } else { none },
  })

  Run { number, stations, spans }
}
