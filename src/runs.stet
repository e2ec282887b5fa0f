// Divides a designed network into runs, which are the lines that are drawn from the side.
import ./laying
import ./network { Crossing, Levels, Manhole, Network, Pipe }

// A pipe as it's laid. `distance` is from the head of its run to its upstream manhole.
pub data Span { pipe: Pipe, levels: Levels, distance: Int }

// A pipe of another run that ends at a manhole.
pub data Branch { from: Text, invert: Int, bore: Int }

// A manhole as one run meets it. A head has no inlet, and the plant has no outlet.
pub data Station {
  manhole: Manhole,
  distance: Int,
  inlet: Int?,
  outlet: Int?,
  branches: List<Branch> = [],
  plant_invert: Int? = none,  // if this is the plant
}

// Span i goes from station i to station i + 1.
pub data Run { number: Int, stations: List<Station>, spans: List<Span> }
  where spans.size > 0 and stations.size == spans.size + 1

pub fn Run.title(self) -> Text {
  "Run {@number}: {@stations[0].manhole.name} to {@stations[@spans.size].manhole.name}"
}

pub fn Station.drop_height(self) -> Int? { (try @inlet) - (try @outlet) }

// The level of the bottom of the manhole. The plant's reaches down to its inlet.
pub fn Station.floor(self) -> Int {
  lowest_pipe = @outlet else @inlet else panic("a manhole has a pipe")
  if @plant_invert is some(invert) { min(lowest_pipe, invert) } else { lowest_pipe }
}

pub fn Station.depth_to(self, invert: Int?) -> Int? { @manhole.ground - (try invert) }

// The greatest depth to the invert, rounded up. It may be under a rise between the manholes.
pub fn Span.deepest(self) -> Int {
  depths = @pipe.ground().map(point => {
    point.level - @levels.start + (@levels.fall() * point.at).ceil_div(@pipe.length)
  })

  depths.max() else panic("the ground includes both manholes")
}

// How a pipe gets past a crossing. `gap` is the least space between them, rounded down.
pub data Passing { is_under: Bool, gap: Int }

pub fn Span.passing(self, crossing: Crossing) -> Passing {
  spare_under = laying.highest_start_under_crossing(@pipe, @levels.fall(), crossing) - @levels.start
  spare_over = @levels.start - laying.lowest_start_over_crossing(@pipe, @levels.fall(), crossing)
  is_under = spare_under >= 0
  Passing { is_under, gap: crossing.clearance + if is_under { spare_under } else { spare_over } }
}

// Puts each pipe in one run, and returns the longest run first. Where branches meet, the one that
// has come furthest carries on, and the others end.
pub fn divide(network: Network, laid: [Levels]) -> List<Run> {
  inlets = network.inlets()
  var lengths = List<Int>(), main_inlets = List<Int?>()
  for at, pipe in network.pipes {
    main_inlet = inlets[at].max_by(inlet => lengths[inlet])
    main_inlets.push(main_inlet)
    lengths.push(pipe.length + if main_inlet is some(inlet) { lengths[inlet] } else { 0 })
  }

  var last_pipes = List<Int>()
  for at, pipe in network.pipes {
    carries_on = pipe.next is some(next) and main_inlets[next] == at
    if not carries_on { last_pipes.push(at) }
  }

  var runs = List<Run>()
  for last in last_pipes.sorted_by(at => -lengths[at]) {
    var path: List<Int> = [last]
    while main_inlets[path[path.size - 1]] is some(inlet) { path.push(inlet) }
    runs.push(follow(network, laid, inlets, path.reversed(), runs.size + 1))
  }

  runs
}

fn follow(network: Network, laid: [Levels], inlets: [List<Int>], path: [Int], number: Int) -> Run {
  var stations = List<Station>(), spans = List<Span>()
  var distance = 0, previous: Int? = none
  for at in path {
    pipe = network.pipes[at]
    branches = inlets[at].filter(inlet => inlet != previous).map(inlet => {
      side = network.pipes[inlet]
      Branch { from: side.from.name, invert: laid[inlet].end, bore: side.size.bore }
    })

    inlet = previous.map(before => laid[before].end)
    stations.push(Station { manhole: pipe.from, distance, inlet, outlet: laid[at].start, branches })
    spans.push(Span { pipe, levels: laid[at], distance })
    distance += pipe.length
    previous = at
  }

  last = previous else panic("a run has a pipe")
  stations.push(Station {
    manhole: network.pipes[last].to,
    distance,
    inlet: laid[last].end,
    outlet: network.pipes[last].next.map(next => laid[next].start),
    plant_invert: if network.pipes[last].next is none { network.plant_invert } else { none },
  })

  Run { number, stations, spans }
}
