// Puts drains back on a line one by one, as long as it reaches the plant.
import ./design { ceiling_from, ceiling_of }
import ./laying
import ./network { Drain, Levels, Network }

// A network of one line, which reaches the plant with the drains that have been put back so far.
pub type Trial {
  line: Network,
  inlets: List<List<Int>>,
  laid: List<Levels>,
  floors: List<Int>,  // If a pipe ends below its floor, the line is known to be too low.
}

pub fn Trial.new(take line: Network) -> Trial {
  var floors = List.filled(line.pipes.size, Int.min_value())
  floors[floors.size - 1] = line.plant_invert
  Trial { inlets: line.inlets(), laid: design.lay_all(line), floors, line }
}

pub fn Trial.arrival(self) -> Int { @laid[@laid.size - 1].end }

// Adds a drain to pipe `at`. Returns false, and leaves it out, if the line would be too low.
pub fn Trial.put_back(edit self, at: Int, drain: Drain) -> Bool {
  fits = laying.is_under_drain(@line.pipes[at], @laid[at].start, @laid[at].fall(), drain)
  @line.push_drain(at, drain)
  if fits { return true }

  (lowered, reaches) = lower(@line, @inlets, @floors, @laid, at)
  if reaches {
    @laid = lowered
    return true
  }

  // More drains can only lower the line, so these ends will never do. Knowing that saves laying the
  // rest of the line for each later drain that's as deep.
  for pipe, levels in lowered {
    if levels.end < @laid[pipe].end { @floors[pipe] = max(@floors[pipe], levels.end + 1) }
  }

  @line.pop_drain(at)
  false
}

// Lays pipe `first` again, and those after it that then have to move. Stops, with false, at one
// that ends below its floor.
fn lower(
  line: Network,
  inlets: [List<Int>],
  floors: [Int],
  laid: [Levels],
  first: Int,
) -> (List<Levels>, Bool) {
  var lowered = copy laid, at = first
  loop {
    lowered[at] = laying.lay(line.pipes[at], ceiling_of(line, inlets, lowered, at))
    if lowered[at].end < floors[at] { return (lowered, false) }

    next = line.pipes[at].next else return (lowered, true)
    if lowered[next].start <= ceiling_from(line, lowered, at, next) { return (lowered, true) }
    at = next
  }
}
